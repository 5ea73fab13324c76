# Notes

## Open questions
None.

## Rules that must always hold
1. No job or home is ever given to more people than it holds.
2. A household moves only to a place it scores higher than its present one, and the same goes for choosing a new job. In its last look, it never moves house when staying with another job is as good.
3. The boroughs' populations always add up exactly to the city's.
4. Nobody drives across a border unless both sides have agreed to the bridge.
5. Only I can zone my borough, set its tax or give its consent, and only the host sets how quickly newcomers arrive.
6. Nobody outside my city can see it, and only I get my borough's reports.
7. Every night happens exactly once, even if the server was down or crashed.
8. No household leaves the city if, at its turn, a free job within reach of its home would have gained it 10 points and been no worse than elsewhere.
9. No line carries more riders than its running trains have seats.
10. Nobody rides between two boroughs unless both have ordered trains on that line.
11. Only I can change my borough's orders. It pays for no other trains, and only when its treasury covers them.
12. Nobody ever moves into a closed lot.
13. Only I can close or reopen my borough's homes.
14. The rules for closed lots change nothing in a city that has none.
15. No account is deleted without its right password.
16. A household's reason for leaving, other than `home_closed`, is always something that its move improves. Nobody leaves for `long_commute` or `traffic` unless their whole commute gets shorter.
17. Nobody takes over a debt unless they accept it, or the city has all six boroughs and every vacant one is in debt.

## Other rules
- Every mayor of a city sees every borough's tax, treasury, buildings, closed lots, traffic and orders of trains. Only the reports are private, with their counts of riders, and a mayor may work out part of a neighbor's from what they all see.
- A report is kept for 30 nights, read or not, and extra nights count. Whoever takes over a borough can read its earlier ones.
- Upkeep can put a borough in debt. It then can't build, but can still clear land. Nothing is refunded, and a lot that already has the wanted zone costs nothing.
- Homes that people live in can't be demolished or rezoned. Rezoning a workplace lays off its workers at once.
- A lot stays closed until it's reopened or given another zone, even once it's empty. Zoning it `homes` again doesn't reopen it.
- Either side can take back its consent to a bridge, which closes it.
- A borough's eight lines include those that aren't open. With eight, it can still change or withdraw an order, and withdrawing one that it never made does nothing.
- A line within one borough needs only that borough's order. A line may pass under any land, even a borough that has no part in it.
- A train is paid for whether or not anyone rides. Only the treasury at the start of the night counts, and not that night's taxes or upkeep, so paying for trains can leave a borough in debt.
- An open line with no trains running has 0 seats, so it turns away everyone who'd have been quicker on it.
- Steps go north, south, east and west, over any zone. Someone who could ride a line either way round takes the quicker.
- A commuter weighs a ride against the drive as the earlier passes have left the roads, to the second. Several full lines can turn the same commuter away.
- A line that wasn't open last night turned nobody away, so it counts in step 1. One that turned anyone away counts in nobody's score, even for those who had a seat.
- A worker looks for a better job, and an unhappy household for a better home, on one night in five. The jobless look for work every night, and the tenants of a closed lot for a home. A household that's about to leave the city has a last look.
- A last look weighs other homes, and staying at home with any free job within reach, in any borough, by tonight's traffic. That holds even if the household's lot is full, or it has already looked for a job that night. It takes the best, and staying wins a tie. A job alone has to gain 10 points, and be no worse than elsewhere.
- Changing only the job isn't a move, so it's in none of a report's `moved_within`, `moved_in` and `departures`. That night's `jobless`, `unhappy` and grievance go by the new job.
- Nobody changes home or job for fewer than 10 points, except that 1 is enough to move out of a closed lot. In a last look, it's also enough for a job that's taken in place of such a move.
- Nobody moves to a home that's worse than elsewhere, or takes a home without a job to go with it.
- The tenants of a closed lot don't take a home that's no better than their own. So a borough's best lot may never empty, until its mayor offers a better one or makes it worse.
- A closed lot's tenant who's about to leave the city doesn't move house when staying with another job is as good. It takes that job, and looks for a home again the next night.
- The tenants of a closed lot get no earlier turn than anyone else. They still change jobs, and leave the city, as others do.
- Leaving the city is a move, so a household only leaves if it scores elsewhere higher than its present place.
- Each night adds to a household's grievance the points by which elsewhere wins, or takes off those by which it loses. It leaves on a bad night when that passes its patience, which is 50 to 275 points.
- Households choose in order of arrival, and ties go to the borough with the lower number, and then to the north and the west. Nothing in a night is random.
- In step 3 each household has one turn, and sees what's free then. A job that it gives up for another is free at once, and so is a home that isn't closed. Those who leave the city go after the last turn, so only newcomers can have their places that night.
- A night's tax, traffic and riders come from before its moves, so a newcomer first pays and commutes the next night, and so does a household for a job that it takes in step 3.
- Night is midnight UTC, and the host may call extra nights. Midnights that the server missed are all run when it starts again. An extra night doesn't replace a midnight.
- A host may call 60 extra nights at once, and gets one back each second. Retries and refused calls don't count, but a night that the server fails to save does.
- A borough whose mayor resigns, or deletes their account, carries on unchanged. Whoever takes it over gets its treasury or debt, its consents, its orders and its closed lots. Its trains run and are paid for meanwhile.
- A mayor who resigns and is invited back is placed like anyone else. So they can leave a debt behind and found a new borough, while the city has room for one.
- Once a member resigns, a repeat of any earlier write of theirs, in any city, gets 409 `already_done` in place of its first reply.
- The host can't remove a mayor, even one who joined by a leaked code or has stopped playing.
- If the host leaves, the mayor of the lowest-numbered borough becomes host. A city is deleted when its last mayor leaves.
- An invitation's code works for anyone who has it, until the host replaces or ends it, or any mayor leaves.
- The server is for friends, and anyone who can reach it may sign up.
- A member governs one borough in a city, and in at most 20 cities. A city's or a borough's name has 1 to 60 characters, and no control characters. The map squeezes a long one to fit.
