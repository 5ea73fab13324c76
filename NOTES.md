# Notes

## Open questions
None.

## Rules that must always hold
1. No job or home is ever given to more people than it holds.
2. A household only moves to a place that it scores higher than its present one. The same goes for choosing a new job, and for leaving the city.
3. The boroughs' populations always add up exactly to the city's.
4. A household that's about to leave the city has a last look. It never leaves if, at its turn, a free job within reach of its home would have gained it 10 points and been no worse than elsewhere. Nor does it move house, even from a closed lot, when staying with another job is as good.
5. Nobody ever moves into a closed lot.
6. A household's reason for leaving, other than `home_closed`, is always something that its move improves. Nobody leaves for `long_commute` or `traffic` unless their whole commute gets shorter.
7. Nobody crosses a border unless both boroughs have agreed: to the bridge for a driver, and by ordering trains on the line for a rider.
8. No line carries more riders than its running trains have seats.
9. A borough only pays for the trains that it ordered, and only when its treasury covers them.
10. Only a borough's mayor can zone it, set its tax, give its consent, change its orders, or close or reopen its homes. Only the host sets how quickly newcomers arrive.
11. Nobody takes over a debt unless they accept it, or the city has all six boroughs and every vacant one is in debt.
12. Nobody outside a city can see it, and only a borough's mayor gets its reports.
13. Every night happens exactly once, even if the server was down or crashed.
14. No account is deleted without its right password.

## Other rules
These are the ones that neither SPEC.md nor README.md gives.

### Land and money
- Upkeep and trains can put a borough in debt. It then can't build, but can still clear land.
- Nothing is refunded, and a lot that already has the wanted zone costs nothing.
- Rezoning a workplace lays off its workers at once.
- Steps go north, south, east and west, over any zone.

### The metro
- A borough's eight lines include those that aren't open. With eight, it can still change or withdraw an order, and withdrawing one that it never made does nothing.
- A commuter weighs a ride against the drive to the second, and rides a line whichever way round is quicker.
- An open line with no trains running counts as full. Several full lines can turn the same commuter away.

### Households
- A worker looks for a better job, and an unhappy household for a better home, on one night in five. The jobless look for work every night.
- Nobody changes job in step 1 for fewer than 10 points, or takes a home without a job to go with it.
- Households choose in order of arrival, whether or not their lot is closed. Ties go to the borough with the lower number, and then to the north and the west. Nothing in a night is random.
- In step 3 each household has one turn, and sees what's free then. A job that it gives up for another is free at once, and so is a home that isn't closed. Those who leave the city go after the last turn, so only newcomers can have their places that night.
- Each night adds to a household's grievance the points by which elsewhere wins, or takes off those by which it loses. It leaves on a bad night when that passes its patience, which is 50 to 275 points.
- A last look takes the best of the other homes and of staying at home with any free job within reach, in any borough, even if the household's lot is full or it has already looked for a job that night. A job that's taken in place of a move only has to be as good as that move. Changing only the job is in none of a report's `moved_within`, `moved_in` and `departures`, but that night's `jobless`, `unhappy` and grievance go by the new job.

### Nights
- A night's tax, traffic and riders come from before its moves, so a newcomer first pays and commutes the next night, and so does a household for a job that it takes in step 3.
- Midnights that the server missed are all run when it starts again. An extra night doesn't replace a midnight.
- A host may call 60 extra nights at once, and gets one back each second. Retries and refused calls don't count, but a night that the server fails to save does.

### Mayors
- Every mayor of a city sees every borough's tax, treasury, buildings, closed lots, traffic and orders of trains. Only the reports have counts of riders.
- A member governs one borough in a city. Deleting their account resigns from all of theirs.
- Whoever takes over a vacant borough can read its earlier reports.
- A mayor who resigns and is invited back is placed like anyone else. So they can leave a debt behind and found a new borough, while the city has room for one.
- Once a member resigns, a repeat of any earlier write of theirs, in any city, gets 409 `already_done` in place of its first reply.
- An invitation's code works for anyone who has it, and the host can't remove a mayor, even one who joined by a leaked code or has stopped playing.
- If the host leaves, the mayor of the lowest-numbered borough becomes host. A city is deleted when its last mayor leaves.
- A city's or a borough's name has 1 to 60 characters, and no control characters. The map squeezes a long one to fit.
