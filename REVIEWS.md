# Reviews

## 2027-01-07, at 8267d88

**No bug found.** All of this was tried on the built server:
- **The game.** 235 random games of 55 nights, with one to six boroughs, closed lots and lines, matched a separate model of the rules in README.md and NOTES.md: reports, treasuries, maps and buildings. Where two routes tied, the model took the server's traffic and riders. About 5,700 nights with traffic had no such tie. The server was killed 271 times between nights, and lost nothing.
- **Callers.** A stranger on every route of a city, 12 copies of one keyed night at once, a retry after a kill, 150 nights at once (60 ran), 25 new cities at once (20 were founded), and a deleted account's name and code used again.
- **Input.** Numbers at and past their limits, missing, doubled and misspelt fields, land in a borough that isn't founded, and names with markup, emoji and invisible characters. The map always parsed as XML, but wasn't seen in a browser.
- **An outage.** Six full boroughs, with 840 households, 56 bridges and 48 lines, caught up on 100 missed midnights in about 2 seconds. Four kills on the way gave the same city and reports. A copy of the program with an earlier first midnight wrote that data.
- **The data.** Each file cut in half or removed, a second server on the same folder, and the folder reached through a link. The server either had every night or refused to start.

### For the owner to decide
These are as README.md and NOTES.md say, but could hurt a player.

1. **A closed lot doesn't empty into an equally good one.** Start as the ticket's cases do, zone homes at (0,2), just across the street, and close (0,0). After 30 nights all 8 households are still there, (0,2) is empty, and a station at (0,0) still gets `people_live_there`. No report says why. The ticket wants them rehoused, but SPEC.md only allows a move to a higher score. This is NOTES.md's first open question, and ties are common on a grid.
2. **The host can't remove a mayor.** Whoever gets hold of a code takes over a vacant borough for as long as they like, with its treasury and its last 30 reports.
3. **Extra nights drop reports that a friend hasn't read.** The host can call 60 at once, and only the last 30 are kept.
4. **One commuter too many takes a line out of every rider's score.** With 11 commuters and 20 seats, 7 were unhappy. With 10 seats, all 11 were, though 10 still rode, and one left the city for `long_commute`.

## 2027-01-07, at 2e59c5c

**One small bug.** This review looked where the one above didn't.

### Bug: a household leaves for `long_commute`, though its commute gets longer
- **Input.** In a new city, zone streets from (0,1) to (7,1), from (7,2) to (7,3), from (0,4) to (7,4), and at (0,5). Zone homes at (0,0) and shops at (0,6). Call night 1, which brings 8 households. Set newcomers to 0 and the tax to 18, and call nights 2 to 28.
- **The right answer.** All 8 leave for `high_tax`. README.md says that the reason is whatever the move improved most, and that elsewhere takes 30 in tax and has a commute of 20 minutes. Here they pay 36, and drive for 19 minutes with at most 38 seconds of delay. So tax is all that leaving improves. At a tax of 15, all 8 are still there after 70 nights.
- **What it did.** Nights 10, 19 and 28 each report a departure with `reason` `long_commute` and `to_borough` null. The other five say `high_tax`. The mayor is pointed at the roads, when it was the tax that drove them out.

### Also tried on the built server, with nothing wrong
- **Upgrades.** 52 random cities that were saved by the builds at bc7551e and 673b898 opened unchanged, with their reports, invitations and keyed replies. With no lot closed, 1,600 more nights gave the same cities, reports and maps as 673b898, tied routes included. That build refused to start on data with a closed lot, and lost nothing.
- **A midnight while serving.** It came for 40 cities during zoning, closures and extra nights, and while 8 of them were being deleted. The other 32 each had it once, and the host's treasury added up. A copy of the program with an earlier first midnight founded them.
- **Kills and a failing disk.** 1,500 keyed nights of a full city, with 147 kills at random moments, ended as they did with none. When its files couldn't be written, or its folder was replaced or removed in use, the server refused each night.
- **Mayors and accounts.** 4,000 random invitations, joins, resignations and deleted accounts matched a model of who governs and who hosts. Also odd names and passwords, logging out before a restart, joining a 21st city, and one key used for another city, route, body or member.
- **The heaviest nights.** Four plans of six full boroughs, with up to 1,104 households or 48 lines, took at most 20 ms a night.

The map still hasn't been seen in a browser.

### For the owner to decide
1. **A wrong password deletes an account, in the ten minutes after logging in.** Sign up, found a city, and send `DELETE /me` with `{"password": "not my password"}`. It gets 204, and the account and the city are gone for good. Sending no password deletes the account too. A comment in the code shows that the ten minutes are meant, but README.md only says that deleting takes the `password`.
2. **A new friend has to take a vacant borough, however deep its debt.** Borough 1 zones ten factories and resigns. After 60 nights, the next to join is put there with -18,000 coins, though four boroughs aren't founded. Even after clearing every lot, they wait 91 nights to afford one street. NOTES.md says that the debt is taken over.
3. **With many newcomers, it pays to drive everyone out.** Take one street with eight lots each of homes and shops, and newcomers at 5,000. A tax of 0 and 100 on alternate nights nets 6,200 a night, against 3,640 at a steady 30, and 1,080 at 10. With 20 newcomers it nets only 1,867.
