# Reviews

## 2027-01-07, at 8267d88

**No bug found.** All of this was tried on the built server:
- **The game.** 235 random games of 55 nights, with one to six boroughs, closed lots and lines, matched a separate model of the rules in README.md and NOTES.md: reports, treasuries, maps and buildings. Where two routes tied, the model took the server's traffic and riders. About 5,700 nights with traffic had no such tie. The server was killed 271 times between nights, and lost nothing.
- **Callers.** A stranger on every route of a city, 12 copies of one keyed night at once, a retry after a kill, 150 nights at once (60 ran), 25 new cities at once (20 were founded), and a deleted account's name and code used again.
- **Input.** Numbers at and past their limits, missing, doubled and misspelt fields, land in a borough that isn't founded, and names with markup, emoji and invisible characters. The map always parsed as XML, but wasn't seen in a browser.
- **An outage.** Six full boroughs, with 840 households, 56 bridges and 48 lines, caught up on 100 missed midnights in about 2 seconds. Four kills on the way gave the same city and reports. A copy of the program with an earlier first midnight wrote that data.
- **The data.** Each file cut in half or removed, a second server on the same folder, and the folder reached through a link. The server either had every night or refused to start.

### For the owner to decide
These are as README.md and NOTES.md say, but could hurt a player.

1. **A closed lot doesn't empty into an equally good one.** Start as the ticket's cases do, zone homes at (0,2), just across the street, and close (0,0). After 30 nights all 8 households are still there, (0,2) is empty, and a station at (0,0) still gets `people_live_there`. No report says why. The ticket wants them rehoused, but SPEC.md only allows a move to a higher score. This is NOTES.md's first open question, and ties are common on a grid.
2. **The host can't remove a mayor.** Whoever gets hold of a code takes over a vacant borough for as long as they like, with its treasury and its last 30 reports.
3. **Extra nights drop reports that a friend hasn't read.** The host can call 60 at once, and only the last 30 are kept.
4. **One commuter too many takes a line out of every rider's score.** With 11 commuters and 20 seats, 7 were unhappy. With 10 seats, all 11 were, though 10 still rode, and one left the city for `long_commute`.
