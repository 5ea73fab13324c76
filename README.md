# Boroughs of One City

A shared city game, served over HTTP. Each player zones one borough, and residents choose homes, jobs and congested roads across all of them.

## Run it

    stet build
    tmp/main

It listens on 127.0.0.1:8080 and keeps its data in data/. The settings `HOST`, `PORT` and `DATA` change those, and `HOSTS` lists the names that it answers to.

**The server is for friends, so don't offer it to strangers.** Anyone who can reach it may sign up, and only cities and extra nights are limited for each account. Every write waits while any city's night runs, so many accounts together can slow it for everyone.

This founds a city, builds a street with homes and shops, and calls the first night:

```sh
api=http://127.0.0.1:8080
field() { python3 -c "import json, sys; print(json.load(sys.stdin)['$1'])"; }
token=$(curl -s $api/join --json '{"name": "ann", "password": "a long password"}' | field token)
ann() { curl -s -H "Authorization: Bearer $token" "$@"; }

city=$api/cities/$(ann $api/cities --json '{"name": "Eastwick", "borough_name": "Docks"}' | field id)
ann $city/zoning --json '{"zone": "street", "from": {"x": 0, "y": 1}, "to": {"x": 7, "y": 1}}'
ann $city/zoning --json '{"zone": "homes", "from": {"x": 0, "y": 0}, "to": {"x": 3, "y": 0}}'
ann $city/zoning --json '{"zone": "shops", "from": {"x": 4, "y": 2}, "to": {"x": 7, "y": 2}}'
ann -X POST $city/nights
ann $city/map.svg > map.svg
```

## The game

A city has up to six boroughs of 8 by 8 lots. `x` runs east from 0 to 23, and `y` south from 0 to 15. Boroughs take their places in the order that they're founded:

    0 1 4
    2 3 5

Each starts with 10,000 coins and a tax of 10%, and gets a grant of 200 a night.

| Zone | On the map | Price | Upkeep a night | What it does |
|-|-|-:|-:|-|
| `street` | `#` | 100 | 10 | Takes a minute to drive, or two with 40 cars |
| `homes` | `H` | 400 | 20 | Holds 8 households, each with one worker |
| `shops` | `S` | 500 | 20 | Has 8 jobs that pay 200 |
| `factory` | `F` | 1,000 | 50 | Has 20 jobs that pay 240, and smokes out homes within two steps |
| `park` | `P` | 500 | 30 | Pleases homes within two steps. Up to three count |
| `station` | `T` | 2,000 | 50 | Is an end for metro lines, and needs no street |
| `empty` | `.` | 0 | 0 | Nothing |

A home or a workplace needs a street beside it, in its own borough. Cars only cross a border by a bridge. That's free, and is open while both mayors consent and each end is a street. It takes two minutes, or four with 30 cars. On any road, the delay grows with the square of the traffic.

Half of a wage is taxed by the worker's own borough, and half by their job's.

Each night, at midnight UTC or when the host calls one:

1. Workers who can't reach their job lose it. Some take better ones, and then the jobless take what's left.
2. Commuters set out in eight passes. Each takes the quickest roads or metro line that the earlier ones have left it, and pays tax.
3. Unhappy households, and those on closed lots, move to better homes in any borough. Those who have been worse off than "elsewhere" for too long have a last look, for another home or just another job. If nothing will do, they leave the city.
4. Newcomers look around, as many as the host allows (20 at first). They stay if a free home and job beat elsewhere.

**A warning for the host:** with many newcomers, a mayor earns more by swinging the tax between 0 and 100 than by holding it steady. Each night at 0 refills the homes that a night at 100 emptied. Letting in fewer newcomers makes that pay less.

A household's score for a place is its wage, plus or minus these points. Elsewhere pays 200, takes 30 in tax, and has a commute of 20 minutes: 15 on empty roads, and 5 of delays. A household is unhappy unless it beats that by 40 points.

| Taste | A coin of tax | A minute's commute | A park | A factory | Elsewhere scores |
|-|-:|-:|-:|-:|-:|
| thrifty | -3 | -2 | 6 | -10 | 70 |
| hurried | -2 | -4 | 6 | -10 | 60 |
| outdoorsy | -2 | -2 | 15 | -30 | 100 |

Scores are whole numbers, and each part is rounded by itself before they're added, so places that differ a little can tie:

- Each borough's half of the tax is rounded down to a whole coin. At 24%, each half of a factory's wage pays 28.
- The delay on each road is rounded down to a whole second.
- A commute counts in two parts: its time on empty roads, which is always whole minutes, and the sum of its delays. The points lost to that sum are rounded toward zero, so 59 seconds cost a thrifty household 1 point.
- Wages, parks and factories need no rounding.

A report gives a borough's revenue, its population, the cars on each road that was used, and how many households left for where and why. The reason is whatever the move improved most: `no_job`, `low_pay`, `high_tax`, `long_commute`, `traffic`, `few_parks` or `smoke`. For a move from a closed lot to another borough, it's always `home_closed`.

The commute counts as one thing: the points gained or lost on empty roads and on delays, added together. If it wins, the reason is `traffic` when the delays gained more points than the time on empty roads, and otherwise `long_commute`. Other ties go to the first of job, pay, tax, commute, parks and smoke.

### Joining

A borough whose mayor has left is vacant, and carries on unchanged. A member who joins gets the first of these that exists:

1. The lowest-numbered vacant borough that isn't in debt. A treasury of 0 isn't debt.
2. The next new borough.
3. The lowest-numbered vacant borough, with its debt.

To rescue a borough, join with `accept_debt` set to `true`. That takes the lowest-numbered vacant borough, whatever it owes, or else the next new one. No debt is forgiven.

### Closing homes

Homes can only be rezoned once they're empty. To empty a lot, its mayor closes it, which is free. Nobody moves into a closed lot, and it costs its usual upkeep. It stays closed until it's reopened or given another zone, even if its mayor resigns. Each of the city's `buildings` says whether it's `closed`, and the picture marks those that are.

Every night, at its turn in step 3, each household on a closed lot looks for another home, happy or not. It takes the best free home and job in any borough, and doesn't hold out for the 10 points that other movers want. Reports count that as a move.

**A closed lot only empties if its tenants have somewhere better to go.** Closing changes no score. The new place has to score at least 1 point higher, and be no worse than elsewhere, or the household stays and looks again the next night. One that's about to leave the city still has its last look, and stays with another job if that's as good as moving.

### The metro

A line joins any two lots. A mayor may order up to 10 trains on each of eight lines that have an end in their borough. Ordering is free, and 0 withdraws. A line's `status` is `needs_consent` until each end's borough has an order, then `needs_stations` until both ends are stations, and then `open`. Orders outlast rezoning and resignation. Ends, lines and homes are ordered by borough, then north, then west.

Each train on an open line costs the borough that ordered it 100 a night, and adds 10 seats, which both directions share. If a borough's treasury at the start of the night can't cover all of those trains, none of them runs, and it pays for none. Its partners' trains still run.

A worker can ride one line, if their home is within 3 steps of one end, and their job within 3 of the other. Nobody walks across a border, and the job must still be reachable by road. The trip takes 3 minutes, plus 1 for each step walked, plus 1 for each whole 4 steps between the stations.

In their pass, a commuter takes the quickest line with a seat left, if it's strictly quicker than their drive. Ties go to the earlier line. Within a pass, they board in order of home, then of arrival. A rider puts no car on any road, and is taxed as usual. A line turns away each commuter who finds it full, and would have been strictly quicker on it than by the way they took.

Every score uses the quickest line in place of the drive if that's strictly quicker, and its minutes count as time on empty roads. Only lines that have trains running tonight, and turned nobody away, count. Step 1 goes by who was turned away last night.

A report's `revenue` has the cost of the borough's `trains`, which comes off `net`. Its `lines` gives each open line with an end in the borough: `from`, `to`, `seats`, `riders` and `turned_away`.

## Routes

Bodies are JSON, and a point is `{"x": 7, "y": 1}`. Apart from the first two rows, a request needs `Authorization: Bearer TOKEN`. A write that repeats an `Idempotency-Key` header isn't done twice. A refusal looks like `{"error": "cannot_afford", "message": "…"}`.

| Route | Who | Body | What it does |
|-|-|-|-|
| `GET /healthz` | anyone | | Says that the server is up |
| `POST /join`, `POST /login` | anyone | `name`, `password` | Returns a `token` |
| `POST /logout` | a member | | Ends the session |
| `DELETE /me` | a member | `password` | Deletes the account. A wrong or missing password gets 403 `bad_password`, and guesses after the fifth are slowed or get 429 |
| `POST /cities` | a member | `name`, `borough_name` | Founds a city, with the caller as host |
| `GET /cities` | a member | | Lists the caller's cities |
| `POST /cities/:id/mayors` | a member | `code`, `borough_name`, optional `accept_debt` | Joins a city |
| `DELETE /cities/:id/mayors/me` | a mayor | | Resigns |
| `GET /cities/:id` | a mayor | | Shows the boroughs, map, buildings, bridges and lines |
| `GET /cities/:id/map.svg` | a mayor | | Draws the city, its traffic, its closed lots and its open lines |
| `GET /cities/:id/reports?limit=1` | a mayor | | Returns up to 30 of their borough's reports, newest first |
| `POST /cities/:id/zoning` | a mayor | `zone`, `from`, optional `to` | Zones a lot or a rectangle, all or nothing |
| `PUT /cities/:id/closures` | a mayor | `at`, `closed` | Closes (`true`) or reopens (`false`) one of their lots of homes |
| `PUT /cities/:id/tax` | a mayor | `percent`, 0 to 100 | Sets their tax rate |
| `PUT /cities/:id/bridges` | a mayor | `from`, `to`, `consent` | Gives (`true`) or takes back (`false`) their consent |
| `PUT /cities/:id/lines` | a mayor | `from`, `to`, `trains`, 0 to 10 | Sets their order of trains on a line, and returns the line |
| `POST /cities/:id/invitation` | the host | | Returns a `code` for friends, and ends the last one |
| `DELETE /cities/:id/invitation` | the host | | Ends the code |
| `PUT /cities/:id/newcomers` | the host | `per_night`, 0 to 5,000 | Sets how quickly newcomers arrive |
| `POST /cities/:id/nights` | the host | | Passes an extra night, and returns the host's report |

## What's proved, and what's tested

### Proved

Each rule below is proved, apart from what it calls only tested. All of them share these gaps:
- **The proofs go by the saved city. That a request saves what was asked for is only tested,** such as closing a lot, taking back consent to a bridge, or setting the pace of newcomers.
- **Working out a score is only tested,** and so is who's happy, who's about to leave, which jobs are within reach and which lines are crowded. It is proved that less pay, more tax, a longer trip, fewer parks or more smoke never raises a score.
- **A report's numbers are only tested,** apart from those named below.
- The proofs trust the server about who's calling, and the store about what it saves. They don't rule out a crash.

**Households**
- **No lot is overfull.** None ever has more households or workers than its zone holds.
- **A household only moves to a place that it scores higher,** and only leaves the city if it scores elsewhere higher. Its present place is its home and the job that it has after step 1. Both places are scored by the city's own land, taxes, bridges and lines, in that night's traffic. Nobody changes home between nights. That a household does move when there's a better home, even from a closed lot, is only tested.
- **Step 1 lowers nobody's score,** and any new job raises it, going by the last night's traffic.
- **In step 3, a new home or job gains at least 10 points,** or 1 for the tenant of a closed lot, and is no worse than elsewhere. A happy household on an open lot keeps its home and its job.
- **Nobody leaves the city if a free job would have kept them.** That means a job within reach of their home that's free at their turn, gains them 10 points and is no worse than elsewhere. A household that was about to leave does at least as well as with that job. It only moves house if that beats staying with any free job within reach.
- **A household's reason for leaving is something that its move improves,** or else `home_closed`, which only a closed lot's tenant gives. Nobody leaves for `long_commute` or `traffic` unless their whole commute gets shorter. That relies on a trip's time on empty roads being whole minutes, which is checked as each trip is worked out. Working out each place's tax and commute, picking what the move improves most, and counting the reasons in a report are only tested.
- **Nobody moves into a closed lot.** Whoever ends a night on one began the night there. Only homes are ever closed, and a night closes and reopens nothing. Zoning reopens a lot only by giving it another zone.
- **A city grows no faster than its host allows,** and a newcomer only stays for a place that beats elsewhere.
- **The boroughs' populations add up** to the city's, both in the city that mayors are shown and in each night's reports. Each is the number of households that live in that borough.

**Roads and the metro**
- **Cars only cross a border by an open bridge.** A bridge is open exactly when both boroughs consent and each end is a street. Every drive is unbroken from the home to the job. That each worker either rides or is counted once on each road of their drive is only tested.
- **No line carries more riders than it has seats.** It has 10 for each train whose borough can pay that night, and each rider takes one. A report shows those seats, and never more riders.
- **Nobody rides between two boroughs unless both have ordered trains on that line.** Only an open line carries anyone, and it's open exactly when each end is a station in a borough with an order. Each rider lives in the borough of one end, and works in that of the other. Walks, ride times and who gets a seat are only tested.
- **A borough pays for just its own trains,** at 100 for each one on an open line. It pays for all of them if its treasury at the start of the night covers that, and otherwise for none. That comes off its report's net.

**Who can change a city**
- A new city has one borough, whose mayor is its founder and host. It has no invitation, households or past nights.
- Only its mayors and its midnights change a city, and only its last mayor deletes it.
- Only a borough's mayor changes its zones, tax, consents or orders of trains, or closes or reopens its homes.
- Only the host sets the pace of newcomers, calls an extra night or changes the invitation. Any resignation ends the invitation, and the host only changes by resigning.
- A member who joins takes one borough, for themselves. Nothing else adds a borough.
- Nobody takes over a debt unless they accept it, or the city has all six boroughs and every vacant one is in debt. Joining forgives no debt, and leaves the other boroughs' names, mayors, treasuries, taxes, consents and orders alone. The rest of the order in which boroughs are given out is only tested.
- Nobody joins without a code that the city accepts, or while one of its mayors is a deleted account. That it accepts just the host's latest code is only tested.

**Nights and reports**
- Nights pass one at a time, and no midnight is repeated or skipped. A city's first is due within a day. That a midnight isn't early is checked each time that one is run. That it's at 00:00 UTC, that it does get run, even after a crash, and that a retried extra night isn't run twice, are only tested.
- A night gives each borough a report, and changes its treasury by exactly that report's net. Once a borough is founded, nothing else adds to its treasury.
- A report is only written by its own night, and is never rewritten. It's kept for 30 nights, counting extra ones, unless its city is deleted.

**Who can see what**
- **`GET /cities/:id`, its map and its reports give away nothing** about a city in which the caller isn't a mayor, even by a refusal. Nor do they draw on another borough's reports, and an extra night returns the caller's own. `GET /cities` and the writes' other replies are only tested, and the proof says nothing of how long a reply takes. Mayors can still work out some of a neighbor's report, from the treasuries, buildings and traffic that they all see.

### Checked on every change, but not proved

A member is a mayor in at most 20 cities.

### Only tested

- Random games of one to six boroughs are compared, night by night, with a plain model (src/model.tests) that has its own numbers. That covers scores, job matching, the eight passes, who rides which line, who moves where, and every field of a report. Some games close lots. The others close none, which checks that the rules for closed lots change nothing there. The model borrows the map's geometry, the open bridges and the search for the quickest roads, and that search is compared with a slow one.
- In those games, that no household's search misses a home worth moving to, and no last look a job worth taking.
- That only an account's own password deletes it, however new the session. It is proved that the server always tells its accounts library to ask.
- Prices of land, accounts, the limits on extra nights and on lines, and that a fair request is accepted.
- That no route shows a city to an outsider, or a report to a neighbor. Scenes are played twice with different secrets, and the replies compared. Nor does repeating an old write show anything to a mayor who has resigned.
- That the map's title and captions fit, whatever the names, that its lines join their stations, and that it marks just the closed lots. That's read from the SVG, and not seen in a browser.
- Races between mayors, and a night's crashes and disk faults.
- A script plays a full city of 1,104 households, whose night takes about 30 ms, and then one of 960 with 48 open lines, whose homes it closes.
