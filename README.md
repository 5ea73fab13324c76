# Boroughs of One City

This is a city-building game for up to six friends, who play it by sending HTTP requests to one server. Each is the mayor of one borough, where they zone land, lay streets and set a tax. Every night, the city's households choose their homes, jobs and roads from all of the boroughs, so what one mayor does changes things for the others. Each mayor then gets a report of their revenue, their traffic and the reasons why people left.

## Run it

Build the server and start it:

    stet build
    tmp/main

It listens on 127.0.0.1:8080 and keeps its data in data/. The settings `HOST`, `PORT` and `DATA` change those, and `HOSTS` lists the names that it answers to.

**The server is for friends, so don't offer it to strangers.** Anyone who can reach it may sign up, and only cities and extra nights are limited for each account. Every write waits while any city's night runs, so many accounts together can slow it for everyone.

### A first game for two

Run these commands in a second terminal, with a server that has no accounts yet. They need `curl` and `python3`. First Ann and Bo sign up, and Ann founds a city and invites Bo to it.

```sh
api=http://127.0.0.1:8080
field() { python3 -c "import json, sys; print(json.load(sys.stdin)['$1'])"; }
ann_token=$(curl -s $api/join --json '{"name": "ann", "password": "a long password"}' | field token)
bo_token=$(curl -s $api/join --json '{"name": "bo", "password": "another password"}' | field token)
ann() { curl -s -w '\n' -H "Authorization: Bearer $ann_token" "$@"; }
bo() { curl -s -w '\n' -H "Authorization: Bearer $bo_token" "$@"; }

city=$api/cities/$(ann $api/cities --json '{"name": "Eastwick", "borough_name": "Docks"}' | field id)
code=$(ann -X POST $city/invitation | field code)
bo $city/mayors --json '{"code": "'$code'", "borough_name": "Hill"}' | field your_borough
```

That prints `1`, which is Bo's borough, just east of Ann's. Now Ann builds homes and Bo builds a factory. Each lays a street at the border, and agrees to a bridge between the two.

```sh
ann $city/zoning --json '{"zone": "homes", "from": {"x": 6, "y": 1}}'
ann $city/zoning --json '{"zone": "street", "from": {"x": 7, "y": 1}}'
bo $city/zoning --json '{"zone": "street", "from": {"x": 8, "y": 1}}'
bo $city/zoning --json '{"zone": "factory", "from": {"x": 9, "y": 1}}'

bridge='{"from": {"x": 7, "y": 1}, "to": {"x": 8, "y": 1}, "consent": true}'
ann -X PUT $city/bridges --json "$bridge" | field status
bo -X PUT $city/bridges --json "$bridge" | field status
```

They see what each lot cost, and that the bridge opens once both have agreed:

```
{"cost":400,"treasury":9600}
{"cost":100,"treasury":9500}
{"cost":100,"treasury":9900}
{"cost":1000,"treasury":8900}
needs_consent
open
```

Ann founded the city, so she's its host, and can call a night without waiting for midnight. Households arrive on the first night, and commute and pay tax on the second. Then Bo reads his report.

```sh
ann -X POST $city/nights | field newcomers
ann -X POST $city/nights | field revenue
bo $city/reports | python3 -m json.tool
bo $city/map.svg > map.svg
```

The first line prints `8`, the households that moved into Ann's homes. The second prints her revenue, with a `tax_on_residents` of 96 and a `net` of 266. Bo's report on night 2 has:

- a `population` of 0, since nobody lives in his borough;
- a `revenue` with a `tax_on_workers` of 96, a `grant` of 200 and an `upkeep` of 60, for a `net` of 236;
- two roads under `traffic`, with 8 `cars` on each. One is his street, and the other is the bridge, where they're delayed by 8 seconds.

The last line saves a picture of the city in map.svg.

## The game

A city has up to six boroughs of 8 by 8 lots. `x` runs east from 0 to 23, and `y` south from 0 to 15. Boroughs take their places in the order that they're founded:

    0 1 4
    2 3 5

Each starts with 10,000 coins and a tax of 10%, and gets a grant of 200 a night.

| Zone | On the map | Price | Upkeep a night | What it does |
|-|-|-:|-:|-|
| `street` | `#` | 100 | 10 | Takes a minute to drive, or two with 40 cars |
| `homes` | `H` | 400 | 20 | Holds 8 households, each with one worker |
| `shops` | `S` | 500 | 20 | Has 8 jobs that pay 200 |
| `factory` | `F` | 1,000 | 50 | Has 20 jobs that pay 240, and smokes out homes within two steps |
| `park` | `P` | 500 | 30 | Pleases homes within two steps. Up to three count |
| `station` | `T` | 2,000 | 50 | Is an end for metro lines, and needs no street |
| `empty` | `.` | 0 | 0 | Nothing |

A home or a workplace needs a street beside it, in its own borough. Cars only cross a border by a bridge. That's free, and is open while both mayors consent and each end is a street. It takes two minutes, or four with 30 cars. On any road, the delay grows with the square of the traffic.

Half of a wage is taxed by the worker's own borough, and half by their job's.

Each night, at midnight UTC or when the host calls one:

1. Workers who can't reach their job lose it. Some take better ones, and then the jobless take what's left.
2. Commuters set out in eight passes. Each takes the quickest roads or metro line that the earlier ones have left it, and pays tax.
3. Unhappy households, and those on closed lots, move to better homes in any borough. Those who have been worse off than "elsewhere" for too long have a last look, for another home or just another job. If nothing will do, they leave the city.
4. Newcomers look around, as many as the host allows (20 at first). They stay if a free home and job beat elsewhere.

**A warning for the host:** with many newcomers, a mayor earns more by swinging the tax between 0 and 100 than by holding it steady. Each night at 0 refills the homes that a night at 100 emptied. Letting in fewer newcomers makes that pay less.

A household's score for a place is its wage, plus or minus these points. Elsewhere pays 200, takes 30 in tax, and has a commute of 20 minutes: 15 on empty roads, and 5 of delays. A household is unhappy unless it beats that by 40 points.

| Taste | A coin of tax | A minute's commute | A park | A factory | Elsewhere scores |
|-|-:|-:|-:|-:|-:|
| thrifty | -3 | -2 | 6 | -10 | 70 |
| hurried | -2 | -4 | 6 | -10 | 60 |
| outdoorsy | -2 | -2 | 15 | -30 | 100 |

Scores are whole numbers, and each part is rounded by itself before they're added, so places that differ a little can tie:

- Each borough's half of the tax is rounded down to a whole coin. At 24%, each half of a factory's wage pays 28.
- The delay on each road is rounded down to a whole second.
- A commute counts in two parts: its time on empty roads, which is always whole minutes, and the sum of its delays. The points lost to that sum are rounded toward zero, so 59 seconds cost a thrifty household 1 point.
- Wages, parks and factories need no rounding.

A report gives a borough's revenue, its population, the cars on each road that was used, and how many households left for where and why. The reason is whatever the move improved most: `no_job`, `low_pay`, `high_tax`, `long_commute`, `traffic`, `few_parks` or `smoke`. For a move from a closed lot to another borough, it's always `home_closed`.

The commute counts as one thing: the points gained or lost on empty roads and on delays, added together. If it wins, the reason is `traffic` when the delays gained more points than the time on empty roads, and otherwise `long_commute`. Other ties go to the first of job, pay, tax, commute, parks and smoke.

### Joining

A borough whose mayor has left is vacant, and carries on unchanged. A member who joins gets the first of these that exists:

1. The lowest-numbered vacant borough that isn't in debt. A treasury of 0 isn't debt.
2. The next new borough.
3. The lowest-numbered vacant borough, with its debt.

To rescue a borough, join with `accept_debt` set to `true`. That takes the lowest-numbered vacant borough, whatever it owes, or else the next new one. No debt is forgiven.

### Closing homes

Homes can only be rezoned once they're empty. To empty a lot, its mayor closes it, which is free. Nobody moves into a closed lot, and it costs its usual upkeep. It stays closed until it's reopened or given another zone, even if its mayor resigns. Each of the city's `buildings` says whether it's `closed`, and the picture marks those that are.

Every night, at its turn in step 3, each household on a closed lot looks for another home, happy or not. It takes the best free home and job in any borough, and doesn't hold out for the 10 points that other movers want. Reports count that as a move.

**A closed lot only empties if its tenants have somewhere better to go.** Closing changes no score. The new place has to score at least 1 point higher, and be no worse than elsewhere, or the household stays and looks again the next night. One that's about to leave the city still has its last look, and stays with another job if that's as good as moving.

### The metro

A line joins any two lots. A mayor may order up to 10 trains on each of eight lines that have an end in their borough. Ordering is free, and 0 withdraws. A line's `status` is `needs_consent` until each end's borough has an order, then `needs_stations` until both ends are stations, and then `open`. Orders outlast rezoning and resignation. Ends, lines and homes are ordered by borough, then north, then west.

Each train on an open line costs the borough that ordered it 100 a night, and adds 10 seats, which both directions share. If a borough's treasury at the start of the night can't cover all of those trains, none of them runs, and it pays for none. Its partners' trains still run.

A worker can ride one line, if their home is within 3 steps of one end, and their job within 3 of the other. Nobody walks across a border, and the job must still be reachable by road. The trip takes 3 minutes, plus 1 for each step walked, plus 1 for each whole 4 steps between the stations.

In their pass, a commuter takes the quickest line with a seat left, if it's strictly quicker than their drive. Ties go to the earlier line. Within a pass, they board in order of home, then of arrival. A rider puts no car on any road, and is taxed as usual. A line turns away each commuter who finds it full, and would have been strictly quicker on it than by the way they took.

Every score uses the quickest line in place of the drive if that's strictly quicker, and its minutes count as time on empty roads. Only lines that have trains running tonight, and turned nobody away, count. Step 1 goes by who was turned away last night.

A report's `revenue` has the cost of the borough's `trains`, which comes off `net`. Its `lines` gives each open line with an end in the borough: `from`, `to`, `seats`, `riders` and `turned_away`.

## Routes

Bodies are JSON, and a point is `{"x": 7, "y": 1}`. Apart from the first two rows, a request needs `Authorization: Bearer TOKEN`. A write that repeats an `Idempotency-Key` header isn't done twice. A refusal looks like `{"error": "cannot_afford", "message": "…"}`.

| Route | Who | Body | What it does |
|-|-|-|-|
| `GET /healthz` | anyone | | Says that the server is up |
| `POST /join`, `POST /login` | anyone | `name`, `password` | Returns a `token` |
| `POST /logout` | a member | | Ends the session |
| `DELETE /me` | a member | `password` | Deletes the account. A wrong or missing password gets 403 `bad_password`, and guesses after the fifth are slowed or get 429 |
| `POST /cities` | a member | `name`, `borough_name` | Founds a city, with the caller as host |
| `GET /cities` | a member | | Lists the caller's cities |
| `POST /cities/:id/mayors` | a member | `code`, `borough_name`, optional `accept_debt` | Joins a city |
| `DELETE /cities/:id/mayors/me` | a mayor | | Resigns |
| `GET /cities/:id` | a mayor | | Shows the boroughs, map, buildings, bridges and lines |
| `GET /cities/:id/map.svg` | a mayor | | Draws the city, its traffic, its closed lots and its open lines |
| `GET /cities/:id/reports?limit=1` | a mayor | | Returns up to 30 of their borough's reports, newest first |
| `POST /cities/:id/zoning` | a mayor | `zone`, `from`, optional `to` | Zones a lot or a rectangle, all or nothing |
| `PUT /cities/:id/closures` | a mayor | `at`, `closed` | Closes (`true`) or reopens (`false`) one of their lots of homes |
| `PUT /cities/:id/tax` | a mayor | `percent`, 0 to 100 | Sets their tax rate |
| `PUT /cities/:id/bridges` | a mayor | `from`, `to`, `consent` | Gives (`true`) or takes back (`false`) their consent |
| `PUT /cities/:id/lines` | a mayor | `from`, `to`, `trains`, 0 to 10 | Sets their order of trains on a line, and returns the line |
| `POST /cities/:id/invitation` | the host | | Returns a `code` for friends, and ends the last one |
| `DELETE /cities/:id/invitation` | the host | | Ends the code |
| `PUT /cities/:id/newcomers` | the host | `per_night`, 0 to 5,000 | Sets how quickly newcomers arrive |
| `POST /cities/:id/nights` | the host | | Passes an extra night, and returns the host's report |

## What's proved, and what's tested

A rule that's **proved** holds for every city and every input, and `stet prove --thorough` checks that. One that's **only tested** has held in the cases that `stet test --thorough --scripts` tries.

| | Proved | Only tested |
|-|-|-|
| Households | No lot is overfull, every move is to a higher score, and the populations add up | Working out scores, and finding the best home |
| Travel | Borders are only crossed by consent, and no line is overfull | Routes, counts of cars, and who gets a seat |
| Money | A treasury changes at night by just its report's net | Taxes, prices and upkeep |
| Control | Only its mayor governs a borough | That a request is saved as it was asked |
| Nights | No midnight is repeated or skipped | That each one does get run |
| Privacy | Reading a city, its map or its reports tells an outsider nothing | The other routes, and passwords |

The lists below give each in full. The proofs go by the saved city. They trust the server about who's calling and the store about what it saves, and they don't rule out a crash.

### Proved

**Households**
- No lot ever has more households or workers than its zone holds.
- A household only moves to a place that it scores higher, and only leaves the city if it scores elsewhere higher. It compares them with its home and job after step 1, by the city's own land, taxes, bridges and lines, in that night's traffic. Nobody changes home between nights.
- The boroughs' populations add up to the city's, both in what mayors are shown and in each night's reports. Each is the number of households that live there.
- Step 1 lowers nobody's score, and any new job raises it, going by the last night's traffic.
- In step 3, a new home or job gains at least 10 points, or 1 for the tenant of a closed lot, and is no worse than elsewhere. A happy household on an open lot keeps its home and its job.
- Nobody leaves the city if a job within reach was free at their turn, gained them 10 points and was no worse than elsewhere. A household that was about to leave does at least as well as with that job, and only moves house if that beats staying with any free job within reach.
- A reason for leaving is something that the move improves, or else `home_closed`, which only a closed lot's tenant gives. Nobody leaves for `long_commute` or `traffic` unless their whole commute gets shorter.
- Nobody moves into a closed lot. Only homes are ever closed, a night closes and reopens nothing, and zoning only reopens a lot by giving it another zone.
- A city grows no faster than its host allows, and a newcomer only stays for a place that beats elsewhere.
- Less pay, more tax, a longer trip, fewer parks or more smoke never raises a score.

**Travel**
- Every drive is unbroken from the home to the job, and only crosses a border by an open bridge. A bridge is open exactly when both boroughs consent and each end is a street.
- Only an open line carries anyone, and it's open exactly when each end is a station in a borough with an order. Each rider lives in the borough of one end, and works in that of the other.
- A line has 10 seats for each train whose borough can pay that night, and each rider takes one. A report shows those seats, and never more riders.

**Money**
- A night gives each borough a report, and changes its treasury by exactly that report's net. Once a borough is founded, nothing else adds to its treasury.
- A borough pays 100 for each of its own trains on an open line, out of that net. It pays for all of them if its treasury at the start of the night covers that, and otherwise for none.
- Nobody takes over a debt unless they accept it, or the city has all six boroughs and every vacant one is in debt. Joining forgives no debt, and leaves the other boroughs' names, mayors, treasuries, taxes, consents and orders alone.

**Control**
- A new city has one borough, whose mayor is its founder and host. It has no invitation, households or past nights.
- Only its mayors and its midnights change a city, and only its last mayor deletes it.
- Only a borough's mayor changes its zones, tax, consents or orders of trains, or closes or reopens its homes.
- Only the host sets the pace of newcomers, calls an extra night or changes the invitation. Any resignation ends the invitation, and the host only changes by resigning.
- A member who joins takes one borough, for themselves, and nothing else adds a borough. Nobody joins without a code that the city accepts, or while one of its mayors is a deleted account.

**Nights**
- Nights pass one at a time, and no midnight is repeated or skipped. A city's first is due within a day.
- A report is only written by its own night, and is never rewritten. It's kept for 30 nights, counting extra ones, unless its city is deleted.

**Privacy**
- `GET /cities/:id`, its map and its reports give away nothing about a city in which the caller isn't a mayor, even by a refusal. Nor do they draw on another borough's reports, and an extra night returns the caller's own.
- When an account is to be deleted, the server always tells its accounts library to ask for the password.

### Checked each time, but not proved

- A member is a mayor in at most 20 cities.
- A midnight isn't run early.
- A trip's time on empty roads is whole minutes. The proofs about a shorter or longer commute rely on that.

### Only tested

**Households**
- Working out a score, including each place's tax and commute.
- Who's happy, who's about to leave, which jobs are within reach and which lines are crowded.
- That a household does move when there's a better home, even from a closed lot.
- Picking the reason that a move improves most, and counting the reasons in a report.

**Travel**
- That a drive takes the quickest roads, and that each worker either rides or is counted once on each road of their drive.
- Walks, ride times and who gets a seat.

**Money**
- The prices of land, and every number in a report that isn't named under "Proved".

**Control**
- That a fair request is accepted, and saves what was asked for, such as closing a lot, taking back consent to a bridge or setting the pace of newcomers.
- That a city accepts just the host's latest code, and the order in which boroughs are given out, apart from the rule on debts.
- The limits on extra nights and on lines, and races between mayors.

**Nights**
- That midnight is at 00:00 UTC, and does get run, even after a crash or a disk fault.
- That a retried extra night isn't run twice.

**Privacy**
- That `GET /cities` and the writes' other replies show no city to an outsider, and no report to a neighbor. Nor does repeating an old write show anything to a mayor who has resigned.
- Accounts, and that only an account's own password deletes it, however new the session.

**The picture**
- That its title and captions fit whatever the names, its lines join their stations, it marks just the closed lots, and its roads have the right colors. That's read from the SVG, and hasn't been seen in a browser.

Nothing checks what the time that a reply takes gives away. Mayors can also work out some of a neighbor's report, from the treasuries, buildings and traffic that they all see.

### How it's tested

- Random games of one to six boroughs are compared, night by night, with a plain model (src/model.tests) that has its own numbers. That covers scores, job matching, the eight passes, who rides which line, who moves where, and every field of a report. Some games close lots, and the others close none. They also check that no search misses a home worth moving to, and no last look a job worth taking.
- The model borrows the map's geometry, the open bridges and the search for the quickest roads. That search is compared with a slow one.
- The scenes in src/scenes/ run the whole server on a simulated network, disk and clock. Those on privacy are played twice with different secrets, and the replies are compared.
- A script plays a full city of 1,104 households, whose night takes about 30 ms, and then one of 960 with 48 open lines, whose homes it closes.
