import ./outlook { Place }
import ./residents { Move }
import ./roads { Traffic }
import ./sketches { at, clear_outlook, town_of }
import ./town { Household }

// A home in each of boroughs 0 and 1.
const west = 0
const east = 64

// Returns both boroughs' reports on a night with these moves. Borough 1 has a crushing tax.
fn reports_on(town: Town, moves: [Move]) -> List<Report> {
  outlook = clear_outlook(town.zones, [10, 90])
  night = Night {
    number: 1,
    commutes: [],
    traffic: Traffic(),
    services: [],
    train_bills: [0, 0],
    outlook,
    moves: copy moves,
    newcomers_homes: [],
  }

  List.filled_by(2, borough => report_on(borough, town, night))
}

test "a report counts only its own borough's jobless and unhappy" {
  var town = town_of(["H#S.....H#S"])
  places = [
    Place { home: west, job: at(2, 0) },
    Place { home: west, job: none },
    Place { home: east, job: at(10, 0) },
    Place { home: east, job: none },
    Place { home: east, job: none },
  ]

  for id, place in places { town.admit(Household { id, taste: :thrifty, place }) }
  expect reports_on(town, []).map(it => (it.population, it.jobless, it.unhappy))
    == [(2, 1, 1), (3, 2, 3)]
}

test "a move within a borough is neither an arrival nor a departure" {
  within = Move { from: west, to: at(1, 0), reason: :smoke }
  across = Move { from: east, to: west, reason: :high_tax }
  expect reports_on(town_of([]), [within, across, across])
      .map(it => (it.moved_within, it.moved_in, it.departures.size))
    == [(1, 2, 0), (0, 0, 1)]
}

test "departures are grouped by reason and destination, with the largest group first" {
  moves = List.filled(2, Move { from: west, to: east, reason: :smoke })
    + List.filled(1, Move { from: west, to: none, reason: :smoke })
    + List.filled(3, Move { from: west, to: east, reason: :traffic })
  expect reports_on(town_of([]), moves)[0].departures == [
    Departures { reason: :traffic, to_borough: 1, households: 3 },
    Departures { reason: :smoke, to_borough: 1, households: 2 },
    Departures { reason: :smoke, to_borough: none, households: 1 },
  ]
}
