import ./roads { Network, Traffic }
import ./sketches { at, town_of }

// The roads are clear, and both boroughs have this tax rate.
fn outlook_at(town: Town, tax_percent: Int) -> Outlook {
  Outlook(town.zones, [tax_percent, tax_percent], Network(town.zones, []), Traffic())
}

fn welcome(edit town: Town, count: Size, tax_percent: Int) -> Int {
  outlook = outlook_at(town, tax_percent)
  welcome_newcomers(edit town, outlook, Market(town, outlook), town.households.size, count).size
}

test "newcomers stop at the host's pace, the last home or the last job" {
  (rows, count, expected) =
    each((["H#S"], 5, 5), (["H##F"], 50, 8), (["H#S", "H#"], 50, 8), (["H#.#S"], 50, 0))
  var town = town_of(rows)
  expect welcome(edit town, count, 10) == expected
}

test "high taxes put off the thrifty first" {
  var town = town_of(["H#S"])
  expect welcome(edit town, 6, 80) == 0 and welcome(edit town, 6, 23) == 4
  expect town.households.all(it => it.taste != :thrifty)
}

test "a newcomer doesn't stay for a place that only ties with elsewhere" {
  // At 34%, a hurried household scores 200 - 2 * 68 - 4 here, and 60 elsewhere too.
  var town = town_of(["H#S"])
  expect welcome(edit town, 3, 34) == 0 and welcome(edit town, 3, 33) == 1
}

test "each newcomer takes the place that suits its own taste" {
  var town = town_of([
    "H.....HP",
    "########",
    "S",
  ])
  _ = welcome(edit town, 3, 10)
  expect town.households.map(it => (it.taste, it.place.home))
    == [(:thrifty, at(0, 0)), (:hurried, at(0, 0)), (:outdoorsy, at(6, 0))]
}

test "a worker takes a better job, and someone jobless gets the one that they leave" {
  // The jobless household came first, and can't reach the factory's street.
  var town = town_of([
    "H#S#H",
    "...##",
  ])
  town.admit(Household { id: 0, taste: :thrifty, place: Place { home: at(0, 0), job: none } })
  for id in 1..=8 {
    town.admit(Household { id, taste: :thrifty, place: Place { home: at(4, 0), job: at(2, 0) } })
  }

  match_jobs(edit town, outlook_at(town, 10), 1)
  expect town.households[0].place.job is none

  town.rezone(at(5, 1), :factory)
  match_jobs(edit town, outlook_at(town, 10), 2)
  expect town.workers[at(5, 1)] == 2 and town.households[0].place.job == at(2, 0)
  for night in 3..7 { match_jobs(edit town, outlook_at(town, 10), night) }
  expect town.workers[at(5, 1)] == 8
}

test "a job is lost when the way to it is cut" {
  var town = town_of(["H###S"])
  _ = welcome(edit town, 3, 10)
  town.rezone(at(2, 0), :empty)
  match_jobs(edit town, outlook_at(town, 10), 1)
  expect town.households.size == 3 and town.workers[at(4, 0)] == 0
}

// One thrifty household in borough 0, beside its job. Borough 1 has a home and a job to spare.
fn town_with_one_household() -> Town {
  var town = town_of(["H#S.....H#S"])
  town.admit(Household { id: 0, taste: :thrifty, place: Place { home: at(0, 0), job: at(2, 0) } })
  town
}

test "only an unhappy household moves, and only to somewhere clearly better" {
  (taxes, does_move) = each(
    ([30, 10], true),
    ([10, 0], false),   // It's content where it is.
    ([20, 20], false),  // a tie
    ([20, 19], false),  // 6 points better
    ([20, 18], true),   // 12 points better
    ([90, 50], false),  // better, but worse than elsewhere
  )
  var town = town_with_one_household()
  outlook = Outlook(town.zones, taxes, Network(town.zones, []), Traffic())
  moves = move_unhappy(edit town, outlook, Market(town, outlook), 5)
  if does_move {
    expect moves == [Move { from: at(0, 0), to: at(8, 0), reason: :high_tax }]
    expect town.households[0].place == Place { home: at(8, 0), job: at(10, 0) }
  } else {
    expect moves == [] and town == town_with_one_household()
  }
}

test "an unhappy household waits for its turn to search, unless it's about to leave" {
  (tax_percent, moves) = each((25, 0), (40, 1))
  var town = town_with_one_household()
  outlook = Outlook(town.zones, [tax_percent, 10], Network(town.zones, []), Traffic())
  expect move_unhappy(edit town, outlook, Market(town, outlook), each(1..5)).size == moves
}

test "an unhappy household takes a better home, even if its own lot has room" {
  // It scores 64 here, and isn't about to leave. So it doesn't weigh the 76 that it would score
  // here with a factory job, and takes the 74 next door.
  var town = town_of(["HH..F", "#####", "S"])
  town.admit(Household { id: 0, taste: :thrifty, place: Place { home: at(1, 0), job: at(0, 2) } })
  outlook = outlook_at(town, 22)
  expect move_unhappy(edit town, outlook, Market(town, outlook), 5).size == 1
  expect town.households[0].place == Place { home: at(0, 0), job: at(4, 0) }
}

test "a household leaves the city once its grievance outgrows its patience" {
  var town = town_with_one_household()
  harsh = outlook_at(town, 25)  // 22 points worse than elsewhere
  for _ in 0..2 { expect lose_the_fed_up(edit town, harsh) == [] }
  expect lose_the_fed_up(edit town, outlook_at(town, 21)) == []  // 2 points better
  expect lose_the_fed_up(edit town, harsh) == [Move { from: at(0, 0), to: none, reason: :high_tax }]
  expect town.households == []
}

test "good nights wear a grievance away" {
  var town = town_with_one_household()
  for night in 0..20 {
    expect lose_the_fed_up(edit town, outlook_at(town, if night % 3 == 2 { 10 } else { 25 })) == []
  }
}
