import ./sketches { at, clear_outlook, crossing_in_row, town_of }

// The roads are clear, and both boroughs have this tax rate.
fn outlook_at(town: Town, tax_percent: Int) -> Outlook {
  clear_outlook(town.zones, [tax_percent, tax_percent])
}

fn welcome(edit town: Town, count: Size, tax_percent: Int) -> Int {
  outlook = outlook_at(town, tax_percent)
  welcome_newcomers(edit town, outlook, Market(town, outlook), town.households.size, count).size
}

test "newcomers stop at the host's pace, the last home or the last job" {
  (rows, count, expected) =
    each((["H#S"], 5, 5), (["H##F"], 50, 8), (["H#S", "H#"], 50, 8), (["H#.#S"], 50, 0))
  var town = town_of(rows)
  expect welcome(edit town, count, 10) == expected
}

test "high taxes put off the thrifty first" {
  var town = town_of(["H#S"])
  expect welcome(edit town, 6, 80) == 0 and welcome(edit town, 6, 23) == 4
  expect town.households.all(it => it.taste != :thrifty)
}

test "a newcomer doesn't stay for a place that only ties with elsewhere" {
  // At 34%, a hurried household scores 200 - 2 * 68 - 4 here, and 60 elsewhere too.
  var town = town_of(["H#S"])
  expect welcome(edit town, 3, 34) == 0 and welcome(edit town, 3, 33) == 1
}

test "each newcomer takes the place that suits its own taste" {
  var town = town_of([
    "H.....HP",
    "########",
    "S",
  ])
  _ = welcome(edit town, 3, 10)
  expect town.households.map(it => (it.taste, it.place.home))
    == [(:thrifty, at(0, 0)), (:hurried, at(0, 0)), (:outdoorsy, at(6, 0))]
}

test "a worker takes a better job, and someone jobless gets the one that they leave" {
  // The jobless household came first, and can't reach the factory's street.
  var town = town_of([
    "H#S#H",
    "...##",
  ])
  town.admit(Household { id: 0, taste: :thrifty, place: Place { home: at(0, 0), job: none } })
  for id in 1..=8 {
    town.admit(Household { id, taste: :thrifty, place: Place { home: at(4, 0), job: at(2, 0) } })
  }

  match_jobs(edit town, outlook_at(town, 10), 1)
  expect town.households[0].place.job is none

  town.rezone(at(5, 1), :factory)
  match_jobs(edit town, outlook_at(town, 10), 2)
  expect town.workers[at(5, 1)] == 2 and town.households[0].place.job == at(2, 0)
  for night in 3..7 { match_jobs(edit town, outlook_at(town, 10), night) }
  expect town.workers[at(5, 1)] == 8
}

test "a job is lost when the way to it is cut" {
  var town = town_of(["H###S"])
  _ = welcome(edit town, 3, 10)
  town.rezone(at(2, 0), :empty)
  match_jobs(edit town, outlook_at(town, 10), 1)
  expect town.households.size == 3 and town.workers[at(4, 0)] == 0
}

// One thrifty household in borough 0, beside its job. Borough 1 has a home and a job to spare.
fn town_with_one_household() -> Town {
  var town = town_of(["H#S.....H#S"])
  town.admit(Household { id: 0, taste: :thrifty, place: Place { home: at(0, 0), job: at(2, 0) } })
  town
}

test "only an unhappy household moves, and only to somewhere clearly better" {
  (taxes, does_move) = each(
    ([30, 10], true),
    ([10, 0], false),   // It's content where it is.
    ([20, 20], false),  // a tie
    ([20, 19], false),  // 6 points better
    ([20, 18], true),   // 12 points better
    ([90, 50], false),  // better, but worse than elsewhere
  )
  var town = town_with_one_household()
  outlook = clear_outlook(town.zones, taxes)
  moves = take_turns(edit town, outlook, Market(town, outlook), 5)
  if does_move {
    expect moves == [Move { from: at(0, 0), to: at(8, 0), reason: :high_tax }]
    expect town.households[0].place == Place { home: at(8, 0), job: at(10, 0) }
  } else {
    expect moves == [] and town == town_with_one_household()
  }
}

test "an unhappy household waits for its turn to search, unless it's about to leave" {
  (tax_percent, moves) = each((25, 0), (40, 1))
  var town = town_with_one_household()
  outlook = clear_outlook(town.zones, [tax_percent, 10])
  expect take_turns(edit town, outlook, Market(town, outlook), each(1..5)).size == moves
}

test "an unhappy household takes a better home, even if its own lot has room" {
  // It scores 64 here, and isn't about to leave. So it doesn't weigh the 76 that it would score
  // here with a factory job, and takes the 74 next door.
  var town = town_of(["HH..F", "#####", "S"])
  town.admit(Household { id: 0, taste: :thrifty, place: Place { home: at(1, 0), job: at(0, 2) } })
  outlook = outlook_at(town, 22)
  expect take_turns(edit town, outlook, Market(town, outlook), 5).size == 1
  expect town.households[0].place == Place { home: at(0, 0), job: at(4, 0) }
}

test "a household leaves the city once its grievance outgrows its patience" {
  var town = town_with_one_household()
  harsh = outlook_at(town, 25)  // 22 points worse than elsewhere
  for _ in 0..2 { expect lose_the_fed_up(edit town, harsh) == [] }
  expect lose_the_fed_up(edit town, outlook_at(town, 21)) == []  // 2 points better
  expect lose_the_fed_up(edit town, harsh) == [Move { from: at(0, 0), to: none, reason: :high_tax }]
  expect town.households == []
}

test "good nights wear a grievance away" {
  var town = town_with_one_household()
  for night in 0..20 {
    expect lose_the_fed_up(edit town, outlook_at(town, if night % 3 == 2 { 10 } else { 25 })) == []
  }
}

// ## Last looks

// This household leaves on any night that elsewhere, which it scores at 70, beats its place.
fn at_wits_end(id: Int, home: Lot, job: Lot?) -> Household {
  Household { id, taste: :thrifty, place: Place { home, job }, grievance: 275 }
}

// The roads are clear, and a bridge in the top row joins the two boroughs.
fn bridged_outlook(town: Town, tax_percents: [Int]) -> Outlook {
  clear_outlook(town.zones, tax_percents, [crossing_in_row(0)])
}

// Runs step 3 of a night, and returns its moves, including those out of the city.
fn run_step_3(edit town: Town, outlook: Outlook, night: Size) -> List<Move> {
  moves = take_turns(edit town, outlook, Market(town, outlook), night)
  moves + lose_the_fed_up(edit town, outlook)
}

test "a last look takes a job in any borough, on the same terms as a move" {
  // The job to the west is 4 minutes away, and the one over the bridge is 5.
  (taxes, stays) = each(
    ([21, 17], true),   // from 66 to 76
    ([21, 18], false),  // from 66 to 73, which is under 10 points
    ([30, 10], true),   // from 12 to 70
    ([30, 11], false),  // from 12 to 67, which is worse than elsewhere
  )
  var town = town_of(["S####H###S"])
  town.admit(at_wits_end(0, at(5, 0), at(0, 0)))
  moves = run_step_3(edit town, bridged_outlook(town, taxes), each(1..=5))
  if stays {
    expect moves == [] and town.households[0].place == Place { home: at(5, 0), job: at(9, 0) }
  } else {
    expect moves == [Move { from: at(5, 0), to: none, reason: :high_tax }]
  }
}

test "a last look breaks a tie between jobs as step 1 does, and the grievance goes by the new job" {
  (rows, first) = each(([".S", "H#S", ".S"], at(1, 0)), (["S#H#S", "", ""], at(0, 0)))
  var town = town_of(rows)
  town.admit(at_wits_end(0, Lot(town.zones.find(:homes) else panic("there's a home")), none))
  outlook = outlook_at(town, 10)
  expect with_jobs_matched(town, outlook, 1).households[0].place.job == first

  // It scores 138 there, so 68 points come off.
  expect run_step_3(edit town, outlook, 1) == []
  expect town.households[0].place.job == first and town.households[0].grievance == 207
}

test "a job that's given up in a last look is free for later households, and for newcomers" {
  // The shops are full of workers from the eastern homes, who score 66 with them and 84 with the
  // factory. From the western homes the shops score 72, and the factory is out of reach.
  var town = town_of([
    "H#S####H",
    ".......#",
    ".......#",
    "......F#",
  ])
  town.admit(at_wits_end(0, at(0, 0), none))
  for id in 1..=8 { town.admit(at_wits_end(id, at(7, 0), at(2, 0))) }
  town.admit(at_wits_end(9, at(0, 0), none))

  // The first household's turn came too soon.
  outlook = outlook_at(town, 21)
  expect run_step_3(edit town, outlook, 1) == [Move { from: at(0, 0), to: none, reason: :no_job }]
  expect town.households.map(it => it.place.job)
    == List<Lot?>.filled(8, at(6, 3)) + [some(at(2, 0))]
  expect welcome(edit town, 30, 21) == 7 and town.workers[at(2, 0)] == 8
}

// ## Closed lots

test "a closed lot's tenant takes any better home on any night, unless elsewhere beats it" {
  (taxes, does_move) = each(
    ([10, 9], true),    // It's content where it is, and gains 6 points.
    ([10, 10], false),  // a tie
    ([10, 11], false),  // 6 points worse
    ([23, 21], true),   // from 60 to 72
    ([23, 22], false),  // from 60 to 66, which is worse than elsewhere
  )
  var town = town_with_one_household()
  town.set_closed(at(0, 0), true)
  before = copy town
  outlook = clear_outlook(town.zones, taxes)
  moves = take_turns(edit town, outlook, Market(town, outlook), each(1..=5))
  if does_move {
    expect moves == [Move { from: at(0, 0), to: at(8, 0), reason: :home_closed }]
    expect town.households[0].place == Place { home: at(8, 0), job: at(10, 0) }
  } else {
    expect moves == [] and town == before
  }
}

test "one point is enough to move out of a closed lot" {
  // From the eastern home, the commute takes 4 minutes and not 6, which saves 4 points. Its tax
  // costs 3 more.
  var town = town_of([
    ".H#######H",
    ".......S",
  ])
  town.admit(Household { id: 0, taste: :thrifty, place: Place { home: at(1, 0), job: at(7, 1) } })
  town.set_closed(at(1, 0), true)
  outlook = bridged_outlook(town, [10, 11])
  (before, after) = (town.households[0].place, Place { home: at(9, 0), job: at(7, 1) })
  expect outlook.score(:thrifty, after) == outlook.score(:thrifty, before) + 1
  expect run_step_3(edit town, outlook, 1).size == 1 and town.households[0].place == after
}

test "a closed lot's tenant who leaves the city has the usual reason" {
  var town = town_of(["H#S"])
  town.admit(at_wits_end(0, at(0, 0), at(2, 0)))
  town.set_closed(at(0, 0), true)
  expect run_step_3(edit town, outlook_at(town, 30), 1)
    == [Move { from: at(0, 0), to: none, reason: :high_tax }]
}

test "a last look from a closed lot only moves house if that beats staying with another job" {
  // The household scores 64 at (1, 0), with the shops. Elsewhere scores 70.
  (top_row, bottom_row, chosen): (Str, Str, Place?) = each(
    ("HH..F", "S", Place { home: at(1, 0), job: at(4, 0) }),  // 76 here, and 74 next door
    (".H..F", "SH", Place { home: at(1, 0), job: at(4, 0) }),  // 76 in both
    (".HH...F", "S", Place { home: at(2, 0), job: at(6, 0) }),  // 72 here, and 74 next door
    ("HH....F", "S", Place { home: at(1, 0), job: at(6, 0) }),  // 72 here, and 70 next door
    (".H....F", "S", none),  // With no move to replace, a job that gains 8 points isn't enough.
  )
  var town = town_of([top_row, "#######", bottom_row])
  town.admit(at_wits_end(0, at(1, 0), at(0, 2)))
  town.set_closed(at(1, 0), true)
  _ = run_step_3(edit town, outlook_at(town, 22), each(1..=5))
  expect town.households.first()?.place == chosen
}
