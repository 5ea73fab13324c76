import ./sketches { at, clear_outlook, town_of }

fn household(id: Int, home: Lot, job: Lot?) -> Household {
  Household { id, taste: :thrifty, place: Place { home, job } }
}

test "a lot takes as many people as it holds, and has room again when one goes" {
  var town = town_of(["H#S.....H"])
  (home, shops) = (at(0, 0), at(2, 0))
  for id in 0..8 {
    expect town.has_free_home(home) and town.has_free_job(shops)
    town.admit(household(id, home, shops))
  }

  expect not town.has_free_home(home) and not town.can_hire(shops, none)
  expect town.can_hire(shops, shops) and not town.has_free_home(shops)

  town.set_job(0, none)
  expect town.has_free_job(shops) and not town.has_free_home(home)
  town.move_away(0, clear_outlook(town.zones, [10, 10]))
  town.admit(household(8, at(8, 0), none))
  expect town.has_free_home(home) and town.populations() == [7, 1]
}

test "rezoning a workplace lays off only its own workers" {
  var town = town_of(["H#SF"])
  for id, job in [at(2, 0), at(3, 0)] { town.admit(household(id, at(0, 0), job)) }
  town.rezone(at(3, 0), :shops)
  expect town.households.map(it => it.place.job) == [some(at(2, 0)), none]
}
