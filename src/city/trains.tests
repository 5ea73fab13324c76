import ../sketches { at, city_of, crossing_in_row }

// Ann has 3 trains to Bo's borough, 2 within her own, and 10 on a line that he hasn't agreed to. Bo
// has 1 train.
fn city_with_three_lines() -> City {
  var city = city_of(2)
  for lot in [0, 7, 64] { city.town.rezone(lot, :station) }
  for (low, high, trains) in [(0, 64, 3), (0, 7, 2), (7, 64, 10)] {
    city.set_order(0, Line { low, high }, trains)
  }

  city.set_order(1, Line { low: 0, high: 64 }, 1)
  city
}

test "a borough runs all of its trains on open lines, or none" {
  (treasury, bill, seats): (Int, Int, List<Int>) =
    each((500, 500, [20, 40]), (499, 0, [0, 10]), (0, 0, [0, 10]), (-1, 0, [0, 10]))
  var city = city_with_three_lines()
  city.boroughs[0].treasury = treasury
  [ann, bo] = city.pass_night() else panic("there are two boroughs")
  expect (ann.revenue.trains, bo.revenue.trains) == (bill, 100)
  expect ann.lines.map(it => it.seats) == seats and bo.lines == ann.lines[1..]
  expect city.boroughs[0].treasury == treasury + 200 - 100 - bill
}

test "a borough whose mayor has resigned still runs its trains" {
  var city = city_with_three_lines()
  city.resign(1)
  bo = city.pass_night()[1]
  expect bo.revenue.trains == 100 and bo.lines.map(it => it.seats) == [40]
}

test "in step 1, a worker counts on a line that runs tonight and wasn't crowded last night" {
  var city = city_of(2)
  for lot, zone in sketches.sketch(["H##############S", "T.........S....T"]) {
    city.town.rezone(lot, zone)
  }

  line = Line { low: at(0, 1), high: at(15, 1) }
  for side in 0..2 {
    city.set_consent(side, crossing_in_row(0), true)
    city.set_order(side, line, 1)
  }

  (was_crowded, can_pay) = (each(true, false), each(true, false))
  if was_crowded { city.crowded_lines = [line] }
  for edit borough in city.boroughs {
    borough.treasury = if can_pay { 100 } else { 99 }
  }

  // It's this household's night to look. It drives 11 minutes, and the other job is 15 by car and
  // 8 by train.
  (near, far) = (at(10, 1), at(15, 0))
  city.set_newcomers(0)
  city.town.admit(town.Household {
    id: 4,
    taste: :hurried,
    place: outlook.Place { home: 0, job: near },
  })

  _ = city.pass_night()
  expect city.town.households[0].place.job == if can_pay and not was_crowded { far } else { near }
  expect city.crowded_lines == []
}
