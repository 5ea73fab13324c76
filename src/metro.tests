import ./sketches { at }

fn drive_of(minutes: Int) -> Trip { Trip { clear_seconds: 60 * minutes } }

fn minutes_on(line: Line, home: Lot, job: Lot) -> Int? {
  line.ride_quicker_than(drive_of(1000), Commute { home, job }).map(ride => ride.seconds() / 60)
}

test "a ride takes 3 minutes, 1 for each step walked, and 1 for each whole 4 between stations" {
  (end, minutes) =
    each((at(14, 2), 3 + 3 + 1 + 3), (at(15, 3), 3 + 3 + 1 + 3), (at(15, 4), 3 + 3 + 1 + 4))
  line = Line { low: at(1, 2), high: end }
  expect minutes_on(line, at(0, 0), end - 1) == minutes
  expect minutes_on(line, end - 1, at(0, 0)) == minutes
}

test "nobody walks more than 3 steps, or across a border" {
  line = Line { low: at(0, 0), high: at(8, 0) }
  expect minutes_on(line, at(2, 1), at(11, 0)) == 11
  (home, job) = each((at(2, 2), at(11, 0)), (at(2, 1), at(12, 0)), (at(2, 1), at(7, 0)))
  expect minutes_on(line, home, job) is none and minutes_on(line, job, home) is none
}

test "someone near both ends rides the quicker way round" {
  line = Line { low: at(1, 0), high: at(2, 0) }
  expect minutes_on(line, at(0, 0), at(3, 0)) == 5 and minutes_on(line, at(3, 0), at(0, 0)) == 5
}

test "each full line that's quicker than the way taken turns a commuter away" {
  // The lines take 7, 6, 6 and 8 minutes.
  commute = Commute { home: at(0, 0), job: at(7, 1) }
  ends = [at(6, 0), at(7, 0), at(6, 1), at(5, 0)]
  var services = ends.map(high => Service(Line { low: at(1, 0), high }, 1))
  for (rides, riders, turned_away) in [
    (true, [0, 1, 0, 0], [0, 0, 0, 0]),
    (true, [0, 1, 1, 0], [0, 0, 0, 0]),
    (true, [1, 1, 1, 0], [0, 1, 1, 0]),
    (false, [1, 1, 1, 0], [1, 2, 2, 0]),
  ] {
    expect board(edit services, commute, drive_of(8)) == rides
    expect services.map(it => it.riders.size) == riders
    expect services.map(it => it.turned_away) == turned_away
  }
}

test "a line with no trains running is full" {
  var services: List<Service> = [Service(Line { low: at(1, 0), high: at(6, 0) }, 0)]
  expect not board(edit services, Commute { home: at(0, 0), job: at(7, 0) }, drive_of(8))
  expect services[0].turned_away == 1
}
