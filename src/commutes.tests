import ./sketches { at, crossing_in_row, sketch }

// Returns the cars on the near bridge and on the far one.
fn cars_on_bridges(commuters: Size) -> (Int, Int) {
  zones = sketch([
    "......H##S",
    ".......##.",
  ])
  (near, far) = (crossing_in_row(0), crossing_in_row(1))
  commutes = List.filled(commuters, Commute { home: at(6, 0), job: at(9, 0) })
  var services = List<Service>()
  traffic = route(Network(zones, [near, far]), commutes, edit services)
  (traffic.get(Road.bridge(near)) else 0, traffic.get(Road.bridge(far)) else 0)
}

test "light traffic all takes the short way" { expect cars_on_bridges(24) == (24, 0) }

test "later passes go around a clogged bridge" { expect cars_on_bridges(80) == (50, 30) }

test "every commuter is counted once, however the passes divide them" {
  commuters = each(0..20)
  (near, far) = cars_on_bridges(commuters)
  expect near + far == commuters
}

test "seats go to the earlier passes, and within a pass by home and then by arrival" {
  zones = sketch([
    "HH.............S",
    "################",
    "T.............ST",
  ])
  var services: List<Service> = [Service(metro.Line { low: at(0, 2), high: at(15, 2) }, 4)]

  // The nine from the western home go first, and the first of them to arrive works at `other`.
  (west, east, job, other) = (at(0, 0), at(1, 0), at(14, 2), at(15, 0))
  commutes = List.filled(8, Commute { home: east, job })
    + [Commute { home: west, job: other }]
    + List.filled(8, Commute { home: west, job })
  traffic = route(Network(zones, [crossing_in_row(1)]), commutes, edit services)
  expect services[0].riders.map(it => (it.home, it.job))
    == [(west, other), (west, job), (east, job), (west, job)]
  expect traffic[Road.bridge(crossing_in_row(1))] == 13
}
