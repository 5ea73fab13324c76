import ./sketches { at, crossing_in_row, sketch }

// Returns the cars on the near bridge and on the far one.
fn cars_on_bridges(commuters: Size) -> (Int, Int) {
  zones = sketch([
    "......H##S",
    ".......##.",
  ])
  (near, far) = (crossing_in_row(0), crossing_in_row(1))
  commutes = List.filled(commuters, Commute { home: at(6, 0), job: at(9, 0) })
  traffic = route(Network(zones, [near, far]), commutes)
  (traffic.get(Road.bridge(near)) else 0, traffic.get(Road.bridge(far)) else 0)
}

test "light traffic all takes the short way" { expect cars_on_bridges(24) == (24, 0) }

test "later passes go around a clogged bridge" { expect cars_on_bridges(80) == (50, 30) }

test "every commuter is counted once, however the passes divide them" {
  commuters = each(0..20)
  (near, far) = cars_on_bridges(commuters)
  expect near + far == commuters
}
