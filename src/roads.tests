import random
import ./sketches { at, crossing_in_row, sketch }

fn trip(network: Network, traffic: Traffic, from: Lot, to: Lot) -> Trip? {
  network.routes_from(from, network.legs(traffic)).trip_to(to)
}

test "a road at its capacity takes twice as long" {
  network = Network(sketch(["H##S"]), [])
  expect trip(network, Map(), at(0, 0), at(3, 0)) == Trip { clear_seconds: 120 }

  traffic = Map.of_pairs([(Road.street(at(1, 0)), 40)])
  expect trip(network, traffic, at(0, 0), at(3, 0))
    == Trip { clear_seconds: 120, delay_seconds: 60 }
}

test "neither streets nor driveways cross a border without a bridge" {
  zones = sketch(["......H##S", "", "......H#S", "", ".......H#S"])
  network = Network(zones, [])
  expect trip(network, Map(), at(6, 0), at(9, 0)) is none
  expect trip(network, Map(), at(6, 2), at(8, 2)) is none
  expect trip(network, Map(), at(7, 4), at(9, 4)) is none

  bridged = Network(zones, [crossing_in_row(0)])
  expect trip(bridged, Map(), at(6, 0), at(9, 0)) == Trip { clear_seconds: 240 }
}

// Whether a car can go straight from one road to the other, judged only by where they lie.
fn are_joined(a: Road, b: Road) -> Bool {
  match (a, b) {
    (:street(p), :street(q)) =>
      grid.borough_of(p) == grid.borough_of(q) and grid.distance(p, q) == 1
    (:street(lot), :bridge(bridge)) | (:bridge(bridge), :street(lot)) =>
      lot == bridge.low or lot == bridge.high
    (:bridge(_), :bridge(_)) => false
  }
}

// A slow model, which improves the time to each road until nothing changes.
fn model_seconds(traffic: Traffic, from: Lot) -> Map<Road, Int> {
  var best = Map<Road, Int>(), has_changed = true
  while has_changed {
    has_changed = false
    for road, cars in traffic {
      var starts =
        best.filter_map((other, seconds) => if are_joined(other, road) { seconds } else { none })
      if road is :street(_) and are_joined(:street(from), road) { starts.push(0) }
      seconds = (starts.min() else continue) + road.clear_seconds() + road.delay_seconds(cars)
      if best.get(road) != seconds {
        best[road] = seconds
        has_changed = true
      }
    }
  }

  best
}

test "routes are unbroken, and as quick as a slow model's" (seed: u32) {
  var rng = random.new(seed)
  zones = List.filled_by(128, _ => if rng.chance(0.65) { Zone.street } else { Zone.shops })
  bridges = List
    .filled_by(8, y => crossing_in_row(y))
    .filter(it => zones[it.low] == :street and zones[it.high] == :street and rng.chance(0.5))
  network = Network(zones, bridges)
  traffic = Map.of(network.roads, road => (road, rng.below(100)))
  from = Lot(rng.below(128))

  (routes, model) = (network.routes_from(from, network.legs(traffic)), model_seconds(traffic, from))
  for to in 0..128 {
    ends = model.filter_map((road, seconds) => {
      if road is :street(_) and are_joined(road, :street(to)) { seconds } else { none }
    })

    expect routes.trip_to(to).map(found => found.seconds()) == ends.min()

    roads = routes.roads_to(to) else continue
    expect roads.sum(road => road.clear_seconds() + road.delay_seconds(traffic[road])) == ends.min()
    expect are_joined(:street(to), roads[0]) and are_joined(roads[roads.size - 1], :street(from))
    for i in 1..roads.size { expect are_joined(roads[i - 1], roads[i]) }
  }
}
