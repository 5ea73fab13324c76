// The road network, and the quickest ways through it.
import ./grid { BoroughId, Crossing, Lot }
import ./zones { Zone }

pub type Road = street(Lot) | bridge(Crossing)

// How many cars use each road in a night. A road that's left out has none.
pub type Traffic = Map<Road, Int>

pub fn Road.touches(self, borough: BoroughId) -> Bool {
  match self {
    :street(lot) => grid.borough_of(lot) == borough
    :bridge(bridge) => bridge.touches(borough)
  }
}

pub fn Road.clear_seconds(self) -> Int {
  if self is :street(_) { 60 } else { 120 }
}

// The number of cars that doubles the time that the road takes.
pub fn Road.capacity(self) -> Int {
  if self is :street(_) { 40 } else { 30 }
}

// The time that traffic adds, which grows with the square of the number of cars.
pub fn Road.delay_seconds(self, cars: Int) -> Int {
  @clear_seconds() * cars * cars / (@capacity() * @capacity())
}

// Whether a car can go straight from one road to the other. Two streets never meet across a border.
pub spec fn meet(a: Road, b: Road) -> Bool {
  match (a, b) {
    (:street(p), :street(q)) => grid.are_neighbors_in_borough(p, q)
    (:street(lot), :bridge(bridge)) | (:bridge(bridge), :street(lot)) =>
      lot == bridge.low or lot == bridge.high
    (:bridge(_), :bridge(_)) => false
  }
}

// Whether the road is a street beside the lot, in the same borough.
pub spec fn serves(road: Road, lot: Lot) -> Bool {
  road is :street(street) and grid.are_neighbors_in_borough(lot, street)
}

// Whether the roads lead without a gap from one lot to the other, so that only their bridges cross
// a border.
pub spec fn is_way(roads: [Road], from: Lot, to: Lot) -> Bool {
  roads.size > 0
    and serves(roads[0], from)
    and serves(roads[roads.size - 1], to)
    and every i in 1..roads.size { meet(roads[i - 1], roads[i]) }
}

// Scores round the two parts of a trip separately. With these limits, a longer trip still never
// scores higher.
type ClearSeconds = Int where it >= 0 and it % 60 == 0
type DelaySeconds = Int where it >= 0

// `clear_seconds` is what a trip would take on empty roads, and `delay_seconds` what traffic adds.
pub data Trip { clear_seconds: ClearSeconds = 0, delay_seconds: DelaySeconds = 0 }

pub fn Trip.seconds(self) -> Int { @clear_seconds + @delay_seconds }

// A road's position in `Network.roads`.
type RoadId = Int

pub type Network {
  pub readonly roads: List<Road>,
  links: List<List<RoadId>>,      // by road: the roads that it leads to
  driveways: List<List<RoadId>>,  // by lot: the streets beside it
}
  claim are_links_real(@roads, @links) and are_driveways_real(@roads, @driveways)

spec fn are_links_real(roads: [Road], links: [List<RoadId>]) -> Bool {
  links.size == roads.size and every from, onward in links {
    every to in onward { 0 <= to < roads.size and meet(roads[from], roads[to]) }
  }
}

spec fn are_driveways_real(roads: [Road], driveways: [List<RoadId>]) -> Bool {
  driveways.size <= grid.max_lots and every lot, streets in driveways {
    every id in streets { 0 <= id < roads.size and serves(roads[id], lot) }
  }
}

// Streets and driveways end at their borough's border, so only `bridges` lead across one. Each of
// those needs a street at both ends.
pub fn Network.new(zones: [Zone], bridges: [Crossing]) -> Network {
  require zones.size <= grid.max_lots
  claim every road in result.roads {
    match road {
      :street(lot) => lot < zones.size and zones[lot] == :street
      :bridge(bridge) => bridges.has(bridge)
    }
  }

  var roads = List<Road>(), street_ids = Map<Lot, RoadId>()
  for lot, zone in zones {
    invariant roads == street_ids.keys().map(street => Road.street(street))
    invariant every street, id in street_ids {
      street < lot
        and zones[street] == :street
        and 0 <= id < roads.size
        and roads[id] == :street(street)
    }

    if zone != :street { continue }
    street_ids[lot] = roads.size
    roads.push(:street(lot))
  }

  driveways = List.filled_by(zones.size, lot => {
    grid.neighbors_in_borough(lot).filter_map(neighbor => street_ids.get(neighbor))
  })

  var links = street_ids.map((lot, _) => driveways[lot])
  spec streets = roads
  prove are_links_real(roads, links)  // So far, links only join one borough's streets.
  for done, bridge in bridges {
    invariant roads == streets + bridges[..done].map(it => Road.bridge(it))
    invariant are_links_real(roads, links)  // A bridge is only linked to its own two ends.

    ends: List<RoadId> = [street_ids[bridge.low], street_ids[bridge.high]]
    for end in ends { links[end].push(roads.size) }
    links.push(ends)
    roads.push(:bridge(bridge))
  }

  Network { roads, links, driveways }
}

// Returns the trip along each road by itself, in this traffic.
pub fn Network.legs(self, traffic: Traffic) -> List<Trip> {
  @roads.map(road => Trip {
    clear_seconds: road.clear_seconds(),
    delay_seconds: road.delay_seconds(traffic.get(road) else 0),
  })
}

// The quickest way to the far end of a road.
data Arrival { road: RoadId, previous: RoadId?, trip: Trip }

// The quickest ways from one lot to everywhere that it can reach.
pub type Routes {
  pub readonly network: read Network,
  pub readonly start: Lot,
  arrivals: List<Arrival?>,
}
  claim all_follow_on(@network.roads, @start, @arrivals)

spec fn all_follow_on(roads: [Road], start: Lot, arrivals: [Arrival?]) -> Bool {
  arrivals.size == roads.size and every id, found in arrivals {
    if found is some(arrival) { arrival.road == id and follows_on(roads, start, arrival) }
  }
}

// Whether the arrival's road meets the one before it, or else is beside the start.
spec fn follows_on(roads: [Road], start: Lot, arrival: Arrival) -> Bool {
  0 <= arrival.road < roads.size and match arrival.previous {
    some(previous) => 0 <= previous < roads.size and meet(roads[previous], roads[arrival.road])
    none => serves(roads[arrival.road], start)
  }
}

// This is Dijkstra's algorithm. `legs` comes from `Network.legs`.
pub fn Network.routes_from(self, start: Lot, legs: [Trip]) -> Routes {
  claim result.start == start and result.network.roads == @roads

  var arrivals = List<Arrival?>.filled(@roads.size, none), queue = Heap<Arrival>()
  for road in @driveways[start] {
    invariant every queued in queue.items() { follows_on(@roads, start, queued) }

    queue.push(Arrival { road, previous: none, trip: legs[road] }, is_sooner)
  }

  while queue.pop(is_sooner) is some(arrival) {
    invariant all_follow_on(@roads, start, arrivals)
    invariant every queued in queue.items() { follows_on(@roads, start, queued) }

    if arrivals[arrival.road] is not none { continue }
    arrivals[arrival.road] = arrival
    for road in @links[arrival.road] {
      invariant every queued in queue.items() { follows_on(@roads, start, queued) }

      if arrivals[road] is not none { continue }
      trip = Trip {
        clear_seconds: arrival.trip.clear_seconds + legs[road].clear_seconds,
        delay_seconds: arrival.trip.delay_seconds + legs[road].delay_seconds,
      }

      queue.push(Arrival { road, previous: arrival.road, trip }, is_sooner)
    }
  }

  Routes { network: self, start, arrivals }
}

fn is_sooner(a: Arrival, b: Arrival) -> Bool { a.trip.seconds() < b.trip.seconds() }

fn Routes.arrival_at(self, lot: Lot) -> Arrival? {
  claim if result is some(arrival) {
    follows_on(@network.roads, @start, arrival) and serves(@network.roads[arrival.road], lot)
  }

  var best: Arrival? = none
  for road in @network.driveways[lot] {
    arrival = @arrivals[road] else continue
    if best is some(other) and not is_sooner(arrival, other) { continue }
    best = arrival
  }

  best
}

// Returns none if no roads lead there.
pub fn Routes.trip_to(self, lot: Lot) -> Trip? { @arrival_at(lot)?.trip }

// Returns the roads of that trip, from last to first.
pub fn Routes.roads_to(self, lot: Lot) -> List<Road>? {
  claim if result is some(roads) {
    is_way(roads, lot, @start) and every road in roads { @network.roads.has(road) }
  }

  var arrival = try @arrival_at(lot), roads: List<Road> = [@network.roads[arrival.road]]
  while arrival.previous is some(previous) {
    invariant follows_on(@network.roads, @start, arrival)
    invariant roads.size > 0
      and serves(roads[0], lot)
      and roads[roads.size - 1] == @network.roads[arrival.road]
    invariant every i in 1..roads.size { meet(roads[i - 1], roads[i]) }

    roads.push(@network.roads[previous])
    arrival = @arrivals[previous] else panic("a route only goes through roads that it has reached")
  }

  roads
}
