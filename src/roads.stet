// The road network, and the quickest ways through it.
import ./grid { BoroughId, Crossing, Lot }
import ./zones { Zone }

pub type Road = street(Lot) | bridge(Crossing)

// How many cars use each road in a night. A road that's left out has none.
pub type Traffic = Map<Road, Int>

pub fn Road.touches(self, borough: BoroughId) -> Bool {
  match self {
    :street(lot) => grid.borough_of(lot) == borough
    :bridge(bridge) => bridge.touches(borough)
  }
}

pub fn Road.clear_seconds(self) -> Int {
  if self is :street(_) { 60 } else { 120 }
}

// The number of cars that doubles the time that the road takes.
pub fn Road.capacity(self) -> Int {
  if self is :street(_) { 40 } else { 30 }
}

// The time that traffic adds, which grows with the square of the number of cars.
pub fn Road.delay_seconds(self, cars: Int) -> Int {
  @clear_seconds() * cars * cars / (@capacity() * @capacity())
}

// `clear_seconds` is what a trip would take on empty roads, and `delay_seconds` what traffic adds.
pub data Trip { clear_seconds: Int = 0, delay_seconds: Int = 0 }

pub fn Trip.seconds(self) -> Int { @clear_seconds + @delay_seconds }

// A road's position in `Network.roads`.
type RoadId = Int

pub type Network {
  pub readonly roads: List<Road>,
  links: List<List<RoadId>>,      // by road: the roads that it leads to
  driveways: List<List<RoadId>>,  // by lot: the streets beside it
}

// Streets and driveways end at their borough's border, so only `bridges` lead across one. Each of
// those needs a street at both ends.
pub fn Network.new(zones: [Zone], bridges: [Crossing]) -> Network {
  var roads = List<Road>(), street_ids = Map<Lot, RoadId>()
  for lot, zone in zones {
    if zone != :street { continue }
    street_ids[lot] = roads.size
    roads.push(:street(lot))
  }

  driveways = List.filled_by(zones.size, lot => {
    grid.neighbors_in_borough(lot).filter_map(neighbor => street_ids.get(neighbor))
  })

  var links = street_ids.map((lot, _) => driveways[lot])
  for bridge in bridges {
    ends: List<RoadId> = [street_ids[bridge.low], street_ids[bridge.high]]
    for end in ends { links[end].push(roads.size) }
    links.push(ends)
    roads.push(:bridge(bridge))
  }

  Network { roads, links, driveways }
}

// Returns the trip along each road by itself, in this traffic.
pub fn Network.legs(self, traffic: Traffic) -> List<Trip> {
  @roads.map(road => Trip {
    clear_seconds: road.clear_seconds(),
    delay_seconds: road.delay_seconds(traffic.get(road) else 0),
  })
}

// The quickest way to the far end of a road.
data Arrival { road: RoadId, previous: RoadId?, trip: Trip }

// The quickest ways from one lot to everywhere that it can reach.
pub type Routes { network: read Network, arrivals: List<Arrival?> }

// This is Dijkstra's algorithm. `legs` comes from `Network.legs`.
pub fn Network.routes_from(self, start: Lot, legs: [Trip]) -> Routes {
  var arrivals = List<Arrival?>.filled(@roads.size, none), queue = Heap<Arrival>()
  for road in @driveways[start] {
    queue.push(Arrival { road, previous: none, trip: legs[road] }, is_sooner)
  }

  while queue.pop(is_sooner) is some(arrival) {
    if arrivals[arrival.road] is not none { continue }
    arrivals[arrival.road] = arrival
    for road in @links[arrival.road] {
      if arrivals[road] is not none { continue }
      trip = Trip {
        clear_seconds: arrival.trip.clear_seconds + legs[road].clear_seconds,
        delay_seconds: arrival.trip.delay_seconds + legs[road].delay_seconds,
      }

      queue.push(Arrival { road, previous: arrival.road, trip }, is_sooner)
    }
  }

  Routes { network: self, arrivals }
}

fn is_sooner(a: Arrival, b: Arrival) -> Bool { a.trip.seconds() < b.trip.seconds() }

fn Routes.arrival_at(self, lot: Lot) -> Arrival? {
  var best: Arrival? = none
  for road in @network.driveways[lot] {
    arrival = @arrivals[road] else continue
    if best is some(other) and not is_sooner(arrival, other) { continue }
    best = arrival
  }

  best
}

// Returns none if no roads lead there.
pub fn Routes.trip_to(self, lot: Lot) -> Trip? { @arrival_at(lot)?.trip }

// Returns the roads of that trip, from last to first.
pub fn Routes.roads_to(self, lot: Lot) -> List<Road>? {
  var arrival = try @arrival_at(lot), roads: List<Road> = [@network.roads[arrival.road]]
  while arrival.previous is some(previous) {
    roads.push(@network.roads[previous])
    arrival = @arrivals[previous] else panic("a route only goes through roads that it has reached")
  }

  roads
}
