// What a mayor is told about a night. Reports are stored just as they're sent.
import json { Json }
import ./commutes { Commute }
import ./residents
import ./grid { BoroughId, Point }
import ./metro { Service }
import ./night { Night }
import ./reasons { Reason }
import ./roads { Road }
import ./town { Town }

// Every borough gets this each night, so one that has spent everything can start again.
const nightly_grant = 200

pub data Report {
  night: Int,
  borough: BoroughId,
  revenue: Revenue,
  population: Int,
  jobless: Int,
  unhappy: Int,
  newcomers: Int,
  moved_in: Int,  // from other boroughs
  moved_within: Int,
  departures: List<Departures>,
  traffic: List<TrafficCount>,
  lines: List<LineCount> = [],
}

pub Report is Json

pub data Revenue {
  tax_on_residents: Int,
  tax_on_workers: Int,
  grant: Int,
  upkeep: Int,
  trains: Int = 0,
  net: Int,
}

pub spec fn Revenue.adds_up(self) -> Bool {
  @net == @tax_on_residents + @tax_on_workers + @grant - @upkeep - @trains
}

// The households that left for one reason and one borough. `to_borough` is none if they left the
// city.
pub data Departures { reason: Reason, to_borough: BoroughId?, households: Int }
pub Departures is Json { writes_null = true }

// A street lot, or a bridge if it has a `bridge_to`.
pub data TrafficCount { at: Point, bridge_to: Point?, cars: Int, capacity: Int, delay_seconds: Int }

// An open line.
pub data LineCount { from: Point, to: Point, seats: Int, riders: Int, turned_away: Int }

// `town` is as the night has left it.
pub fn report_on(borough: BoroughId, town: Town, night: Night) -> Report {
  claim result.borough == borough and result.night == night.number
  claim result.population == town.populations()[borough]
  claim result.revenue.trains == night.train_bills[borough] and result.revenue.adds_up()
  claim every count in result.lines {
    any service in night.services { count == line_count(service) }
  }

  locals = town.households.filter(it => grid.borough_of(it.place.home) == borough)
  moves_here = night.moves.filter(move => move.to is some(to) and grid.borough_of(to) == borough)
  Report {
    night: night.number,
    borough,
    revenue: revenue_of(borough, town, night),
    population: town.populations()[borough],
    jobless: locals.count(it => it.place.job is none),
    unhappy: locals.count(it => residents.is_unhappy(it, night.outlook)),
    newcomers: night.newcomers_homes.count(home => grid.borough_of(home) == borough),
    moved_in: moves_here.count(move => grid.borough_of(move.from) != borough),
    moved_within: moves_here.count(move => grid.borough_of(move.from) == borough),
    departures: departures_from(borough, night),
    traffic: traffic_in(borough, night),
    lines: night.services.filter(it => it.line.touches(borough)).map(it => line_count(it)),
  }
}

fn revenue_of(borough: BoroughId, town: Town, night: Night) -> Revenue {
  var tax_on_residents = 0, tax_on_workers = 0
  for commute in night.commutes {
    Commute { home, job } = commute
    if grid.borough_of(home) == borough { tax_on_residents += night.outlook.tax_at(home, job) }
    if grid.borough_of(job) == borough { tax_on_workers += night.outlook.tax_at(job, job) }
  }

  upkeep = grid.lots_of(borough).sum(lot => town.zones[lot].upkeep)
  trains = night.train_bills[borough]
  net = tax_on_residents + tax_on_workers + nightly_grant - upkeep - trains
  Revenue { tax_on_residents, tax_on_workers, grant: nightly_grant, upkeep, trains, net }
}

// The largest group comes first.
fn departures_from(borough: BoroughId, night: Night) -> List<Departures> {
  var counts = Map<(Reason, BoroughId?), Int>()
  for move in night.moves {
    to_borough = move.to.map(lot => grid.borough_of(lot))
    if grid.borough_of(move.from) == borough and to_borough != borough {
      counts.increment((move.reason, to_borough))
    }
  }

  counts
    .map(((reason, to_borough), households) => Departures { reason, to_borough, households })
    .sorted_by(group => -group.households)
}

// The busiest road comes first. Both of its boroughs are told about a bridge.
fn traffic_in(borough: BoroughId, night: Night) -> List<TrafficCount> {
  night.traffic
    .filter_map((road, cars) => if road.touches(borough) {
      traffic_count(road, cars)
    } else {
      none
    })
    .sorted_by(count => -count.cars)
}

fn traffic_count(road: Road, cars: Int) -> TrafficCount {
  (at, bridge_to): (Point, Point?) = match road {
    :street(lot) => (grid.point_of(lot), none)
    :bridge(bridge) => (grid.point_of(bridge.low), grid.point_of(bridge.high))
  }

  TrafficCount {
    at,
    bridge_to,
    cars,
    capacity: road.capacity(),
    delay_seconds: road.delay_seconds(cars),
  }
}

fn line_count(service: Service) -> LineCount {
  LineCount {
    from: grid.point_of(service.line.low),
    to: grid.point_of(service.line.high),
    seats: service.seats,
    riders: service.riders.size,
    turned_away: service.turned_away,
  }
}
