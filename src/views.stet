// What mayors are shown of a city. These have their own types, so that a field that's added to the
// stored city isn't sent by accident.
import json { Json }
import ./city { City }
import ./grid { BoroughId, Crossing, Point }
import ./metro { Line }
import ./town { Town }
import ./zones { Zone }
import ./state { Seat }

pub data CityView {
  name: Text,
  your_borough: BoroughId,
  host_borough: BoroughId,
  newcomers_per_night: Int,
  nights: Int,
  next_midnight: Moment,
  population: Int,
  boroughs: List<BoroughView>,
  map: List<Text>,
  buildings: List<BuildingView>,
  bridges: List<BridgeView>,
  lines: List<LineView>,
}

pub CityView is Json

pub data BoroughView {
  id: BoroughId,
  name: Text,
  mayor: Text?,
  from: Point,
  to: Point,
  treasury: Int,
  tax_percent: Int,
  population: Int,
}

pub BoroughView is Json { writes_null = true }

pub fn city_view(seat: Seat) -> CityView {
  claim result.boroughs.sum(borough => borough.population) == result.population
  claim result.population == seat.city.town.households.size
  claim every id, borough in result.boroughs {
    borough.id == id and borough.population == seat.city.town.populations()[id]
  }

  city = seat.city
  populations = city.town.populations()
  var boroughs = List<BoroughView>()
  for id, borough in city.boroughs {
    lots = grid.lots_of(id)
    boroughs.push(BoroughView {
      id,
      name: borough.name,
      mayor: borough.mayor?.name,
      from: grid.point_of(lots[0]),
      to: grid.point_of(lots[lots.size - 1]),
      treasury: borough.treasury,
      tax_percent: borough.tax_percent,
      population: populations[id],
    })
  }

  CityView {
    name: city.name,
    your_borough: seat.borough,
    host_borough: city.host,
    newcomers_per_night: city.newcomers_per_night,
    nights: city.nights,
    next_midnight: city.next_midnight,
    population: city.town.households.size,
    boroughs,
    map: map_rows(city.town),
    buildings: buildings_of(city.town),
    bridges: city.proposed_bridges().map(crossing => bridge_view(city, crossing)),
    lines: city.ordered_lines().map(line => line_view(city, line)),
  }
}

// Returns a symbol for each lot. Within a row, lots with higher numbers lie farther east.
fn map_rows(town: Town) -> List<Text> {
  var rows = List<Text>()
  for lot, zone in town.zones {
    y = grid.point_of(lot).y
    rows.grow_to(y + 1, "")
    rows[y].add(zone.symbol)
  }

  rows
}

// A lot with homes or jobs.
pub data BuildingView { at: Point, zone: Zone, occupants: Int, capacity: Int, closed: Bool }

fn buildings_of(town: Town) -> List<BuildingView> {
  var buildings = List<BuildingView>()
  for lot, zone in town.zones {
    if zone.capacity() == 0 { continue }
    buildings.push(BuildingView {
      at: grid.point_of(lot),
      zone,
      occupants: town.occupants(lot),
      capacity: zone.capacity(),
      closed: town.closed.has(lot),
    })
  }

  buildings
}

pub data BridgeView { from: Point, to: Point, status: Text, agreed_by: List<BoroughId> }
pub BridgeView is Json

pub fn bridge_view(city: City, crossing: Crossing) -> BridgeView {
  sides: List<BoroughId> = [grid.borough_of(crossing.low), grid.borough_of(crossing.high)]
  BridgeView {
    from: grid.point_of(crossing.low),
    to: grid.point_of(crossing.high),
    status: city.bridge_status(crossing).name,
    agreed_by: sides.filter(side => city.boroughs[side].consents.has(crossing)),
  }
}

pub data OrderView { borough: BoroughId, trains: Int }
pub data LineView { from: Point, to: Point, orders: List<OrderView>, status: Text }
pub LineView is Json

pub fn line_view(city: City, line: Line) -> LineView {
  orders = List.filled_by(city.boroughs.size, id => {
    OrderView { borough: id, trains: city.boroughs[id].trains_on(line) }
  })

  LineView {
    from: grid.point_of(line.low),
    to: grid.point_of(line.high),
    orders: orders.filter(order => order.trains > 0),
    status: city.line_status(line).name,
  }
}
