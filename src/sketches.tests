// Set-up that the modules' tests share. A sketch draws a map with the symbols that players see.
import ./city { City, Mayor, Name }
import ./grid { Crossing, Lot, Point }
import ./outlook { Outlook }
import ./roads { Network, Traffic }
import ./town { Town }
import ./zones { Zone }

pub fn at(x: grid.Column, y: grid.Row) -> Lot { Point { x, y }.lot() }

// The crossing between boroughs 0 and 1 in this row.
pub fn crossing_in_row(y: grid.Row) -> Crossing { Crossing { low: at(7, y), high: at(8, y) } }

// Returns the zones of boroughs 0 and 1. Lots that the rows leave out are empty.
pub fn sketch(rows: [Str]) -> List<Zone> {
  var zones = List.filled(2 * grid.lots_per_borough, Zone.empty)
  for y, row in rows {
    for x in 0..row.size {
      zones[at(x, y)] = Zone.all.first_where(zone => zone.symbol == row[x..x + 1])
        else panic("no zone has that symbol")
    }
  }

  zones
}

pub fn town_of(rows: [Str]) -> Town {
  var town = Town()
  for _ in 0..2 { town.add_borough() }
  for lot, zone in sketch(rows) { town.rezone(lot, zone) }
  town
}

// The roads have no traffic, and there's no metro.
pub fn clear_outlook(zones: [Zone], tax_percents: [Int], bridges: [Crossing] = []) -> Outlook {
  Outlook(zones, tax_percents, Network(zones, bridges), Traffic())
}

pub fn mayor(name: Str) -> Mayor { Mayor { id: name, name } }

// By borough, so Ann is the host.
const mayors: List<Text> = ["ann", "bo", "cy", "di", "ed", "flo"]

// Returns a city with nothing built, whose boroughs all have mayors, and the same name.
pub fn city_of(boroughs: Size, name: Name = "Eastwick", borough_name: Name = "Docks") -> City {
  var city = City(name, borough_name, mayor(mayors[0]), Moment.epoch())
  for friend in mayors[1..boroughs] { _ = city.add_mayor(mayor(friend), borough_name) }
  city
}
