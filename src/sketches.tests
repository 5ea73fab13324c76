// Lets tests draw a map with the symbols that players see.
import ./grid { Crossing, Lot, Point }
import ./town { Town }
import ./zones { Zone }

pub fn at(x: grid.Column, y: grid.Row) -> Lot { Point { x, y }.lot() }

// The crossing between boroughs 0 and 1 in this row.
pub fn crossing_in_row(y: grid.Row) -> Crossing { Crossing { low: at(7, y), high: at(8, y) } }

// Returns the zones of boroughs 0 and 1. Lots that the rows leave out are empty.
pub fn sketch(rows: [Str]) -> List<Zone> {
  var zones = List.filled(2 * grid.lots_per_borough, Zone.empty)
  for y, row in rows {
    for x in 0..row.size {
      zones[at(x, y)] = Zone.all.first_where(zone => zone.symbol == row[x..x + 1])
        else panic("no zone has that symbol")
    }
  }

  zones
}

pub fn town_of(rows: [Str]) -> Town {
  var town = Town()
  for _ in 0..2 { town.add_borough() }
  for lot, zone in sketch(rows) { town.rezone(lot, zone) }
  town
}
