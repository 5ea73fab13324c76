// The metro: lines between stations, and the trains that boroughs order for them.
import ./grid { BoroughId, Lot }

// What one train costs for a night, and how many riders it takes in both directions together.
pub const train_price = 100
pub const seats_per_train = 10

// How many trains a borough orders on one line.
pub type Trains = Int where 0 <= it <= 10

// Two lots that trains may run between. Lots are numbered by borough, then north, then west.
pub data Line { low: Lot, high: Lot } where low < high

pub fn line_between(a: Lot, b: Lot) -> Line? {
  if a == b { return none }
  Line { low: min(a, b), high: max(a, b) }
}

pub fn Line.touches(self, borough: BoroughId) -> Bool {
  borough == grid.borough_of(@low) or borough == grid.borough_of(@high)
}

// One night on an open line. It has no seats if none of its trains run.
pub type Service { pub readonly line: Line, pub readonly seats: Size }

pub fn Service.new(line: Line, seats: Size) -> Service { Service { line, seats } }
