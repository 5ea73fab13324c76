// The map. Each borough is a square of lots, and has a fixed place that borders an earlier one:
//
//     0 1 4
//     2 3 5
import json { Json }

pub const max_boroughs = 6
pub const borough_width = 8
pub const lots_per_borough = borough_width * borough_width
pub const max_lots = max_boroughs * lots_per_borough

// A borough's position in its city's list.
pub type BoroughId = Int where 0 <= it < max_boroughs

// Lots are numbered borough by borough, so a new borough adds its lots to the end of a list.
pub type Lot = Int where 0 <= it < max_lots

pub type Column = Int where 0 <= it < 3 * borough_width
pub type Row = Int where 0 <= it < 2 * borough_width

// How players name a lot. x grows to the east, and y to the south.
pub data Point { x: Column, y: Row }
pub Point is Json

// Each borough's northwest lot.
const corners: [Point; max_boroughs] = [
  Point { x: 0, y: 0 },
  Point { x: 8, y: 0 },
  Point { x: 0, y: 8 },
  Point { x: 8, y: 8 },
  Point { x: 16, y: 0 },
  Point { x: 16, y: 8 },
]

pub fn borough_of(lot: Lot) -> BoroughId { lot / lots_per_borough }

pub fn lots_of(borough: BoroughId) -> List<Lot> {
  List.filled_by(lots_per_borough, i => Lot(borough * lots_per_borough + i))
}

pub fn point_of(lot: Lot) -> Point {
  corner = corners[borough_of(lot)]
  within_borough = lot % lots_per_borough
  Point {
    x: corner.x + within_borough % borough_width,
    y: corner.y + within_borough / borough_width,
  }
}

pub fn Point.lot(self) -> Lot {
  claim point_of(result) == self

  (east, south) = (@x / borough_width, @y / borough_width)
  borough = if east == 2 { 4 + south } else { 2 * south + east }
  borough * lots_per_borough + @y % borough_width * borough_width + @x % borough_width
}

// Returns the lots of the rectangle that has these opposite corners.
pub fn rectangle(a: Point, b: Point) -> List<Lot> {
  var lots = List<Lot>()
  for y in min(a.y, b.y)..=max(a.y, b.y) {
    for x in min(a.x, b.x)..=max(a.x, b.x) { lots.push(Point { x, y }.lot()) }
  }

  lots
}

// Counts the steps between two lots, going only north, south, east and west.
pub fn distance(a: Lot, b: Lot) -> Int {
  (from, to) = (point_of(a), point_of(b))
  (from.x - to.x).abs() + (from.y - to.y).abs()
}

pub spec fn are_neighbors_in_borough(a: Lot, b: Lot) -> Bool {
  borough_of(a) == borough_of(b) and distance(a, b) == 1
}

// Returns the lots that share a side with this one, leaving out any across a border.
pub fn neighbors_in_borough(lot: Lot) -> List<Lot> {
  claim every neighbor in result { are_neighbors_in_borough(lot, neighbor) }

  (column, row) = (lot % borough_width, lot % lots_per_borough / borough_width)
  var neighbors = List<Lot>()
  if row > 0 { neighbors.push(lot - borough_width) }
  if column > 0 { neighbors.push(lot - 1) }
  if column < borough_width - 1 { neighbors.push(lot + 1) }
  if row < borough_width - 1 { neighbors.push(lot + borough_width) }
  neighbors
}

// A place for a bridge: two lots that face each other across a border.
pub data Crossing { low: Lot, high: Lot }
  where borough_of(low) < borough_of(high) and distance(low, high) == 1

pub fn crossing_between(a: Lot, b: Lot) -> Crossing? {
  if borough_of(a) == borough_of(b) or distance(a, b) != 1 { return none }
  Crossing { low: min(a, b), high: max(a, b) }
}

pub fn Crossing.touches(self, borough: BoroughId) -> Bool {
  borough == borough_of(@low) or borough == borough_of(@high)
}

test "every lot has a point of its own" {
  for lot in 0..max_lots { expect point_of(lot).lot() == lot }
}

expect rectangle(Point { x: 8, y: 1 }, Point { x: 7, y: 0 }) == [7, 64, 15, 72]

test "there are eight crossings on each of the seven borders" {
  var count = 0
  for a in 0..max_lots {
    for b in 0..a {
      if crossing_between(a, b) is not none { count += 1 }
    }
  }

  expect count == 7 * 8
}
