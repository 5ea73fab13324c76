// Draws a city as an SVG picture.
import markup
import unicode
import ./city { City }
import ./grid { BoroughId, Crossing, Lot, borough_width }
import ./metro { Line }
import ./roads { Road }
import ./zones { Zone }

const lot_size = 40
const borough_size = borough_width * lot_size
const river_width = 24
const title_height = 44
const caption_height = 26

table fill_of(zone: Zone) -> Str {
  :empty   => "#efe9d8"
  :street  => "#8b9098"
  :homes   => "#f2c38b"
  :shops   => "#a9c8f0"
  :factory => "#c3aed6"
  :park    => "#8cc58a"
  :station => "#7fd6d0"
}

fn road_fill(road: Road, cars: Int) -> Str {
  if cars > 2 * road.capacity() { return "#c0342b" }
  if cars > road.capacity() { "#d9791f" } else { fill_of(:street) }
}

// Returns the lot's top left corner in the picture. Rivers run along the borders, and the southern
// boroughs' captions go below them, to keep clear of the bridges.
fn corner_of(lot: Lot) -> (Int, Int) {
  point = grid.point_of(lot)
  x = point.x * lot_size + (point.x / borough_width + 1) * river_width
  y = point.y * lot_size + point.y / borough_width * river_width + title_height + caption_height
  (x, y)
}

pub fn draw(city: City) -> Html {
  corners = List.filled_by(city.town.zones.size, lot => corner_of(lot))
  (last_x, last_y) = (corners.map(it => it.0).max(), corners.map(it => it.1).max())
  width = (last_x else panic("a city has lots")) + lot_size + river_width
  height = (last_y else panic("a city has lots")) + lot_size + caption_height + 8

  lots = List.filled_by(city.town.zones.size, lot => draw_lot(city, lot))
  closures = city.town.closed.keys().sorted().map(lot => draw_closure(lot))
  bridges = city.open_bridges().map(bridge => draw_bridge(city, bridge))
  lines = city.open_lines().map(line => draw_line(line))
  captions = List.filled_by(city.boroughs.size, id => draw_caption(city, id))
  title = draw_heading("{city.name}, night {city.nights}", width / 2, 30, 18, width - river_width)
  """
    <svg xmlns="http://www.w3.org/2000/svg" viewBox="0 0 {width} {height}" font-family="sans-serif" font-size="12" text-anchor="middle">
    <rect width="{width}" height="{height}" fill="#cfe6ee"/>
    <g font-weight="bold">{title}</g>
    {lots}{closures}{bridges}{lines}{captions}
    </svg>
    """
}

// A building shows how full it is, and a street last night's cars.
fn draw_lot(city: City, lot: Lot) -> Html {
  (x, y) = corner_of(lot)
  zone = city.town.zones[lot]
  cars = city.traffic.get(:street(lot)) else 0
  (fill, ink) = if zone == :street {
    (road_fill(:street(lot), cars), "white")
  } else {
    (fill_of(zone), "#222")
  }

  label: Text = match zone {
    :street => if cars > 0 { "{cars}" } else { "" }
    :homes | :shops | :factory => "{city.town.occupants(lot)}/{zone.capacity()}"
    :park => "♣"
    :station => "T"
    :empty => ""
  }

  """
    <rect x="{x}" y="{y}" width="{lot_size}" height="{lot_size}" fill="{fill}" stroke="white" stroke-opacity="0.4"/>
    <text x="{x + lot_size / 2}" y="{y + lot_size / 2 + 4}" fill="{ink}">{label}</text>
    """
}

// A closed lot has a dashed fence, and says so below its count of households.
fn draw_closure(lot: Lot) -> Html {
  (x, y) = corner_of(lot)
  """
    <g fill="#a3231b" font-size="9">
    <rect x="{x + 2}" y="{y + 2}" width="{lot_size - 4}" height="{lot_size - 4}" fill="none" stroke="#a3231b" stroke-width="2" stroke-dasharray="4 2"/>
    <text x="{x + lot_size / 2}" y="{y + lot_size - 6}">closed</text>
    </g>
    """
}

fn draw_bridge(city: City, bridge: Crossing) -> Html {
  (low, high) = (corner_of(bridge.low), corner_of(bridge.high))
  (x, y) = ((low.0 + high.0 + lot_size) / 2, (low.1 + high.1 + lot_size) / 2)
  cars = city.traffic.get(:bridge(bridge)) else 0
  fill = road_fill(:bridge(bridge), cars)
  """
    <rect x="{x - river_width / 2}" y="{y - river_width / 2}" width="{river_width}" height="{river_width}" fill="{fill}" stroke="#333"/>
    <text x="{x}" y="{y + 4}" fill="white" font-size="11">{cars}</text>
    """
}

// A line joins its stations near their top left corners, so that a level or upright one misses the
// labels of the lots that it passes.
fn draw_line(line: Line) -> Html {
  (low, high) = (corner_of(line.low), corner_of(line.high))
  (x1, y1, x2, y2) = (low.0 + 5, low.1 + 5, high.0 + 5, high.1 + 5)
  """
    <g fill="white" stroke="#0b6e69" stroke-width="2.5">
    <line x1="{x1}" y1="{y1}" x2="{x2}" y2="{y2}" stroke-opacity="0.7"/>
    <circle cx="{x1}" cy="{y1}" r="4"/><circle cx="{x2}" cy="{y2}" r="4"/>
    </g>
    """
}

fn draw_caption(city: City, id: BoroughId) -> Html {
  first_lot = grid.lots_of(id)[0]
  (x, top) = corner_of(first_lot)
  y = if grid.point_of(first_lot).y == 0 { top - 8 } else { top + borough_size + 18 }
  borough = city.boroughs[id]
  words = "{borough.name}: {city.town.populations()[id]} households, {borough.tax_percent}% tax"
  draw_heading(words, x + borough_size / 2, y, 13, borough_size)
}

// Squeezes words that are too long for their `room`. The viewer chooses the font, so every heading
// states its length, at a little over half of the font's size for each letter.
fn draw_heading(words: Str, x: Int, y: Int, font_size: Int, room: Int) -> Html {
  length = min(unicode.display_width(words) * font_size * 11 / 20, room)
  """
    <text x="{x}" y="{y}" font-size="{font_size}" textLength="{length}" lengthAdjust="spacingAndGlyphs">{words}</text>
    """
}
