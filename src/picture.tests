import ./city { Name }
import ./sketches { city_of }

fn attribute(tag: Str, name: Str) -> Int? { (try tag.cut_text(" {name}=\"").1).cut('"').0.to_int() }

data Heading { y: Int, left: Int, right: Int, states_length: Bool }

// Finds the title and the captions, which are the only texts that a city without bridges gives a
// size. One with no stated length is taken to be in a narrow font.
fn headings_in(svg: Str) -> List<Heading> {
  svg.split('<').filter_map(element => {
    (tag, rest) = (try element.strip_prefix("text")).cut('>')
    (size, words) = (try attribute(tag, "font-size"), try rest)
    stated = attribute(tag, "textLength")
    length = stated else words.char_count() * size * 2 / 5
    (x, y) = (try attribute(tag, "x"), try attribute(tag, "y"))
    Heading { y, left: x - length / 2, right: x + length / 2, states_length: stated is not none }
  })
}

test "a long name doesn't run into the next borough's caption" {
  name: Name = "The Royal Borough of Kensington, Chelsea and Hammersmith"
  [_, west, east] = headings_in(draw(city_of(2, borough_name: name)).xml())
    else panic("there's a title and two captions")
  expect west.left >= 0 and west.right < east.left
}

test "whatever the names, each heading has a place of its own" (
  name: Name,
  borough_name: Name,
  last_borough: BoroughId,
) {
  svg = draw(city_of(last_borough + 1, name, borough_name)).xml()
  width = svg.cut_text(`viewBox="0 0 `).1?.cut(' ').0.to_int() else panic("it has a width")
  headings = headings_in(svg)
  expect headings.size == last_borough + 2
  for at, heading in headings {
    expect 0 <= heading.left < heading.right <= width
    expect headings[..at].all(it => it.y != heading.y or it.right < heading.left)
  }

  // Without a stated length, a wider font than the one that's assumed here could overrun.
  expect headings.all(it => it.states_length)
}

test "each open line is drawn from one of its stations to the other, and no other line is" {
  var city = city_of(2)
  for lot in [9, 15, 127] { _ = city.rezone(grid.borough_of(lot), [lot], :station) }
  for (low, high) in [(9, 127), (15, 127), (9, 10)] { city.set_order(0, Line { low, high }, 1) }
  city.set_order(1, Line { low: 9, high: 127 }, 1)

  svg = draw(city).xml()
  [drawn] = svg.split('<').filter(tag => tag.starts_with("line ")) else panic("one line is open")
  stations =
    svg.split('<').filter(tag => tag.starts_with("rect ") and tag.contains(fill_of(:station)))
  for (end, station) in [(1, stations[0]), (2, stations[2])] {
    for axis in ["x", "y"] {
      (some(at), some(edge)) = (attribute(drawn, "{axis}{end}"), attribute(station, axis))
        else panic("both have a position")
      expect edge < at < edge + lot_size
    }
  }
}

test "each closed lot is marked inside its own square, and no other lot is" {
  var city = city_of(2)
  for lot in [9, 10, 127] { _ = city.rezone(grid.borough_of(lot), [lot], :homes) }
  all_open = draw(city).xml()
  expect not all_open.contains("closed")

  for lot in [127, 9] { city.set_closed(grid.borough_of(lot), lot, true) }
  tags = draw(city).xml().split('<').map(tag => copy tag)
  homes = tags.filter(tag => tag.starts_with("rect ") and tag.contains(fill_of(:homes)))
  for sign in ["stroke-dasharray", ">closed"] {
    marks = tags.filter(tag => tag.contains(sign))
    expect marks.size == 2
    for (mark, home) in [(marks[0], homes[0]), (marks[1], homes[2])] {
      for axis in ["x", "y"] {
        (some(at), some(edge)) =
          (attribute(mark, axis), attribute(home, axis)) else panic("both have a position")
        expect edge < at < edge + lot_size
      }
    }
  }

  for lot in [127, 9] { city.set_closed(grid.borough_of(lot), lot, false) }
  expect draw(city).xml() == all_open
}
