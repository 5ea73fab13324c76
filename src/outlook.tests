import ./sketches { at, clear_outlook, crossing_in_row, sketch }

// Borough 0 taxes at 10%, and borough 1 at 25%.
fn outlook_of(rows: [Str], bridges: [grid.Crossing]) -> Outlook {
  clear_outlook(sketch(rows), [10, 25], bridges)
}

test "a commuter pays half of each borough's rate, and has no job without the bridge" {
  rows = [".....PH##F"]
  place = Place { home: at(6, 0), job: at(9, 0) }
  expect outlook_of(rows, [crossing_in_row(0)]).conditions(place)
    == Conditions { wage: 240, tax: 12 + 30, commute: Trip { clear_seconds: 240 }, parks: 1 }
  expect outlook_of(rows, []).conditions(place) == Conditions { parks: 1 }
}

test "each part of a score is rounded by itself, as README.md says" {
  zones = sketch(["H###F"])
  traffic: Traffic = Map.of_pairs([1, 2, 3].map(lot => (roads.Road.street(lot), 23)))
  outlook = Outlook(zones, [24, 0], Network(zones, []), traffic)
  place = Place { home: at(0, 0), job: at(4, 0) }

  // Each half of the tax is 28.8 coins, and each street's delay is 19.8 seconds.
  expect outlook.conditions(place)
    == Conditions { wage: 240, tax: 56, commute: Trip { clear_seconds: 180, delay_seconds: 57 } }

  // The delays are worth 1.9 points to the thrifty, and 3.8 to the hurried.
  expect outlook.score(:thrifty, place) == 240 - 3 * 56 - 6 - 1
  expect outlook.score(:hurried, place) == 240 - 2 * 56 - 12 - 3
}

test "smoke reaches two steps, even over a border, and only three parks count" {
  outlook = outlook_of(
    [
      ".....PPHFFF",
      "......PP",
    ],
    [],
  )
  expect outlook.conditions(Place { home: at(7, 0), job: none })
    == Conditions { parks: 3, factories: 2 }
}

test "every factory nearby adds to the smoke" {
  outlook = outlook_of(["..F", ".FFF", "FFHFF", ".FFF", "..F"], [])
  expect outlook.conditions(Place { home: at(2, 2), job: none }) == Conditions { factories: 12 }
}

test "a score takes a line in place of a slower drive, as time on empty roads" {
  // The ride takes 3 + 2 + 1 minutes, and so does the drive with 40 cars on one of its streets.
  zones = sketch(["H#####S", "T.....T"])
  (cars, commute) = each(
    (0, Trip { clear_seconds: 300 }),
    (40, Trip { clear_seconds: 300, delay_seconds: 60 }),
    (41, Trip { clear_seconds: 360 }),
  )
  traffic: Traffic = Map.of_pairs([(roads.Road.street(1), cars)])
  outlook = Outlook(zones, [10, 10], Network(zones, []), traffic, [Line { low: 8, high: 14 }])
  expect outlook.conditions(Place { home: 0, job: 6 }).commute == commute
}
