expect Taste.all.map(taste => taste.score(elsewhere)) == [70, 60, 100]

test "a household names whichever thing the move improves most" {
  (from, reason) = each(
    (Conditions { parks: 3 }, Reason.no_job),
    (Conditions { ..elsewhere, tax: 60, factories: 1 }, Reason.high_tax),
    (
      Conditions { ..elsewhere, commute: Trip { clear_seconds: 1800, delay_seconds: 600 } },
      Reason.long_commute,
    ),
    (
      Conditions { ..elsewhere, commute: Trip { clear_seconds: 1200, delay_seconds: 1200 } },
      Reason.traffic,
    ),
    (Conditions { ..elsewhere, tax: 31, factories: 1 }, Reason.smoke),
  )
  taste = each(Taste.all)
  expect taste.reason_to_leave(from, elsewhere) == reason
  expect taste.reason_to_leave(elsewhere, Conditions { ..elsewhere, wage: 240 }) == :low_pay
  expect taste.reason_to_leave(elsewhere, Conditions { ..elsewhere, parks: 1 }) == :few_parks
}

test "tastes differ over the same two places" {
  leafy = Conditions { ..elsewhere, tax: 40, parks: 2 }
  expect Taste.outdoorsy.score(leafy) > Taste.outdoorsy.score(elsewhere)
  expect Taste.thrifty.score(leafy) < Taste.thrifty.score(elsewhere)
}
