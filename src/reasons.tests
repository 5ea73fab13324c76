import ./scores { elsewhere }

test "a household names whichever thing the move improves most" {
  (from, reason) = each(
    (Conditions { parks: 3 }, Reason.no_job),
    (Conditions { ..elsewhere, tax: 60, factories: 1 }, Reason.high_tax),
    (
      Conditions { ..elsewhere, commute: Trip { clear_seconds: 1800, delay_seconds: 600 } },
      Reason.long_commute,
    ),
    (
      Conditions { ..elsewhere, commute: Trip { clear_seconds: 1200, delay_seconds: 1200 } },
      Reason.traffic,
    ),
    (Conditions { ..elsewhere, tax: 31, factories: 1 }, Reason.smoke),
  )
  taste = each(Taste.all)
  expect reason_to_leave(taste, from, elsewhere) == reason
  expect reason_to_leave(taste, elsewhere, Conditions { ..elsewhere, wage: 240 }) == :low_pay
  expect reason_to_leave(taste, elsewhere, Conditions { ..elsewhere, parks: 1 }) == :few_parks
}

fn commute_of(clear_minutes: Int, delay_minutes: Int) -> Trip {
  Trip { clear_seconds: 60 * clear_minutes, delay_seconds: 60 * delay_minutes }
}

// Against elsewhere's 30 coins, 15 minutes and 5 of delays, a thrifty household gains 3 points a
// coin and 2 a minute.
test "the commute counts as one thing, and is named after the part that gains more" {
  (tax, commute, reason) = each(
    (31, commute_of(19, 0), Reason.high_tax),      // 3 against 8 - 10
    (31, commute_of(10, 11), Reason.high_tax),     // 3 against -10 + 12
    (33, commute_of(18, 7), Reason.long_commute),  // 9 against 6 + 4
    (33, commute_of(17, 8), Reason.traffic),       // 9 against 4 + 6
    (33, commute_of(18, 8), Reason.long_commute),  // 9 against 6 + 6
  )
  expect reason_to_leave(:thrifty, Conditions { ..elsewhere, tax, commute }, elsewhere) == reason
}

test "a tie goes to the first of job, pay, tax, commute, parks and smoke" {
  (from, to) = (Conditions { ..elsewhere, factories: 3 }, Conditions { ..elsewhere, parks: 5 })
  (tied_from, tied_to, reason) = each(
    (Conditions { ..from, wage: 170 }, Conditions { ..to, wage: 230 }, Reason.no_job),
    (Conditions { ..from, tax: 40 }, Conditions { ..to, wage: 230 }, Reason.low_pay),
    (Conditions { ..from, tax: 40, commute: commute_of(20, 15) }, to, Reason.high_tax),
    (Conditions { ..from, commute: commute_of(20, 15) }, to, Reason.traffic),
    (from, to, Reason.few_parks),
  )

  // Whatever differs gains a thrifty household 30 points.
  expect reason_to_leave(:thrifty, tied_from, tied_to) == reason
}
