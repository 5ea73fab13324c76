expect Taste.all.map(taste => taste.score(elsewhere)) == [70, 60, 100]

test "tastes differ over the same two places" {
  leafy = Conditions { ..elsewhere, tax: 40, parks: 2 }
  expect Taste.outdoorsy.score(leafy) > Taste.outdoorsy.score(elsewhere)
  expect Taste.thrifty.score(leafy) < Taste.thrifty.score(elsewhere)
}
