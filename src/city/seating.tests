import ../sketches { city_of, mayor }

test "whichever boroughs are vacant or in debt, a joiner gets the first of their choices" {
  var city = city_of(each(2..=6))
  var vacant = List<Int>(), out_of_debt = List<Int>()
  for id in 0..city.boroughs.size {
    // The last borough keeps its mayor, since a city always has one.
    if id == city.boroughs.size - 1 or each(true, false) { continue }
    city.resign(id)
    city.boroughs[id].treasury = each(-1, 0)
    vacant.push(id)
    if city.boroughs[id].treasury == 0 { out_of_debt.push(id) }
  }

  accepts_debt = each(true, false)
  new: List<Int> = if city.boroughs.size < 6 { [city.boroughs.size] } else { [] }
  choices = if accepts_debt { vacant + new } else { out_of_debt + new + vacant }
  joiner = mayor("gus")
  match choices.first() {
    some(first) => expect city.add_mayor(joiner, "Marsh", accepts_debt) == first
    none => expect city.add_mayor(joiner, "Marsh", accepts_debt) fails :city_full
  }
}
