// The city's own tests are in city/. These let other tests reach what only a city may change or
// see.

pub fn zone_for_free(edit city: City, lot: Lot, zone: Zone) { city.town.rezone(lot, zone) }

pub fn set_treasury(edit city: City, id: BoroughId, coins: Int) {
  city.boroughs[id].treasury = coins
}

pub fn next_household_id(city: City) -> Int { city.next_household_id }
