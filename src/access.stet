// Who may see and do what. A city is only for its mayors, and anyone else gets 404, as if it didn't
// exist.
part of state

// A city, and the borough of it that the caller governs.
pub data Seat { city: City, borough: BoroughId }

pub fn State.seat(self, member_id: Str, city_id: Str) -> Seat {
  claim if succeeds { result.city.boroughs[result.borough].mayor?.id == member_id }

  city = error.found(@cities.get(city_id))
  borough = error.found(city.borough_of_mayor(member_id))
  Seat { city, borough }
}

pub fn State.add_city(edit self, edit tx: Tx, take city: City) -> Text {
  city_id = tx.new_id()
  @cities.insert(city_id, city)
  city_id
}

// The city is deleted when its last mayor resigns.
pub fn State.resign(edit self, tx: Tx, city_id: Str) {
  var seat = @seat(tx.user_id, city_id)
  seat.city.resign(seat.borough)
  if seat.city.has_mayors() { @cities.put(city_id, seat.city) } else { @cities.remove(city_id) }
}
