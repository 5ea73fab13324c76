// Who may see and do what. A city is only for its mayors, and anyone else gets 404, as if it didn't
// exist.
part of state

// A city, and the borough of it that the caller governs.
pub data Seat { city: City, borough: BoroughId }

pub fn State.seat(self, member_id: Str, city_id: Str) -> Seat {
  claim if succeeds { result.city.boroughs[result.borough].mayor?.id == member_id }
  claim succeeds == is_mayor(@cities.row(city_id), member_id)

  city = error.found(@cities.get(city_id))
  borough = error.found(city.borough_of_mayor(member_id))
  Seat { city, borough }
}

pub fn State.city_ids_of(self, member_id: Str) -> List<Text> {
  @cities.all_with_key(it => it.mayor, member_id).keys()
}

// Makes a change for the caller's own borough.
pub fn State.as_mayor<R: Owned>(
  edit self,
  tx: Tx,
  city_id: Str,
  change: fn(edit City, BoroughId) -> R fails Refusal,
) -> R {
  var seat = @seat(tx.user_id, city_id)
  outcome = change(edit seat.city, seat.borough) catch refusal { fail refusal.to_error() }
  @cities.put(city_id, seat.city)
  outcome
}

fn State.hosted_city(self, member_id: Str, city_id: Str) -> City {
  seat = @seat(member_id, city_id)
  if seat.borough != seat.city.host { fail Refusal.not_host.to_error() }
  seat.city
}

// Makes a change that's only for the host.
pub fn State.as_host(edit self, tx: Tx, city_id: Str, change: fn(edit City)) {
  var city = @hosted_city(tx.user_id, city_id)
  change(edit city)
  @cities.put(city_id, city)
}

// Passes an extra night for the host, and returns their own borough's report.
pub fn State.call_night(edit self, tx: Tx, city_id: Str) -> Report {
  claim if succeeds {
    (old self).cities.row(city_id) is some(city)
      and governs(tx.user_id, city.boroughs[result.borough])
  }

  city = @hosted_city(tx.user_id, city_id)
  host = city.host
  @pass_night(city_id, city)[host]
}

// Returns the reports on the caller's own borough, newest first.
pub fn State.latest_reports(self, member_id: Str, city_id: Str, limit: Size) -> List<Report> {
  seat = @seat(member_id, city_id)

  // These are fetched one by one, since the proof in privacy.stet can't follow a walk. A borough
  // has no report on a night from before it was founded.
  nights = List.filled_by(min(limit, seat.city.nights), age => seat.city.nights - age)
  found = nights.map(night => @reports.get((city_id, seat.borough, night)))
  found.filter_map(report => report)
}

pub fn State.add_city(edit self, edit tx: Tx, take city: City) -> Text {
  city_id = tx.new_id()
  @cities.insert(city_id, city)
  city_id
}

// A wrong code looks the same as a city that doesn't exist.
pub fn State.join(
  edit self,
  tx: Tx,
  city_id: Str,
  code: Str,
  borough_name: Name,
  accepts_debt: Bool,
) -> BoroughId {
  // Nobody gets in without the city's code, or once one of its mayors has left the game.
  claim if succeeds {
    (old self).cities.row(city_id) is some(city)
      and city.accepts_code(code)
      and every borough in city.boroughs {
        if borough.mayor is some(mayor) { tx.members.get(mayor.id) is not none }
      }
  }

  var city = error.found(@cities.get(city_id))
  if not city.accepts_code(code) or has_removed_mayor(city, tx) { fail error.not_found() }
  borough = city.add_mayor(caller_as_mayor(tx), borough_name, accepts_debt) catch refusal {
    fail refusal.to_error()
  }

  @cities.put(city_id, city)
  borough
}

// A removed member stays a mayor until a job runs `State.remove_member`.
fn has_removed_mayor(city: City, tx: Tx) -> Bool {
  city.boroughs.any(borough => borough.mayor is some(mayor) and tx.members.get(mayor.id) is none)
}

pub fn State.resign(edit self, edit tx: Tx, city_id: Str) {
  @vacate(city_id, @seat(tx.user_id, city_id))

  // Otherwise, repeating an earlier write would still show them its report or treasury.
  tx.withhold_stored_responses(tx.user_id)
}

// The city is deleted when its last mayor resigns.
fn State.vacate(edit self, city_id: Str, take seat: Seat) {
  seat.city.resign(seat.borough)
  if seat.city.has_mayors() {
    @cities.put(city_id, seat.city)
  } else {
    @cities.remove(city_id)
    _ = @reports.remove_range(:under(city_id))
  }
}

pub fn caller_as_mayor(tx: Tx) -> Mayor {
  member = tx.members.get(tx.user_id) else panic("a write's caller is still a member")
  Mayor { id: tx.user_id, name: member.name }
}
