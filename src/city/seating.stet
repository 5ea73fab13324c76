// Who governs each borough: inviting mayors, seating them and their resignations.
part of city

pub fn City.borough_of_mayor(self, member_id: Str) -> BoroughId? {
  claim if result is some(id) { @boroughs[id].mayor?.id == member_id }
  claim (result is none) == @boroughs.all(borough => borough.mayor?.id != member_id)

  BoroughId(try @boroughs.find_where(borough => borough.mayor?.id == member_id))
}

pub fn City.has_mayors(self) -> Bool { @boroughs.any(borough => borough.mayor is not none) }

// Replaces any earlier code. With none, nobody can join.
pub fn City.set_invitation(edit self, code: Str?) {
  @invitation = code.map(it => sha256.sha256(it))
}

pub fn City.is_inviting(self) -> Bool { @invitation is not none }

pub fn City.has_invitation_of(self, other: City) -> Bool { @invitation == other.invitation }

pub fn City.accepts_code(self, code: Str) -> Bool { @invitation == sha256.sha256(code) }

// README.md's limit. The claims don't use `grid.max_boroughs`, so that changing that breaks them.
const boroughs_in_a_full_city = 6

// Whether the city has all six boroughs, and every vacant one is in debt.
pub spec fn City.has_only_debts_left(self) -> Bool {
  @boroughs.size == boroughs_in_a_full_city
    and every borough in @boroughs { borough.mayor is not none or borough.treasury < 0 }
}

// Returns the first of a joiner's choices that exists, or none if the city is full.
fn City.borough_for_joiner(self, accepts_debt: Bool) -> Size? {
  vacant_without_debt = @boroughs.find_where(it => it.mayor is none and it.treasury >= 0)
  next_new: Size? = if @boroughs.size < grid.max_boroughs { @boroughs.size } else { none }
  any_vacant = @boroughs.find_where(it => it.mayor is none)
  if accepts_debt {
    any_vacant else next_new
  } else {
    vacant_without_debt else next_new else any_vacant
  }
}

pub fn City.add_mayor(
  edit self,
  mayor: Mayor,
  borough_name: Name,
  accepts_debt: Bool = false,
) -> BoroughId {
  // Nobody is handed a debt while there's anywhere else for them, unless they accept it.
  claim every borough in @boroughs {
    if succeeds and borough.mayor?.id == mayor.id and borough.treasury < 0 {
      accepts_debt or (old self).has_only_debts_left()
    }
  }

  // No debt is forgiven, and a borough that's passed over is left as it was.
  claim @boroughs.size >= (old @boroughs).size and every id, was in old @boroughs {
    @boroughs[id]
      == if succeeds and id == result { Borough { ..was, name: borough_name, mayor } } else { was }
  }

  // Nobody is turned away while there's a borough for them, even one in debt.
  claim fails
    == ((old @boroughs).any(it => it.mayor?.id == mayor.id)
      or (old @boroughs).count(it => it.mayor is not none) == boroughs_in_a_full_city)

  if @borough_of_mayor(mayor.id) is not none { fail Refusal.already_a_mayor }
  id = @borough_for_joiner(accepts_debt) else fail Refusal.city_full
  if id < @boroughs.size {
    @boroughs[id].name = borough_name
    @boroughs[id].mayor = mayor
  } else {
    @boroughs.push(Borough { name: borough_name, mayor })
    @town.add_borough()
  }

  BoroughId(id)
}

// A host who resigns is followed by the mayor of the first borough that has one. Any resignation
// ends the invitation, since whoever leaves may know its code.
pub fn City.resign(edit self, id: BoroughId) {
  @boroughs[id].mayor = none
  @invitation = none
  if id == @host and @boroughs.find_where(borough => borough.mayor is not none) is some(next) {
    @host = BoroughId(next)
  }
}
