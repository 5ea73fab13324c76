// Who governs each borough: inviting mayors, seating them and their resignations.
part of city

pub fn City.borough_of_mayor(self, member_id: Str) -> BoroughId? {
  claim if result is some(id) { @boroughs[id].mayor?.id == member_id }
  claim (result is none) == @boroughs.all(borough => borough.mayor?.id != member_id)

  BoroughId(try @boroughs.find_where(borough => borough.mayor?.id == member_id))
}

pub fn City.has_mayors(self) -> Bool { @boroughs.any(borough => borough.mayor is not none) }

// Replaces any earlier code. With none, nobody can join.
pub fn City.set_invitation(edit self, code: Str?) {
  @invitation = code.map(it => sha256.sha256(it))
}

pub fn City.is_inviting(self) -> Bool { @invitation is not none }

pub fn City.has_invitation_of(self, other: City) -> Bool { @invitation == other.invitation }

pub fn City.accepts_code(self, code: Str) -> Bool { @invitation == sha256.sha256(code) }

// Whether the city has all six boroughs, and every vacant one is in debt.
pub spec fn City.has_only_debts_left(self) -> Bool {
  @boroughs.size == 6
    and every borough in @boroughs { borough.mayor is not none or borough.treasury < 0 }
}

// Returns the vacant borough that a new mayor is given. With none, they found the next one.
fn City.borough_to_take_over(self, accepts_debt: Bool) -> Size? {
  if not accepts_debt {
    out_of_debt = @boroughs.find_where(borough => borough.mayor is none and borough.treasury >= 0)
    if out_of_debt is not none or @boroughs.size < grid.max_boroughs { return out_of_debt }
  }

  @boroughs.find_where(borough => borough.mayor is none)
}

pub fn City.add_mayor(
  edit self,
  mayor: Mayor,
  borough_name: Name,
  accepts_debt: Bool = false,
) -> BoroughId {
  // Nobody is handed a debt while there's anywhere else for them, unless they accept it.
  claim every borough in @boroughs {
    if succeeds and borough.mayor?.id == mayor.id and borough.treasury < 0 {
      accepts_debt or (old self).has_only_debts_left()
    }
  }

  // No debt is forgiven, and a borough that's passed over is left as it was.
  claim @boroughs.size >= (old @boroughs).size and every id, was in old @boroughs {
    @boroughs[id]
      == if succeeds and id == result { Borough { ..was, name: borough_name, mayor } } else { was }
  }

  // Nobody is turned away while there's a borough for them, even one in debt.
  claim fails
    == ((old @boroughs).any(it => it.mayor?.id == mayor.id)
      or (old @boroughs).count(it => it.mayor is not none) == 6)

  if @borough_of_mayor(mayor.id) is not none { fail Refusal.already_a_mayor }
  if @borough_to_take_over(accepts_debt) is some(vacant) {
    @boroughs[vacant].name = borough_name
    @boroughs[vacant].mayor = mayor
    return BoroughId(vacant)
  }

  id = BoroughId.of(@boroughs.size) else fail Refusal.city_full
  @boroughs.push(Borough { name: borough_name, mayor })
  @town.add_borough()
  id
}

// A host who resigns is followed by the mayor of the first borough that has one. Any resignation
// ends the invitation, since whoever leaves may know its code.
pub fn City.resign(edit self, id: BoroughId) {
  @boroughs[id].mayor = none
  @invitation = none
  if id == @host and @boroughs.find_where(borough => borough.mayor is not none) is some(next) {
    @host = BoroughId(next)
  }
}
