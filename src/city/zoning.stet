// Zoning land, and closing homes.
part of city

// Zones all of the lots or none, and returns what that cost. Clearing land is free, even for a
// borough in debt.
pub fn City.rezone(edit self, borough: BoroughId, lots: [Lot], zone: Zone) -> Int {
  claim if fails { identical(self, old self) }

  // A closed lot is reopened just if it's given another zone.
  claim every lot: Lot {
    @town.closed.has(lot) == ((old @town).closed.has(lot) and @town.zones[lot] == :homes)
  }

  if lots.any(lot => grid.borough_of(lot) != borough) { fail Refusal.not_your_land }
  changed = lots.filter(lot => @town.zones[lot] != zone)
  if changed.any(lot => @town.tenants[lot] > 0) { fail Refusal.people_live_there }
  cost = changed.size * zone.price
  if cost > 0 and cost > @boroughs[borough].treasury { fail Refusal.cannot_afford }

  @boroughs[borough].treasury -= cost
  for lot in changed { @town.rezone(lot, zone) }
  cost
}

pub fn City.set_closed(edit self, borough: BoroughId, lot: Lot, is_closed: Bool) {
  claim if fails { identical(self, old self) }
  claim if succeeds {
    grid.borough_of(lot) == borough and @town.closed.has(lot) == is_closed
  }

  claim every other: Lot {
    other == lot or @town.closed.has(other) == (old @town).closed.has(other)
  }

  if grid.borough_of(lot) != borough { fail Refusal.not_your_land }
  if @town.zones[lot] != :homes { fail Refusal.not_homes }
  @town.set_closed(lot, is_closed)
}
