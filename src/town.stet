// The land of a city's boroughs, and who lives and works on it. Only this module can change those,
// so its claims hold for the whole game.
import server/store
import ./grid { Lot, lots_per_borough, max_boroughs }
import ./outlook { Outlook, Place }
import ./scores { Taste, elsewhere }
import ./zones { Zone }

// A household takes one dwelling and has one worker. `grievance` is how many points it has lost
// lately by not living elsewhere.
pub data Household { id: Int, taste: Taste, place: Place, grievance: Size = 0 }

pub type Town {
  pub readonly borough_count: Int = 0,
  pub readonly zones: List<Zone> = [],            // by lot
  pub readonly tenants: List<Int> = [],           // by lot
  pub readonly workers: List<Int> = [],           // by lot
  pub readonly households: List<Household> = [],  // in order of arrival
  pub readonly closed: Set<Lot> = Set(),          // homes that their mayor wants emptied
}
  claim 0 <= @borough_count <= max_boroughs and @zones.size == @borough_count * lots_per_borough
  claim @tenants.size == @zones.size and @workers.size == @zones.size
  claim every household in @households {
    household.place.home < @zones.size and (household.place.job else 0) < @zones.size
  }
  claim every lot in @closed { lot < @zones.size and @zones[lot] == :homes }

  // No home or job is given to more people than it holds.
  // allow(slow-guard): there are at most 384 lots.
  claim every lot, zone in @zones {
    @tenants[lot] == @households.count(it => it.place.home == lot)
      and @tenants[lot] <= zone.dwellings
  }
  // allow(slow-guard): there are at most 384 lots.
  claim every lot, zone in @zones {
    @workers[lot] == @households.count(it => it.place.job == lot) and @workers[lot] <= zone.jobs
  }

pub Town is store.Row, Equal

pub fn Town.new() -> Town { Town {} }

// Returns how many households live in each borough.
pub fn Town.populations(self) -> List<Int> {
  claim result.size == @borough_count and result.sum() == @households.size
  claim every borough, population in result {
    population == @households.count(it => grid.borough_of(it.place.home) == borough)
  }

  var populations = List.filled(@borough_count, 0)
  for household in @households { populations[grid.borough_of(household.place.home)] += 1 }

  populations
}

pub fn Town.occupants(self, lot: Lot) -> Int { @tenants[lot] + @workers[lot] }

// A closed lot has none, however empty it is.
pub fn Town.has_free_home(self, lot: Lot) -> Bool {
  lot < @zones.size and @tenants[lot] < @zones[lot].dwellings and not @closed.has(lot)
}

pub fn Town.has_free_job(self, lot: Lot) -> Bool {
  lot < @zones.size and @workers[lot] < @zones[lot].jobs
}

// Whether someone whose job is `present` can have the job `wanted`.
pub fn Town.can_hire(self, wanted: Lot?, present: Lot?) -> Bool {
  wanted == present or @has_free_job(wanted else return true)
}

// ## Land

pub fn Town.add_borough(edit self) {
  require @borough_count < max_boroughs
  claim @borough_count == old @borough_count + 1 and @households == old @households

  @borough_count += 1
  @zones.grow_by(lots_per_borough, :empty)
  @tenants.grow_by(lots_per_borough, 0)
  @workers.grow_by(lots_per_borough, 0)
}

// Anyone who worked there loses their job, but nobody loses their home. The lot is left open.
pub fn Town.rezone(edit self, lot: Lot, zone: Zone) {
  require lot < @zones.size and @tenants[lot] == 0
  claim has_same_homes(old @households, @households)

  @households = @households.map(it => {
    if it.place.job == lot {
      Household { ..it, place: Place { ..it.place, job: none } }
    } else {
      it
    }
  })

  @workers[lot] = 0
  @zones[lot] = zone
  _ = @closed.swap_remove(lot)
}

pub fn Town.set_closed(edit self, lot: Lot, is_closed: Bool) {
  require lot < @zones.size and @zones[lot] == :homes

  if is_closed { _ = @closed.add(lot) } else { _ = @closed.swap_remove(lot) }
}

pub spec fn has_same_homes(was: [Household], now: [Household]) -> Bool {
  was.size == now.size and every i in 0..was.size {
    now[i].id == was[i].id and now[i].place.home == was[i].place.home
  }
}

// ## Households

pub fn Town.admit(edit self, household: Household) {
  proved require @has_free_home(household.place.home) and @can_hire(household.place.job, none)
  claim @households == old @households + [household]

  @tenants[household.place.home] += 1
  transfer_worker(edit @workers, none, household.place.job)
  @households.push(household)
}

pub fn Town.set_job(edit self, at: Size, job: Lot?) {
  proved require at < @households.size and @can_hire(job, @households[at].place.job)
  claim has_same_homes(old @households, @households)
  claim @households[at].place.job == job

  transfer_worker(edit @workers, @households[at].place.job, job)
  @households[at].place.job = job
}

pub fn Town.set_grievance(edit self, at: Size, grievance: Size) {
  claim @households
    == (old @households).with_item_at(at, Household { ..(old @households)[at], grievance })

  @households[at].grievance = grievance
}

// This and `move_away` are the only ways for a household to leave its home, and each caller has to
// prove that the household scores its destination higher.
pub fn Town.move(edit self, at: Size, to: Place, outlook: Outlook) {
  proved require at < @households.size
  proved require @has_free_home(to.home) and @can_hire(to.job, @households[at].place.job)
  proved require outlook.score(@households[at].taste, to)
    > outlook.score(@households[at].taste, @households[at].place)
  claim @households
    == (old @households).with_item_at(at, Household { ..(old @households)[at], place: to })

  household = @households[at]
  @tenants[household.place.home] -= 1
  @tenants[to.home] += 1
  transfer_worker(edit @workers, household.place.job, to.job)
  @households[at] = Household { ..household, place: to }
}

pub fn Town.move_away(edit self, at: Size, outlook: Outlook) {
  proved require at < @households.size
  proved require @households[at].taste.score(elsewhere)
    > outlook.score(@households[at].taste, @households[at].place)
  claim @households == (old @households).without(at)

  place = @households.remove(at).place
  @tenants[place.home] -= 1
  transfer_worker(edit @workers, place.job, none)
}

fn transfer_worker(edit workers: List<Int>, from: Lot?, to: Lot?) {
  if from is some(lot) { workers[lot] -= 1 }
  if to is some(lot) { workers[lot] += 1 }
}
