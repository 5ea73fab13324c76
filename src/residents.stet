// What households decide each night. They take turns in order of arrival. The steps are those of
// README.md.
part residents_spec

import ./grid { Lot }
import ./market { Market }
import ./outlook { Outlook, Place }
import ./reasons { Reason, reason_to_leave }
import ./scores { Taste, elsewhere }
import ./town { Household, Town, has_same_homes }

// Households don't change home or job for fewer points than this, or they'd chase every shift in
// the traffic.
const worthwhile_gain = 10

// ## How a household feels

// A household is unhappy unless its place beats living elsewhere by this many points.
const contentment = 40

pub fn is_unhappy(household: Household, outlook: Outlook) -> Bool {
  outlook.score(household.taste, household.place) < household.taste.score(elsewhere) + contentment
}

// How many points more the household would score elsewhere.
fn shortfall(household: Household, outlook: Outlook) -> Int {
  household.taste.score(elsewhere) - outlook.score(household.taste, household.place)
}

// The grievance that a household puts up with. It varies, so that a jam clears when the first few
// leave, before it has driven everyone out.
fn patience(household: Household) -> Int { 50 + 25 * (household.id % 10) }

// Whether the household is about to leave the city.
fn is_fed_up(household: Household, outlook: Outlook) -> Bool {
  tonight = shortfall(household, outlook)
  tonight > 0 and household.grievance + tonight > patience(household)
}

// A household looks for something better on one night in this many. If all of them looked at once,
// they'd all flee the same jam, make another, and flee back the next night.
const nights_between_searches = 5

fn is_searching(household: Household, night: Size) -> Bool {
  (household.id + night) % nights_between_searches == 0
}

// ## Step 1: jobs

// The jobless look for work every night. Afterward everyone who has a job can reach it.
pub fn match_jobs(edit town: Town, outlook: Outlook, night: Size) {
  claim has_same_homes((old town).households, town.households)

  // Nobody is left with a job that's worse than the one they had.
  claim every at, was in (old town).households {
    town.households[at].taste == was.taste
      and outlook.score(was.taste, town.households[at].place) >= outlook.score(was.taste, was.place)
  }

  // And nobody takes another job unless it's better.
  claim every at, was in (old town).households {
    now = town.households[at].place
    now.job is none
      or now.job == was.place.job
      or outlook.score(was.taste, now) > outlook.score(was.taste, was.place)
  }

  for at in 0..town.households.size {
    place = town.households[at].place
    if place.job is some(job) and not outlook.can_commute(place.home, job) {
      town.set_job(at, none)
    }
  }

  // Workers go first, so that the jobless can have the jobs that they give up.
  market = Market(town, outlook)
  for has_job in [true, false] {
    for at in 0..town.households.size {
      Household { taste, place, .. } = town.households[at]
      if (place.job is not none) != has_job { continue }
      if has_job and not is_searching(town.households[at], night) { continue }
      job = market.best_job(town, taste, place)
      gain = outlook.score(taste, Place { ..place, job }) - outlook.score(taste, place)
      if gain >= worthwhile_gain { town.set_job(at, job) }
    }
  }
}

// ## Step 3: each household has a turn

// `to` is none for a household that has left the city.
pub data Move { from: Lot, to: Lot?, reason: Reason }

// Why a household looks for another home. `least_gain` is how many points better that has to be,
// and is never 0, since a household only moves to a place that it scores higher. With no `reason`,
// it names whatever the move improves most.
table Motive  | least_gain: Int | reason: Reason? {
  unhappy     | worthwhile_gain | none
  home_closed | 1               | :home_closed
}

// Returns none if the household isn't looking tonight. A closed lot's tenants always are, happy or
// not, and so is anyone who's about to leave the city.
fn motive_to_look(household: Household, town: Town, outlook: Outlook, night: Size) -> Motive? {
  if town.closed.has(household.place.home) { return :home_closed }
  if not is_unhappy(household, outlook) { return none }
  if is_searching(household, night) or is_fed_up(household, outlook) { :unhappy } else { none }
}

// Each household that's looking takes its best choice. Changing just a job isn't a move, so it's
// left out of the result.
pub fn take_turns(edit town: Town, outlook: Outlook, market: Market, night: Size) -> List<Move> {
  proved require market.is_complete(town.zones, outlook)
  claim town.households.size == (old town).households.size
  claim every at in 0..town.households.size {
    used_its_turn(old town, town.households, at, outlook)
  }

  claim every at, was in (old town).households {
    gain = if (old town).closed.has(was.place.home) { 1 } else { 10 }
    town.households[at] == was
      or (town.households[at].id == was.id
        and town.households[at].taste == was.taste
        and outlook.score(was.taste, town.households[at].place)
          >= max(outlook.score(was.taste, was.place) + gain, was.taste.score(elsewhere)))
  }

  claim every at, was in (old town).households {
    home = town.households[at].place.home
    home == was.place.home or not (old town).closed.has(home)
  }

  // Only a closure moves a household that's happy.
  claim every at, was in (old town).households {
    town.households[at] == was or is_unhappy(was, outlook) or (old town).closed.has(was.place.home)
  }

  claim every move in result {
    any at, was in (old town).households {
      move.is_true_of(was, town.households[at].place, old town, outlook)
    }
  }

  var moves = List<Move>()
  for at in 0..town.households.size {
    invariant town.households.size == (old town).households.size
    invariant every later in at..town.households.size {
      town.households[later] == (old town).households[later]
    }

    invariant every done in 0..at { used_its_turn(old town, town.households, done, outlook) }
    invariant every move in moves {
      any done in 0..at {
        move.is_true_of((old town).households[done], town.households[done].place, old town, outlook)
      }
    }

    prove town.households == town.households[..at] + (old town).households[at..]
    household = town.households[at]
    Household { taste, place, .. } = household
    motive = motive_to_look(household, town, outlook, night) else continue
    to = best_choice(household, motive, town, outlook, market) else continue
    spec earlier = town.households
    if to.home == place.home {
      town.set_job(at, to.job)
    } else {
      town.move(at, to, outlook)
      reason =
        motive.reason else reason_to_leave(taste, outlook.conditions(place), outlook.conditions(to))
      moves.push(Move { from: place.home, to: to.home, reason })
      prove moves[moves.size - 1].is_true_of(household, to, old town, outlook)
    }

    prove town.households == earlier.with_item_at(at, Household { ..household, place: to })
    prove every done in 0..=at { town.households[..done] == earlier[..done] }
  }

  moves
}

// Returns the place that a household takes at its turn, if any is worth it.
fn best_choice(
  household: Household,
  motive: Motive,
  town: Town,
  outlook: Outlook,
  market: Market,
) -> Place? {
  proved require market.is_complete(town.zones, outlook)
  proved require household.place.home < town.zones.size
    and town.zones[household.place.home].dwellings > 0
  claim every job: Lot {
    if is_fed_up(household, outlook)
        and town.has_free_job(job)
        and outlook.can_commute(household.place.home, job)
        and (result is not none
          or is_worth_it(household, Place { ..household.place, job }, 10, outlook)) {
      result is some(to) and did_as_well(household, to, job, outlook)
    }
  }

  moving = better_home(household, motive, town, outlook, market)
  if is_fed_up(household, outlook) {
    last_look(household, moving, town, outlook, market)
  } else {
    moving
  }
}

// Returns the best free home and job, if they're worth moving for.
fn better_home(
  household: Household,
  motive: Motive,
  town: Town,
  outlook: Outlook,
  market: Market,
) -> Place? {
  best = try market.best_place(town, household.taste, household.place)
  if is_worth_it(household, best, motive.least_gain, outlook) { best } else { none }
}

// A household that's about to leave also weighs staying in its home with another job. That wins a
// tie with `moving`, and if there's no move to replace, it has to be worth it by itself.
fn last_look(
  household: Household,
  moving: Place?,
  town: Town,
  outlook: Outlook,
  market: Market,
) -> Place? {
  Household { taste, place, .. } = household
  staying = Place { ..place, job: market.best_job(town, taste, place) }
  if moving is some(to) {
    return if outlook.score(taste, to) > outlook.score(taste, staying) { to } else { staying }
  }

  if is_worth_it(household, staying, worthwhile_gain, outlook) { staying } else { none }
}

fn is_worth_it(household: Household, to: Place, least_gain: Int, outlook: Outlook) -> Bool {
  Household { taste, place, .. } = household
  outlook.score(taste, to) >= max(outlook.score(taste, place) + least_gain, taste.score(elsewhere))
}

// ## The end of step 3: the fed up leave

// Each night adds its shortfall to a grievance, and a good night takes some off. So a mayor can't
// wipe out a crushing tax with one mild night.
pub fn lose_the_fed_up(edit town: Town, outlook: Outlook) -> List<Move> {
  claim town.households.size == (old town).households.size - result.size
  claim every was in (old town).households {
    was.taste.score(elsewhere) > outlook.score(was.taste, was.place)
      or any now in town.households { is_unmoved(was, now) }
  }

  claim every was in (old town).households {
    is_fed_up(was, outlook) or any now in town.households { is_unmoved(was, now) }
  }

  claim every now in town.households {
    any was in (old town).households { is_unmoved(was, now) }
  }

  claim every move in result {
    any was in (old town).households { move.is_true_of(was, none, old town, outlook) }
  }

  var moves = List<Move>()
  for at in reverse 0..town.households.size {
    invariant at <= town.households.size and town.households[..at] == (old town).households[..at]
    invariant every was in (old town).households[at..] {
      is_fed_up(was, outlook) or any now in town.households[at..] { is_unmoved(was, now) }
    }

    household = town.households[at]
    Household { taste, place, .. } = household
    if is_fed_up(household, outlook) {
      town.move_away(at, outlook)
      reason = reason_to_leave(taste, outlook.conditions(place), elsewhere)
      moves.push(Move { from: place.home, to: none, reason })
    } else {
      town.set_grievance(at, max(household.grievance + shortfall(household, outlook), 0))
    }
  }

  moves
}

// ## Step 4: newcomers

// Lets `count` households look at the city, with ids from `first_id`. Each stays if the best free
// home and job beat living elsewhere. Returns the homes that they took.
pub fn welcome_newcomers(
  edit town: Town,
  outlook: Outlook,
  market: Market,
  first_id: Int,
  count: Size,
) -> List<Lot> {
  claim result.size <= count and town.households.size == (old town).households.size + result.size
  claim town.households[..(old town).households.size] == (old town).households
  claim every at in (old town).households.size..town.households.size {
    is_willing_newcomer(town.households[at], outlook, first_id)
      and not (old town).closed.has(town.households[at].place.home)
  }

  // The choice only narrows, so once a household has gone back, so would the others like it.
  var homes = List<Lot>(), disappointed = List<Taste>()
  for i in 0..count {
    id = first_id + i
    taste = Taste.all[id % Taste.all.size]
    if disappointed.has(taste) { continue }
    if market.best_place(town, taste, none) is some(place)
        and outlook.score(taste, place) > taste.score(elsewhere) {
      town.admit(Household { id, taste, place })
      homes.push(place.home)
    } else {
      disappointed.push(taste)
    }
  }

  homes
}
