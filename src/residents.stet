// What households decide each night. They take turns in order of arrival.
import ./grid { Lot }
import ./market { Market }
import ./outlook { Outlook, Place }
import ./scores { Taste, elsewhere }
import ./town { Household, Town, has_same_homes }

// Nobody changes job for fewer points than this, or they'd chase every shift in the traffic.
const worthwhile_gain = 10

// Afterward everyone who has a job can reach it.
pub fn match_jobs(edit town: Town, outlook: Outlook) {
  claim has_same_homes((old town).households, town.households)

  for at in 0..town.households.size {
    place = town.households[at].place
    if place.job is some(job) and not outlook.can_commute(place.home, job) {
      town.set_job(at, none)
    }
  }

  // Workers go first, so that the jobless can have the jobs that they give up.
  market = Market(town, outlook)
  for has_job in [true, false] {
    for at in 0..town.households.size {
      Household { taste, place, .. } = town.households[at]
      if (place.job is not none) != has_job { continue }
      job = market.best_job(town, taste, place)
      gain = outlook.score(taste, Place { ..place, job }) - outlook.score(taste, place)
      if gain >= worthwhile_gain { town.set_job(at, job) }
    }
  }
}

// Lets `count` households look at the city, with ids from `first_id`. Each stays if the best free
// home and job beat living elsewhere. Returns the homes that they took.
pub fn welcome_newcomers(
  edit town: Town,
  outlook: Outlook,
  market: Market,
  first_id: Int,
  count: Size,
) -> List<Lot> {
  claim result.size <= count and town.households.size == (old town).households.size + result.size
  claim town.households[..(old town).households.size] == (old town).households

  // The choice only narrows, so once a household has gone back, so would the others like it.
  var homes = List<Lot>(), disappointed = List<Taste>()
  for i in 0..count {
    id = first_id + i
    taste = Taste.all[id % Taste.all.size]
    if disappointed.has(taste) { continue }
    if market.best_place(town, taste, none) is some(place)
        and outlook.score(taste, place) > taste.score(elsewhere) {
      town.admit(Household { id, taste, place })
      homes.push(place.home)
    } else {
      disappointed.push(taste)
    }
  }

  homes
}
