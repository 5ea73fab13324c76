// The stored data, and the rules that it follows. Rows are kept in memory, and each change is
// synced to a log on disk before its response is sent.
part access

import error
import server/saved_state { Tx }
import server/store
import ./city { Borough, City, Mayor, Name }
import ./grid { BoroughId }
import ./refusals { Refusal }
import ./reports { Report }

const max_cities_per_member = 20

// How many nights a report is kept for.
pub const nights_of_reports = 30

pub data CityIndexes { mayor: store.Index<Text>, midnight: store.Due }

pub CityIndexes is store.Indexes<Text, City> {
  fn add_keys(edit self, _id: Text, city: City) {
    @midnight.add(city.next_midnight)
    for borough in city.boroughs {
      if borough.mayor is some(mayor) { @mayor.add(mayor.id) }
    }
  }
}

// The tables are private, so handlers only reach them through access.stet.
pub type State {
  cities: store.Table<Text, City, store.InMemory, CityIndexes> = store.Table(),
  reports: store.Table<(Text, Int, Int), Report> = store.Table(),  // by city, borough and night
}

pub State is store.Tables

pub const database = saved_state.Database<State>.new()

// Resigns from all of a removed member's boroughs. The library calls it as that member.
pub fn State.remove_member(edit self, edit tx: Tx, _member_id: Str) {
  State { cities: _, reports: _ } = self  // A new table won't compile until it's listed here.
  for city_id in @city_ids_of(tx.user_id) { @resign(tx, city_id) }
}

pub fn State.midnights(self) -> store.Times<Text> { @cities.times(it => it.midnight) }

// The night, its reports and the time of the next one are saved in one change, so it happens once.
pub fn State.pass_midnight(edit self, edit _tx: Tx, city_id: Str) {
  var city = @cities.get(city_id) else panic("a city that's due is there")
  city.schedule_next_midnight()
  _ = @pass_night(city_id, city)
}

fn State.pass_night(edit self, city_id: Str, take city: City) -> List<Report> {
  morning = city.pass_night()
  for report in morning {
    @reports.insert((city_id, report.borough, report.night), report)
    @reports.remove((city_id, report.borough, report.night - nights_of_reports))
  }

  @cities.put(city_id, city)
  morning
}

pub State is saved_state.Stored {
  keeps_members = true

  // This runs after every change, whichever route or job made it. If a rule is broken, nothing is
  // saved.
  fn rules(before: State, after: State, edit tx: Tx) {
    State { cities, reports } = after  // A new table won't compile until it's listed here.

    only_mayors = cities.all_changes(before.cities, (_, was, now) => {
      is_mayor(was, tx.user_id) or is_mayor(now, tx.user_id) or is_midnight(was, now, tx.now)
    })

    tx.guard_rule("only its mayors and its midnights can change a city", only_mayors)

    only_own_borough =
      all_edits(before, after, (was, now) => spares_other_boroughs(was, now, tx.user_id))
    tx.guard_rule("only its mayor can govern a borough", only_own_borough)

    only_host = all_edits(before, after, (was, now) => {
      was.borough_of_mayor(tx.user_id) == was.host
        or (now.newcomers_per_night == was.newcomers_per_night
          and (now.nights == was.nights or is_midnight(was, now, tx.now)))
    })

    tx.guard_rule("only the host sets the pace of newcomers and nights", only_host)

    are_final = reports.all_changes(before.reports, (_, was, now) => was is none or now is none)
    tx.guard_rule("a report is never rewritten", are_final)

    count = cities.count_by(it => it.mayor, tx.user_id)
    tx.guard_rule(
      "a member is a mayor in at most 20 cities",
      count <= max_cities_per_member,
      message: "You're a mayor in too many cities.",
    )
  }
}

// Tests each city that was there both before and after the change, and was edited by it.
fn all_edits(before: State, after: State, rule: fn(City, City) -> Bool) -> Bool {
  after.cities.all_changes(
    before.cities,
    (_, was, now) => rule(was else return true, now else return true),
  )
}

// Whether a change is one night that was due at `time`.
fn is_midnight(old_city: City?, new_city: City?, time: Moment) -> Bool {
  (some(was), some(now)) = (old_city, new_city) else return false
  was.next_midnight <= time
    and now.next_midnight == was.next_midnight + 24h
    and now.nights == was.nights + 1
}

fn is_mayor(city: City?, member_id: Str) -> Bool {
  city is some(found) and found.borough_of_mayor(member_id) is not none
}

fn spares_other_boroughs(was: City, now: City, member_id: Str) -> Bool {
  for id, borough in was.boroughs {
    is_taken_over = borough.mayor is none and now.borough_of_mayor(member_id) == id
    if borough.mayor?.id == member_id or is_taken_over { continue }

    // A night changes every treasury.
    treasury = if now.nights == was.nights { borough.treasury } else { now.boroughs[id].treasury }
    if now.boroughs[id] != Borough { ..copy borough, treasury } { return false }
    if grid.lots_of(id).any(lot => now.town.zones[lot] != was.town.zones[lot]) { return false }
  }

  true
}
