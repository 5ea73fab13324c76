// The stored data, and the rules that it follows. Rows are kept in memory, and each change is
// synced to a log on disk before its response is sent.
part access, privacy, rules

import error
import server/saved_state { Tx }
import server/store
import ./city { Borough, City, Mayor, Name }
import ./grid { BoroughId, lots_per_borough }
import ./refusals { Refusal }
import ./replies { ReportList }
import ./reports { Report }
import ./views { CityView }

const max_cities_per_member = 20

// How many nights a report is kept for.
pub const nights_of_reports = 30

pub data CityIndexes { mayor: store.Index<Text>, midnight: store.Due }

pub CityIndexes is store.Indexes<Text, City> {
  fn add_keys(edit self, _id: Text, city: City) {
    @midnight.add(city.next_midnight)
    for borough in city.boroughs {
      if borough.mayor is some(mayor) { @mayor.add(mayor.id) }
    }
  }
}

// The tables are private, so handlers only reach them through access.stet.
pub type State {
  cities: store.Table<Text, City, store.InMemory, CityIndexes> = store.Table(),
  reports: store.Table<(Text, Int, Int), Report> = store.Table(),  // by city, borough and night
}

pub State is store.Tables

pub const database = saved_state.Database<State>.new()

// Resigns from all of a removed member's boroughs. The library calls it as that member.
pub fn State.remove_member(edit self, edit tx: Tx, _member_id: Str) {
  State { cities: _, reports: _ } = self  // A new table won't compile until it's listed here.

  // The rules' proofs don't know that no city comes twice. So each seat is read from a copy, and a
  // city that's gone stays gone.
  original = copy self
  for city_id in @city_ids_of(tx.user_id) {
    invariant every id: Text {
      if @cities.row(id) is some(now) {
        original.cities.row(id) is some(was)
          and now.nights == was.nights
          and now.boroughs.size == was.boroughs.size
          and every at in 0..now.boroughs.size {
            now.boroughs[at].treasury == was.boroughs[at].treasury
          }
      }
    }

    if @cities.has(city_id) { @vacate(city_id, original.seat(tx.user_id, city_id)) }
  }
}

pub fn State.midnights(self) -> store.Times<Text> { @cities.times(it => it.midnight) }

// The night, its reports and the time of the next one are saved in one change, so it happens once.
pub fn State.pass_midnight(edit self, edit tx: Tx, city_id: Str) {
  var city = @cities.get(city_id) else panic("a city that's due is there")
  if city.next_midnight > tx.now { panic("a city is only due once its midnight has come") }
  city.schedule_next_midnight()
  _ = @pass_night(city_id, city)
}

fn State.pass_night(edit self, city_id: Str, take city: City) -> List<Report> {
  morning = city.pass_night()
  for done, report in morning {
    invariant every id in 0..done { @reports.row((city_id, id, city.nights)) == morning[id] }

    @reports.insert((city_id, report.borough, report.night), report)
    @reports.remove((city_id, report.borough, report.night - nights_of_reports))
  }

  @cities.put(city_id, city)
  morning
}

pub State is saved_state.Stored {
  keeps_members = true

  // This runs after every change, whichever route or job made it. If a rule is broken, nothing is
  // saved.
  fn rules(before: State, after: State, edit tx: Tx) {
    State { cities, reports } = after  // A new table won't compile until it's listed here.

    only_mayors = cities.all_changes(before.cities, (_, was, now) => {
      is_mayor(was, tx.user_id) or is_mayor(now, tx.user_id) or is_midnight(was, now, tx.now)
    })

    kept_only_mayors =
      tx.keeps_rule("only its mayors and its midnights can change a city", only_mayors)
    proved require kept_only_mayors

    starts_afresh = cities.all_changes(before.cities, (_, was, now) => {
      was is not none or is_newly_founded(now else return true, tx.user_id, tx.now)
    })

    kept_starts_afresh =
      tx.keeps_rule("a new city has just its founder, and no past", starts_afresh)
    proved require kept_starts_afresh

    only_last_mayor = cities.all_changes(before.cities, (_, was, now) => {
      now is not none or has_no_other_mayor(was else return true, tx.user_id)
    })

    kept_only_last_mayor = tx.keeps_rule("only its last mayor can delete a city", only_last_mayor)
    proved require kept_only_last_mayor

    only_own_borough =
      all_edits(before, after, (_, was, now) => spares_other_boroughs(was, now, tx.user_id))
    kept_only_own_borough = tx.keeps_rule("only its mayor can govern a borough", only_own_borough)
    proved require kept_only_own_borough

    only_invited = all_edits(before, after, (_, was, now) => joins_fairly(was, now, tx.user_id))
    kept_only_invited = tx.keeps_rule(
      "a member only seats themselves, and only while there's an invitation",
      only_invited,
    )
    proved require kept_only_invited

    host_stays = all_edits(before, after, (_, was, now) => keeps_or_hands_on_host(was, now))
    kept_host_stays = tx.keeps_rule("the host only changes by resigning", host_stays)
    proved require kept_host_stays

    only_host_invites =
      all_edits(before, after, (_, was, now) => guards_invitation(was, now, tx.user_id))
    kept_only_host_invites = tx.keeps_rule(
      "only the host changes the invitation, and a resignation ends it",
      only_host_invites,
    )
    proved require kept_only_host_invites

    only_host = all_edits(before, after, (_, was, now) => {
      is_host(was, tx.user_id)
        or (now.newcomers_per_night == was.newcomers_per_night
          and (now.nights == was.nights or is_midnight(was, now, tx.now)))
    })

    kept_only_host = tx.keeps_rule("only the host sets the pace of newcomers and nights", only_host)
    proved require kept_only_host

    one_at_a_time = all_edits(before, after, (_, was, now) => keeps_calendar(was, now, tx.now))
    kept_one_at_a_time =
      tx.keeps_rule("nights pass one at a time, and no midnight is early or skipped", one_at_a_time)
    proved require kept_one_at_a_time

    nobody_moves = all_edits(before, after, (_, was, now) => moves_only_at_night(was, now))
    kept_nobody_moves = tx.keeps_rule("households only come, move and go at night", nobody_moves)
    proved require kept_nobody_moves

    pays_as_reported =
      all_edits(before, after, (city_id, was, now) => after.pays_as_reported(city_id, was, now))
    kept_pays_as_reported =
      tx.keeps_rule("a treasury only gains what a night's report says", pays_as_reported)
    proved require kept_pays_as_reported

    only_tonight = reports.all_changes(before.reports, (key, was, now) => {
      was is not none or is_tonights_report(before, after, key, now else return true)
    })

    kept_only_tonight =
      tx.keeps_rule("a report is only written by its own night, for its own borough", only_tonight)
    proved require kept_only_tonight

    are_kept = reports.all_changes(
      before.reports,
      (key, _, now) => now is not none or after.has_expired(key),
    )
    kept_are_kept =
      tx.keeps_rule("a report is kept for 30 nights, unless its city is deleted", are_kept)
    proved require kept_are_kept

    are_final = reports.all_changes(before.reports, (_, was, now) => was is none or now is none)
    kept_are_final = tx.keeps_rule("a report is never rewritten", are_final)
    proved require kept_are_final

    count = cities.count_by(it => it.mayor, tx.user_id)
    tx.guard_rule(
      "a member is a mayor in at most 20 cities",
      count <= max_cities_per_member,
      message: "You're a mayor in too many cities.",
    )
  }
}
