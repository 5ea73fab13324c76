// The stored data. Rows are kept in memory, and each change is synced to a log on disk before its
// response is sent. rules.stet has the rules that it follows.
part access, privacy, rules

import error
import server/saved_state { Tx }
import server/store
import ./city { Borough, City, Mayor, Name }
import ./grid { BoroughId, lots_per_borough }
import ./refusals { Refusal }
import ./replies { ReportList }
import ./reports { Report }
import ./views { CityView }

// How many nights a report is kept for.
pub const nights_of_reports = 30

pub data CityIndexes { mayor: store.Index<Text>, midnight: store.Due }

pub CityIndexes is store.Indexes<Text, City> {
  fn add_keys(edit self, _id: Text, city: City) {
    @midnight.add(city.next_midnight)
    for borough in city.boroughs {
      if borough.mayor is some(mayor) { @mayor.add(mayor.id) }
    }
  }
}

// The tables are private, so handlers only reach them through access.stet.
pub type State {
  cities: store.Table<Text, City, store.InMemory, CityIndexes> = store.Table(),
  reports: store.Table<(Text, Int, Int), Report> = store.Table(),  // by city, borough and night
}

pub State is store.Tables

pub const database = saved_state.Database<State>.new()

// Resigns from all of a removed member's boroughs. The library calls it as that member.
pub fn State.remove_member(edit self, edit tx: Tx, _member_id: Str) {
  State { cities: _, reports: _ } = self  // A new table won't compile until it's listed here.

  // The rules' proofs don't know that no city comes twice. So each seat is read from a copy, and a
  // city that's gone stays gone.
  original = copy self
  for city_id in @city_ids_of(tx.user_id) {
    invariant every id: Text {
      if @cities.row(id) is some(now) {
        original.cities.row(id) is some(was)
          and now.nights == was.nights
          and now.boroughs.size == was.boroughs.size
          and every at in 0..now.boroughs.size {
            now.boroughs[at].treasury == was.boroughs[at].treasury
          }
      }
    }

    if @cities.has(city_id) { @vacate(city_id, original.seat(tx.user_id, city_id)) }
  }
}

pub fn State.midnights(self) -> store.Times<Text> { @cities.times(it => it.midnight) }

// The night, its reports and the time of the next one are saved in one change, so it happens once.
pub fn State.pass_midnight(edit self, edit tx: Tx, city_id: Str) {
  var city = @cities.get(city_id) else panic("a city that's due is there")
  if city.next_midnight > tx.now { panic("a city is only due once its midnight has come") }
  city.schedule_next_midnight()
  _ = @pass_night(city_id, city)
}

fn State.pass_night(edit self, city_id: Str, take city: City) -> List<Report> {
  morning = city.pass_night()
  for done, report in morning {
    invariant every id in 0..done { @reports.row((city_id, id, city.nights)) == morning[id] }

    @reports.insert((city_id, report.borough, report.night), report)
    @reports.remove((city_id, report.borough, report.night - nights_of_reports))
  }

  @cities.put(city_id, city)
  morning
}
