// What random_games.tests expects of every night.
import ./city { City, next_household_id }
import ./model
import ./outlook { Place }
import ./reports { Report }
import ./town { Household }

// Checks a night by comparing the city before and after it, and counting everything afresh.
pub fn check_night(was: City, now: City, morning: [Report]) {
  for lot, zone in now.town.zones {
    expect now.town.households.count(it => it.place.home == lot) <= zone.dwellings
    expect now.town.households.count(it => it.place.job == lot) <= zone.jobs
  }

  expect morning.sum(report => report.population) == now.town.households.size
  for id, report in morning {
    left = report.departures.sum(group => group.households)
    expect report.population
      == was.town.populations()[id] + report.newcomers + report.moved_in - left
    expect report.moved_in
      == morning
        .flat_map(other => other.departures)
        .filter(it => it.to_borough == id)
        .sum(it => it.households)
  }

  expect morning.sum(report => report.newcomers) <= was.newcomers_per_night
  for road, _ in now.traffic {
    :bridge(bridge) = road else continue
    expect was.boroughs.count(borough => borough.consents.has(bridge)) == 2
  }

  check_moves(was, now)
  check_closures(was, now)
  check_missed_homes(was, now)
  check_missed_jobs(was, now)
  check_against_model(was, now, morning)
}

// Whoever has a new home, or has gone, prefers that to their old one in tonight's traffic. The
// scores and the jobs that they moved from are the model's.
fn check_moves(was: City, now: City) {
  tonight = model.survey(was, now.traffic, now.crowded_lines)
  places = Map.of(now.town.households, it => (it.id, it.place))
  expect places.size == now.town.households.size
  for household in model.with_jobs_matched(was) {
    old_score = tonight.score(household.taste, household.place)
    match places.get(household.id) {
      some(place) =>
        expect place == household.place or tonight.score(household.taste, place) > old_score
      none => expect model.score_elsewhere(household.taste) > old_score
    }
  }
}

// A night closes and reopens nothing, and whoever ends it on a closed lot began it there.
fn check_closures(was: City, now: City) {
  expect now.town.closed == was.town.closed
  homes = Map.of(was.town.households, it => (it.id, it.place.home))
  for household in now.town.households.filter(it => was.town.closed.has(it.place.home)) {
    expect homes.get(household.id) == household.place.home
  }
}

// Whoever went looking, and then stayed put or left the city, had no home worth moving to. This
// only counts open lots that had room all night, so it doesn't depend on who chose first.
fn check_missed_homes(was: City, now: City) {
  (tonight, residents) =
    (model.survey(was, now.traffic, now.crowded_lines), model.with_jobs_matched(was))
  places = Map.of(now.town.households, it => (it.id, it.place))
  var visitors = List.filled(now.town.zones.size, Set<Int>())
  for household in residents + now.town.households.filter(it => it.id < next_household_id(was)) {
    visitors[household.place.home].add(household.id)
    if household.place.job is some(job) { visitors[job].add(household.id) }
  }

  has_room = List.filled_by(
    visitors.size,
    lot => visitors[lot].size < now.town.zones[lot].capacity() and not was.town.closed.has(lot),
  )
  for household in residents {
    Household { id, taste, place, .. } = household
    (score, elsewhere) = (tonight.score(taste, place), model.score_elsewhere(taste))
    is_closed = was.town.closed.has(place.home)
    had_turn = is_closed or (score < elsewhere + 40 and (id + now.nights) % 5 == 0)
    needed = max(score + if is_closed { 1 } else { 10 }, elsewhere)
    found_nothing = not places.has(id) or (had_turn and places[id] == place)
    if not found_nothing { continue }
    for home, seen in tonight.homes {
      if home == place.home or not has_room[home] { continue }
      for job, _ in seen.trips {
        if job != place.job and not has_room[job] { continue }
        expect tonight.score(taste, Place { home, job }) < needed
      }
    }
  }
}

// Whoever was about to leave did at least as well as with any job worth taking that was free at
// their turn, and only moved house to beat every free job. This goes by what the others really
// chose.
fn check_missed_jobs(was: City, now: City) {
  (tonight, residents) =
    (model.survey(was, now.traffic, now.crowded_lines), model.with_jobs_matched(was))
  places = Map.of(now.town.households, it => (it.id, it.place))
  var jobs = residents.map(it => it.place.job)
  for turn, household in residents {
    Household { id, taste, place, .. } = household
    if tonight.is_leaving(household) {
      needed = max(tonight.score(taste, place) + 10, model.score_elsewhere(taste))
      for job, _ in tonight.homes[place.home].trips {
        staying = tonight.score(taste, Place { ..place, job })
        has_moved = places.get(id) is some(new) and new.home != place.home
        if staying < needed and not has_moved { continue }
        if jobs.count(it => it == job) == now.town.zones[job].jobs { continue }
        expect places.has(id)
        chosen = tonight.score(taste, places[id])
        expect if places[id].home == place.home { chosen >= staying } else { chosen > staying }
      }
    }

    // Those who leave keep their jobs until everyone has had a turn.
    jobs[turn] = (places.get(id) else place).job
  }
}

fn check_against_model(was: City, now: City, morning: [Report]) {
  expected = model.next_night(was, next_household_id(was))
  expect now.traffic == expected.traffic and now.crowded_lines == expected.crowded
  expect now.town.households == expected.households
  for id, wanted in expected.reports {
    report = morning[id]
    expect Report { ..copy report, departures: [], traffic: [] }
      == Report { ..copy wanted, departures: [], traffic: [] }
    expect now.boroughs[id].treasury == was.boroughs[id].treasury + wanted.revenue.net

    // The model doesn't order these, and any order will do for a tie.
    expect report.departures.size == wanted.departures.size
      and wanted.departures.all(group => report.departures.has(group))
      and report.departures.map(group => -group.households).is_sorted()
    expect report.traffic.size == wanted.traffic.size
      and wanted.traffic.all(count => report.traffic.has(count))
      and report.traffic.map(count => -count.cars).is_sorted()
  }
}
