// `State.rules`, and what it asks of a city as it `was` before a change and as it is `now`. These
// don't call the functions that make the changes, or one slip would be in both.
part of state

const max_cities_per_member = 20

pub State is saved_state.Stored {
  keeps_members = true

  // This runs after every change, whichever route or job made it. If a rule is broken, nothing is
  // saved.
  fn rules(before: State, after: State, edit tx: Tx) {
    State { cities, reports } = after  // A new table won't compile until it's listed here.

    only_mayors = cities.all_changes(before.cities, (_, was, now) => {
      is_mayor(was, tx.user_id) or is_mayor(now, tx.user_id) or is_midnight(was, now, tx.now)
    })

    kept_only_mayors =
      tx.keeps_rule("only its mayors and its midnights can change a city", only_mayors)
    proved require kept_only_mayors

    starts_afresh = cities.all_changes(before.cities, (_, was, now) => {
      was is not none or is_newly_founded(now else return true, tx.user_id, tx.now)
    })

    kept_starts_afresh =
      tx.keeps_rule("a new city has just its founder, and no past", starts_afresh)
    proved require kept_starts_afresh

    only_last_mayor = cities.all_changes(before.cities, (_, was, now) => {
      now is not none or has_no_other_mayor(was else return true, tx.user_id)
    })

    kept_only_last_mayor = tx.keeps_rule("only its last mayor can delete a city", only_last_mayor)
    proved require kept_only_last_mayor

    only_own_borough =
      all_edits(before, after, (_, was, now) => spares_other_boroughs(was, now, tx.user_id))
    kept_only_own_borough = tx.keeps_rule("only its mayor can govern a borough", only_own_borough)
    proved require kept_only_own_borough

    only_invited = all_edits(before, after, (_, was, now) => joins_fairly(was, now, tx.user_id))
    kept_only_invited = tx.keeps_rule(
      "a member only seats themselves, and only while there's an invitation",
      only_invited,
    )
    proved require kept_only_invited

    host_stays = all_edits(before, after, (_, was, now) => keeps_or_hands_on_host(was, now))
    kept_host_stays = tx.keeps_rule("the host only changes by resigning", host_stays)
    proved require kept_host_stays

    only_host_invites =
      all_edits(before, after, (_, was, now) => guards_invitation(was, now, tx.user_id))
    kept_only_host_invites = tx.keeps_rule(
      "only the host changes the invitation, and a resignation ends it",
      only_host_invites,
    )
    proved require kept_only_host_invites

    only_host = all_edits(before, after, (_, was, now) => {
      is_host(was, tx.user_id)
        or (now.newcomers_per_night == was.newcomers_per_night
          and (now.nights == was.nights or is_midnight(was, now, tx.now)))
    })

    kept_only_host = tx.keeps_rule("only the host sets the pace of newcomers and nights", only_host)
    proved require kept_only_host

    one_at_a_time = all_edits(before, after, (_, was, now) => keeps_calendar(was, now, tx.now))
    kept_one_at_a_time =
      tx.keeps_rule("nights pass one at a time, and no midnight is early or skipped", one_at_a_time)
    proved require kept_one_at_a_time

    nobody_moves = all_edits(before, after, (_, was, now) => moves_only_at_night(was, now))
    kept_nobody_moves = tx.keeps_rule("households only come, move and go at night", nobody_moves)
    proved require kept_nobody_moves

    pays_as_reported =
      all_edits(before, after, (city_id, was, now) => after.pays_as_reported(city_id, was, now))
    kept_pays_as_reported =
      tx.keeps_rule("a treasury only gains what a night's report says", pays_as_reported)
    proved require kept_pays_as_reported

    only_tonight = reports.all_changes(before.reports, (key, was, now) => {
      was is not none or is_tonights_report(before, after, key, now else return true)
    })

    kept_only_tonight =
      tx.keeps_rule("a report is only written by its own night, for its own borough", only_tonight)
    proved require kept_only_tonight

    are_kept = reports.all_changes(
      before.reports,
      (key, _, now) => now is not none or after.has_expired(key),
    )
    kept_are_kept =
      tx.keeps_rule("a report is kept for 30 nights, unless its city is deleted", are_kept)
    proved require kept_are_kept

    are_final = reports.all_changes(before.reports, (_, was, now) => was is none or now is none)
    kept_are_final = tx.keeps_rule("a report is never rewritten", are_final)
    proved require kept_are_final

    count = cities.count_by(it => it.mayor, tx.user_id)
    tx.guard_rule(
      "a member is a mayor in at most 20 cities",
      count <= max_cities_per_member,
      message: "You're a mayor in too many cities.",
    )
  }
}

// Tests each city that was there both before and after the change, and was edited by it.
fn all_edits(before: State, after: State, rule: fn(Text, City, City) -> Bool) -> Bool {
  after.cities.all_changes(
    before.cities,
    (city_id, was, now) => rule(city_id, was else return true, now else return true),
  )
}

// ## Mayors

fn governs(member_id: Str, borough: Borough) -> Bool { borough.mayor?.id == member_id }

fn governs_only(member_id: Str, city: City, id: Int) -> Bool {
  every other, borough in city.boroughs { governs(member_id, borough) == (other == id) }
}

fn is_mayor(city: City?, member_id: Str) -> Bool {
  city is some(found) and found.boroughs.any(borough => governs(member_id, borough))
}

fn is_host(city: City, member_id: Str) -> Bool {
  city.boroughs.get(city.host) is some(borough) and governs(member_id, borough)
}

// A borough that hasn't been founded has no mayor.
fn has_mayor_at(city: City, id: Int) -> Bool { city.boroughs.get(id)?.mayor is not none }

fn has_no_other_mayor(city: City, member_id: Str) -> Bool {
  city.boroughs.all(borough => borough.mayor is none or governs(member_id, borough))
}

fn is_newly_founded(city: City, member_id: Str, time: Moment) -> Bool {
  city.boroughs.size == 1
    and is_host(city, member_id)
    and not city.is_inviting()
    and city.nights == 0
    and time < city.next_midnight <= time + 24h
    and city.town.households.is_empty()
}

fn spares_other_boroughs(was: City, now: City, member_id: Str) -> Bool {
  now.boroughs.size >= was.boroughs.size and every id, borough in was.boroughs {
    governs(member_id, borough)
      or (borough.mayor is none and governs(member_id, now.boroughs[id]))
      or is_left_alone(was, now, id)
  }
}

fn is_left_alone(was: City, now: City, id: BoroughId) -> Bool {
  // `State.pays_as_reported` says what a night does to a treasury.
  treasury = if now.nights == was.nights {
    was.boroughs[id].treasury
  } else {
    now.boroughs[id].treasury
  }

  now.boroughs[id] == Borough { ..copy was.boroughs[id], treasury }
    and every lot in id * lots_per_borough..(id + 1) * lots_per_borough {
      now.town.zones[lot] == was.town.zones[lot]
        and now.town.closed.has(lot) == was.town.closed.has(lot)
    }
}

// A rule can't see the code that was sent, so `State.join` has a claim about that.
fn joins_fairly(was: City, now: City, member_id: Str) -> Bool {
  every id, borough in now.boroughs {
    (id < was.boroughs.size and (borough.mayor is none or borough.mayor == was.boroughs[id].mayor))
      or (governs_only(member_id, now, id) and was.is_inviting() and not is_mayor(was, member_id))
  }
}

// A host who resigns is followed by the first mayor.
fn keeps_or_hands_on_host(was: City, now: City) -> Bool {
  has_resigned = has_mayor_at(was, was.host) and not has_mayor_at(now, was.host)
  if has_resigned {
    has_mayor_at(now, now.host) and every id in 0..now.host { not has_mayor_at(now, id) }
  } else {
    now.host == was.host
  }
}

fn guards_invitation(was: City, now: City, member_id: Str) -> Bool {
  has_lost_a_mayor = any id in 0..was.boroughs.size {
    has_mayor_at(was, id) and not has_mayor_at(now, id)
  }

  if has_lost_a_mayor {
    not now.is_inviting()
  } else {
    is_host(was, member_id) or now.has_invitation_of(was)
  }
}

// ## Nights

// Whether a change is one night that was due at `time`.
fn is_midnight(old_city: City?, new_city: City?, time: Moment) -> Bool {
  (some(was), some(now)) = (old_city, new_city) else return false
  was.next_midnight <= time
    and now.next_midnight == was.next_midnight + 24h
    and now.nights == was.nights + 1
}

// An extra night doesn't replace a midnight.
fn keeps_calendar(was: City, now: City, time: Moment) -> Bool {
  is_midnight(was, now, time)
    or (now.next_midnight == was.next_midnight and was.nights <= now.nights <= was.nights + 1)
}

fn moves_only_at_night(was: City, now: City) -> Bool {
  (earlier, later) = (was.town.households, now.town.households)
  now.nights != was.nights
    or (earlier.size == later.size and every at in 0..earlier.size {
      later[at].id == earlier[at].id and later[at].place.home == earlier[at].place.home
    })
}

// A night leaves each borough a report, and pays it that report's net. Nothing else pays it.
fn State.pays_as_reported(self, city_id: Str, was: City, now: City) -> Bool {
  now.boroughs.size >= was.boroughs.size and every id, borough in was.boroughs {
    if now.nights == was.nights {
      now.boroughs[id].treasury <= borough.treasury
    } else {
      @reports.get((city_id, id, now.nights)) is some(report)
        and now.boroughs[id].treasury == borough.treasury + report.revenue.net
    }
  }
}

// ## Reports

fn is_tonights_report(before: State, after: State, key: (Text, Int, Int), report: Report) -> Bool {
  (city_id, borough, night) = key
  report.borough == borough
    and report.night == night
    and before.cities.get(city_id) is some(was)
    and was.nights < night
    and after.cities.get(city_id)?.nights == night
}

// This doesn't use `nights_of_reports`, so that lowering that breaks the rule.
fn State.has_expired(self, report_key: (Text, Int, Int)) -> Bool {
  (city_id, _, night) = report_key
  city = @cities.get(city_id) else return true
  night <= city.nights - 30
}
