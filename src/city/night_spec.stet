// What `City.pass_night` claims of a city, as it `was` before a night and as it is `now`, and of
// the `morning`'s reports. A night runs none of this.
part of city

// ## Households

// The city grows no faster than its host allows.
pub spec fn grew_as_allowed(was: City, now: City) -> Bool {
  now.town.households.size <= was.town.households.size + now.newcomers_per_night
}

// Once jobs are matched, a household only moves to a place that it scores higher, going by this
// city's own land, taxes, bridges and lines, and by tonight's traffic and crowds.
pub spec fn moved_freely(was: City, now: City) -> Bool {
  residents.all_chose_freely(
    was.town_after_step_1(now.nights).households,
    now.town.households,
    was.outlook_in(now.traffic, now.crowded_lines),
    was.next_household_id,
  )
}

// Nobody leaves the city, or moves house in a last look, if a job that was free would have done.
pub spec fn had_their_last_looks(was: City, now: City) -> Bool {
  matched = was.town_after_step_1(now.nights)
  seen = was.outlook_in(now.traffic, now.crowded_lines)
  turned = residents.with_turns_taken(matched, seen, now.nights)
  residents.missed_no_job(matched, turned.households, now.town.households, seen)
}

// Whoever ends the night on a closed lot began it there, and no lot is closed or reopened.
pub spec fn kept_out_of_closed_lots(was: City, now: City) -> Bool {
  now.town.closed == was.town.closed and every tenant in now.town.households {
    if was.town.closed.has(tenant.place.home) {
      any earlier in was.town.households {
        earlier.id == tenant.id and earlier.place.home == tenant.place.home
      }
    }
  }
}

// ## Roads and the metro

// No car is on a bridge unless both of its boroughs had agreed to it.
pub spec fn drove_on_open_bridges(was: City, now: City) -> Bool {
  every road, _ in now.traffic {
    if road is :bridge(bridge) { was.is_bridge_open(bridge) }
  }
}

// Only open lines carry anyone, and no more than their paid trains have seats.
pub spec fn rode_in_paid_seats(was: City, morning: [Report]) -> Bool {
  every report in morning {
    every count in report.lines {
      any line in was.open_lines() {
        (count.from, count.to) == (grid.point_of(line.low), grid.point_of(line.high))
          and count.seats == was.seats_paid_for(line)
          and count.riders <= count.seats
      }
    }
  }
}

// ## Money

// A borough pays for all of its own trains on open lines or for none, and never with money that it
// doesn't have.
pub spec fn paid_for_own_trains(was: City, morning: [Report]) -> Bool {
  every id, borough in was.boroughs {
    (owed, paid) = (was.owed_by(borough), morning[id].revenue.trains)
    paid == (if owed <= borough.treasury { owed } else { 0 })
      and 0 <= paid <= max(borough.treasury, 0)
  }
}

// Each borough is paid what its own report says, and is otherwise left as it was.
pub spec fn paid_as_reported(was: City, now: City, morning: [Report]) -> Bool {
  now.boroughs.size == was.boroughs.size
    and now.town.zones == was.town.zones
    and every report in morning { report.revenue.adds_up() }
    and every id, borough in was.boroughs {
      now.boroughs[id].treasury == borough.treasury + morning[id].revenue.net
        and now.boroughs[id] == Borough { ..borough, treasury: now.boroughs[id].treasury }
    }
}

// ## What households go by

// The town once jobs are matched on this night, which goes by the last one's traffic and crowds.
pub fn City.town_after_step_1(self, night_number: Size) -> Town {
  residents.with_jobs_matched(@town, @outlook_in(@traffic, @crowded_lines), night_number)
}

// What the city's places are like in this traffic, if these lines are crowded. Keep it apart from
// `City.policies`, which it checks.
pub fn City.outlook_in(self, traffic: Traffic, crowded: [Line]) -> Outlook {
  tax_percents = @boroughs.map(borough => Int(borough.tax_percent))
  lines = @lines_in_outlook(crowded)
  Outlook(@town.zones, tax_percents, Network(@town.zones, @open_bridges()), traffic, lines)
}

// The claim checks the two functions that it shares with a night.
fn City.lines_in_outlook(self, crowded: [Line]) -> List<Line> {
  claim every line: Line {
    result.has(line)
      == (@is_line_open(line) and @seats_paid_for(line) > 0 and not crowded.has(line))
  }

  metro.dependable_lines(@services(), crowded)
}
