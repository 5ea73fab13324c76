// A night as the city sees it: what it gives `night.run`, and what it keeps of the result.
part of city

fn City.policies(self) -> Policies {
  Policies {
    tax_percents: @boroughs.map(borough => Int(borough.tax_percent)),
    open_bridges: @open_bridges(),
    services: @services(),
    train_bills: @boroughs.map(borough => @train_bill(borough)),
    newcomers: @newcomers_per_night,
  }
}

// Only `outlook_in` uses this. Its claim checks the two functions that it shares with a night.
fn City.lines_in_outlook(self, crowded: [Line]) -> List<Line> {
  claim every line: Line {
    result.has(line)
      == (@is_line_open(line) and @seats_paid_for(line) > 0 and not crowded.has(line))
  }

  metro.dependable_lines(@services(), crowded)
}

// What the city's places are like in this traffic, if these lines are crowded. Only claims use it,
// so keep it apart from `policies`, which it checks.
pub fn City.outlook_in(self, traffic: Traffic, crowded: [Line]) -> Outlook {
  tax_percents = @boroughs.map(borough => Int(borough.tax_percent))
  lines = @lines_in_outlook(crowded)
  Outlook(@town.zones, tax_percents, Network(@town.zones, @open_bridges()), traffic, lines)
}

// Returns a report for each borough.
pub fn City.pass_night(edit self) -> List<Report> {
  claim result.size == @boroughs.size and result.sum(it => it.population) == @town.households.size
  claim @nights == old @nights + 1

  // The city grows no faster than its host allows.
  claim @town.households.size <= (old @town).households.size + @newcomers_per_night

  // Once jobs are matched, a household only moves to a place that it scores higher, going by this
  // city's own land, taxes, bridges and lines, and by tonight's traffic and crowds.
  claim residents.all_chose_freely(
    residents.with_jobs_matched(
      old @town,
      (old self).outlook_in(old @traffic, old @crowded_lines),
      @nights,
    ).households,
    @town.households,
    (old self).outlook_in(@traffic, @crowded_lines),
    old @next_household_id,
  )

  // Nobody leaves the city, or moves house in a last look, if a job that was free would have done.
  claim {
    matched = residents.with_jobs_matched(
      old @town,
      (old self).outlook_in(old @traffic, old @crowded_lines),
      @nights,
    )
    seen = (old self).outlook_in(@traffic, @crowded_lines)
    turned = residents.with_turns_taken(matched, seen, @nights)
    residents.missed_no_job(matched, turned.households, @town.households, seen)
  }

  // Whoever ends the night on a closed lot began it there, and no lot is closed or reopened.
  claim @town.closed == (old @town).closed
  claim every now in @town.households {
    if (old @town).closed.has(now.place.home) {
      any was in (old @town).households { was.id == now.id and was.place.home == now.place.home }
    }
  }

  // No car is on a bridge unless both of its boroughs had agreed to it.
  claim every road, _ in @traffic {
    if road is :bridge(bridge) { (old self).is_bridge_open(bridge) }
  }

  // Only open lines carry anyone, and no more than their paid trains have seats.
  claim every report in result {
    every count in report.lines {
      any line in (old self).open_lines() {
        (count.from, count.to) == (grid.point_of(line.low), grid.point_of(line.high))
          and count.seats == (old self).seats_paid_for(line)
          and count.riders <= count.seats
      }
    }
  }

  // A borough pays for all of its own trains on open lines or for none, and never with money that
  // it doesn't have.
  claim every id, was in old @boroughs {
    owed = (old self).owed_by(was)
    result[id].revenue.trains == if owed <= was.treasury { owed } else { 0 }
  }

  claim every id, was in old @boroughs { 0 <= result[id].revenue.trains <= max(was.treasury, 0) }
  claim every report in result { report.revenue.adds_up() }

  // Each borough is paid what its own report says, and is otherwise left as it was.
  claim @boroughs.size == (old @boroughs).size and @town.zones == (old @town).zones
  claim every id, report in result { report.borough == id and report.night == @nights }
  claim every id, was in old @boroughs {
    @boroughs[id].treasury == was.treasury + result[id].revenue.net
      and @boroughs[id] == Borough { ..was, treasury: @boroughs[id].treasury }
  }

  policies = @policies()
  @nights += 1
  tonight = night.run(edit @town, policies, @traffic, @crowded_lines, @next_household_id, @nights)
  @traffic = tonight.traffic
  @crowded_lines = metro.crowded_lines(tonight.services)
  @next_household_id += @newcomers_per_night

  morning = List.filled_by(@boroughs.size, id => reports.report_on(id, @town, tonight))
  for id, report in morning { @boroughs[id].treasury += report.revenue.net }
  morning
}

// This counts from the last midnight and not from the clock, so nights that were missed catch up.
pub fn City.schedule_next_midnight(edit self) { @next_midnight += 24h }
