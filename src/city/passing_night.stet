// A night as the city sees it: what it gives `night.run`, and what it keeps of the result.
part of city

fn City.policies(self) -> Policies {
  Policies {
    tax_percents: @boroughs.map(borough => Int(borough.tax_percent)),
    open_bridges: @open_bridges(),
    services: @services(),
    train_bills: @boroughs.map(borough => @train_bill(borough)),
    newcomers: @newcomers_per_night,
  }
}

// Returns a report for each borough. night_spec.stet has the terms of its claims.
pub fn City.pass_night(edit self) -> List<Report> {
  claim result.size == @boroughs.size and result.sum(it => it.population) == @town.households.size
  claim @nights == old @nights + 1
  claim every id, report in result { report.borough == id and report.night == @nights }
  claim grew_as_allowed(old self, self)
  claim moved_freely(old self, self)
  claim had_their_last_looks(old self, self)
  claim kept_out_of_closed_lots(old self, self)
  claim drove_on_open_bridges(old self, self)
  claim rode_in_paid_seats(old self, result)
  claim paid_for_own_trains(old self, result)
  claim paid_as_reported(old self, self, result)

  policies = @policies()
  @nights += 1
  tonight = night.run(edit @town, policies, @traffic, @crowded_lines, @next_household_id, @nights)
  @traffic = tonight.traffic
  @crowded_lines = metro.crowded_lines(tonight.services)
  @next_household_id += @newcomers_per_night

  morning = List.filled_by(@boroughs.size, id => reports.report_on(id, @town, tonight))
  for id, report in morning { @boroughs[id].treasury += report.revenue.net }
  morning
}

// This counts from the last midnight and not from the clock, so nights that were missed catch up.
pub fn City.schedule_next_midnight(edit self) { @next_midnight += 24h }
