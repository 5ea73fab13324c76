// One night in the city, from matching jobs to the last newcomer.
import ./commutes { Commute }
import ./grid { Crossing, Lot }
import ./market { Market }
import ./metro { Line, Service }
import ./outlook { Outlook }
import ./residents { Move }
import ./roads { Network, Traffic }
import ./town { Town }

// What the mayors and the host have decided.
pub data Policies {
  tax_percents: List<Int>,
  open_bridges: List<Crossing>,
  services: List<Service>,
  train_bills: List<Int>,  // by borough
  newcomers: Size,
}

// What happened. `outlook` is the one by which households moved.
pub data Night {
  number: Size,
  commutes: List<Commute>,
  traffic: Traffic,
  services: List<Service>,
  train_bills: List<Int>,
  outlook: Outlook,
  moves: List<Move>,
  newcomers_homes: List<Lot>,
}

pub fn run(
  edit town: Town,
  policies: Policies,
  last_traffic: Traffic,
  last_crowded: [Line],
  next_household_id: Int,
  number: Size,
) -> Night {
  claim town.borough_count == (old town).borough_count and town.zones == (old town).zones
  claim town.closed == (old town).closed
  claim result.number == number and result.train_bills == policies.train_bills
  claim metro.has_same_trains(policies.services, result.services)
  claim every road, _ in result.traffic {
    if road is :bridge(bridge) { policies.open_bridges.has(bridge) }
  }

  // Jobs are chosen before anyone sets out, so they go by last night's traffic and crowds.
  network = Network(town.zones, policies.open_bridges)
  expected_lines = metro.dependable_lines(policies.services, last_crowded)
  residents.match_jobs(
    edit town,
    Outlook(town.zones, policies.tax_percents, network, last_traffic, expected_lines),
    number,
  )

  trips = town.households.filter_map(it => Commute { home: it.place.home, job: try it.place.job })
  var services = policies.services
  traffic = commutes.route(network, trips, edit services)

  // Residents get the first choice of the free homes.
  lines = metro.dependable_lines(policies.services, metro.crowded_lines(services))
  outlook = Outlook(town.zones, policies.tax_percents, network, traffic, lines)
  market = Market(town, outlook)
  var moves = residents.take_turns(edit town, outlook, market, number)
  moves.append(residents.lose_the_fed_up(edit town, outlook))
  newcomers_homes =
    residents.welcome_newcomers(edit town, outlook, market, next_household_id, policies.newcomers)
  Night {
    number,
    commutes: trips,
    traffic,
    services,
    train_bills: policies.train_bills,
    outlook,
    moves,
    newcomers_homes,
  }
}
