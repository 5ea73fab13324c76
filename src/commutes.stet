// The rush hour. Commuters set out in several passes, and each pass takes the quickest roads that
// the earlier ones have left it.
import ./grid { Lot }
import ./roads { Network, Traffic }

const passes = 8

pub data Commute { home: Lot, job: Lot }

// Every commute has to have a way to its job.
pub fn route(network: Network, commutes: [Commute]) -> Traffic {
  // Dealing these out in order spreads each lot's commuters over the passes.
  by_home = commutes.sorted_by(commute => commute.home)
  var traffic = Traffic()
  for pass in 0..passes {
    var setting_out = Map<Lot, List<Lot>>()
    for i in pass..by_home.size by passes {
      setting_out.get_or_insert(by_home[i].home, []).push(by_home[i].job)
    }

    legs = network.legs(traffic)
    for home, jobs in setting_out {
      routes = network.routes_from(home, legs)
      for job in jobs {
        roads = routes.roads_to(job) else panic("nobody keeps a job that they can't reach")
        for road in roads { traffic.increment(road) }
      }
    }
  }

  traffic
}
