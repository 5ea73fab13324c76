// The rush hour. Commuters set out in several passes, and each pass takes the quickest roads and
// trains that the earlier ones have left it.
import ./grid { Lot }
import ./metro { Service }
import ./roads { Network, Road, Traffic, is_way }

const passes = 8

pub data Commute { home: Lot, job: Lot }

// Every commute has to have a way to its job by road. `commutes` are in order of arrival.
pub fn route(network: Network, commutes: [Commute], edit services: List<Service>) -> Traffic {
  claim every road, _ in result { network.roads.has(road) }
  claim metro.has_same_trains(old services, services)

  // Dealing these out in order spreads each lot's commuters over the passes.
  by_home = commutes.sorted_by(commute => commute.home)
  var traffic = Traffic()
  for pass in 0..passes {
    var setting_out = Map<Lot, List<Lot>>()
    for i in pass..by_home.size by passes {
      setting_out.get_or_insert(by_home[i].home, []).push(by_home[i].job)
    }

    legs = network.legs(traffic)
    for home, jobs in setting_out {
      routes = network.routes_from(home, legs)
      for job in jobs {
        commute = Commute { home, job }
        (some(by_car), some(roads)) = (routes.trip_to(job), routes.roads_to(job))
          else panic("nobody keeps a job that they can't reach")
        if not metro.board(edit services, commute, by_car) { drive(edit traffic, commute, roads) }
      }
    }
  }

  traffic
}

// Counts one car on each road. Each caller has to prove that they join the job to the home.
fn drive(edit traffic: Traffic, _commute: Commute, way: [Road]) {
  proved require is_way(way, _commute.job, _commute.home)

  for road in way { traffic.increment(road) }
}
