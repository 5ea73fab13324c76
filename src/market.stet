// Finds the best home and job that still have room.
import ./grid { Lot }
import ./outlook { Outlook, Place }
import ./scores { Taste }
import ./town { Town }
import ./zones { Zone }

data Offer { job: Lot, score: Int }

// `offers` has the jobs that can be reached from each home, best first. It's by taste and then by
// lot. Ties go to the lot with the lower number.
pub type Market { offers: List<List<List<Offer>>> }

// Whether each home's offers are right for this land and outlook.
pub spec fn Market.is_complete(self, zones: [Zone], outlook: Outlook) -> Bool {
  @offers.size == Taste.all.size and every taste: Taste {
    @offers[Int(taste)].size == zones.size and every home, offers in @offers[Int(taste)] {
      home < grid.max_lots
        and if zones[home].dwellings > 0 { ranks_jobs(offers, zones.size, outlook, taste, home) }
    }
  }
}

// Whether the offers have every job that can be reached from the home, with its score, best first.
spec fn ranks_jobs(offers: [Offer], lots: Int, outlook: Outlook, taste: Taste, home: Lot) -> Bool {
  is_scored = every offer in offers {
    offer.score == outlook.score(taste, Place { home, job: offer.job })
  }

  is_scored and offers.sorted((a, b) => a.score > b.score) and every job: Lot {
    if job < lots and outlook.can_commute(home, job) {
      any offer in offers { offer.job == job }
    }
  }
}

pub fn Market.new(town: Town, outlook: Outlook) -> Market {
  claim result.is_complete(town.zones, outlook)

  offers = Taste.all.map(taste => {
    List.filled_by(town.zones.size, home => offers_from(town, outlook, taste, home))
  })

  Market { offers }
}

fn offers_from(town: Town, outlook: Outlook, taste: Taste, home: Lot) -> List<Offer> {
  claim if town.zones[home].dwellings > 0 {
    ranks_jobs(result, town.zones.size, outlook, taste, home)
  }

  var offers = List<Offer>()
  if town.zones[home].dwellings == 0 { return offers }
  for job in 0..town.zones.size {
    invariant every earlier: Lot {
      if earlier < job and outlook.can_commute(home, earlier) {
        any offer in offers { offer.job == earlier }
      }
    }

    if not outlook.can_commute(home, job) { continue }
    offers.push(Offer { job, score: outlook.score(taste, Place { home, job }) })
  }

  offers.sort_with((a, b) => a.score > b.score)
  offers
}

// Returns the best job for someone who lives at `place`, which may be the one that they have.
pub fn Market.best_job(self, town: Town, taste: Taste, place: Place) -> Lot? {
  claim town.can_hire(result, place.job)

  @offers[Int(taste)][place.home].first_where(offer => town.can_hire(offer.job, place.job))?.job
}

// Returns the best free home to move to that has a job to go with it, which may be the present job.
// A newcomer has no `present` place.
pub fn Market.best_place(self, town: Town, taste: Taste, present: Place?) -> Place? {
  claim if result is some(place) {
    place.home != present?.home
      and town.has_free_home(place.home)
      and town.can_hire(place.job, present?.job)
  }

  var best: Place? = none, best_score = Int.min_value()
  for home, offers in @offers[Int(taste)] {
    if home == present?.home or not town.has_free_home(home) { continue }
    for offer in offers {
      if offer.score <= best_score { break }
      if town.can_hire(offer.job, present?.job) {
        best = Place { home, job: offer.job }
        best_score = offer.score
        break
      }
    }
  }

  best
}
