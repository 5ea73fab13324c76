// The terms in which claims say what households do. A night runs none of this.
part of residents

// ## The town partway through a night

// The town that `match_jobs` leaves, for claims to speak of.
pub fn with_jobs_matched(town: Town, outlook: Outlook, night: Size) -> Town {
  var matched = copy town
  match_jobs(edit matched, outlook, night)
  matched
}

// The town that `take_turns` leaves, for claims to speak of.
pub fn with_turns_taken(town: Town, outlook: Outlook, night: Size) -> Town {
  var turned = copy town
  _ = take_turns(edit turned, outlook, Market(town, outlook), night)
  turned
}

// ## Moves

// The rule on moves. Each household has stayed, moved to a place that it scores higher, or left for
// an elsewhere that it scores higher. Anyone else is a newcomer, who prefers the city to elsewhere.
pub spec fn all_chose_freely(
  before: [Household],
  after: [Household],
  outlook: Outlook,
  first_new_id: Int,
) -> Bool {
  nobody_is_driven_out = every was in before {
    was.taste.score(elsewhere) > outlook.score(was.taste, was.place)
      or any now in after { stayed_or_gained(was, now, outlook) }
  }

  nobody_is_worse_off = every now in after {
    is_willing_newcomer(now, outlook, first_new_id)
      or any was in before { stayed_or_gained(was, now, outlook) }
  }

  nobody_is_driven_out and nobody_is_worse_off
}

// Whether it's the same household, in the same place or in one that it scores higher.
pub spec fn stayed_or_gained(was: Household, now: Household, outlook: Outlook) -> Bool {
  now.id == was.id
    and now.taste == was.taste
    and (now.place == was.place
      or outlook.score(was.taste, now.place) > outlook.score(was.taste, was.place))
}

pub spec fn is_willing_newcomer(household: Household, outlook: Outlook, first_id: Int) -> Bool {
  household.id >= first_id
    and outlook.score(household.taste, household.place) > household.taste.score(elsewhere)
}

pub spec fn is_unmoved(was: Household, now: Household) -> Bool {
  now.id == was.id and now.taste == was.taste and now.place == was.place
}

// Whether the move is this household's, and its reason is true of where the household went.
spec fn Move.is_true_of(self, was: Household, to: Place?, town: Town, outlook: Outlook) -> Bool {
  there = if to is some(place) { outlook.conditions(place) } else { elsewhere }
  @from == was.place.home
    and @to == to?.home
    and if @reason == :home_closed {
      town.closed.has(@from)
    } else {
      @reason.is_true_of(outlook.conditions(was.place), there)
    }
}

// ## Last looks

// The rule on last looks. A household that had a job offer at its turn is still in the city, and
// hasn't moved house for nothing. `turned` is the households after their turns, before any leave.
pub spec fn missed_no_job(
  before: Town,
  turned: [Household],
  after: [Household],
  outlook: Outlook,
) -> Bool {
  turned.size == before.households.size and every turn, was in before.households {
    every job: Lot {
      if had_job_offer(before, turned, turn, job, outlook) {
        any now in after {
          now.id == was.id and did_as_well(was, now.place, job, outlook)
        }
      }
    }
  }
}

// Whether the job was free at the household's turn, within reach of its home, and worth taking. If
// the household moved house, every such job counts, whatever it would have gained. This doesn't use
// `worthwhile_gain`, so that raising that breaks the rule.
pub spec fn had_job_offer(
  before: Town,
  turned: [Household],
  turn: Int,
  job: Lot,
  outlook: Outlook,
) -> Bool {
  was = before.households[turn]
  workers = (turned[..turn] + before.households[turn..]).count(it => it.place.job == job)
  score = outlook.score(was.taste, Place { ..was.place, job })
  is_worth_taking =
    score >= outlook.score(was.taste, was.place) + 10 and score >= was.taste.score(elsewhere)
  job < before.zones.size
    and workers < before.zones[job].jobs
    and outlook.can_commute(was.place.home, job)
    and (is_worth_taking or turned[turn].place.home != was.place.home)
}

// A household that was about to leave has to do as well as it would at home with this job, and
// better if it moves house. Others don't weigh the job.
pub spec fn did_as_well(was: Household, chosen: Place, job: Lot, outlook: Outlook) -> Bool {
  staying = outlook.score(was.taste, Place { ..was.place, job })
  score = outlook.score(was.taste, chosen)
  not is_fed_up(was, outlook)
    or score > staying
    or (score == staying and chosen.home == was.place.home)
}

// Whether any job offer that the household had at its turn has been enough to keep it.
pub spec fn used_its_turn(before: Town, turned: [Household], turn: Int, outlook: Outlook) -> Bool {
  every job: Lot {
    if had_job_offer(before, turned, turn, job, outlook) {
      not is_fed_up(turned[turn], outlook)
        and did_as_well(before.households[turn], turned[turn].place, job, outlook)
    }
  }
}
