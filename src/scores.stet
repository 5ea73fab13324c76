// How a household judges a place to live.
import json { Json }
import ./roads { Trip }

// What life is like somewhere. `wage` and `tax` are for one night, and are 0 without a job. `parks`
// and `factories` count those near the home.
pub data Conditions {
  wage: Int = 0,
  tax: Int = 0,
  commute: Trip = Trip {},
  parks: Int = 0,
  factories: Int = 0,
}

// The ordinary town that newcomers come from, and that anyone can go back to.
pub const elsewhere = Conditions {
  wage: 200,
  tax: 30,
  commute: Trip { clear_seconds: 900, delay_seconds: 300 },
}

// The points that a household gives to each thing. A coin of wages is one point to all of them.
pub table Taste | per_coin_of_tax: Int | per_minute: Int | per_park: Int | per_factory: Int {
  thrifty       | 3                    | 2               | 6             | 10
  hurried       | 2                    | 4               | 6             | 10
  outdoorsy     | 2                    | 2               | 15            | 30
}

// The complaint of a household that leaves. All but `home_closed` are the parts of a score.
pub type Reason =
  | no_job
  | low_pay
  | high_tax
  | long_commute
  | traffic
  | few_parks
  | smoke
  | home_closed

pub Reason is Json

// Any job is worth this much, and the rest of its wage counts as pay.
const basic_wage = 200

fn Taste.points(self, conditions: Conditions, part: Reason) -> Int {
  match part {
    :no_job => min(conditions.wage, basic_wage)
    :low_pay => max(conditions.wage - basic_wage, 0)
    :high_tax => -conditions.tax * @per_coin_of_tax
    :long_commute => -conditions.commute.clear_seconds * @per_minute / 60
    :traffic => -conditions.commute.delay_seconds * @per_minute / 60
    :few_parks => conditions.parks * @per_park
    :smoke => -conditions.factories * @per_factory
    :home_closed => 0
  }
}

pub fn Taste.score(self, conditions: Conditions) -> Int {
  Reason.all.sum(part => @points(conditions, part))
}

// Whatever its taste, no household prefers a place that's no better in any way.
pub proof fn worse_never_scores_higher(taste: Taste, worse: Conditions, better: Conditions) {
  require worse.wage <= better.wage and worse.tax >= better.tax
  require worse.commute.clear_seconds >= better.commute.clear_seconds
  require worse.commute.delay_seconds >= better.commute.delay_seconds
  require worse.parks <= better.parks and worse.factories >= better.factories
  claim taste.score(worse) <= taste.score(better)
}

// Whether a move really improves the thing that the reason complains of. This doesn't go by points.
pub spec fn Reason.is_true_of(self, from: Conditions, to: Conditions) -> Bool {
  (was, now) = (from.commute, to.commute)
  is_quicker = now.clear_seconds + now.delay_seconds < was.clear_seconds + was.delay_seconds
  match self {
    :no_job => from.wage < 200 and to.wage > from.wage  // Every job pays at least 200.
    :low_pay => to.wage > from.wage
    :high_tax => to.tax < from.tax
    :long_commute => is_quicker and now.clear_seconds < was.clear_seconds
    :traffic => is_quicker and now.delay_seconds < was.delay_seconds
    :few_parks => to.parks > from.parks
    :smoke => to.factories < from.factories
    :home_closed => false
  }
}

fn Taste.gain(self, from: Conditions, to: Conditions, part: Reason) -> Int {
  @points(to, part) - @points(from, part)
}

// Returns whatever a move improves the most, or the first of those that tie. The commute counts as
// one thing, and is named after the part of it that gains more.
pub fn Taste.reason_to_leave(self, from: Conditions, to: Conditions) -> Reason {
  claim if @score(to) > @score(from) { result.is_true_of(from, to) }

  (on_empty_roads, on_delays) = (@gain(from, to, :long_commute), @gain(from, to, :traffic))
  commute: Reason = if on_delays > on_empty_roads { :traffic } else { :long_commute }
  [Reason.no_job, :low_pay, :high_tax, commute, :few_parks, :smoke].max_by(
    part => if part == commute { on_empty_roads + on_delays } else { @gain(from, to, part) }
  ) else panic("there are reasons")
}
