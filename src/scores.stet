// How a household judges a place to live.
import ./roads { Trip }

// What life is like somewhere. `wage` and `tax` are for one night, and are 0 without a job. `parks`
// and `factories` count those near the home.
pub data Conditions {
  wage: Int = 0,
  tax: Int = 0,
  commute: Trip = Trip {},
  parks: Int = 0,
  factories: Int = 0,
}

// The ordinary town that newcomers come from, and that anyone can go back to.
pub const elsewhere = Conditions {
  wage: 200,
  tax: 30,
  commute: Trip { clear_seconds: 900, delay_seconds: 300 },
}

// The points that a household gives to each thing. A coin of wages is one point to all of them.
pub table Taste | per_coin_of_tax: Int | per_minute: Int | per_park: Int | per_factory: Int {
  thrifty       | 3                    | 2               | 6             | 10
  hurried       | 2                    | 4               | 6             | 10
  outdoorsy     | 2                    | 2               | 15            | 30
}

// The things that a score adds up.
pub type Part = job | pay | tax | commute | parks | smoke

// Any job is worth this much, and the rest of its wage counts as pay.
const basic_wage = 200

pub fn Taste.points_for_time(self, seconds: Int) -> Int { -seconds * @per_minute / 60 }

pub fn Taste.points(self, conditions: Conditions, part: Part) -> Int {
  Conditions { wage, tax, commute, parks, factories } = conditions
  match part {
    :job => min(wage, basic_wage)
    :pay => max(wage - basic_wage, 0)
    :tax => -tax * @per_coin_of_tax
    :commute => @points_for_time(commute.clear_seconds) + @points_for_time(commute.delay_seconds)
    :parks => parks * @per_park
    :smoke => -factories * @per_factory
  }
}

pub fn Taste.score(self, conditions: Conditions) -> Int {
  Part.all.sum(part => @points(conditions, part))
}

// Whatever its taste, no household prefers a place that's no better in any way.
pub proof fn worse_never_scores_higher(taste: Taste, worse: Conditions, better: Conditions) {
  require worse.wage <= better.wage and worse.tax >= better.tax
  require worse.commute.clear_seconds >= better.commute.clear_seconds
  require worse.commute.delay_seconds >= better.commute.delay_seconds
  require worse.parks <= better.parks and worse.factories >= better.factories
  claim taste.score(worse) <= taste.score(better)
}
