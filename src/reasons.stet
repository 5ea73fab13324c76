// Why a household leaves, as its borough's report puts it.
import json { Json }
import ./roads { Trip }
import ./scores { Conditions, Part, Taste }

pub type Reason =
  | no_job
  | low_pay
  | high_tax
  | long_commute
  | traffic
  | few_parks
  | smoke
  | home_closed

pub Reason is Json

// Names the part of the score that a move improves the most, or the first of those that tie.
pub fn reason_to_leave(taste: Taste, from: Conditions, to: Conditions) -> Reason {
  claim if taste.score(to) > taste.score(from) { result.is_true_of(from, to) }

  most_improved = Part.all.max_by(part => taste.points(to, part) - taste.points(from, part))
    else panic("a score has parts")
  match most_improved {
    :job => :no_job
    :pay => :low_pay
    :tax => :high_tax
    :commute => complaint_about_commute(taste, from.commute, to.commute)
    :parks => :few_parks
    :smoke => :smoke
  }
}

// It's only the traffic if the delays gain more points than the time on empty roads.
fn complaint_about_commute(taste: Taste, from: Trip, to: Trip) -> Reason {
  on_empty_roads =
    taste.points_for_time(to.clear_seconds) - taste.points_for_time(from.clear_seconds)
  on_delays = taste.points_for_time(to.delay_seconds) - taste.points_for_time(from.delay_seconds)
  if on_delays > on_empty_roads { :traffic } else { :long_commute }
}

// Whether a move really improves the thing that the reason complains of. This doesn't go by points.
pub spec fn Reason.is_true_of(self, from: Conditions, to: Conditions) -> Bool {
  (was, now) = (from.commute, to.commute)
  is_quicker = now.clear_seconds + now.delay_seconds < was.clear_seconds + was.delay_seconds
  match self {
    :no_job => from.wage < 200 and to.wage > from.wage  // Every job pays at least 200.
    :low_pay => to.wage > from.wage
    :high_tax => to.tax < from.tax
    :long_commute => is_quicker and now.clear_seconds < was.clear_seconds
    :traffic => is_quicker and now.delay_seconds < was.delay_seconds
    :few_parks => to.parks > from.parks
    :smoke => to.factories < from.factories
    :home_closed => false
  }
}
