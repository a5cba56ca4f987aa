// The phrases that a pilot's reasons and a planner's refusals have in common.
import ./base_time { month_name }
import ./fitting { rest_between }
import ./trip { Trip, hours_label }

// As in "11:59 of rest after". The caller goes on to name the other trip.
pub fn rest_left(trip: Trip, other: Trip) -> Text {
  side = if other.report.at < trip.report.at { "after" } else { "before" }
  "{hours_label(rest_between(trip, other).seconds() / 60)} of rest {side}"
}

// As in "April trip F6". This is none if the two trips are in the same month.
pub fn in_another_month(trip: Trip, other: Trip) -> Text? {
  if other.month() == trip.month() { return none }
  "{month_name(other.month())} trip {other.code}"
}

pub fn over_the_maximum(minutes: Int, max_hours: Int) -> Text {
  "{hours_label(minutes)}, over the maximum of {max_hours}:00"
}
