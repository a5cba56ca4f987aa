// Puts a verdict into words, for the pilot who made the wish.
import time
import ../../share/fitting { Decision, rest_between }
import ../../share/limits { Limits }
import ../../share/trip { Trip, hours_label }

// A wish that was granted has no reason.
pub fn reason(decision: Decision, limits: Limits) -> Text? {
  wish = decision.trip
  match decision.verdict {
    :granted => none
    :withdrawn => "The planner withdrew this trip."
    :overlaps(other) => "Overlaps {mention(other, wish)}."
    :short_of_rest(other, hours) => lack_of_rest(other, wish, hours)
    :too_much_flying(which, minutes, hours) => excess("{which.title(wish)} flying", minutes, hours)
    :taken_by_senior => "A more senior pilot got it."
    :too_little_rest(other) => lack_of_rest(other, wish, limits.min_rest_hours)
    :over_maximum(minutes) => excess("flying", minutes, limits.max_flying_hours)
  }
}

fn lack_of_rest(other: Trip, wish: Trip, hours: Int) -> Text {
  rest = hours_label(rest_between(wish, other).seconds() / 60)
  side = if other.report.at < wish.report.at { "after" } else { "before" }
  "Leaves only {rest} of rest {side} {mention(other, wish)}. You need {hours}:00."
}

fn excess(what: Str, minutes: Int, hours: Int) -> Text {
  "Would bring your {what} to {hours_label(minutes)}, over the maximum of {hours}:00."
}

fn mention(other: Trip, wish: Trip) -> Text {
  if other.month() == wish.month() { return "{other.code}, which you ranked higher" }
  "your {time.month_names[other.month().month - 1]} trip {other.code}"
}
