// Puts a verdict into words, for the pilot who made the wish.
import ../../share/fitting { Decision }
import ../../share/limits { Limits }
import ../../share/trip { Trip }
import ../../share/wording { in_another_month, over_the_maximum, rest_left }

// A wish that was granted has no reason.
pub fn reason(decision: Decision, limits: Limits) -> Text? {
  wish = decision.trip
  match decision.verdict {
    :granted => none
    :withdrawn => "The planner withdrew this trip."
    :overlaps(other) => "Overlaps {mention(other, wish)}."
    :short_of_rest(other, hours) => lack_of_rest(other, wish, hours)
    :too_much_flying(which, minutes, hours) => excess("{which.title(wish)} flying", minutes, hours)
    :taken_by_senior => "A more senior pilot got it."
    :too_little_rest(other) => lack_of_rest(other, wish, limits.min_rest_hours)
    :over_maximum(minutes) => excess("flying", minutes, limits.max_flying_hours)
  }
}

fn lack_of_rest(other: Trip, wish: Trip, hours: Int) -> Text {
  "Leaves only {rest_left(wish, other)} {mention(other, wish)}. You need {hours}:00."
}

fn excess(what: Str, minutes: Int, hours: Int) -> Text {
  "Would bring your {what} to {over_the_maximum(minutes, hours)}."
}

fn mention(other: Trip, wish: Trip) -> Text {
  if in_another_month(wish, other) is some(name) { return "your {name}" }
  "{other.code}, which you ranked higher"
}
