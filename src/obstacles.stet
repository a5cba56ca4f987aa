// Tells a planner why a pilot has no room for a trip. Unlike a pilot's own reasons, these say
// nothing of how a trip was ranked.
import time
import ../share/fitting { Verdict, rest_between }
import ../share/trip { Trip, hours_label }

// This is none if they have room.
pub fn explain(verdict: Verdict, trip: Trip) -> Text? {
  match verdict {
    :granted => none
    :overlaps(other) =>
      "It overlaps {mention(other, trip)}, from {other.report.label()} to {other.release.label()}."
    :short_of_rest(other, hours) => {
      rest = hours_label(rest_between(trip, other).seconds() / 60)
      side = if other.report.at < trip.report.at { "after" } else { "before" }
      "It leaves only {rest} of rest {side} {mention(other, trip)}, and they need {hours}:00."
    }
    :too_much_flying(which, minutes, hours) => "It would bring their {which.title(trip)} flying to {hours_label(minutes)}, over the maximum of {hours}:00."
    else => panic("nothing else stands in the way of a trip that can be changed")
  }
}

fn mention(other: Trip, trip: Trip) -> Text {
  if other.month() == trip.month() { return other.code }
  "their {time.month_names[other.month().month - 1]} trip {other.code}"
}
