// Tells a planner why a pilot has no room for a trip. Unlike a pilot's own reasons, these say
// nothing of how a trip was ranked.
import ../share/fitting { Verdict }
import ../share/trip { Trip }
import ../share/wording { in_another_month, over_the_maximum, rest_left }

// This is none if they have room.
pub fn explain(verdict: Verdict, trip: Trip) -> Text? {
  match verdict {
    :granted => none
    :overlaps(other) =>
      "It overlaps {mention(other, trip)}, from {other.report.label()} to {other.release.label()}."
    :short_of_rest(other, hours) =>
      "It leaves only {rest_left(trip, other)} {mention(other, trip)}, and they need {hours}:00."
    :too_much_flying(which, minutes, hours) =>
      "It would bring their {which.title(trip)} flying to {over_the_maximum(minutes, hours)}."
    else => panic("nothing else stands in the way of a trip that can be changed")
  }
}

fn mention(other: Trip, trip: Trip) -> Text {
  if in_another_month(trip, other) is some(name) { "their {name}" } else { other.code }
}
