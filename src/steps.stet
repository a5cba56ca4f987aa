// What a planner can ask for after the award, and the entry in the history that each comes to.
// Whether the trip then fits its pilot is left to cover.stet, which asks that of them all.
import calls { Edit, Seen }
import time { YearMonth }
import ../share/base_time { BaseTime }
import ../share/trip { Timing, Trip, TripDetails }
import ./history { Change, Place, added_trips, latest_change }
import ./state { Month }
import ./trip_details { with_timing }
import ./trips { read_new_trip }

// A move assigns a trip, gives it to another pilot, takes it off or cancels it. `seen` is where the
// planner saw the trip.
pub type Step =
  | add(TripDetails)
  | move(code: Text, seen: Seen<Place>, to: Place)
  | retime(code: Text, seen: Seen<Place>, timing: Edit<Timing>)

// Where the trip is once this has been saved.
pub fn Step.destination(self) -> Place {
  match self {
    :add(_) => :uncovered
    :move(_, _, to) => to
    :retime(_, seen, _) => seen.value
  }
}

// `earlier` is the month's history so far.
pub fn Step.to_change(
  self,
  id: YearMonth,
  month: Month,
  earlier: [Change],
  now: BaseTime,
  planner: Str,
) -> Change {
  claim if succeeds {
    @is_recorded_by(result)
      and result.is_signed(planner, now.at)
      and result.is_in_time(now.at)
      and month.is_next_change(earlier, result)
      and (result.trip.belongs_in(id) or month.knows(result.trip, earlier))
  }

  match self {
    :add(details) => {
      trip = read_new_trip(details, id, month.base, month.trips + added_trips(earlier))
      if trip.release.at <= now.at {
        fail calls.invalid("The trip has to end in the future.", field: "release")
      }

      Change { at: now, planner, trip, from: :unposted, to: :uncovered }
    }
    :move(code, seen, to) => {
      trip = trip_to_move(month, earlier, code, now.at)
      from = place_as_seen(month, earlier, trip, seen)
      if to is :unposted { fail calls.invalid("Cancel the trip instead.") }
      if to == from { fail changes_nothing(code) }
      Change { at: now, planner, trip, from, to }
    }
    :retime(code, seen, timing) => {
      was = trip_to_change(month, earlier, code)
      place = place_as_seen(month, earlier, was, seen)
      stale = "Trip {code} has been retimed since you saw it, so nothing was changed."
      trip = with_timing(was, timing.over(was.timing(), stale), id, month.base)
      if trip == was { fail changes_nothing(code) }
      Change { at: now, planner, trip, from: place, to: place, retimed_from: was }
    }
  }
}

fn trip_to_change(month: Month, changes: [Change], code: Str) -> Trip {
  trip = latest_change(changes, code)?.trip
    else month.trips.first_where(posted => posted.code == code)
    else fail calls.not_found("There's no such trip.")
  if trip.is_withdrawn { fail calls.invalid("Trip {code} was withdrawn.") }
  if month.place_of(trip, changes) is not :uncovered | :with_pilot(_) {
    fail calls.invalid("Trip {code} was canceled.")
  }

  trip
}

pub fn trip_to_move(month: Month, changes: [Change], code: Str, now: Moment) -> Trip {
  trip = trip_to_change(month, changes, code)

  // Only the planner knows how much of it was flown, and that has to go on counting.
  if trip.report.at <= now and month.place_of(trip, changes) is :with_pilot(_) {
    fail calls.invalid(
      "Trip {code} reported on {trip.report.label()}, so it can't be moved, taken off or canceled. "
        + "Retime it to what was flown, and add a trip for the rest. "
        + "If it hasn't really begun, retime it to report later."
    )
  }

  if trip.release.at <= now {
    fail calls.invalid("Trip {code} ended on {trip.release.label()}, so it can only be retimed.")
  }

  trip
}

fn place_as_seen(month: Month, changes: [Change], trip: Trip, seen: Seen<Place>) -> Place {
  place = month.place_of(trip, changes)
  stale = "Trip {trip.code} is no longer where you saw it, so nothing was changed."
  seen.check_unchanged(place, stale)
  place
}

fn changes_nothing(code: Str) -> calls.CallError {
  calls.invalid("That wouldn't change trip {code}.")
}

// ## What the claims mean

// The history gains one change for each step, in their order, and nothing else.
pub spec fn adds_steps(earlier: [Change], later: [Change], steps: [Step]) -> Bool {
  earlier.is_prefix_of(later)
    and later.size == earlier.size + steps.size
    and every i, step in steps { step.is_recorded_by(later[earlier.size + i]) }
}

pub spec fn Step.is_recorded_by(self, change: Change) -> Bool {
  match self {
    :add(_) => change.from is :unposted and change.to is :uncovered
    :move(code, seen, to) =>
      change.trip.code == code and change.from == seen.value and change.to == to
    :retime(code, seen, _) => change.retimes(code, seen.value)
  }
}
