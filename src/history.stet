// What planners have changed in a month since its award. The award itself stays as it was saved,
// and each schedule is worked out from the two.
import ../share/base_time { BaseTime }
import ../share/trip { Trip }

// A trip that a planner adds comes from `unposted`, and nothing comes back from `canceled`.
pub type Place = unposted | uncovered | with_pilot(Text) | canceled

pub fn Place.pilot(self) -> Text? {
  if self is :with_pilot(id) { id } else { none }
}

pub data Change { at: BaseTime, planner: Text, trip: Trip, from: Place, to: Place }

// The pilots whose schedules it changes.
pub fn Change.pilots(self) -> List<Text> { [@from, @to].filter_map(place => place.pilot()) }

// The oldest change comes first.
pub data History { changes: List<Change> }

// A pilot's trips after these changes. Those that a planner assigned come last.
pub fn replay(take trips: List<Trip>, changes: [Change], pilot: Str) -> List<Trip> {
  claim result == replayed(old trips, changes, pilot)

  for change in changes {
    trips.retain(trip => trip != change.trip)
    if change.to is :with_pilot(taker) and taker == pilot { trips.push(change.trip) }
  }

  trips
}

pub fn added_trips(changes: [Change]) -> List<Trip> {
  claim every change in changes { change.from is not :unposted or result.has(change.trip) }

  changes.filter(change => change.from is :unposted).map(change => change.trip)
}

pub fn was_ever_assigned(pilot: Str, histories: [History]) -> Bool {
  histories.any(saved => saved.changes.any(change => change.to.pilot() == pilot))
}

// ## What the claims mean

// Each change in turn takes its trip away from whoever has it, and may give it to this pilot.
pub spec fn replayed(awarded: [Trip], changes: [Change], pilot: Str) -> [Trip] {
  claim every trip in result {
    awarded.has(trip) or any change in changes { change.trip == trip }
  }

  claim every trip: Trip {
    result.has(trip)
      == if changes.last_where(change => change.trip == trip) is some(latest) {
        latest.to is :with_pilot(taker) and taker == pilot
      } else {
        awarded.has(trip)
      }
  }

  last = changes.last() else return awarded
  kept = replayed(awarded, changes[..changes.size - 1], pilot).filter(trip => trip != last.trip)
  if last.to is :with_pilot(taker) and taker == pilot { kept + [last.trip] } else { kept }
}

// Whatever the history is, two pilots only share a trip if the award gave it to both.
pub proof fn no_trip_goes_to_two(
  first: Str,
  second: Str,
  firsts_award: [Trip],
  seconds_award: [Trip],
  changes: [Change],
) {
  require first != second and every trip in firsts_award { not seconds_award.has(trip) }
  claim every trip in replayed(firsts_award, changes, first) {
    not replayed(seconds_award, changes, second).has(trip)
  }
}

// It says truly who made it and when, and its trip hadn't been released by then.
pub spec fn Change.is_made_in_time(self, planner: Str, now: Moment) -> Bool {
  @planner == planner and @at.at == now and now < @trip.release.at
}
