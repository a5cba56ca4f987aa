// What planners have changed in a month since its award. The award itself stays as it was saved,
// and each schedule is worked out from the two.
import ../share/base_time { BaseTime }
import ../share/trip { Trip, share_no_code }

// `with_pilot` has the pilot's id. A trip that a planner adds comes from `unposted`, and nothing
// comes back from `canceled`.
pub type Place = unposted | uncovered | with_pilot(Text) | canceled

pub fn Place.pilot(self) -> Text? {
  if self is :with_pilot(id) { id } else { none }
}

// `trip` is as the change left it. A retiming has it as it was too, and leaves it in its place.
pub data Change {
  at: BaseTime,
  planner: Text,
  trip: Trip,
  from: Place,
  to: Place,
  retimed_from: Trip? = none,
}

// A move assigns a trip, gives it to another pilot or takes it off.
pub type Kind = addition | move | cancellation | retiming(was: read Trip)

// The kind isn't saved, so code that needs it asks here. Only the claims and the store's checks
// work it out for themselves.
pub fn Change.kind(self) -> Kind {
  if @from is :unposted { return :addition }
  if @to == @from and @retimed_from is some(was) { return :retiming(was) }
  if @to is :canceled { :cancellation } else { :move }
}

// The pilots whose schedules it changes.
pub fn Change.pilots(self) -> List<Text> { [@from, @to].filter_map(place => place.pilot()) }

// A trip is known by its code, since its figures can change.
pub fn latest_change(changes: [Change], code: Str) -> Change? {
  claim result == last_about(changes, code)

  changes.last_where(change => change.trip.code == code)
}

// Where each trip's latest change is in the list, by the trip's code.
pub fn latest_positions(changes: [Change]) -> Map<Text, Int> {
  claim has_latest(result, changes)

  var latest = Map<Text, Int>()
  for i, change in changes {
    invariant has_latest(latest, changes[..i])

    latest[change.trip.code] = i
  }

  latest
}

// The oldest change comes first.
pub data History { changes: List<Change> }

// A pilot's trips after these changes. Those that a planner changed come last.
pub fn replay(take trips: List<Trip>, changes: [Change], pilot: Str) -> List<Trip> {
  claim result == replayed(old trips, changes, pilot)

  for change in changes {
    trips.retain(trip => trip.code != change.trip.code)
    if change.to is :with_pilot(taker) and taker == pilot { trips.push(change.trip) }
  }

  trips
}

pub fn added_trips(changes: [Change]) -> List<Trip> {
  claim every change in changes { change.from is not :unposted or result.has(change.trip) }

  changes.filter(change => change.kind() is :addition).map(change => change.trip)
}

pub fn was_ever_assigned(pilot: Str, histories: [History]) -> Bool {
  histories.any(saved => saved.changes.any(change => change.to.pilot() == pilot))
}

// ## What the claims mean

pub spec fn last_about(changes: [Change], code: Str) -> Change? {
  changes.last_where(change => change.trip.code == code)
}

spec fn has_latest(positions: Map<Text, Int>, changes: [Change]) -> Bool {
  every code: Text {
    if positions.get(code) is some(i) {
      0 <= i < changes.size and last_about(changes, code) == changes[i]
    } else {
      last_about(changes, code) is none
    }
  }
}

pub spec fn other_than(trips: [Trip], code: Str) -> [Trip] {
  trips.filter(trip => trip.code != code)
}

// Each change in turn takes its trip away from whoever has it, and may give it to this pilot.
pub spec fn replayed(awarded: [Trip], changes: [Change], pilot: Str) -> [Trip] {
  claim every trip in result {
    awarded.has(trip) or any change in changes { change.trip == trip }
  }

  claim every trip: Trip {
    result.has(trip)
      == if last_about(changes, trip.code) is some(latest) {
        latest.trip == trip and latest.to is :with_pilot(taker) and taker == pilot
      } else {
        awarded.has(trip)
      }
  }

  last = changes.last() else return awarded
  kept = other_than(replayed(awarded, changes[..changes.size - 1], pilot), last.trip.code)
  if last.to is :with_pilot(taker) and taker == pilot { kept + [last.trip] } else { kept }
}

// Whatever the history is, two pilots only share a trip if the award gave it to both.
pub proof fn no_trip_goes_to_two(
  first: Str,
  second: Str,
  firsts_award: [Trip],
  seconds_award: [Trip],
  changes: [Change],
) {
  require first != second and share_no_code(firsts_award, seconds_award)
  claim share_no_code(
    replayed(firsts_award, changes, first),
    replayed(seconds_award, changes, second),
  )
}

// It says truly who made it, and when.
pub spec fn Change.is_signed(self, planner: Str, now: Moment) -> Bool {
  @planner == planner and @at.at == now
}

// Unless it's a retiming, its trip hadn't been released by then, and if it had a pilot, it hadn't
// reported either.
pub spec fn Change.is_in_time(self, now: Moment) -> Bool {
  last_chance = if @from is :with_pilot(_) { @trip.report.at } else { @trip.release.at }
  @retimed_from is not none or now < last_chance
}

pub spec fn Change.retimes(self, code: Str, place: Place) -> Bool {
  @retimed_from?.code == code and @trip.code == code and @from == place and @to == place
}
