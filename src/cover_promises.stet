// What's claimed of each change that's made after an award. `self` is the data before it's saved.
part of state

// A save that adds to a month's history touches no other month, so the rest of `self` is still true
// afterward. Each of its changes is proper, given those before it.
pub spec fn State.may_become(self, after: State, id: YearMonth, planner: Str, now: Moment) -> Bool {
  opaque

  changes = after.history(id)
  identical(after.months, @months)
    and after.histories.differs_only_at(@histories, id)
    and @months.row(id) is some(month)
    and month.stage is :awarded(_)
    and every i in @history(id).size..changes.size {
      changes[i].is_signed(planner, now)
        and changes[i].is_in_time(now)
        and @allows(id, month, changes[..i], changes[i])
    }
}

pub spec fn State.allows(
  self,
  id: YearMonth,
  month: Month,
  earlier: [Change],
  change: Change,
) -> Bool {
  opaque

  change.trip.belongs_in(id)
    and month.is_next_change(earlier, change)
    and if change.to is :with_pilot(pilot) {
      (@seniority.has(pilot) or change.to == change.from)
        and @has_room(id, month, pilot, month.held_beside(change.trip, pilot, earlier), change.trip)
    }
}

// The pilot's other trips of this month.
pub spec fn Month.held_beside(self, trip: Trip, pilot: Str, changes: [Change]) -> [Trip] {
  other_than(replayed(@won_by(pilot), changes, pilot), trip.code)
}

// These are the only changes that can follow on from a history.
pub spec fn Month.is_next_change(self, earlier: [Change], change: Change) -> Bool {
  @is_addition(earlier, change) or @is_move(earlier, change) or @is_retiming(earlier, change)
}

// An added trip starts uncovered, with a number that the month has never had.
pub spec fn Month.is_addition(self, earlier: [Change], change: Change) -> Bool {
  change.from is :unposted
    and change.to is :uncovered
    and change.retimed_from is none
    and not @posts(change.trip.code)
    and every other in earlier {
      other.from is not :unposted or other.trip.code != change.trip.code
    }
}

// The trip goes somewhere else, and keeps its figures.
pub spec fn Month.is_move(self, earlier: [Change], change: Change) -> Bool {
  opaque

  @is_changeable(change.trip, change.from, earlier)
    and change.retimed_from is none
    and change.to != change.from
    and change.to is not :unposted
}

// The trip stays where it is, and gets other times or flying, for which it has time.
pub spec fn Month.is_retiming(self, earlier: [Change], change: Change) -> Bool {
  opaque

  Trip { code, report, release, flying_minutes, stops, is_withdrawn } = change.trip
  change.retimed_from is some(was)
    and @is_changeable(was, change.from, earlier)
    and change.to == change.from
    and change.trip != was
    and code == was.code
    and stops == was.stops
    and not is_withdrawn
    and flying_minutes * 60_000_000 <= release.at.micros() - report.at.micros()
}

// It's one of the month's trips, neither withdrawn nor canceled, and `place` says truly who has it.
// It may already have been flown.
pub spec fn Month.is_changeable(self, trip: Trip, place: Place, changes: [Change]) -> Bool {
  @stands_as(trip, changes)
    and not trip.is_withdrawn
    and last_about(changes, trip.code)?.to is not some(:canceled)
    and place is :uncovered | :with_pilot(_)
    and @is_at(trip, place, changes)
}

pub spec fn Month.knows(self, trip: Trip, changes: [Change]) -> Bool {
  @trips.has(trip) or any change in changes { change.trip == trip }
}

// It's one of the month's trips, with its latest figures.
pub spec fn Month.stands_as(self, trip: Trip, changes: [Change]) -> Bool {
  if last_about(changes, trip.code) is some(latest) { return latest.trip == trip }
  @trips.has(trip)
}

pub spec fn Month.is_at(self, trip: Trip, place: Place, changes: [Change]) -> Bool {
  if place is :with_pilot(pilot) { return replayed(@won_by(pilot), changes, pilot).has(trip) }
  every anyone: Text { not replayed(@won_by(anyone), changes, anyone).has(trip) }
}

// The trip leaves me my rest beside `held`, which are my trips of this month, and beside those of
// every other. It takes no calendar month that it adds flying to past the maximum.
pub spec fn State.has_room(
  self,
  id: YearMonth,
  month: Month,
  pilot: Str,
  held: [Trip],
  trip: Trip,
) -> Bool {
  opaque

  midnight = month.base.midnight_after(id)
  this_month = held.sum(own => own.flying_before(midnight)) + trip.flying_before(midnight)
  runs_on = held.sum(own => own.flying_after(midnight)) + trip.flying_after(midnight)
  maximum = month.limits.max_flying_hours * 60
  (every own in held { are_apart(trip, own, month.limits.min_rest_hours) })
    and @keeps_rest(id, month.limits, Schedule { pilot, trips: [trip] })
    and @carried_into(id, pilot) + this_month <= maximum
    and (trip.flying_after(midnight) == 0 or @has_room_next_month(id, month, pilot, runs_on))
}

// After a retiming I have the same trips, by their numbers. That one has its new figures, and my
// others have those that they had.
pub proof fn retiming_changes_nothing_else(
  id: YearMonth,
  month: Month,
  earlier: [Change],
  change: Change,
  pilot: Str,
) {
  require month.is_valid(id) and month.is_retiming(earlier, change)
  require every other: Text {
    other == pilot or share_no_code(month.won_by(pilot), month.won_by(other))
  }

  spec before = replayed(month.won_by(pilot), earlier, pilot)
  spec after = replayed(month.won_by(pilot), earlier + [change], pilot)
  claim after.any(it => it.code == change.trip.code)
    == before.any(it => it.code == change.trip.code)
  claim every trip in after { trip.code != change.trip.code or trip == change.trip }
  claim other_than(after, change.trip.code) == other_than(before, change.trip.code)

  was = change.retimed_from else return
  prove (earlier + [change])[..earlier.size] == earlier
  prove every trip in month.won_by(pilot) { month.trips.has(trip) }
  prove every trip in before { trip.code != was.code or trip == was }
  if change.from is :with_pilot(holder) and holder != pilot {
    no_trip_goes_to_two(pilot, holder, month.won_by(pilot), month.won_by(holder), earlier)
  }
}

// Whatever is assigned, moved, taken off or canceled, I still have each trip of mine that has
// reported, with the same figures. So it goes on counting toward my rest and my flying.
pub proof fn reported_trips_stay(
  id: YearMonth,
  month: Month,
  earlier: [Change],
  change: Change,
  now: Moment,
  pilot: Str,
) {
  require month.is_valid(id) and month.is_move(earlier, change)
  require change.is_in_time(now)

  spec before = replayed(month.won_by(pilot), earlier, pilot)
  spec after = replayed(month.won_by(pilot), earlier + [change], pilot)
  claim every trip in before { now < trip.report.at or after.has(trip) }

  prove (earlier + [change])[..earlier.size] == earlier
  prove every trip in month.won_by(pilot) { month.trips.has(trip) }
  prove every trip in before { trip.code != change.trip.code or trip == change.trip }
}

// A pilot has room for a trip that would be granted to them as a wish.
pub proof fn granted_trip_has_room(
  db: State,
  id: YearMonth,
  month: Month,
  pilot: Str,
  turn: Turn,
  held: [Trip],
  trip: Trip,
) {
  require db.is_valid() and trip.belongs_in(id) and turn.is_true(:granted, trip, held)
  require turn.limits == month.limits
    and db.is_all_nearby(turn.nearby, id, pilot)
    and db.is_carryover(turn.carryover, id, month.base, pilot)
  claim db.has_room(id, month, pilot, held, trip)

  neighbors_are_enough(db, id, month.limits, Schedule { pilot, trips: [trip] }, turn.nearby)
}
