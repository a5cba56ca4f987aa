// The tests that `State.rules` makes of each change to a month. A month is none before it's added,
// and after it's removed.
import time { YearMonth }
import ../share/limits { Limits }
import ../share/ordering { has_no_repeats }
import ../share/trip { Trip }
import ./history { Change }
import ./state { Month, State }

pub fn is_award_at_deadline(before: Month?, after: Month?, now: Moment) -> Bool {
  (some(earlier), some(later)) = (before, after) else return false
  earlier.stage is :open
    and earlier.deadline.at <= now
    and later.stage is :awarded(_)
    and later == Month { ..earlier, stage: later.stage }
}

pub fn keeps_posted_trips(before: Month?, after: Month?) -> Bool {
  earlier = before else return true
  if earlier.stage is :draft { return true }
  later = after else return false
  later.stage is not :draft and earlier.trips.all(trip => {
    later.trips.has(trip) or later.trips.has(Trip { ..trip, is_withdrawn: true })
  })
}

pub fn has_proper_trips(id: YearMonth, month: Month) -> Bool {
  claim result == month.is_valid(id)

  month.trips.all(trip => trip.belongs_in(id))
    and has_no_repeats(month.trips.map(trip => trip.code))
    and month.schedules().all(schedule => schedule.trips.all(trip => month.trips.has(trip)))
}

pub fn gives_each_trip_once(month: Month) -> Bool {
  has_no_repeats(month.schedules().flat_map(schedule => schedule.trips.map(trip => trip.code)))
}

// The award is proved to be legal for what it's given. This catches its being given the wrong
// things, so it looks through every other month for itself.
pub fn has_legal_schedules(id: YearMonth, month: Month, after: State) -> Bool {
  if month.stage is not :awarded(_) { return true }
  opened = opened_months(after)
  month.schedules().all(schedule => {
    schedule.trips.all(trip => fits_beside(trip, schedule.pilot, id, opened))
  })
}

// A month that's open or awarded, as it now stands, with each pilot's trips under their id.
pub data OpenedMonth {
  id: YearMonth,
  limits: Limits,
  midnight: Moment,
  trips: Map<Text, List<Trip>>,
}

pub fn opened_months(db: State) -> List<OpenedMonth> {
  opened = db.months.all().to_list().filter(((_, month)) => month.stage is not :draft)
  opened.map(((id, month)) => OpenedMonth {
    id,
    limits: month.limits,
    midnight: month.base.end_of(id),
    trips: trips_by_pilot(month, db.changes_of(id)),
  })
}

// A trip is where its latest change put it, or else where the award did.
fn trips_by_pilot(month: Month, changes: [Change]) -> Map<Text, List<Trip>> {
  latest = Map.of(changes, change => (change.trip.code, change))
  var trips = Map<Text, List<Trip>>()
  for schedule in month.schedules() {
    kept = schedule.trips.filter(trip => not latest.has(trip.code))
    trips.get_or_insert(schedule.pilot, []).append(kept)
  }

  for _, change in latest {
    if change.to is :with_pilot(pilot) { trips.get_or_insert(pilot, []).push(change.trip) }
  }

  trips
}

// `opened` has every month that has opened, including the trip's own, in which the pilot now has
// it.
pub fn fits_beside(trip: Trip, pilot: Str, id: YearMonth, opened: [OpenedMonth]) -> Bool {
  own = opened.first_where(month => month.id == id) else return false
  has_rest(trip, pilot, own, opened)
    and fits_own_month(trip, pilot, own, opened)
    and fits_next_month(trip, pilot, own, opened)
}

fn fits_own_month(trip: Trip, pilot: Str, own: OpenedMonth, opened: [OpenedMonth]) -> Bool {
  if trip.flying_before(own.midnight) == 0 { return true }
  previous = opened.first_where(month => month.id.months_until(own.id) == 1)
  carried_in = previous?.flying_after(pilot) else 0
  carried_in + own.flying_within(pilot) <= own.limits.max_flying_hours * 60
}

// Until the next month has opened, the maximum of the trip's own stands in for it.
fn fits_next_month(trip: Trip, pilot: Str, own: OpenedMonth, opened: [OpenedMonth]) -> Bool {
  if trip.flying_after(own.midnight) == 0 { return true }
  runs_on = own.flying_after(pilot)
  match opened.first_where(month => own.id.months_until(month.id) == 1) {
    some(next) => runs_on + next.flying_within(pilot) <= next.limits.max_flying_hours * 60
    none => runs_on <= own.limits.max_flying_hours * 60
  }
}

// The part of the pilot's trips of this month that counts in it.
fn OpenedMonth.flying_within(self, pilot: Str) -> Int {
  @trips.get(pilot)?.sum(trip => trip.flying_before(@midnight)) else 0
}

// The part that counts in the next.
fn OpenedMonth.flying_after(self, pilot: Str) -> Int {
  @trips.get(pilot)?.sum(trip => trip.flying_after(@midnight)) else 0
}

fn has_rest(trip: Trip, pilot: Str, own: OpenedMonth, opened: [OpenedMonth]) -> Bool {
  opened.all(month => {
    rest = 1h * max(own.limits.min_rest_hours, month.limits.min_rest_hours)
    trips = month.trips.get(pilot) else return true
    trips.all(other => other == trip or not comes_within(rest, trip, other))
  })
}

fn comes_within(rest: Duration, a: Trip, b: Trip) -> Bool {
  a.report.at < b.release.at + rest and b.report.at < a.release.at + rest
}
