// The tests that `State.rules` makes of each change to a month. A month is none before it's added,
// and after it's removed.
import time { YearMonth }
import ../share/ordering { has_no_repeats }
import ../share/trip { Trip }
import ./state { Month, Schedule, State }

pub fn is_award_at_deadline(before: Month?, after: Month?, now: Moment) -> Bool {
  (some(earlier), some(later)) = (before, after) else return false
  earlier.stage is :open
    and earlier.deadline.at <= now
    and later.stage is :awarded(_)
    and later == Month { ..earlier, stage: later.stage }
}

pub fn keeps_posted_trips(before: Month?, after: Month?) -> Bool {
  earlier = before else return true
  if earlier.stage is :draft { return true }
  later = after else return false
  later.stage is not :draft and earlier.trips.all(trip => {
    later.trips.has(trip) or later.trips.has(Trip { ..trip, is_withdrawn: true })
  })
}

pub fn has_proper_trips(id: YearMonth, month: Month) -> Bool {
  claim result == month.is_valid(id)

  month.trips.all(trip => trip.belongs_in(id))
    and has_no_repeats(month.trips.map(trip => trip.code))
    and month.schedules().all(schedule => schedule.trips.all(trip => month.trips.has(trip)))
}

pub fn gives_each_trip_once(month: Month) -> Bool {
  has_no_repeats(month.schedules().flat_map(schedule => schedule.trips.map(trip => trip.code)))
}

// The award is proved to be legal for what it's given. This catches its being given the wrong
// things, so it looks through every other month for itself.
pub fn has_legal_schedules(month: Month, before: State) -> Bool {
  if month.stage is not :awarded(_) { return true }
  settled = before.months.all().values().flat_map(other => other.schedules())
  month.schedules().all(schedule => {
    elsewhere =
      settled.filter(other => other.pilot == schedule.pilot).flat_map(other => other.trips)
    schedule.trips.sum(trip => trip.flying_minutes) <= month.limits.max_flying_hours * 60
      and has_rest(schedule, elsewhere, 1h * month.limits.min_rest_hours)
  })
}

fn has_rest(schedule: Schedule, elsewhere: [Trip], rest: Duration) -> Bool {
  for i, a in schedule.trips {
    for b in elsewhere + schedule.trips[..i] {
      if a.report.at < b.release.at + rest and b.report.at < a.release.at + rest { return false }
    }
  }

  true
}
