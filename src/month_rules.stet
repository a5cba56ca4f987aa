// The tests that `State.rules` makes of each change to a month. A month is none before it's added,
// and after it's removed.
import time { YearMonth }
import ../share/ordering { has_no_repeats }
import ../share/trip { Trip }
import ./state { Month, Schedule, State }

pub fn is_award_at_deadline(before: Month?, after: Month?, now: Moment) -> Bool {
  (some(earlier), some(later)) = (before, after) else return false
  earlier.stage is :open
    and earlier.deadline.at <= now
    and later.stage is :awarded(_)
    and later == Month { ..earlier, stage: later.stage }
}

pub fn keeps_posted_trips(before: Month?, after: Month?) -> Bool {
  earlier = before else return true
  if earlier.stage is :draft { return true }
  later = after else return false
  later.stage is not :draft and earlier.trips.all(trip => {
    later.trips.has(trip) or later.trips.has(Trip { ..trip, is_withdrawn: true })
  })
}

pub fn has_proper_trips(id: YearMonth, month: Month) -> Bool {
  claim result == month.is_valid(id)

  month.trips.all(trip => trip.belongs_in(id))
    and has_no_repeats(month.trips.map(trip => trip.code))
    and month.schedules().all(schedule => schedule.trips.all(trip => month.trips.has(trip)))
}

pub fn gives_each_trip_once(month: Month) -> Bool {
  has_no_repeats(month.schedules().flat_map(schedule => schedule.trips.map(trip => trip.code)))
}

// The award is proved to be legal for what it's given. This catches its being given the wrong
// things, so it looks through every other month for itself.
pub fn has_legal_schedules(id: YearMonth, month: Month, before: State) -> Bool {
  if month.stage is not :awarded(_) { return true }
  others = before.months.all().to_list().filter(((_, other)) => other.stage is :awarded(_))
  month.schedules().all(schedule => {
    has_rest(schedule, month, others) and keeps_maximums(schedule.pilot, id, month, others)
  })
}

fn keeps_maximums(pilot: Str, id: YearMonth, month: Month, others: [(YearMonth, Month)]) -> Bool {
  for step in [0, 1] {
    added = flying_in(step, pilot, id, month)
    if added == 0 { continue }

    var minutes = added, hours = month.limits.max_flying_hours
    for (other_id, other) in others {
      other_step = other_id.months_until(id) + step
      minutes += flying_in(other_step, pilot, other_id, other)
      if other_step == 0 { hours = other.limits.max_flying_hours }
    }

    if minutes > hours * 60 { return false }
  }

  true
}

// What this month's award has a pilot fly in the calendar month that's `step` months after it.
fn flying_in(step: Int, pilot: Str, id: YearMonth, month: Month) -> Int {
  if step is not 0 | 1 { return 0 }
  midnight = month.base.end_of(id)
  given_to(pilot, month)
    .sum(trip => if step == 0 { trip.flying_before(midnight) } else { trip.flying_after(midnight) })
}

fn has_rest(schedule: Schedule, month: Month, others: [(YearMonth, Month)]) -> Bool {
  hours = month.limits.min_rest_hours
  for i, trip in schedule.trips {
    if comes_within(hours, trip, schedule.trips[..i]) { return false }
  }

  others.all(((_, other)) => {
    (longer, flown) = (max(hours, other.limits.min_rest_hours), given_to(schedule.pilot, other))
    not schedule.trips.any(trip => comes_within(longer, trip, flown))
  })
}

fn comes_within(hours: Int, a: Trip, others: [Trip]) -> Bool {
  rest = 1h * hours
  others.any(b => a.report.at < b.release.at + rest and b.report.at < a.release.at + rest)
}

fn given_to(pilot: Str, month: Month) -> List<Trip> {
  :awarded(schedules) = month.stage else return []
  schedules.filter(schedule => schedule.pilot == pilot).flat_map(schedule => schedule.trips)
}
