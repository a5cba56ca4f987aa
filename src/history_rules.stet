// The tests that `State.rules` makes of each change to a month's history. They don't use the code
// that makes a change, or that works out a schedule, so that one slip can't fool both.
import time { YearMonth }
import ../share/trip { Trip }
import ./history { Change, History, Place }
import ./month_rules { fits_beside, opened_months }
import ./state { Month, State }

pub fn only_grows(before: History?, after: History?) -> Bool {
  earlier = before else return true
  after is some(later) and later.changes.starts_with(earlier.changes)
}

// `start` is the number of changes that there were before.
pub fn are_legal_changes(db: State, id: YearMonth, changes: [Change], start: Size) -> Bool {
  month = db.months.get(id) else return false
  month.stage is :awarded(_)
    and start <= changes.size
    and follow_on(month, changes, start)
    and give_what_fits(db, id, changes[start..])
}

// Each new change starts from where and how the award and the changes before it left its trip.
fn follow_on(month: Month, changes: [Change], start: Size) -> Bool {
  var places = Map.of(month.trips, trip => (trip.code, (trip, Place.uncovered)))
  for schedule in month.schedules() {
    for trip in schedule.trips { places[trip.code] = (trip, :with_pilot(schedule.pilot)) }
  }

  for i, change in changes {
    is_in_order = match places.get(change.trip.code) {
      some(known) => if change.retimed_from is some(was) {
        known == (was, change.from) and only_retimes(was, change)
      } else {
        known == (change.trip, change.from) and change.to is not :unposted
      }
      none => change.from is :unposted and change.to is :uncovered and change.retimed_from is none
    }

    is_gone = change.trip.is_withdrawn or change.from is :canceled
    if i >= start and (is_gone or not is_in_order) { return false }
    places[change.trip.code] = (change.trip, change.to)
  }

  true
}

fn only_retimes(was: Trip, change: Change) -> Bool {
  Trip { report, release, flying_minutes, .. } = change.trip
  change.to == change.from and change.trip == Trip { ..was, report, release, flying_minutes }
}

// Only the trips that were given or retimed are tested, since an old award may break today's
// limits.
fn give_what_fits(db: State, id: YearMonth, changes: [Change]) -> Bool {
  opened = opened_months(db)
  changes.all(change => match change.to {
    :with_pilot(pilot) => fits_beside(change.trip, pilot, id, opened)
    else => true
  })
}
