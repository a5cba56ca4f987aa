// How a planner changes a month after its award.
import calls { Seen }
import time { YearMonth }
import server/backend { Now, Staff, Tx }
import ../share/base_time { BaseTime }
import ../share/trip { Trip, TripDetails }
import ./access
import ./account
import ./announcements { announce_change }
import ./history { Change, History, Place, added_trips, replay }
import ./obstacles { explain }
import ./roster { Line }
import ./state { Month, State }
import ./trips

// `minutes` is the pilot's flying in the calendar month, and `obstacle` is why they have no room.
pub data Candidate { key id: Text, name: Text, minutes: Int, obstacle: Text? }

pub type Choices = open(List<Candidate>) | locked(reason: Text)

// Everyone on the seniority list, in its order, or else why the trip can't be changed.
export query choices(staff: Staff, now: Now, db: State, id: YearMonth, code: Text) -> Choices {
  month = access.month_to_cover(db, staff, id)
  trip = trip_to_change(month, db.changes_of(id), code, now) catch e { return :locked(e.message) }
  lines = db.seniority.map(pilot => Line(db, id, month, pilot))
  :open(lines.map(line => Candidate {
    id: line.id,
    name: line.name,
    minutes: line.minutes(),
    obstacle: explain(line.turn(month.limits).judge(trip, line.trips), trip),
  }))
}

// Assigns a trip, moves it, takes it off or cancels it. `seen` is where the planner saw it.
export mutation move(
  staff: Staff,
  edit db: State,
  edit tx: Tx,
  id: YearMonth,
  code: Text,
  seen: Seen<Place>,
  to: Place,
) {
  month = access.month_to_cover(db, staff, id)
  changes = db.changes_of(id)
  place = month.place_of(trip_to_change(month, changes, code, tx.now), changes)
  whereabouts = if place is :with_pilot(pilot) {
    "with {account.name_of(db, pilot)}"
  } else {
    "uncovered"
  }

  seen.check_unchanged(place, "Trip {code} is now {whereabouts}, so nothing was changed.")
  save(edit db, edit tx, id, month, [Move { code, to }])
}

export mutation add_trip(
  staff: Staff,
  edit db: State,
  edit tx: Tx,
  id: YearMonth,
  details: TripDetails,
) {
  month = access.month_to_cover(db, staff, id)
  var changes = db.changes_of(id)

  // Only the history is saved, so that the month stays as it was awarded.
  var with_added = Month { ..month, trips: month.trips + added_trips(changes) }
  trip = trips.post(edit with_added, id, details)
  if trip.release.at <= tx.now {
    fail calls.invalid("The trip has to end in the future.", field: "release")
  }

  at = month.base.time_of(tx.now)
  changes.push(Change { at, planner: tx.user_id, trip, from: :unposted, to: :uncovered })
  db.histories.put(id, History { changes })
}

pub data Move { code: Text, to: Place }

// Makes all of the moves or none, and mails each pilot whose schedule they change.
pub fn save(edit db: State, edit tx: Tx, id: YearMonth, month: Month, moves: [Move]) {
  takers = Set.of(moves.filter_map(step => step.to.pilot()))
  lines = db.seniority.filter(pilot => takers.has(pilot)).map(pilot => Line(db, id, month, pilot))
  earlier = db.changes_of(id)
  changes = with_moves(earlier, month, lines, moves, month.base.time_of(tx.now), tx.user_id)
  affected = changes[earlier.size..].flat_map(change => change.pilots())
  db.histories.put(id, History { changes })
  announce_change(edit tx, id, affected)
}

// `lines` has each pilot on the seniority list who is to get a trip.
fn with_moves(
  earlier: [Change],
  month: Month,
  lines: [Line],
  moves: [Move],
  now: BaseTime,
  planner: Str,
) -> List<Change> {
  var changes = earlier.list()
  for step in moves {
    trip = trip_to_change(month, changes, step.code, now.at)
    from = month.place_of(trip, changes)
    if step.to is :unposted { fail calls.invalid("Cancel the trip instead.") }
    if step.to == from { fail calls.invalid("That wouldn't change trip {trip.code}.") }
    if step.to is :with_pilot(pilot) { check_room(month, changes, lines, trip, pilot) }
    changes.push(Change { at: now, planner, trip, from, to: step.to })
  }

  changes
}

fn trip_to_change(month: Month, changes: [Change], code: Str, now: Moment) -> Trip {
  trip = month.trips.first_where(posted => posted.code == code)
    else changes.first_where(change => change.trip.code == code)?.trip
    else fail calls.not_found("There's no such trip.")
  if trip.is_withdrawn { fail calls.invalid("Trip {code} was withdrawn.") }
  if month.place_of(trip, changes) is :canceled { fail calls.invalid("Trip {code} was canceled.") }
  if trip.release.at <= now {
    fail calls.invalid("Trip {code} ended on {trip.release.label()}, so it can't be changed.")
  }

  trip
}

fn check_room(month: Month, changes: [Change], lines: [Line], trip: Trip, pilot: Str) {
  line = lines.first_where(it => it.id == pilot)
    else fail calls.invalid("That pilot is no longer on the seniority list.")
  verdict = line.turn(month.limits).judge(trip, replay(month.awarded_to(pilot), changes, pilot))
  if explain(verdict, trip) is some(why) {
    fail calls.invalid("{line.name} has no room for {trip.code}. {why}")
  }
}
