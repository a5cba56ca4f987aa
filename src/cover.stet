// How a planner changes a month after its award.
import calls { Edit, Seen }
import time { YearMonth }
import server/backend { Now, Staff, Tx }
import ../share/base_time { BaseTime }
import ../share/trip { Timing, Trip, TripDetails }
import ./access
import ./announcements { announce_change }
import ./history { Change, History, Place, added_trips, latest_change, replay }
import ./obstacles { explain }
import ./roster { Line }
import ./state { Month, State }
import ./trip_details { retimed }
import ./trips

// `minutes` is the pilot's flying in the calendar month, and `obstacle` is why they have no room.
pub data Candidate { key id: Text, name: Text, minutes: Int, obstacle: Text? }

pub type Choices = open(List<Candidate>) | locked(reason: Text)

// Everyone on the seniority list, in its order, or else why the trip can't be moved.
export query choices(staff: Staff, now: Now, db: State, id: YearMonth, code: Text) -> Choices {
  month = access.month_to_cover(db, staff, id)
  trip = trip_to_move(month, db.changes_of(id), code, now) catch e { return :locked(e.message) }
  lines = roster.available(db, id, month)
  :open(lines.map(line => Candidate {
    id: line.id,
    name: line.name,
    minutes: line.minutes(),
    obstacle: explain(line.turn(month.limits).judge(trip, line.trips), trip),
  }))
}

// Assigns a trip, moves it, takes it off or cancels it. `seen` is where the planner saw it.
export mutation move(
  staff: Staff,
  edit db: State,
  edit tx: Tx,
  id: YearMonth,
  code: Text,
  seen: Seen<Place>,
  to: Place,
) {
  // Just that trip moves, from where the planner saw it.
  claim if succeeds {
    adds_moves((old db).history(id), db.history(id), [Move { code, from: seen, to }])
  }

  month = access.month_to_cover(db, staff, id)
  moves: List<Move> = [Move { code, from: seen, to }]
  save(edit db, edit tx, id, month, moves)
}

export mutation add_trip(
  staff: Staff,
  edit db: State,
  edit tx: Tx,
  id: YearMonth,
  details: TripDetails,
) {
  month = access.month_to_cover(db, staff, id)
  var changes = db.changes_of(id)

  // Only the history is saved, so that the month stays as it was awarded.
  var with_added = Month { ..month, trips: month.trips + added_trips(changes) }
  trip = trips.post(edit with_added, id, details)
  if trip.release.at <= tx.now {
    fail calls.invalid("The trip has to end in the future.", field: "release")
  }

  at = month.base.time_of(tx.now)
  changes.push(Change { at, planner: tx.user_id, trip, from: :unposted, to: :uncovered })
  db.histories.put(id, History { changes })
}

// Changes a trip's times and flying, even once it has been flown. `seen` is where the planner saw
// it, which is where it stays.
export mutation retime(
  staff: Staff,
  edit db: State,
  edit tx: Tx,
  id: YearMonth,
  code: Text,
  seen: Seen<Place>,
  timing: Edit<Timing>,
) -> Timing {
  // The history gains one entry, which retimes that trip where the planner saw it.
  claim if succeeds {
    db.history(id).last() is some(added)
      and db.history(id) == (old db).history(id) + [added]
      and added.retimes(code, seen.value)
  }

  month = access.month_to_cover(db, staff, id)
  change = retiming(db, id, month, code, seen, timing, tx.now, tx.user_id)
  announce_change(edit tx, id, change.pilots())
  db.histories.put(id, History { changes: db.changes_of(id) + [change] })
  change.trip.timing()
}

pub fn retiming(
  db: State,
  id: YearMonth,
  month: Month,
  code: Str,
  seen: Seen<Place>,
  timing: Edit<Timing>,
  now: Moment,
  planner: Str,
) -> Change {
  proved require db.months.row(id) == month
  claim if succeeds {
    result.retimes(code, seen.value)
      and result.is_made_in_time(planner, now)
      and result.trip.belongs_in(id)
  }

  claim if succeeds and db.is_valid() { db.allows(id, month, db.history(id), result) }

  changes = db.changes_of(id)
  change = read_retiming(changes, id, month, code, seen, timing, month.base.time_of(now), planner)
  :with_pilot(pilot) = change.to else return change

  // The pilot may have left the seniority list, and still have the trip.
  line = Line(db, id, month, pilot)
  check_room(month, changes, line, change.trip)
  spec held = month.held_beside(change.trip, pilot, changes)
  prove if db.is_valid() { db.has_room(id, month, pilot, held, change.trip) } by {
    state.granted_trip_has_room(db, id, month, pilot, line.turn(month.limits), held, change.trip)
  }

  change
}

// This isn't given the saved data, so that a proof can see that it reads no bid.
fn read_retiming(
  changes: [Change],
  id: YearMonth,
  month: Month,
  code: Str,
  seen: Seen<Place>,
  timing: Edit<Timing>,
  now: BaseTime,
  planner: Str,
) -> Change {
  claim if succeeds {
    result.retimes(code, seen.value)
      and result.is_made_in_time(planner, now.at)
      and result.trip.belongs_in(id)
      and month.is_retiming(changes, result)
  }

  was = trip_to_change(month, changes, code)
  place = month.place_of(was, changes)
  check_place(seen, place, code)

  stale = "Trip {code} has been retimed since you saw it, so nothing was changed."
  trip = retimed(was, timing.over(was.timing(), stale), id, month.base)
  if trip == was { fail calls.invalid("That wouldn't change trip {code}.") }
  Change { at: now, planner, trip, from: place, to: place, retimed_from: was }
}

pub data Move { code: Text, from: Seen<Place>, to: Place }

// Makes all of the moves or none, and mails each pilot whose schedule they change. It's inline so
// that the proofs of secrecy can see what it saves.
pub inline fn save(edit db: State, edit tx: Tx, id: YearMonth, month: Month, moves: [Move]) {
  changes = history_after(db, id, month, moves, tx.now, tx.user_id)
  announce_change(edit tx, id, changes.last_items(moves.size).flat_map(change => change.pilots()))
  db.histories.put(id, History { changes })
}

fn history_after(
  db: State,
  id: YearMonth,
  month: Month,
  moves: [Move],
  now: Moment,
  planner: Str,
) -> List<Change> {
  proved require db.months.row(id) == month
  claim if succeeds { adds_moves(db.history(id), result, moves) }
  claim if succeeds and db.is_valid() {
    (every change in result { change.trip.belongs_in(id) })
      and every i in db.history(id).size..result.size {
        result[i].is_made_in_time(planner, now) and db.allows(id, month, result[..i], result[i])
      }
  }

  lines = roster.available(db, id, month)
  changes = with_moves(db.changes_of(id), month, lines, moves, month.base.time_of(now), planner)
  prove every i in db.history(id).size..changes.size {
    if db.is_valid() { db.allows(id, month, changes[..i], changes[i]) }
  } by {
    checked_change_is_allowed(db, id, month, lines, changes[..i], changes[i])
  }

  changes
}

// This isn't given the saved data, so that a proof can see that it reads no bid.
fn with_moves(
  earlier: [Change],
  month: Month,
  lines: [Line],
  moves: [Move],
  now: BaseTime,
  planner: Str,
) -> List<Change> {
  claim if succeeds { adds_moves(earlier, result, moves) }
  claim if succeeds {
    every i in earlier.size..result.size {
      result[i].is_made_in_time(planner, now.at)
        and is_checked(month, lines, result[..i], result[i])
    }
  }

  claim if succeeds {
    every change in result { month.knows(change.trip, earlier) }
  }

  var changes = earlier.list()
  for step in moves {
    // Each move is judged beside those before it, so a fill's trips also fit one another.
    changes.push(next_change(changes, month, lines, step, now, planner))
  }

  changes
}

fn next_change(
  changes: [Change],
  month: Month,
  lines: [Line],
  step: Move,
  now: BaseTime,
  planner: Str,
) -> Change {
  claim if succeeds {
    step.is_made_by(result)
      and result.is_made_in_time(planner, now.at)
      and month.knows(result.trip, changes)
      and is_checked(month, lines, changes, result)
  }

  trip = trip_to_move(month, changes, step.code, now.at)
  from = month.place_of(trip, changes)
  check_place(step.from, from, trip.code)
  if step.to is :unposted { fail calls.invalid("Cancel the trip instead.") }
  if step.to == from { fail calls.invalid("That wouldn't change trip {trip.code}.") }
  if step.to is :with_pilot(pilot) {
    line = lines.first_where(it => it.id == pilot)
      else fail calls.invalid("That pilot is no longer on the seniority list.")
    check_room(month, changes, line, trip)
  }

  Change { at: now, planner, trip, from, to: step.to }
}

fn trip_to_change(month: Month, changes: [Change], code: Str) -> Trip {
  trip = latest_change(changes, code)?.trip
    else month.trips.first_where(posted => posted.code == code)
    else fail calls.not_found("There's no such trip.")
  if trip.is_withdrawn { fail calls.invalid("Trip {code} was withdrawn.") }
  if month.place_of(trip, changes) is not :uncovered | :with_pilot(_) {
    fail calls.invalid("Trip {code} was canceled.")
  }

  trip
}

fn trip_to_move(month: Month, changes: [Change], code: Str, now: Moment) -> Trip {
  trip = trip_to_change(month, changes, code)

  // Only the planner knows how much of it was flown, and that has to go on counting.
  if trip.report.at <= now and month.place_of(trip, changes) is :with_pilot(_) {
    fail calls.invalid(
      "Trip {code} reported on {trip.report.label()}, so it can't be moved, taken off or canceled. "
        + "Retime it to what was flown, and add a trip for the rest. "
        + "If it hasn't really begun, retime it to report later."
    )
  }

  if trip.release.at <= now {
    fail calls.invalid("Trip {code} ended on {trip.release.label()}, so it can only be retimed.")
  }

  trip
}

fn check_place(seen: Seen<Place>, place: Place, code: Str) {
  seen.check_unchanged(place, "Trip {code} is no longer where you saw it, so nothing was changed.")
}

// A trip that's being retimed isn't judged beside its own old figures.
fn check_room(month: Month, changes: [Change], line: Line, trip: Trip) {
  claim if succeeds {
    line.turn(month.limits).is_true(:granted, trip, month.held_beside(trip, line.id, changes))
  }

  held = replay(month.awarded_to(line.id), changes, line.id)
  verdict = line.turn(month.limits).judge(trip, held.filter(own => own.code != trip.code))
  if explain(verdict, trip) is some(why) {
    fail calls.invalid("{line.name} has no room for {trip.code}. {why}")
  }
}

// ## What the claims mean

// The history gains one change for each move, in their order, and nothing else.
pub spec fn adds_moves(earlier: [Change], later: [Change], moves: [Move]) -> Bool {
  earlier.is_prefix_of(later)
    and later.size == earlier.size + moves.size
    and every i, step in moves { step.is_made_by(later[earlier.size + i]) }
}

pub spec fn Move.is_made_by(self, change: Change) -> Bool {
  change.trip.code == @code and change.from == @from.value and change.to == @to
}

// This is `State.allows`, as far as it can be told from the lines.
spec fn is_checked(month: Month, lines: [Line], earlier: [Change], change: Change) -> Bool {
  opaque

  month.is_move(earlier, change)
    and if change.to is :with_pilot(pilot) {
      held = month.held_beside(change.trip, pilot, earlier)
      any line in lines {
        line.id == pilot and line.turn(month.limits).is_true(:granted, change.trip, held)
      }
    }
}

proof fn checked_change_is_allowed(
  db: State,
  id: YearMonth,
  month: Month,
  lines: [Line],
  earlier: [Change],
  change: Change,
) {
  require db.is_valid() and change.trip.belongs_in(id) and is_checked(month, lines, earlier, change)
  require every line in lines {
    db.seniority.has(line.id) and line.is_drawn_from(db, id, month)
  }

  claim db.allows(id, month, earlier, change)

  :with_pilot(pilot) = change.to else return
  held = month.held_beside(change.trip, pilot, earlier)
  prove every line in lines {
    if line.id == pilot and line.turn(month.limits).is_true(:granted, change.trip, held) {
      db.has_room(id, month, pilot, held, change.trip)
    }
  } by {
    state.granted_trip_has_room(db, id, month, pilot, line.turn(month.limits), held, change.trip)
  }
}
