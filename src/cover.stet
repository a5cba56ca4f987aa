// How a planner changes a month after its award. Every change is a step (steps.stet), and `save`
// makes them all in the same way.
import calls { Edit, Seen }
import time { YearMonth }
import server/backend { Now, Staff, Tx }
import ../share/base_time { BaseTime }
import ../share/line { Line }
import ../share/trip { Timing, TripDetails }
import ./access
import ./announcements { announce_change }
import ./history { Change, History, Place, replay }
import ./obstacles { explain }
import ./roster { is_drawn_from }
import ./state { Month, State }
import ./steps { Step, adds_steps, trip_to_move }

// `minutes` is the pilot's flying in the calendar month, and `obstacle` is why they have no room.
pub data Candidate { key id: Text, name: Text, minutes: Int, obstacle: Text? }

pub type Choices = open(List<Candidate>) | locked(reason: Text)

// Everyone on the seniority list, in its order, or else why the trip can't be moved.
export query choices(staff: Staff, now: Now, db: State, id: YearMonth, code: Text) -> Choices {
  month = access.month_to_cover(db, staff, id)
  trip = trip_to_move(month, db.changes_of(id), code, now) catch e { return :locked(e.message) }
  lines = roster.available(db, id, month)
  :open(lines.map(line => Candidate {
    id: line.id,
    name: line.name,
    minutes: line.minutes(),
    obstacle: explain(line.turn(month.limits).judge(trip, line.trips), trip),
  }))
}

export mutation add_trip(
  staff: Staff,
  edit db: State,
  edit tx: Tx,
  id: YearMonth,
  details: TripDetails,
) {
  month = access.month_to_cover(db, staff, id)
  save(edit db, edit tx, id, month, [:add(details)])
}

// Assigns a trip, moves it, takes it off or cancels it. `seen` is where the planner saw it.
export mutation move(
  staff: Staff,
  edit db: State,
  edit tx: Tx,
  id: YearMonth,
  code: Text,
  seen: Seen<Place>,
  to: Place,
) {
  // Just that trip moves, from where the planner saw it.
  claim if succeeds {
    adds_steps((old db).history(id), db.history(id), [:move(code, seen, to)])
  }

  month = access.month_to_cover(db, staff, id)
  save(edit db, edit tx, id, month, [:move(code, seen, to)])
}

// Changes a trip's times and flying, even once it has been flown. `seen` is where the planner saw
// it, which is where it stays.
export mutation retime(
  staff: Staff,
  edit db: State,
  edit tx: Tx,
  id: YearMonth,
  code: Text,
  seen: Seen<Place>,
  timing: Edit<Timing>,
) -> Timing {
  // The history gains one entry, which retimes that trip where the planner saw it.
  claim if succeeds {
    db.history(id).last() is some(added)
      and db.history(id) == (old db).history(id) + [added]
      and added.retimes(code, seen.value)
  }

  month = access.month_to_cover(db, staff, id)
  made = save(edit db, edit tx, id, month, [:retime(code, seen, timing)])
  made[0].trip.timing()
}

// Takes all of the steps or none, and mails each pilot whose schedule they change. It returns the
// history's new entries. It's inline so that the proofs of secrecy can see what it saves.
pub inline fn save(
  edit db: State,
  edit tx: Tx,
  id: YearMonth,
  month: Month,
  steps: [Step],
) -> ignorable List<Change> {
  changes = history_after(db, id, month, steps, tx.now, tx.user_id)
  made = changes.last_items(steps.size).list()
  announce_change(edit tx, id, made.flat_map(change => change.pilots()))
  db.histories.put(id, History { changes })
  made
}

// This reads all that the steps need from the saved data.
fn history_after(
  db: State,
  id: YearMonth,
  month: Month,
  steps: [Step],
  now: Moment,
  planner: Str,
) -> List<Change> {
  proved require db.months.row(id) == month
  claim if succeeds { adds_steps(db.history(id), result, steps) }
  claim if succeeds and db.is_valid() {
    (every change in result { change.trip.belongs_in(id) })
      and every i in db.history(id).size..result.size {
        result[i].is_signed(planner, now)
          and result[i].is_in_time(now)
          and db.allows(id, month, result[..i], result[i])
      }
  }

  pilots = Set.of(steps.filter_map(step => step.destination().pilot())).keys()
  lines = roster.lines_of(db, id, month, pilots)
  changes = take_steps(steps, id, month, db.changes_of(id), lines, month.base.time_of(now), planner)
  prove every i in db.history(id).size..changes.size {
    if db.is_valid() { db.allows(id, month, changes[..i], changes[i]) }
  } by {
    checked_change_is_allowed(db, id, month, lines, changes[..i], changes[i])
  }

  changes
}

// This isn't given the saved data, so that a proof can see that its loop reads no bid.
fn take_steps(
  steps: [Step],
  id: YearMonth,
  month: Month,
  take changes: List<Change>,
  lines: [Line],
  now: BaseTime,
  planner: Str,
) -> List<Change> {
  claim if succeeds { adds_steps(old changes, result, steps) }
  claim if succeeds {
    every i in (old changes).size..result.size {
      result[i].is_signed(planner, now.at)
        and result[i].is_in_time(now.at)
        and is_checked(month, lines, result[..i], result[i])
    }
  }

  claim if succeeds {
    every change in result {
      change.trip.belongs_in(id) or month.knows(change.trip, old changes)
    }
  }

  // Each step is judged beside those before it, so a fill's trips also fit one another.
  for step in steps {
    change = step.to_change(id, month, changes, now, planner)
    check_pilot(month, lines, changes, change)
    changes.push(change)
  }

  changes
}

// Refuses a change that leaves its trip with a pilot who can't have it.
fn check_pilot(month: Month, lines: [Line], earlier: [Change], change: Change) {
  claim if succeeds and month.is_next_change(earlier, change) {
    is_checked(month, lines, earlier, change)
  }

  :with_pilot(pilot) = change.to else return
  line = lines.first_where(it => it.id == pilot) else panic("each step's pilot has a line")

  // A pilot who has left keeps a trip that's retimed.
  if line.has_left and change.kind() is not :retiming(_) {
    fail calls.invalid("That pilot is no longer on the seniority list.")
  }

  // A retimed trip isn't judged beside its own old figures.
  trip = change.trip
  others = replay(month.awarded_to(pilot), earlier, pilot).filter(own => own.code != trip.code)
  if explain(line.turn(month.limits).judge(trip, others), trip) is some(why) {
    fail calls.invalid("{line.name} has no room for {trip.code}. {why}")
  }
}

// ## What the claims mean

// This is `State.allows`, as far as it can be told from the lines.
spec fn is_checked(month: Month, lines: [Line], earlier: [Change], change: Change) -> Bool {
  opaque

  month.is_next_change(earlier, change)
    and if change.to is :with_pilot(pilot) {
      held = month.held_beside(change.trip, pilot, earlier)
      any line in lines {
        line.id == pilot
          and (not line.has_left or change.to == change.from)
          and line.turn(month.limits).is_true(:granted, change.trip, held)
      }
    }
}

proof fn checked_change_is_allowed(
  db: State,
  id: YearMonth,
  month: Month,
  lines: [Line],
  earlier: [Change],
  change: Change,
) {
  require db.is_valid() and change.trip.belongs_in(id) and is_checked(month, lines, earlier, change)
  require every line in lines { is_drawn_from(line, db, id, month) }
  claim db.allows(id, month, earlier, change)

  :with_pilot(pilot) = change.to else return
  held = month.held_beside(change.trip, pilot, earlier)
  prove every line in lines {
    if line.id == pilot and line.turn(month.limits).is_true(:granted, change.trip, held) {
      db.has_room(id, month, pilot, held, change.trip)
    }
  } by {
    state.granted_trip_has_room(db, id, month, pilot, line.turn(month.limits), held, change.trip)
  }
}
