// What a planner sees of an awarded month. It comes from the schedules and their history alone, and
// not from the bids.
import time { YearMonth }
import server/backend { Staff }
import ../share/base_time { BaseTime }
import ../share/limits { Limits }
import ../share/line { Line }
import ../share/trip { Trip, in_flying_order }
import ./account
import ./history { Place }
import ./state { Month, State }

fn line_of(db: State, id: YearMonth, month: Month, pilot: Str) -> Line {
  claim result.id == pilot and is_drawn_from(result, db, id, month)

  Line {
    id: pilot,
    name: account.name_of(db, pilot),
    has_left: not db.seniority.has(pilot),
    trips: in_flying_order(db.trips_of(id, pilot)),
    nearby: db.trips_around(id, pilot),
    carryover: db.carryover(id, month.base, pilot),
  }
}

pub fn lines_of(db: State, id: YearMonth, month: Month, pilots: [Text]) -> List<Line> {
  claim every line in result { pilots.has(line.id) and is_drawn_from(line, db, id, month) }

  pilots.map(pilot => line_of(db, id, month, pilot))
}

// Cover can come from anyone who is flying now, even if they joined after the award. The most
// senior comes first.
pub fn available(db: State, id: YearMonth, month: Month) -> List<Line> {
  claim every line in result {
    db.seniority.has(line.id) and is_drawn_from(line, db, id, month)
  }

  lines_of(db, id, month, db.seniority)
}

pub data Uncovered { trip: Trip, pilots_with_room: List<Text> }

pub data Roster { lines: List<Line>, uncovered: List<Uncovered> }

// This is none until the month is awarded.
export query get(_: Staff, db: State, id: YearMonth) -> Roster? {
  // A pilot's line has the trips that they're sent themselves, and the rest have their latest
  // figures.
  claim if succeeds and result is some(sent) {
    every line in sent.lines { is_permutation(line.trips, db.flown_by(id, line.id)) }
  }

  claim if succeeds and result is some(sent) and db.months.row(id) is some(saved) {
    every left in sent.uncovered { saved.stands_as(left.trip, db.history(id)) }
  }

  month = try db.months.get(id)
  :awarded(schedules) = month.stage else return none
  made = db.changes_of(id)
  in_award = schedules.map(schedule => schedule.pilot)
  lines = lines_of(db, id, month, db.pilots_of(id))
  on_list = available(db, id, month)

  Roster {
    lines: lines.filter(
      line => not line.trips.is_empty() or (in_award.has(line.id) and not line.has_left)
    ),
    uncovered: month.uncovered(made)
      .map(trip => Uncovered { trip, pilots_with_room: who_has_room(trip, on_list, month.limits) }),
  }
}

fn who_has_room(trip: Trip, lines: [Line], limits: Limits) -> List<Text> {
  var names = List<Text>()
  for line in lines {
    if line.has_room(trip, limits) { names.push(line.name) }
  }

  names
}

// A `Place` as a planner is shown it, with the pilot's name and not their id.
pub type NamedPlace = unposted | uncovered | with_pilot(Text) | canceled

fn NamedPlace.new(db: State, place: Place) -> NamedPlace {
  match place {
    :unposted => :unposted
    :uncovered => :uncovered
    :with_pilot(id) => :with_pilot(account.name_of(db, id))
    :canceled => :canceled
  }
}

pub data Figures { before: Trip, after: Trip }

// One change, as a planner is shown it. Only a retiming comes with its trip's figures.
pub data Entry {
  at: BaseTime,
  planner: Text,
  code: Text,
  from: NamedPlace,
  to: NamedPlace,
  retiming: Figures?,
}

// The oldest change comes first.
export query changes(_: Staff, db: State, id: YearMonth) -> List<Entry> {
  db.changes_of(id).map(change => Entry {
    at: change.at,
    planner: account.name_of(db, change.planner),
    code: change.trip.code,
    from: NamedPlace(db, change.from),
    to: NamedPlace(db, change.to),
    retiming: match change.kind() {
      :retiming(was) => Figures { before: was, after: change.trip }
      :addition | :move | :cancellation => none
    },
  })
}

// ## What the claims mean

// It says truly whether the pilot has left, and has their real trips and flying in the months on
// either side.
pub spec fn is_drawn_from(line: Line, db: State, id: YearMonth, month: Month) -> Bool {
  line.has_left == (not db.seniority.has(line.id))
    and db.is_all_nearby(line.nearby, id, line.id)
    and db.is_carryover(line.carryover, id, month.base, line.id)
}
