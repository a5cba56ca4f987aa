// What a planner sees of an award. It comes from the schedules alone, and not from the bids.
import fields
import time { YearMonth }
import server/backend { Staff }
import ../share/carryover { Carryover }
import ../share/fitting { Booking, Turn }
import ../share/limits { Limits }
import ../share/trip { Trip, to_be_flown }
import ./account
import ./state { Month, State }

// A pilot who `has_left` the seniority list since the award may not fly their trips after all.
pub data Line {
  key id: Text,
  name: Text,
  has_left: Bool,
  trips: List<Trip>,
  nearby: List<Booking>,
  carryover: Carryover,
}

fn Line.new(db: State, id: YearMonth, month: Month, pilot: Str) -> Line {
  Line {
    id: pilot,
    name: account.name_of(db, pilot),
    has_left: not db.seniority.has(pilot),
    trips: month.trips_of(pilot),
    nearby: db.trips_around(id, pilot),
    carryover: db.carryover(id, month.base, pilot),
  }
}

pub data Uncovered { trip: Trip, pilots_with_room: List<Text> }
pub Uncovered is fields.Fields

pub data Roster { lines: List<Line>, uncovered: List<Uncovered> }

// This is none until the month is awarded.
export query get(_: Staff, db: State, id: YearMonth) -> Roster? {
  month = try db.months.get(id)
  :awarded(schedules) = month.stage else return none
  lines = schedules.map(schedule => Line(db, id, month, schedule.pilot))

  // Cover can come from anyone who is flying now, even if they joined after the award.
  available = db.seniority.map(pilot => Line(db, id, month, pilot))

  covered = Set.of(lines.flat_map(line => line.trips.map(trip => trip.code)))
  left = to_be_flown(month.trips).filter(trip => not covered.has(trip.code))
  Roster {
    lines: lines.filter(line => not (line.has_left and line.trips.is_empty())),
    uncovered: left.map(trip => Uncovered {
      trip,
      pilots_with_room: who_has_room(trip, available, month.limits),
    }),
  }
}

fn who_has_room(trip: Trip, lines: [Line], limits: Limits) -> List<Text> {
  var names = List<Text>()
  for line in lines {
    turn = Turn { limits, nearby: line.nearby, carryover: line.carryover }
    if turn.judge(trip, line.trips) is :granted { names.push(line.name) }
  }

  names
}
