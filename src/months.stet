// How a planner sets up a month.
import calls
import time { YearMonth }
import tzdata
import zone
import server/backend { Now, Staff, User }
import ../share/base_time { BaseTime, month_title }
import ../share/limits { FlyingHours, Limits, RestHours }
import ../share/trip { Trip }
import ./access
import ./base { Base }
import ./state { Month, State }

// What the planner chooses for each month. The deadline is by the base's clocks.
pub data Terms {
  deadline: zone.LocalTime,
  min_rest_hours: RestHours,
  max_flying_hours: FlyingHours,
}

fn Terms.limits(self) -> Limits {
  Limits { min_rest_hours: @min_rest_hours, max_flying_hours: @max_flying_hours }
}

pub data Summary { key id: YearMonth, base: Base, limits: Limits, deadline: BaseTime }

// The latest month comes first.
export query list(_: User, db: State) -> List<Summary> {
  db.months.all().reversed().map(row => {
    Month { base: home, limits, deadline, .. } = row.value()
    Summary { id: row.key(), base: home, limits, deadline }
  })
}

// A month as it's posted.
pub data Posting {
  id: YearMonth,
  base: Base,
  limits: Limits,
  deadline: BaseTime,
  trips: List<Trip>,
}

export query get(staff: Staff, db: State, id: YearMonth) -> Posting {
  Month { base: home, limits, deadline, trips } = access.month_to_plan(db, staff, id)
  Posting { id, base: home, limits, deadline, trips }
}

export query zone_names(_: Staff) -> List<Text> { tzdata.names() }

export mutation create(
  _: Staff,
  now: Now,
  edit db: State,
  id: YearMonth,
  airport: Text,
  zone_name: Text,
  terms: Terms,
) -> YearMonth {
  if db.months.has(id) {
    fail calls.invalid("{month_title(id)} is already set up.", field: "id")
  }

  home = base.read(airport, zone_name)
  deadline = read_deadline(id, home, terms.deadline, now)
  db.months.insert(id, Month { base: home, limits: terms.limits(), deadline })
  id
}

fn read_deadline(id: YearMonth, home: Base, typed: zone.LocalTime, now: Moment) -> BaseTime {
  deadline = home.time_at(typed)
  if deadline.at <= now {
    fail calls.invalid("That time has already passed.", field: "deadline")
  }

  if deadline.date() >= id.first_day() {
    fail calls.invalid("Bidding has to close before {month_title(id)} begins.", field: "deadline")
  }

  deadline
}
