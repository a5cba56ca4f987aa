// What a pilot was awarded, and why.
import time { YearMonth }
import server/backend { User }
import ../share/carryover { Carryover }
import ../share/fitting { Booking, Decision }
import ./access
import ./seniority { Standing }
import ./state { State }

// `standing` is as it was when the month was awarded.
pub data MyAward { standing: Standing, decisions: List<Decision> }

// This is none until the month is awarded, and for someone who wasn't on the seniority list then.
export query mine(user: User, db: State, id: YearMonth) -> MyAward? {
  // A pilot who was in the award is sent the answers that were saved for them, and their real
  // place.
  claim if db.months.row(id) is some(month) and month.stage is :awarded(saved) {
    succeeds
      and if result is some(sent) {
        sent.decisions == db.decisions(id, user.id)
          and saved.get(sent.standing.place - 1)?.pilot == user.id
      } else {
        every schedule in saved { schedule.pilot != user.id }
      }
  }

  schedules = access.visible_month(db, user, id).schedules()
  index = try schedules.find_where(schedule => schedule.pilot == user.id)
  MyAward {
    standing: Standing { place: index + 1, pilot_count: schedules.size },
    decisions: access.own_decisions(db, user, id),
  }
}

export query my_nearby_trips(user: User, db: State, id: YearMonth) -> List<Booking> {
  db.trips_around(id, user.id)
}

export query my_carryover(user: User, db: State, id: YearMonth) -> Carryover {
  db.carryover(id, access.visible_month(db, user, id).base, user.id)
}
