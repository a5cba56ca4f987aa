// What a pilot was awarded and why, and what they have now.
import time { YearMonth }
import server/backend { User }
import ../share/base_time { BaseTime }
import ../share/carryover { Carryover }
import ../share/fitting { Booking, Decision }
import ../share/trip { Trip, in_flying_order }
import ./access
import ./account
import ./history { Change }
import ./seniority { Standing }
import ./state { State }

// `standing` is as it was when the month was awarded.
pub data MyAward { standing: Standing, decisions: List<Decision> }

// This is none until the month is awarded, and for someone who wasn't on the seniority list then.
export query mine(user: User, db: State, id: YearMonth) -> MyAward? {
  // A pilot who was in the award is sent the answers that were saved for them, and their real
  // place.
  claim if db.months.row(id) is some(month) and month.stage is :awarded(saved) {
    succeeds
      and if result is some(sent) {
        sent.decisions == db.decisions(id, user.id)
          and saved.get(sent.standing.place - 1)?.pilot == user.id
      } else {
        every schedule in saved { schedule.pilot != user.id }
      }
  }

  schedules = access.visible_month(db, user, id).schedules()
  index = try schedules.find_where(schedule => schedule.pilot == user.id)
  MyAward {
    standing: Standing { place: index + 1, pilot_count: schedules.size },
    decisions: access.own_decisions(db, user, id),
  }
}

// A pilot isn't told where a trip came from or went.
pub type Event = assigned | taken_off | canceled | retimed(was: Trip)

pub data MyChange { at: BaseTime, planner: Text, trip: Trip, event: Event }

// `changes` has the oldest first.
pub data MyTrips { trips: List<Trip>, changes: List<MyChange> }

export query my_trips(user: User, db: State, id: YearMonth) -> MyTrips {
  claim succeeds and is_permutation(result.trips, db.flown_by(id, user.id))

  own = db.changes_of(id).filter(change => change.pilots().has(user.id))
  MyTrips {
    trips: in_flying_order(db.trips_of(id, user.id)),
    changes: own.map(change => MyChange {
      at: change.at,
      planner: account.name_of(db, change.planner),
      trip: change.trip,
      event: event_for(user.id, change),
    }),
  }
}

// `change` is one of this pilot's.
fn event_for(pilot: Str, change: Change) -> Event {
  match change.kind() {
    :addition => panic("an added trip has no pilot")
    :move => if change.to.pilot() == pilot { :assigned } else { :taken_off }
    :cancellation => :canceled
    :retiming(was) => :retimed(was)
  }
}

export query my_nearby_trips(user: User, db: State, id: YearMonth) -> List<Booking> {
  db.trips_around(id, user.id)
}

export query my_carryover(user: User, db: State, id: YearMonth) -> Carryover {
  db.carryover(id, access.visible_month(db, user, id).base, user.id)
}
