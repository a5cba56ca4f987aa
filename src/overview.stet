// The list of months, with the one figure about each that matters most to the reader.
import time { YearMonth }
import server/backend { User }
import ../share/base_time { BaseTime }
import ../share/limits { Limits }
import ../share/trip { without_withdrawn }
import ./access
import ./base { Base }
import ./history { Change }
import ./months { Status, status_of }
import ./state { Month, State }

pub type Progress =
  | not_open
  | pilots_yet_to_bid(Int)
  | trips_uncovered(Int)
  | my_wishes(Int)
  | my_trips(Int)

pub data Summary {
  key id: YearMonth,
  status: Status,
  base: Base,
  limits: Limits,
  deadline: BaseTime,
  trip_count: Int,
  progress: Progress,
}

export query list(user: User, db: State) -> List<Summary> {
  access.visible_months(db, user).map(((id, month)) => Summary {
    id,
    status: status_of(month.stage),
    base: month.base,
    limits: month.limits,
    deadline: month.deadline,
    trip_count: trip_count(month, db.changes_of(id)),
    progress: if access.is_planner(user) {
      planners_progress(db, id, month)
    } else {
      pilots_progress(db, user, id, month)
    },
  })
}

fn trip_count(month: Month, changes: [Change]) -> Int {
  without_withdrawn(month.trips).size
    + changes.count(change => change.kind() is :addition)
    - changes.count(change => change.kind() is :cancellation)
}

fn planners_progress(db: State, id: YearMonth, month: Month) -> Progress {
  match month.stage {
    :draft => :not_open
    :open => :pilots_yet_to_bid(db.seniority.count(pilot => not db.bids.has((id, pilot))))
    :awarded(_) => :trips_uncovered(month.uncovered(db.changes_of(id)).size)
  }
}

fn pilots_progress(db: State, user: User, id: YearMonth, month: Month) -> Progress {
  if month.stage is :open { return :my_wishes(access.own_ranking(db, user, id).size) }
  :my_trips(db.trips_of(id, user.id).size)
}
