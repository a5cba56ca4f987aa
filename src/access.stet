// Who may see and change what. Queries and mutations get their rows from these functions.
import calls
import time { YearMonth }
import server/backend { Staff, User }
import ../share/base_time { month_title }
import ./roles { Role }
import ./state { Month, State }

const no_such_month = "There's no such month."

fn may_see(user: User, month: Month) -> Bool {
  month.stage is not :draft or user.role >= Role.planner.rank()
}

// The latest comes first.
pub fn visible_months(db: State, user: User) -> List<(YearMonth, Month)> {
  db.months.all().reversed().to_list().filter(((_, month)) => may_see(user, month))
}

pub fn visible_month(db: State, user: User, id: YearMonth) -> Month {
  if db.months.get(id) is some(month) and may_see(user, month) { return month }
  fail calls.not_found(no_such_month)
}

// A planner may change a month until its bidding closes.
pub fn month_to_plan(db: State, _: Staff, id: YearMonth, now: Moment) -> Month {
  month = db.months.get(id) else fail calls.not_found(no_such_month)
  if month.stage is not :draft and not month.takes_bids(now) { fail closed(id) }
  month
}

pub fn draft_month(db: State, staff: Staff, id: YearMonth, now: Moment) -> Month {
  month = month_to_plan(db, staff, id, now)
  if month.stage is not :draft {
    fail calls.invalid("Bidding for {month_title(id)} has already opened.")
  }

  month
}

fn closed(id: YearMonth) -> calls.CallError {
  calls.invalid("Bidding for {month_title(id)} has closed.")
}
