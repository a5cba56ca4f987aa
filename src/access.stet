// Who may see and change what. Queries and mutations get their rows from these functions.
import calls
import time { YearMonth }
import server/backend { Staff, User }
import server/private_rows { Private }
import ../share/base_time { month_title }
import ../share/fitting { Decision }
import ./roles { Role }
import ./state { Month, State }

const no_such_month = "There's no such month."

pub fn is_planner(user: User) -> Bool { user.role >= Role.planner.rank() }

fn may_see(user: User, month: Month) -> Bool { month.stage is not :draft or is_planner(user) }

// The latest comes first.
pub fn visible_months(db: State, user: User) -> List<(YearMonth, Month)> {
  db.months.all().reversed().to_list().filter(((_, month)) => may_see(user, month))
}

pub fn visible_month(db: State, user: User, id: YearMonth) -> Month {
  if db.months.get(id) is some(month) and may_see(user, month) { return month }
  fail calls.not_found(no_such_month)
}

// A planner may change a month until its bidding closes.
pub fn month_to_plan(db: State, _: Staff, id: YearMonth, now: Moment) -> Month {
  month = db.months.get(id) else fail calls.not_found(no_such_month)
  if month.stage is not :draft and not month.takes_bids(now) { fail closed(id) }
  month
}

pub fn draft_month(db: State, staff: Staff, id: YearMonth, now: Moment) -> Month {
  month = month_to_plan(db, staff, id, now)
  if month.stage is not :draft {
    fail calls.invalid("Bidding for {month_title(id)} has already opened.")
  }

  month
}

// Once a month has been awarded, a planner may change who flies its trips.
pub fn month_to_cover(db: State, _: Staff, id: YearMonth) -> Month {
  month = db.months.get(id) else fail calls.not_found(no_such_month)
  if month.stage is not :awarded(_) {
    fail calls.invalid("{month_title(id)} hasn't been awarded yet.")
  }

  month
}

pub fn month_to_bid_on(db: State, user: User, id: YearMonth, now: Moment) -> Month {
  month = visible_month(db, user, id)
  if not db.seniority.has(user.id) {
    fail calls.forbidden("Only pilots on the seniority list can bid.")
  }

  if not month.takes_bids(now) { fail closed(id) }
  month
}

fn closed(id: YearMonth) -> calls.CallError {
  calls.invalid("Bidding for {month_title(id)} has closed.")
}

pub fn own_ranking(db: State, user: User, id: YearMonth) -> List<Text> {
  claim result == db.ranking(id, user.id)

  stored = db.bids.get((id, user.id)) else return []
  own(user, stored)?.ranking else panic("a bid is kept under its owner's id")
}

pub fn own_decisions(db: State, user: User, id: YearMonth) -> List<Decision> {
  claim result == db.decisions(id, user.id)

  stored = db.outcomes.get((id, user.id)) else return []
  own(user, stored)?.decisions else panic("an outcome is kept under its owner's id")
}

// Returns none if the row is someone else's.
pub fn own<T>(user: User, stored: Private<T>) -> read T? {
  from stored

  claim if result is not none { stored.owner == user.id }

  stored.read(private_rows.read_as(user.id))
}
