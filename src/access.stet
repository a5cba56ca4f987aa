// Who may see and change what. Queries and mutations get their rows from these functions.
import calls
import time { YearMonth }
import server/backend { Staff }
import ./state { Month, State }

pub fn month_to_plan(db: State, _: Staff, id: YearMonth) -> Month {
  db.months.get(id) else fail calls.not_found("There's no such month.")
}
