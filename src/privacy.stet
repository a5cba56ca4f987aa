// Proves that no query gives a bid away. Nothing calls this code, and `stet prove` proves it.
import time { YearMonth }
import server/backend { Staff, User }
import ./account
import ./bids
import ./months
import ./overview
import ./roles { Role }
import ./roster
import ./schedules
import ./seniority
import ./state { State }

// The two differ only in the bids and in what became of the wishes.
spec fn differ_only_in_bids(a: State, b: State) -> Bool {
  // A new table won't compile until it's listed here.
  State { names, seniority: order, months: posted, bids: _, outcomes: _ } = a
  identical(names, b.names) and order == b.seniority and identical(posted, b.months)
}

// They differ only in those of other people.
spec fn look_alike(a: State, b: State, viewer: Str) -> Bool {
  differ_only_in_bids(a, b) and every id: YearMonth {
    identical(a.bids.row((id, viewer)), b.bids.row((id, viewer)))
      and identical(a.outcomes.row((id, viewer)), b.outcomes.row((id, viewer)))
  }
}

// A planner may know who has bid.
spec fn have_same_turnout(a: State, b: State) -> Bool {
  every key: (YearMonth, Text) { (a.bids.row(key) is none) == (b.bids.row(key) is none) }
}

type Reply<T, E> = sent(T) | refused(E)

// A refusal can give a secret away too, so it's compared like any other reply.
fn reply<T, E>(answer: fn() -> T fails E) -> Reply<T, E> {
  :sent(answer() catch refusal { return :refused(refusal) })
}

inline fn replies_alike<T, E>(a: State, b: State, ask: fn(State) -> T fails E) -> ProofOnly<Bool> {
  (first, second) = (reply(() => ask(a)), reply(() => ask(b)))
  proof_only(identical(first, second))
}

// Every query that reads the saved data. Add a case for each new one.
pub type UsersQuery =
  | me
  | my_bid
  | month
  | all_months
  | my_schedule
  | my_nearby_trips
  | seniority_list
  | my_standing

pub type PlannersQuery = turnout | roster

pub fn users_queries_hide_bids(
  a: State,
  b: State,
  user: User,
  query: UsersQuery,
  id: YearMonth,
) -> ProofOnly<Bool> fails nothing {
  proved require look_alike(a, b, user.id)
  proved require user.role < Role.planner.rank() or have_same_turnout(a, b)
  claim result

  match query {
    :me => replies_alike(a, b, db => account.me(user, db))
    :my_bid => replies_alike(a, b, db => bids.mine(user, db, id))
    :month => replies_alike(a, b, db => months.get(user, db, id))
    :all_months => replies_alike(a, b, db => overview.list(user, db))
    :my_schedule => replies_alike(a, b, db => schedules.mine(user, db, id))
    :my_nearby_trips => replies_alike(a, b, db => schedules.my_nearby_trips(user, db, id))
    :seniority_list => replies_alike(a, b, db => seniority.list(user, db))
    :my_standing => replies_alike(a, b, db => seniority.my_standing(user, db))
  }
}

pub fn planners_queries_hide_bids(
  a: State,
  b: State,
  staff: Staff,
  query: PlannersQuery,
  id: YearMonth,
) -> ProofOnly<Bool> fails nothing {
  proved require look_alike(a, b, staff.id) and have_same_turnout(a, b)
  claim result

  match query {
    :turnout => replies_alike(a, b, db => bids.turnout(staff, db, id))
    :roster => replies_alike(a, b, db => roster.get(staff, db, id))
  }
}
