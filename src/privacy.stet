// Proves that the exports that are called here give no bid away, so add each new one. Nothing calls
// this code, and `stet prove` proves it.
import calls { Edit, Seen }
import time { YearMonth }
import server/backend { Now, Staff, Tx, User }
import server/members { Members }
import ../share/fitting { granted }
import ../share/ordering { RankChange }
import ../share/month_terms { Terms }
import ../share/trip { Timing, Trip, TripDetails }
import ./account
import ./awarding { award, juniors_change_nothing }
import ./bids { Turnout }
import ./closing
import ./cover
import ./fill { Proposal }
import ./history { Place }
import ./months
import ./overview
import ./people
import ./roles { Role }
import ./roster
import ./schedules
import ./seniority
import ./state { Month, Schedule, State }
import ./trip_import
import ./trips

// The two differ only in the bids and in what became of the wishes.
spec fn differ_only_in_bids(a: State, b: State) -> Bool {
  // A new table won't compile until it's listed here.
  State { names, seniority: order, months: posted, histories, bids: _, outcomes: _ } = a
  identical(names, b.names)
    and order == b.seniority
    and identical(posted, b.months)
    and identical(histories, b.histories)
}

// They differ only in those of other people.
spec fn look_alike(a: State, b: State, viewer: Str) -> Bool {
  differ_only_in_bids(a, b) and every id: YearMonth {
    identical(a.bids.row((id, viewer)), b.bids.row((id, viewer)))
      and identical(a.outcomes.row((id, viewer)), b.outcomes.row((id, viewer)))
  }
}

// A planner may know who has bid.
spec fn have_same_turnout(a: State, b: State) -> Bool {
  every key: (YearMonth, Text) { (a.bids.row(key) is none) == (b.bids.row(key) is none) }
}

type Holds = ProofOnly<Bool>

type Reply<T, E> = sent(T) | refused(E)

// A refusal can give a secret away too, so it's compared like any other reply.
fn reply<T, E>(answer: fn() -> T fails E) -> Reply<T, E> {
  :sent(answer() catch refusal { return :refused(refusal) })
}

inline fn replies_alike<T, E>(a: State, b: State, ask: fn(State) -> T fails E) -> Holds {
  (first, second) = (reply(() => ask(a)), reply(() => ask(b)))
  proof_only(identical(first, second))
}

// Every query that reads the saved data, apart from the list of people.
pub type UsersQuery =
  | me
  | my_bid
  | month
  | all_months
  | my_schedule
  | my_trips
  | my_nearby_trips
  | my_carryover
  | seniority_list
  | my_standing

pub type PlannersQuery =
  | turnout
  | roster
  | changes
  | choices(code: Text)
  | proposal(left_out: List<Text>)

pub fn users_queries_hide_bids(
  a: State,
  b: State,
  user: User,
  query: UsersQuery,
  id: YearMonth,
) -> Holds fails nothing {
  proved require look_alike(a, b, user.id)
  proved require user.role < Role.planner.rank() or have_same_turnout(a, b)
  claim result

  match query {
    :me => replies_alike(a, b, db => account.me(user, db))
    :my_bid => replies_alike(a, b, db => bids.mine(user, db, id))
    :month => replies_alike(a, b, db => months.get(user, db, id))
    :all_months => replies_alike(a, b, db => overview.list(user, db))
    :my_schedule => replies_alike(a, b, db => schedules.mine(user, db, id))
    :my_trips => replies_alike(a, b, db => schedules.my_trips(user, db, id))
    :my_nearby_trips => replies_alike(a, b, db => schedules.my_nearby_trips(user, db, id))
    :my_carryover => replies_alike(a, b, db => schedules.my_carryover(user, db, id))
    :seniority_list => replies_alike(a, b, db => seniority.list(user, db))
    :my_standing => replies_alike(a, b, db => seniority.my_standing(user, db))
  }
}

pub fn planners_queries_hide_bids(
  a: State,
  b: State,
  staff: Staff,
  now: Now,
  accounts: Members,
  query: PlannersQuery,
  id: YearMonth,
) -> Holds fails nothing {
  proved require look_alike(a, b, staff.id) and have_same_turnout(a, b)
  claim result

  match query {
    :turnout => replies_alike(a, b, db => bids.turnout(staff, db, id))
    :roster => replies_alike(a, b, db => roster.get(staff, db, id))
    :changes => replies_alike(a, b, db => roster.changes(staff, db, id))
    :choices(code) => replies_alike(a, b, db => cover.choices(staff, now, db, id, code))
    // `fill.propose` claims that it sends just what this returns.
    :proposal(left_out) =>
      replies_alike(a, b, db => fill.proposal_for(staff, now, db, accounts, id, left_out))
  }
}

// ## Changes

// What a change sends back, and all that it leaves saved.
data Run<T, E> { reply: Reply<T, E>, db: State, tx: Tx }

inline fn run<T, E>(
  take db: State,
  take tx: Tx,
  change: fn(edit State, edit Tx) -> T fails E,
) -> Run<T, E> {
  sent = change(edit db, edit tx) catch refusal { return Run { reply: :refused(refusal), db, tx } }
  Run { reply: :sent(sent), db, tx }
}

// A planner's call, and two versions of the data that it might be made on.
pub type PlannersCall { a: State, b: State, tx: Tx, staff: Staff, now: Now, id: YearMonth }
  claim differ_only_in_bids(@a, @b)

// Both runs send the same reply, leave the bids alone, and save the same accounts and other data.
inline fn PlannersCall.goes_alike<T, E>(
  self,
  change: fn(edit State, edit Tx) -> T fails E,
) -> Holds {
  first = run(copy @a, copy @tx, (db, tx) => change(edit db, edit tx))
  second = run(copy @b, copy @tx, (db, tx) => change(edit db, edit tx))
  proof_only(
    identical(first.reply, second.reply)
      and identical(first.tx.members, second.tx.members)
      and differ_only_in_bids(first.db, second.db)
      and identical(first.db.bids, @a.bids)
      and identical(first.db.outcomes, @a.outcomes)
  )
}

pub fn PlannersCall.create_month(self, airport: Text, zone_name: Text, terms: Terms) -> Holds
    fails nothing {
  claim result

  @goes_alike((db, _) => months.create(@staff, @now, edit db, @id, airport, zone_name, terms))
}

pub fn PlannersCall.set_terms(self, terms: Edit<Terms>) -> Holds fails nothing {
  claim result

  @goes_alike((db, tx) => months.set_terms(@staff, @now, edit db, edit tx, @id, terms))
}

pub fn PlannersCall.open_month(self, seen: Seen<Terms>) -> Holds fails nothing {
  claim result

  @goes_alike((db, tx) => months.open(@staff, @now, edit db, edit tx, @id, seen))
}

pub fn PlannersCall.delete_month(self, seen: Seen<Int>) -> Holds fails nothing {
  claim result

  @goes_alike((db, _) => months.delete(@staff, @now, edit db, @id, seen))
}

pub fn PlannersCall.add_trip(self, details: TripDetails) -> Holds fails nothing {
  claim result

  @goes_alike((db, _) => trips.add(@staff, @now, edit db, @id, details))
}

pub fn PlannersCall.update_trip(self, code: Text, details: Edit<TripDetails>) -> Holds
    fails nothing {
  claim result

  @goes_alike((db, _) => trips.update(@staff, @now, edit db, @id, code, details))
}

pub fn PlannersCall.remove_trip(self, seen: Seen<Trip>) -> Holds fails nothing {
  claim result

  @goes_alike((db, _) => trips.remove(@staff, @now, edit db, @id, seen))
}

pub fn PlannersCall.withdraw_trip(self, code: Text) -> Holds fails nothing {
  claim result

  @goes_alike((db, _) => trips.withdraw(@staff, @now, edit db, @id, code))
}

pub fn PlannersCall.import_trips(self, sheet: Text) -> Holds fails nothing {
  claim result

  @goes_alike((db, _) => trip_import.add_all(@staff, @now, edit db, @id, sheet))
}

pub fn PlannersCall.move_trip(self, code: Text, seen: Seen<Place>, to: Place) -> Holds
    fails nothing {
  claim result

  @goes_alike((db, tx) => cover.move(@staff, edit db, edit tx, @id, code, seen, to))
}

pub fn PlannersCall.retime_trip(self, code: Text, seen: Seen<Place>, timing: Edit<Timing>) -> Holds
    fails nothing {
  claim result

  @goes_alike((db, tx) => cover.retime(@staff, edit db, edit tx, @id, code, seen, timing))
}

pub fn PlannersCall.add_trip_after_award(self, details: TripDetails) -> Holds fails nothing {
  claim result

  @goes_alike((db, tx) => cover.add_trip(@staff, edit db, edit tx, @id, details))
}

pub fn PlannersCall.accept_fill(self, left_out: List<Text>, seen: Seen<Proposal>) -> Holds
    fails nothing {
  claim result

  @goes_alike((db, tx) => fill.accept(@staff, edit db, edit tx, @id, left_out, seen))
}

pub fn PlannersCall.move_pilot(self, pilot: Text, before: Text?) -> Holds fails nothing {
  claim result

  @goes_alike((db, _) => seniority.move(@staff, edit db, pilot, before))
}

pub fn PlannersCall.withdraw_invitation(self, person: Text) -> Holds fails nothing {
  claim result

  @goes_alike((db, tx) => people.withdraw(@staff, edit db, edit tx, person))
}

pub fn PlannersCall.set_role(self, person: Text, role: Role) -> Holds fails nothing {
  claim result

  @goes_alike((db, tx) => people.set_role(@staff, edit db, edit tx, person, role))
}

pub fn PlannersCall.set_disabled(self, person: Text, is_disabled: Bool) -> Holds fails nothing {
  claim result

  @goes_alike((db, tx) => people.set_disabled(@staff, edit db, edit tx, person, is_disabled))
}

// What a pilot is told of a change to their bid, and what it's changed to, don't depend on anyone
// else's.
pub fn bidding_hides_bids(
  a: State,
  b: State,
  user: User,
  tx: Tx,
  id: YearMonth,
  code: Text,
  step: RankChange,
) -> Holds fails nothing {
  proved require look_alike(a, b, user.id) and tx.user_id == user.id
  claim result

  first =
    run(copy a, copy tx, (db, own_tx) => bids.change(user, edit db, edit own_tx, id, code, step))
  second =
    run(copy b, copy tx, (db, own_tx) => bids.change(user, edit db, edit own_tx, id, code, step))

  // Nor does it save anything where others could see it.
  proof_only(
    identical(first.reply, second.reply)
      and look_alike(first.db, second.db, user.id)
      and differ_only_in_bids(first.db, a)
      and identical(first.db.outcomes, a.outcomes)
      and identical(first.tx, tx)
  )
}

// ## Closing
// Closing is meant to turn bids into schedules, so it has narrower promises.

// Whether a planner may close early depends on who has bid, and not on what they've bid.
pub fn PlannersCall.close_now(self, seen: Seen<Turnout>) -> Holds fails nothing {
  proved require have_same_turnout(@a, @b)
  claim result

  first =
    run(copy @a, copy @tx, (db, tx) => closing.close_now(@staff, @now, edit db, edit tx, @id, seen))
  second =
    run(copy @b, copy @tx, (db, tx) => closing.close_now(@staff, @now, edit db, edit tx, @id, seen))
  proof_only(identical(first.reply, second.reply))
}

// A schedule isn't private, so it may only say which trips its pilot got. Whatever the two bids
// were, if they win the same trips, the same schedule is saved. `State.rules` proves
// `keeps_promises` of every award.
pub proof fn schedules_hide_rankings(
  a: State,
  b: State,
  after_a: State,
  after_b: State,
  id: YearMonth,
  month_a: Month,
  month_b: Month,
  first: Schedule,
  second: Schedule,
) {
  require after_a.keeps_promises(a, id, month_a) and after_b.keeps_promises(b, id, month_b)
  require month_a.stage is :awarded(in_a) and in_a.has(first)
  require month_b.stage is :awarded(in_b) and in_b.has(second)
  require first.pilot == second.pilot
    and is_permutation(
      granted(after_a.decisions(id, first.pilot)),
      granted(after_b.decisions(id, second.pilot)),
    )

  claim first == second

  permutation_sorted(first.trips, second.trips, (x, y) => x.report.at < y.report.at)
}

// If the top `count` pilots' saved bids are the same, so are the trips and reasons that are saved
// for them, whatever the others bid. `State.rules` proves `has_award_of` of every award.
pub proof fn juniors_bids_change_nothing(
  a: State,
  b: State,
  after_a: State,
  after_b: State,
  id: YearMonth,
  month_a: Month,
  month_b: Month,
  count: Size,
) {
  require differ_only_in_bids(a, b) and count <= a.seniority.size
  require every pilot in a.seniority[..count] { a.ranking(id, pilot) == b.ranking(id, pilot) }
  require month_a.trips == month_b.trips
    and month_a.limits == month_b.limits
    and month_a.base == month_b.base
  require after_a.has_award_of(a, id, month_a) and after_b.has_award_of(b, id, month_b)

  // These only leave out an award that's too large to fit in memory.
  require every pilot in a.seniority {
    a.trips_around(id, pilot) returns _
      and b.trips_around(id, pilot) returns _
      and a.carryover(id, month_a.base, pilot) returns _
      and b.carryover(id, month_b.base, pilot) returns _
  }

  require award(a.bidders(id, month_a), month_a.limits) returns _
  require award(b.bidders(id, month_b), month_b.limits) returns _

  claim every i in 0..count {
    month_a.schedules()[i] == month_b.schedules()[i]
      and after_a.decisions(id, a.seniority[i]) == after_b.decisions(id, a.seniority[i])
  }

  (first, second) = (a.bidders(id, month_a), b.bidders(id, month_b))
  prove every i in 0..count { first[i] == second[i] }
  juniors_change_nothing(first, second, count, month_a.limits)
}
