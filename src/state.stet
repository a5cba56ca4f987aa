// What the server saves, and the rules that it follows. Rows are held in memory, and each change is
// synced to a log on disk before the reply is sent.
part award_promises
part award_proof
part cover_promises
part definitions
part limit_promises
part validity

import time { YearMonth }
import server/members
import server/private_rows { Private }
import server/saved_state
import server/store
import ../share/base_time { BaseTime }
import ../share/carryover { Carryover, Load }
import ../share/fitting {
  Booking, Decision, Turn, are_apart, granted, is_rested, is_within_maximums,
}
import ../share/limits { Limits, RestHours }
import ../share/ordering { has_no_repeats }
import ../share/month_terms { Terms }
import ../share/trip { Trip, in_flying_order, share_no_code, without_withdrawn, with_codes }
import ./awarding { Bidder, award, is_answered }
import ./base { Base }
import ./bid_rules { comes_with_award, has_proper_bids, is_award_of_bids, is_proper_bid }
import ./history {
  Change, History, Place, added_trips, last_about, latest_change, latest_positions,
  no_trip_goes_to_two, other_than, replay, replayed,
}
import ./history_rules { are_legal_changes, only_grows }
import ./month_rules {
  gives_each_trip_once, has_legal_schedules, has_proper_trips, is_award_at_deadline,
  keeps_posted_trips,
}
import ./neighbors { distant_trips_never_clash }
import ./roles { Role }

// A form shows the message that follows each `where`.
pub type UserName = Text
  where not it.is_blank() and it.char_count() <= 100, "Enter a name of up to 100 characters."

// Planners see this, so its trips are in the order that they're flown, and not as they were ranked.
pub data Schedule { pilot: Text, trips: List<Trip> }

pub Schedule is store.Row {
  version = 2

  fn upgrade(take old: RankedSchedule) -> Schedule {
    Schedule { pilot: old.pilot, trips: in_flying_order(old.trips) }
  }
}

// The first version had the pilot's favorite first.
data RankedSchedule { pilot: Text, trips: List<Trip> }
pub RankedSchedule is store.Row

// An award has a schedule for each pilot, in the order of their seniority at the time.
pub type Stage = draft | open | awarded(List<Schedule>)

pub data Month {
  base: Base,
  limits: Limits,
  deadline: BaseTime,
  trips: List<Trip> = [],
  stage: Stage = :draft,
}

pub fn Month.terms(self) -> Terms { Terms(@deadline, @limits) }

pub fn Month.takes_bids(self, now: Moment) -> Bool { @stage is :open and now < @deadline.at }

pub fn Month.schedules(self) -> List<Schedule> {
  if @stage is :awarded(schedules) { schedules } else { [] }
}

pub fn Month.awarded_to(self, pilot: Str) -> List<Trip> {
  claim every trip: Trip { result.has(trip) == @awards(trip, pilot) }
  claim result == @won_by(pilot)

  :awarded(schedules) = @stage else return []
  schedules.filter(schedule => schedule.pilot == pilot).flat_map(schedule => schedule.trips)
}

// Where one of this month's trips is, after these changes.
pub fn Month.place_of(self, trip: Trip, changes: [Change]) -> Place {
  claim if @stands_as(trip, changes) { @is_at(trip, result, changes) }

  if latest_change(changes, trip.code) is some(latest) { return latest.to }
  :awarded(schedules) = @stage else return :uncovered
  winner = schedules.first_where(schedule => schedule.trips.has(trip)) else return :uncovered
  :with_pilot(winner.pilot)
}

// The trips that have no pilot after these changes, and are neither withdrawn nor canceled.
pub fn Month.uncovered(self, changes: [Change]) -> List<Trip> {
  claim every trip in result { @stands_as(trip, changes) }

  awarded = Set.of(@schedules().flat_map(schedule => schedule.trips.map(trip => trip.code)))
  latest = latest_positions(changes)
  (without_withdrawn(@trips) + added_trips(changes)).filter_map(
    trip => match latest.get(trip.code) {
      some(i) => if changes[i].to is :uncovered { some(changes[i].trip) } else { none }
      none => if awarded.has(trip.code) { none } else { some(trip) }
    }
  )
}

pub spec fn Month.awards(self, trip: Trip, pilot: Str) -> Bool {
  @stage is :awarded(schedules)
    and any schedule in schedules { schedule.pilot == pilot and schedule.trips.has(trip) }
}

pub data MonthIndexes { closes: store.Due }

pub MonthIndexes is store.Indexes<YearMonth, Month> {
  fn add_keys(edit self, _id: YearMonth, month: Month) {
    if month.stage is :open { @closes.add(month.deadline.at) }
  }
}

// The codes of the trips that a pilot wants, with their favorite first.
pub data Bid { ranking: List<Text> }

// What became of each wish in a bid. It's as private as the bid is.
pub data Outcome { decisions: List<Decision> }

pub type State {
  // By user id. Show these to others, and not email addresses.
  pub names: store.Table<Text, UserName> = store.Table(),
  pub seniority: List<Text> = [],  // The pilots' user ids, with the most senior first.
  pub months: store.Table<YearMonth, Month, store.InMemory, MonthIndexes> = store.Table(),
  pub histories: store.Table<YearMonth, History> = store.Table(),

  // By month and pilot.
  pub bids: store.Table<(YearMonth, Text), Private<Bid>> = store.Table(),
  pub outcomes: store.Table<(YearMonth, Text), Private<Outcome>> = store.Table(),
}

pub State is store.Tables

pub fn State.changes_of(self, id: YearMonth) -> List<Change> {
  claim result == @history(id)

  @histories.get(id)?.changes else []
}

// A pilot's trips of this month as they now stand.
pub fn State.trips_of(self, id: YearMonth, pilot: Str) -> List<Trip> {
  claim result == @flown_by(id, pilot)

  awarded = @months.read(id, month => month.awarded_to(pilot)) else return []
  @histories.read(id, saved => replay(awarded, saved.changes, pilot)) else awarded
}

// Those who were in this month's award or have been given a trip in it, even if they've since left.
pub fn State.pilots_of(self, id: YearMonth) -> List<Text> {
  claim every pilot: Text { result.has(pilot) or @flown_by(id, pilot).is_empty() }

  in_award = @months.read(id, month => month.schedules().map(schedule => schedule.pilot)) else []
  takers = @changes_of(id).filter_map(change => change.to.pilot())
  prove every pilot: Text {
    every _ in @flown_by(id, pilot) { in_award.has(pilot) or takers.has(pilot) }
  }

  Set.of(in_award + takers).keys()
}

fn State.bookings_of(self, id: YearMonth, pilot: Str) -> List<Booking> {
  claim every booking: Booking { result.has(booking) == @has_booking(id, booking, pilot) }

  min_rest_hours = @months.read(id, month => month.limits.min_rest_hours) else return []
  @trips_of(id, pilot).map(trip => Booking { trip, min_rest_hours })
}

// A pilot's trips in the months before and after this one. neighbors.stet proves that no other
// month can clash with it.
pub fn State.trips_around(self, id: YearMonth, pilot: Str) -> List<Booking> {
  claim @is_all_nearby(result, id, pilot)

  beside = [-1, 1].filter_map(step => id.plus_months(step))
  beside.flat_map(other => @bookings_of(other, pilot))
}

// What a pilot's trips of the months on either side mean for their flying in this one.
pub fn State.carryover(self, id: YearMonth, home: Base, pilot: Str) -> Carryover {
  claim @is_carryover(result, id, home, pilot)

  Carryover {
    midnight: home.end_of(id),
    carried_in: @flying_from_before(id, pilot) else 0,
    next_month: @load_of_next(id, pilot),
  }
}

fn State.flying_from_before(self, id: YearMonth, pilot: Str) -> Int? {
  claim (result else 0) == @carried_into(id, pilot)

  previous = try id.plus_months(-1)
  @months.read(previous, month => {
    midnight = month.base.end_of(previous)
    @trips_of(previous, pilot).sum(trip => trip.flying_after(midnight))
  })
}

// The pilot who carries the most flying into this month, and how much.
pub fn State.most_carried_in(self, id: YearMonth) -> (Text, Int)? {
  claim every pilot: Text { @carried_into(id, pilot) <= (result?.1 else 0) }

  pilots = @pilots_of(try id.plus_months(-1))
  pilots.map(pilot => (pilot, @flying_from_before(id, pilot) else 0)).max_by(it => it.1)
}

// This is none until the next month has opened.
fn State.load_of_next(self, id: YearMonth, pilot: Str) -> Load? {
  next = try id.plus_months(1)
  try @months.read(next, month => {
    if month.stage is :draft { return none }
    midnight = month.base.end_of(next)
    minutes = @trips_of(next, pilot).sum(trip => trip.flying_before(midnight))
    some(Load { minutes, max_hours: month.limits.max_flying_hours })
  })
}

pub const database = saved_state.Database<State>.new()

// Users sign in with an email address that they've shown is theirs. Their session is in a cookie.
pub const store_options: saved_state.Options = saved_state.Options {
  members: members.Options {
    token_transport: :cookie,
    names: :confirmed_emails,
    // This lets one admin remove another who has left.
    top_role: Role.admin.rank(),
  },
}

pub State is saved_state.Stored {
  keeps_members = true
  keeps_jobs = true
  staff_role = Role.planner.rank()  // The lowest rank for an export that takes `Staff`.

  // This runs after every change, whichever mutation or job made it. If a rule is broken, nothing
  // is saved. Each `proved require` has `stet prove` show that no change can break that rule.
  fn rules(before: State, after: State, edit tx: saved_state.Tx) {
    State { names, seniority, months, histories, bids, outcomes } = after
    is_planner = tx.role >= Role.planner.rank()

    only_own_name = names.all_changes(before.names, (member_id, _, _) => member_id == tx.user_id)
    kept_names =
      tx.keeps_rule("only a planner can set someone else's name", only_own_name or is_planner)
    proved require kept_names

    kept_seniority = tx.keeps_rule(
      "only a planner can change the seniority list",
      is_planner or seniority == before.seniority,
    )
    proved require kept_seniority

    only_awards = months.all_changes(
      before.months,
      (_, earlier, later) => is_award_at_deadline(earlier, later, tx.now),
    )
    kept_planning =
      tx.keeps_rule("only a planner or its deadline can change a month", is_planner or only_awards)
    proved require kept_planning

    kept_trips = tx.keeps_rule(
      "a trip that's open to bids can only be withdrawn",
      months.all_changes(before.months, (_, earlier, later) => keeps_posted_trips(earlier, later)),
    )
    proved require kept_trips

    awards_are_final = months.all_old_rows(before.months, month => month.stage is not :awarded(_))
      and outcomes.all_old_rows(before.outcomes, _ => false)
    kept_awards = tx.keeps_rule("an award never changes", awards_are_final)
    proved require kept_awards

    is_safe_to_fly = months.all_changes(before.months, (id, _, later) => if later is some(month) {
      gives_each_trip_once(month) and has_legal_schedules(id, month, after)
    } else {
      true
    })

    tx.guard_rule("no trip goes to two pilots, and every schedule is legal", is_safe_to_fly)

    follows_bids = months.all_changes(before.months, (id, _, later) => if later is some(month) {
      is_award_of_bids(before, after, id, month)
    } else {
      true
    })
      and outcomes.all_changes(
        before.outcomes,
        (key, _, _) => comes_with_award(before, after, key.0, key.1),
      )
    kept_award =
      tx.keeps_rule("schedules and reasons come from the bids, in order of seniority", follows_bids)
    proved require kept_award

    kept_cover = tx.keeps_rule(
      "only a planner can change a month after its award",
      is_planner or histories.all_changes(before.histories, (_, _, _) => false),
    )
    proved require kept_cover

    kept_history = tx.keeps_rule(
      "past history never changes",
      histories.all_changes(before.histories, (_, earlier, later) => only_grows(earlier, later)),
    )
    proved require kept_history

    are_safe_changes = histories.all_changes(before.histories, (id, earlier, later) => {
      are_legal_changes(after, id, later?.changes else [], earlier?.changes.size else 0)
    })

    tx.guard_rule("a change takes a trip from where it is, to where it fits", are_safe_changes)

    only_own_bid = bids.all_changes(
      before.bids,
      (key, _, bid) => key.1 == tx.user_id and (bid is none or bid?.owner == tx.user_id),
    )
    kept_own_bid = tx.keeps_rule("nobody else changes a pilot's bid", only_own_bid)
    proved require kept_own_bid

    is_in_time = bids.all_changes(
      before.bids,
      (key, _, _) => before.months.get(key.0) is some(month)
        and month.stage is :open
        and tx.now < month.deadline.at,
    )
    kept_deadline = tx.keeps_rule("a bid only changes while bidding is open", is_in_time)
    proved require kept_deadline

    // package.stet lets only the tests, which break rules on purpose, skip a proof.
    if not tx.skips_proof {
      proved require if before.is_valid() { after.is_valid() }
      proved require if before.is_valid() {
        every id: YearMonth {
          if after.months.row(id) is some(month)
              and month.stage is :awarded(_)
              and before.months.row(id) != month {
            after.keeps_promises(before, id, month)
          }
        }
      }

      proved require every id: YearMonth { after.has_fair_maximum(before, id) }

      proved require if before.is_valid() {
        every id: YearMonth {
          if after.history(id) != before.history(id) {
            before.may_become(after, id, tx.user_id, tx.now)
          }
        }
      }
    }
  }

  // These run after every change too, and a new release tests them on the rows that it starts with.
  fn invariants(before: State, after: State, edit checks: saved_state.Checks) {
    checks.guard_rule("nobody is on the seniority list twice", has_no_repeats(after.seniority))
    checks.guard_rule(
      "a month's trips belong in it, and have different numbers",
      after.months.all_changes(before.months, (id, _, later) => if later is some(month) {
        has_proper_trips(id, month)
      } else {
        true
      }),
    )
    proved require if before.is_valid() and checks.have_passed() {
      every id: YearMonth {
        if after.months.row(id) is some(month) { month.is_valid(id) }
      }
    }

    checks.guard_rule(
      "a history's trips belong in its month",
      after.histories.all_changes(before.histories, (id, _, later) => if later is some(saved) {
        saved.changes.all(change => change.trip.belongs_in(id))
      } else {
        true
      }),
    )
    proved require if before.is_valid() and checks.have_passed() { after.has_valid_histories() }

    checks.guard_rule(
      "a bid ranks posted trips, each just once",
      after.bids.all_changes(before.bids, (key, _, later) => if later is some(stored) {
        is_proper_bid(after, key.0, key.1, stored)
      } else {
        true
      }),
    )

    // A start tests every bid above too, but the proof can only follow this walk.
    checks.guard_rule(
      "the bids that a release starts with are proper",
      before.bids.size() > 0 or has_proper_bids(after),
    )
    proved require if before.is_valid() and checks.have_passed() { after.has_valid_bids() }

    // Whatever is added to `is_valid` needs a guard above.
    proved require if before.is_valid() and checks.have_passed() { after.is_valid() }
  }
}
