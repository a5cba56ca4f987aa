// A month as people see it, and how a planner sets one up and opens it.
import calls { Edit, Seen }
import time { YearMonth }
import tzdata
import zone
import server/backend { Now, Staff, Tx, User }
import ../share/base_time { BaseTime, month_title }
import ../share/limits { Limits }
import ../share/month_terms { Terms }
import ../share/trip { Trip, hours_label }
import ./access
import ./account
import ./announcements { announce }
import ./base { Base }
import ./state { Month, Stage, State }

pub type Status = draft | open | awarded

pub table status_of(stage: Stage) -> Status {
  :draft      => :draft
  :open       => :open
  :awarded(_) => :awarded
}

// A month as it's posted, with nothing that depends on anyone's bid.
pub data Posting {
  id: YearMonth,
  status: Status,
  base: Base,
  limits: Limits,
  deadline: BaseTime,
  trips: List<Trip>,
}

export query get(user: User, db: State, id: YearMonth) -> Posting {
  Month { base: home, limits, deadline, trips, stage } = access.visible_month(db, user, id)
  Posting { id, status: status_of(stage), base: home, limits, deadline, trips }
}

export query zone_names(_: Staff) -> List<Text> { tzdata.names() }

export mutation create(
  _: Staff,
  now: Now,
  edit db: State,
  id: YearMonth,
  airport: Text,
  zone_name: Text,
  terms: Terms,
) -> YearMonth {
  if db.months.has(id) {
    fail calls.invalid("{month_title(id)} is already set up.", field: "id")
  }

  home = base.read(airport, zone_name)
  deadline = read_deadline(id, home, terms.deadline, now)
  db.months.insert(id, Month { base: home, limits: terms.limits(), deadline })
  id
}

export mutation set_terms(
  staff: Staff,
  now: Now,
  edit db: State,
  edit tx: Tx,
  id: YearMonth,
  change: Edit<Terms>,
) -> Terms {
  var month = access.month_to_plan(db, staff, id, now)
  terms = change.over(month.terms())
  is_news = month.stage is :open and terms != month.terms()
  month.deadline = read_deadline(id, month.base, terms.deadline, now)
  month.limits = terms.limits()
  check_maximum(db, id, month)
  db.months.put(id, month)
  if is_news { announce(edit tx, id, :terms_changed) }
  month.terms()
}

export mutation open(
  staff: Staff,
  now: Now,
  edit db: State,
  edit tx: Tx,
  id: YearMonth,
  seen: Seen<Terms>,
) {
  var month = access.draft_month(db, staff, id, now)
  seen.check_unchanged(month.terms())
  if month.trips.is_empty() { fail calls.invalid("Post a trip before you open bidding.") }
  if month.deadline.at <= now {
    fail calls.invalid("The deadline has passed. Set a new one first.")
  }

  month.stage = :open
  check_maximum(db, id, month)
  db.months.put(id, month)
  announce(edit tx, id, :opened)
}

export mutation delete(
  staff: Staff,
  now: Now,
  edit db: State,
  id: YearMonth,
  trip_count: Seen<Int>,
) {
  trip_count.check_unchanged(access.draft_month(db, staff, id, now).trips.size)
  db.months.remove(id)
}

// `month` is about to be saved. Its maximum is only tested as it opens or is lowered, since an
// earlier release may have let a pilot carry in more, and the deadline can still be moved then.
// It's inline so that the proofs of secrecy can see what it reads.
pub inline fn check_maximum(db: State, id: YearMonth, month: Month) {
  max_hours = month.limits.max_flying_hours
  was_in_force =
    db.months.read(id, saved => saved.stage is :open and saved.limits.max_flying_hours <= max_hours)
  if month.stage is :draft or was_in_force == true { return }
  if db.most_carried_in(id) is some((pilot, minutes)) and minutes > max_hours * 60 {
    fail calls.invalid(
      "{account.name_of(db, pilot)} already carries {hours_label(minutes)} of flying into "
        + "{month_title(id)}, over the maximum of {max_hours}:00."
    )
  }
}

fn read_deadline(id: YearMonth, home: Base, typed: zone.LocalTime, now: Moment) -> BaseTime {
  deadline = home.time_at(typed)
  if deadline.at <= now {
    fail calls.invalid("That time has already passed.", field: "deadline")
  }

  if deadline.date() >= id.first_day() {
    fail calls.invalid("Bidding has to close before {month_title(id)} begins.", field: "deadline")
  }

  deadline
}
