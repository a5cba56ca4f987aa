// Proposes pilots for a month's uncovered trips, and saves a proposal that a planner accepts.
import calls { Seen }
import error
import fields
import time { YearMonth }
import server/backend { Now, Request, Staff, Tx }
import server/members { Members }
import server/saved_state { Database }
import ../share/base_time { BaseTime }
import ../share/limits { Limits }
import ../share/line { Line }
import ../share/trip { Trip }
import ./access
import ./cover
import ./history { Change, Place }
import ./roster
import ./state { Month, State, database }
import ./steps { Step }

pub data Assignment { code: Text, report: BaseTime, pilot: Text }

// A pilot's flying in the calendar month, if the proposal is accepted.
pub data Total { key id: Text, name: Text, minutes: Int }
pub Total is fields.Fields

// `totals` has everyone on the seniority list, `uncovered` has the other trips' codes, and
// `skipped` has the names of the pilots who are only invited.
pub data Proposal {
  assignments: List<Assignment>,
  totals: List<Total>,
  uncovered: List<Text>,
  skipped: List<Text>,
}

// `left_out` has the ids of pilots who are to get nothing. A query that takes the saved data can't
// read the accounts, so this takes the request.
export query propose(
  staff: Staff,
  request: Request,
  now: Now,
  id: YearMonth,
  left_out: List<Text>,
) -> Proposal {
  // privacy.stet can't run a query that reads the store itself, so it proves that `proposal_for`
  // gives no bid away, and these claims carry that over. This calls it just once, on its own
  // arguments and on what the store has.
  claim proposal_for.calls.size <= 1
  claim before proposal_for(asker, at, given, known, month, barred) {
    identical(asker, staff)
      and at == now
      and month == id
      and barred == left_out
      and (any Database<State>.state(_) returned saved { identical(given, saved.value) })
      and any Database<State>.members(_) returned saved { identical(known, saved.value) }
  }

  // It sends that call's answer or its refusal, unless the store's read fails.
  claim if succeeds {
    any proposal_for returned made { result == made }
  }

  claim if fails calls.CallError(sent) {
    any proposal_for failed calls.CallError(refusal) { sent == refusal }
  }

  claim if fails error.Error(_) { Database.read failed _ }

  accounts = database.members()
  database.read(request, db => proposal_for(staff, now, db, accounts, id, left_out))
}

pub fn proposal_for(
  staff: Staff,
  now: Now,
  db: State,
  accounts: Members,
  id: YearMonth,
  left_out: [Text],
) -> Proposal {
  Proposal(db, accounts, id, access.month_to_cover(db, staff, id), left_out, now)
}

export mutation accept(
  staff: Staff,
  edit db: State,
  edit tx: Tx,
  id: YearMonth,
  left_out: List<Text>,
  seen: Seen<Proposal>,
) {
  // It saves just the assignments that the planner saw.
  claim if succeeds {
    (earlier, later) = ((old db).history(id), db.history(id))
    later.size == earlier.size + seen.value.assignments.size
      and every i, shown in seen.value.assignments {
        change = later[earlier.size + i]
        change.trip.code == shown.code
          and change.from is :uncovered
          and change.to.pilot() == shown.pilot
      }
  }

  // Nobody gets a trip by it while they're only invited, and so couldn't sign in to see it.
  claim if succeeds {
    every shown in seen.value.assignments { (old tx.members).get(shown.pilot)?.invited != true }
  }

  month = access.month_to_cover(db, staff, id)
  proposal = Proposal(db, tx.members, id, month, left_out, tx.now)
  seen.check_unchanged(proposal, "The proposal has changed, so none of it was saved.")
  cover.save(edit db, edit tx, id, month, proposal.steps())
}

fn Proposal.steps(self) -> List<Step> {
  seen = Seen.of(Place.uncovered)
  @assignments.map(it => Step.move(it.code, seen, :with_pilot(it.pilot)))
}

fn Proposal.new(
  db: State,
  accounts: Members,
  id: YearMonth,
  month: Month,
  left_out: [Text],
  now: Moment,
) -> Proposal {
  claim every proposed in result.assignments { accounts.get(proposed.pilot)?.invited != true }

  invited = db.seniority.filter(pilot => accounts.get(pilot)?.invited == true)
  share_out(month, db.changes_of(id), roster.available(db, id, month), left_out, invited, now)
}

// `lines` has the most senior first.
fn share_out(
  month: Month,
  changes: [Change],
  take lines: List<Line>,
  left_out: [Text],
  invited: [Text],
  now: Moment,
) -> Proposal {
  claim every proposed in result.assignments { is_fair(proposed, month, changes, left_out, now) }
  claim every proposed in result.assignments {
    not invited.has(proposed.pilot) and any line in old lines { line.id == proposed.pilot }
  }

  var assignments = List<Assignment>(), uncovered = List<Text>()
  for trip in month.uncovered(changes).sorted_by(it => (it.report.at, it.code[..])) {
    barred = left_out + invited + former_pilots(trip.code, changes)
    if now < trip.report.at and least_busy(lines, barred, trip, month.limits) is some(index) {
      lines[index].trips.push(trip)
      assignments.push(Assignment { code: trip.code, report: trip.report, pilot: lines[index].id })
    } else {
      uncovered.push(trip.code)
    }
  }

  totals = lines.map(line => Total { id: line.id, name: line.name, minutes: line.minutes() })
  skipped = lines.filter(line => invited.has(line.id)).map(line => line.name)
  Proposal { assignments, totals, uncovered, skipped }
}

// Those whom the trip was ever taken or moved off.
fn former_pilots(code: Str, changes: [Change]) -> List<Text> {
  changes.filter_map(change => {
    if change.trip.code != code or change.kind() is :retiming(_) { return none }
    change.from.pilot()
  })
}

// This goes from the most junior up, so that a tie goes to them.
fn least_busy(lines: [Line], barred: [Text], trip: Trip, limits: Limits) -> Int? {
  claim if result is some(best) {
    0 <= best < lines.size and not barred.has(lines[best].id) and lines[best].has_room(trip, limits)
  }

  claim is_first_choice(result, lines, barred, trip, limits)

  var chosen: Int? = none
  for index, line in reverse lines {
    invariant if chosen is some(best) { index <= best < lines.size }

    if chosen is some(best) and lines[best].minutes() <= line.minutes() { continue }
    if not barred.has(line.id) and line.has_room(trip, limits) { chosen = index }
  }

  chosen
}

// ## What the claims mean

// The pilot wasn't left out, the trip has never been taken off them, and it has yet to report.
spec fn is_fair(
  proposed: Assignment,
  month: Month,
  changes: [Change],
  left_out: [Text],
  now: Moment,
) -> Bool {
  not left_out.has(proposed.pilot) and any trip: Trip {
    trip.code == proposed.code
      and month.stands_as(trip, changes)
      and now < trip.report.at
      and every change in changes {
        if change.trip.code == trip.code and change.from == :with_pilot(proposed.pilot) {
          change.to == change.from
        }
      }
  }
}

// Nobody who could take the trip has less flying, or as little and less seniority.
spec fn is_first_choice(
  chosen: Int?,
  lines: [Line],
  barred: [Text],
  trip: Trip,
  limits: Limits,
) -> Bool {
  every i in 0..lines.size {
    if not barred.has(lines[i].id) and lines[i].has_room(trip, limits) {
      chosen is some(best)
        and lines.get(best) is some(taker)
        and (taker.minutes() < lines[i].minutes()
          or (taker.minutes() == lines[i].minutes() and i <= best))
    }
  }
}
