// Closes a month's bidding, and saves the schedules that come of it.
import calls { Seen }
import time { YearMonth }
import server/backend { Now, Staff, Tx }
import server/private_rows { Private }
import ../share/fitting { granted }
import ../share/trip { in_flying_order, with_codes }
import ./access
import ./announcements { announce }
import ./awarding { Bidder, award }
import ./bids { Turnout }
import ./state { Month, Outcome, Schedule, State }

export mutation close_now(
  staff: Staff,
  now: Now,
  edit db: State,
  edit tx: Tx,
  id: YearMonth,
  seen: Seen<Turnout>,
) {
  month = access.month_to_plan(db, staff, id, now)
  if month.stage is :draft { fail calls.invalid("Bidding hasn't opened yet.") }
  seen.check_unchanged(Turnout(db, id))
  close(edit db, id, month)
  announce(edit tx, id, :awarded)
}

// If the server was down at the deadline, this runs when it's back.
pub fn close_when_due(edit db: State, edit tx: Tx, id: YearMonth) {
  claim if (old db).months.row(id) is some(due)
      and due.stage is :open
      and due.deadline.at <= old tx.now {
    db.months.row(id)?.stage is some(:awarded(_))
  }

  if db.months.get(id) is some(month) and month.stage is :open and month.deadline.at <= tx.now {
    close(edit db, id, month)
    announce(edit tx, id, :awarded)
  }
}

fn close(edit db: State, id: YearMonth, month: Month) {
  proved require db.months.row(id) == month
  claim db.months.row(id) is some(saved) and db.has_award_of(old db, id, saved)
  claim if (old db).is_valid() {
    db.months.row(id) is some(saved) and saved.is_valid(id) and db.keeps_promises(old db, id, saved)
  }

  // It only adds outcomes, and only for this month's pilots.
  claim every key: (YearMonth, Text) {
    identical(db.outcomes.row(key), (old db).outcomes.row(key))
      or ((old db).outcomes.row(key) is none and key.0 == id and db.seniority.has(key.1))
  }

  pilots = copy db.seniority
  bidders = gather_bids(db, id, month)
  results = award(bidders, month.limits)

  var schedules = List<Schedule>()
  for i, decisions in results {
    invariant schedules.size == i and every j in 0..i {
      schedules[j].pilot == pilots[j] and schedules[j].trips == in_flying_order(granted(results[j]))
    }

    invariant every j in 0..i {
      db.outcomes.row((id, pilots[j])) == Private(pilots[j], Outcome { decisions: results[j] })
    }

    invariant every key: (YearMonth, Text) {
      if (old db).outcomes.row(key) is not none {
        identical(db.outcomes.row(key), (old db).outcomes.row(key))
      }
    }

    schedules.push(Schedule { pilot: pilots[i], trips: in_flying_order(granted(decisions)) })
    db.outcomes.insert((id, pilots[i]), Private(pilots[i], Outcome { decisions }))
  }

  spec awarded = Month { ..month, stage: :awarded(schedules) }
  db.months.put(id, Month { ..month, stage: :awarded(schedules) })
  prove if (old db).is_valid() { db.keeps_promises(old db, id, awarded) } by {
    prove every i, pilot in pilots { (old db).is_bidder(bidders[i], id, awarded, pilot) }
    prove every i, pilot in pilots { db.decisions(id, pilot) == results[i] }
    state.award_keeps_promises(old db, db, id, awarded, bidders, results)
  }
}

fn gather_bids(db: State, id: YearMonth, month: Month) -> List<Bidder> {
  proved require db.months.row(id) == month
  claim result == db.bidders(id, month) and result.size == db.seniority.size
  claim if db.is_valid() {
    every i, pilot in db.seniority { db.is_bidder(result[i], id, month, pilot) }
  }

  db.seniority.map(pilot => Bidder {
    wishes: with_codes(month.trips, sealed_ranking(db, id, pilot)),
    nearby: db.trips_around(id, pilot),
    carryover: db.carryover(id, month.base, pilot),
  })
}

// Apart from the store's checks, only this reads a bid for anyone but its own pilot.
fn sealed_ranking(db: State, id: YearMonth, pilot: Str) -> List<Text> {
  claim result == db.ranking(id, pilot)

  stored = db.bids.get((id, pilot)) else return []
  stored.read(private_rows.read_as(pilot))?.ranking else panic("a bid is kept under its owner's id")
}
