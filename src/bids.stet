// A pilot's private ranking of a month's trips.
import calls
import time { YearMonth }
import server/backend { Staff, Tx, User }
import server/private_rows { Private }
import ../share/ordering { RankChange }
import ./access
import ./account
import ./state { Bid, State }

export query mine(user: User, db: State, id: YearMonth) -> List<Text> {
  access.own_ranking(db, user, id)
}

// Each change names one trip, so two devices don't undo each other's work.
export mutation change(
  user: User,
  edit db: State,
  edit tx: Tx,
  id: YearMonth,
  code: Text,
  step: RankChange,
) {
  // It's accepted from a pilot, in time, for a posted trip, unless that adds a withdrawn one.
  claim if (old db).is_valid() {
    succeeds
      == ((old db).seniority.has(user.id)
        and (old db).months.row(id) is some(posted)
        and posted.stage is :open
        and tx.now < posted.deadline.at
        and any trip in posted.trips {
          trip.code == code and not (step is :add and trip.is_withdrawn)
        })
  }

  // That one wish changes as it was asked to, and no other does. The server gives `user` and `tx`
  // the same id.
  claim if succeeds {
    step.turns((old db).ranking(id, user.id), code, db.ranking(id, tx.user_id))
  }

  claim db.bids.differs_only_at(old db.bids, (id, tx.user_id))

  month = access.month_to_bid_on(db, user, id, tx.now)
  wish = month.trips.first_where(trip => trip.code == code)
    else fail calls.not_found("There's no such trip.")
  if step is :add and wish.is_withdrawn { fail calls.invalid("Trip {code} has been withdrawn.") }

  ranking = step.applied_to(access.own_ranking(db, user, id), code)
  if ranking.is_empty() {
    db.bids.remove((id, tx.user_id))
  } else {
    db.bids.put((id, tx.user_id), Private(tx.user_id, Bid { ranking }))
  }
}

// A planner is told who has yet to bid, so that they can be reminded.
pub data Turnout { pilot_count: Int, yet_to_bid: List<Text> }

pub fn Turnout.new(db: State, id: YearMonth) -> Turnout {
  waiting = db.seniority.filter(pilot => not db.bids.has((id, pilot)))
  Turnout {
    pilot_count: db.seniority.size,
    yet_to_bid: waiting.map(pilot => account.name_of(db, pilot)),
  }
}

export query turnout(_: Staff, db: State, id: YearMonth) -> Turnout { Turnout(db, id) }
