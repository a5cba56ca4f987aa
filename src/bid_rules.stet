// The tests that the store makes of bids, and of what comes of them. They open everyone's, so
// main.stet lets only the store's rules call them.
import time { YearMonth }
import server/private_rows { Private }
import ../share/fitting { granted }
import ../share/ordering { has_no_repeats }
import ../share/trip { in_flying_order, with_codes }
import ./awarding { Bidder, award }
import ./state { Bid, Month, Outcome, Schedule, State }

pub fn is_proper_bid(db: State, id: YearMonth, pilot: Str, stored: Private<Bid>) -> Bool {
  claim result == db.is_valid_bid(id, pilot, stored)

  bid = stored.read(private_rows.read_as(pilot)) else return false
  db.months.read(id, month => month.stage is not :draft and picks_from(month, bid.ranking)) == true
}

pub fn has_proper_bids(db: State) -> Bool {
  claim if result { db.has_valid_bids() }

  db.bids.all().to_list().all(((key, stored)) => is_proper_bid(db, key.0, key.1, stored))
}

// This runs at each change to a bid, so it crosses trips off a set and doesn't compare each pair.
fn picks_from(month: Month, ranking: [Text]) -> Bool {
  claim result == (has_no_repeats(ranking) and every code in ranking { month.posts(code) })

  var unpicked = Set.of(month.trips.map(trip => trip.code))
  for i, code in ranking {
    invariant every other: Text {
      unpicked.has(other) == (month.posts(other) and not ranking[..i].has(other))
    }

    if not unpicked.swap_remove(code) { return false }
  }

  true
}

// The award is proved to be fair for what it's given. This checks that it was given the saved bids
// in the saved order, and that each result was saved for its own pilot.
pub fn is_award_of_bids(before: State, after: State, id: YearMonth, month: Month) -> Bool {
  claim result == (month.stage is not :awarded(_) or after.has_award_of(before, id, month))

  :awarded(schedules) = month.stage else return true
  if schedules.size != before.seniority.size { return false }
  for i, decisions in award(saved_bidders(before, id, month), month.limits) {
    pilot = before.seniority[i]
    if schedules[i] != Schedule { pilot, trips: in_flying_order(granted(decisions)) } {
      return false
    }

    if after.outcomes.get((id, pilot)) != Private(pilot, Outcome { decisions }) { return false }
  }

  true
}

// Each outcome is saved with its month's award, for a pilot who is in that award.
pub fn comes_with_award(before: State, after: State, id: YearMonth, pilot: Str) -> Bool {
  before.seniority.has(pilot)
    and before.months.read(id, month => month.stage is :open) == true
    and after.months.read(id, month => month.stage is :awarded(_)) == true
}

fn saved_bidders(db: State, id: YearMonth, month: Month) -> List<Bidder> {
  claim result == db.bidders(id, month) and result.size == db.seniority.size

  db.seniority.map(pilot => Bidder {
    wishes: with_codes(month.trips, ranking_of(db, id, pilot)),
    nearby: db.trips_around(id, pilot),
    carryover: db.carryover(id, month.base, pilot),
  })
}

fn ranking_of(db: State, id: YearMonth, pilot: Str) -> List<Text> {
  claim result == db.ranking(id, pilot)

  stored = db.bids.get((id, pilot)) else return []
  stored.read(private_rows.read_as(pilot))?.ranking else []
}
