// Proves that saving an award keeps what award_promises.stet promises each pilot.
part of state

// The bidder is this pilot, with their saved bid and their saved trips.
pub spec fn State.is_bidder(self, bidder: Bidder, id: YearMonth, month: Month, pilot: Str) -> Bool {
  bidder.wishes.map(wish => wish.code) == @ranking(id, pilot)
    and (every wish in bidder.wishes { month.trips.has(wish) and wish.belongs_in(id) })
    and @is_all_nearby(bidder.nearby, id, pilot)
    and @is_carryover(bidder.carryover, id, month.base, pilot)
}

pub proof fn award_keeps_promises(
  before: State,
  after: State,
  id: YearMonth,
  month: Month,
  bidders: [Bidder],
  results: [List<Decision>],
) {
  require before.is_valid()
  require award(bidders, month.limits) returns _ and award(bidders, month.limits) == results
  require month.stage is :awarded(schedules)
    and schedules.size == bidders.size
    and results.size == bidders.size
    and every i, mine in schedules {
      before.is_bidder(bidders[i], id, month, mine.pilot)
        and after.decisions(id, mine.pilot) == results[i]
        and mine.trips == in_flying_order(granted(results[i]))
    }

  claim after.keeps_promises(before, id, month)

  :awarded(all) = month.stage else return

  prove every i, mine in all { after.answers_bid(before, id, month, mine) } by {
    prove results[i].map(decision => decision.trip) == bidders[i].wishes
  }

  prove every i, mine in all {
    before.has_true_reasons(id, month, all[..i], mine.pilot, after.decisions(id, mine.pilot))
  } by {
    reasons_are_true(before, id, month, all[..i], results[..i], mine.pilot, bidders[i], results[i])
  }

  prove every i, mine in all { before.keeps_rest(id, month.limits, mine) } by {
    is_rested_in_any_order(mine.trips, granted(results[i]), bidders[i].nearby, month.limits)
    neighbors_are_enough(before, id, month.limits, mine, bidders[i].nearby)
  }

  prove every i, mine in all { before.keeps_maximums(id, month, mine) } by {
    maximums_are_kept(before, id, month, mine, granted(results[i]), bidders[i].carryover)
  }
}

proof fn is_rested_in_any_order(
  reordered: [Trip],
  trips: [Trip],
  nearby: [Booking],
  limits: Limits,
) {
  require is_permutation(reordered, trips) and is_rested(trips, nearby, limits)
  claim is_rested(reordered, nearby, limits)

  // Rest is about pairs of trips, and reordering keeps the same pairs.
  permutation_all_pairs(reordered, trips, (a, b) => are_apart(a, b, limits.min_rest_hours))
}

proof fn reasons_are_true(
  db: State,
  id: YearMonth,
  month: Month,
  seniors: [Schedule],
  theirs: [List<Decision>],
  pilot: Str,
  bidder: Bidder,
  decisions: [Decision],
) {
  require db.is_all_nearby(bidder.nearby, id, pilot)
    and db.is_carryover(bidder.carryover, id, month.base, pilot)
    and is_answered(theirs, bidder, month.limits, decisions)
  require seniors.size == theirs.size
    and every i, senior in seniors { is_permutation(senior.trips, granted(theirs[i])) }
  claim db.has_true_reasons(id, month, seniors, pilot, decisions)
}

proof fn maximums_are_kept(
  db: State,
  id: YearMonth,
  month: Month,
  mine: Schedule,
  won: [Trip],
  carryover: Carryover,
) {
  require is_permutation(mine.trips, won) and is_within_maximums(won, carryover, month.limits)
  require db.is_carryover(carryover, id, month.base, mine.pilot)
  claim db.keeps_maximums(id, month, mine)
}

proof fn neighbors_are_enough(
  db: State,
  id: YearMonth,
  limits: Limits,
  mine: Schedule,
  nearby: [Booking],
) {
  require db.is_valid() and every trip in mine.trips { trip.belongs_in(id) }
  require db.is_all_nearby(nearby, id, mine.pilot) and is_rested(mine.trips, nearby, limits)
  claim db.keeps_rest(id, limits, mine)

  prove every other: YearMonth {
    every flown in db.flown_by(other, mine.pilot) { flown.belongs_in(other) }
  }

  prove every other: YearMonth {
    every trip in mine.trips {
      every flown: Trip {
        if flown.belongs_in(other) and id.months_until(other).abs() >= 2 {
          every rest: RestHours { are_apart(trip, flown, rest) }
        }
      }
    }
  } by {
    distant_trips_never_clash(trip, flown, id, other)
  }

  prove every other: YearMonth {
    if id.months_until(other).abs() == 1 and db.months.row(other) is some(settled) {
      every flown in db.flown_by(other, mine.pilot) {
        nearby.has(Booking { trip: flown, min_rest_hours: settled.limits.min_rest_hours })
      }
    }
  }
}
