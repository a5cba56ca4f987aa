// What's claimed of the change that awards a month. In each of these, `self` is the data after that
// change, and `month` is the month as it's saved.
part of state

// The schedules and the reasons are the award of the saved bids, in the saved order of seniority,
// and each is saved for its own pilot.
pub spec fn State.has_award_of(self, before: State, id: YearMonth, month: Month) -> Bool {
  pilots = before.seniority
  results = award(before.bidders(id, month), month.limits)
  month.stage is :awarded(schedules)
    and schedules.size == pilots.size
    and every i in 0..pilots.size {
      schedules[i].pilot == pilots[i]
        and schedules[i].trips == in_flying_order(granted(results[i]))
        and @outcomes.row((id, pilots[i])) == Private(pilots[i], Outcome { decisions: results[i] })
    }
}

// What each pilot's turn starts from, with the most senior first.
pub spec fn State.bidders(self, id: YearMonth, month: Month) -> [Bidder] {
  @seniority.map(pilot => Bidder {
    wishes: with_codes(month.trips, @ranking(id, pilot)),
    nearby: @trips_around(id, pilot),
  })
}

// ## What that means to a pilot
// These don't mention `award`, so they'd notice if it were fed or used wrongly.

pub spec fn State.keeps_promises(self, before: State, id: YearMonth, month: Month) -> Bool {
  month.stage is :awarded(schedules) and every place, mine in schedules {
    @answers_bid(before, id, month, mine)
      and before.has_true_reasons(
        id,
        month.limits,
        schedules[..place],
        mine.pilot,
        @decisions(id, mine.pilot),
      )
      and before.is_safe_to_fly(id, month.limits, mine)
      and every senior in schedules[..place] { share_no_trip(senior, mine) }
  }
}

// I get an answer for each trip that I ranked, as it was posted and in my order, and I fly just
// those that were granted. My schedule lists them by date.
spec fn State.answers_bid(
  self,
  before: State,
  id: YearMonth,
  month: Month,
  mine: Schedule,
) -> Bool {
  decisions = @decisions(id, mine.pilot)
  decisions.map(decision => decision.trip.code) == before.ranking(id, mine.pilot)
    and (every decision in decisions { month.trips.has(decision.trip) })
    and is_permutation(mine.trips, granted(decisions))
    and every i in 1..mine.trips.size { mine.trips[i - 1].report.at <= mine.trips[i].report.at }
}

// Each answer is true, given my other months and the trips that my seniors were really given.
spec fn State.has_true_reasons(
  self,
  id: YearMonth,
  limits: Limits,
  seniors: [Schedule],
  pilot: Str,
  decisions: [Decision],
) -> Bool {
  any turn: Turn {
    turn.limits == limits
      and @is_all_nearby(turn.nearby, id, pilot)
      and (every code: Text {
        turn.taken.has(code) == any senior in seniors {
          any trip in senior.trips { trip.code == code }
        }
      })
      and turn.answers(decisions, decisions.map(decision => decision.trip))
  }
}

// I'm not overworked. Beside my trips in every other month, however far off, I have the rest that
// each of the two months promised.
spec fn State.is_safe_to_fly(self, id: YearMonth, limits: Limits, mine: Schedule) -> Bool {
  is_legal(mine.trips, [], limits) and every other: YearMonth {
    if other != id and @months.row(other) is some(settled) {
      every flown: Trip {
        if settled.gives(flown, mine.pilot) {
          every trip in mine.trips {
            are_apart(trip, flown, limits.min_rest_hours)
              and are_apart(trip, flown, settled.limits.min_rest_hours)
          }
        }
      }
    }
  }
}

spec fn share_no_trip(first: Schedule, second: Schedule) -> Bool {
  every a in first.trips {
    every b in second.trips { a.code != b.code }
  }
}
