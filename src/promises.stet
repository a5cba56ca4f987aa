// What's claimed of the change that awards a month. In each of these, `self` is the data after that
// change, and `month` is the month as it's saved.
part of state

// The schedules and the reasons are the award of the saved bids, in the saved order of seniority,
// and each is saved for its own pilot.
pub spec fn State.has_award_of(self, before: State, id: YearMonth, month: Month) -> Bool {
  pilots = before.seniority
  results = award(before.bidders(id, month), month.limits)
  month.stage is :awarded(schedules)
    and schedules.size == pilots.size
    and every i in 0..pilots.size {
      schedules[i].pilot == pilots[i]
        and schedules[i].trips == in_flying_order(granted(results[i]))
        and @outcomes.row((id, pilots[i])) == Private(pilots[i], Outcome { decisions: results[i] })
    }
}

// What each pilot's turn starts from, with the most senior first.
pub spec fn State.bidders(self, id: YearMonth, month: Month) -> [Bidder] {
  opaque

  @seniority.map(pilot => Bidder {
    wishes: with_codes(month.trips, @ranking(id, pilot)),
    nearby: @trips_around(id, pilot),
    carryover: @carryover(id, month.base, pilot),
  })
}

// ## What that means to a pilot
// These don't mention `award`, so they'd notice if it were fed or used wrongly.

pub spec fn State.keeps_promises(self, before: State, id: YearMonth, month: Month) -> Bool {
  opaque

  month.stage is :awarded(schedules) and every place, mine in schedules {
    @answers_bid(before, id, month, mine)
      and before.has_true_reasons(
        id,
        month,
        schedules[..place],
        mine.pilot,
        @decisions(id, mine.pilot),
      )
      and before.keeps_rest(id, month.limits, mine)
      and before.keeps_maximums(id, month, mine)
      and every senior in schedules[..place] { share_no_trip(senior, mine) }
  }
}

// I get an answer for each trip that I ranked, as it was posted and in my order, and I fly just
// those that were granted. My schedule lists them by date.
spec fn State.answers_bid(
  self,
  before: State,
  id: YearMonth,
  month: Month,
  mine: Schedule,
) -> Bool {
  decisions = @decisions(id, mine.pilot)
  decisions.map(decision => decision.trip.code) == before.ranking(id, mine.pilot)
    and (every decision in decisions { month.trips.has(decision.trip) })
    and is_permutation(mine.trips, granted(decisions))
    and every i in 1..mine.trips.size { mine.trips[i - 1].report.at <= mine.trips[i].report.at }
}

// Each answer is true, given my other months and the trips that my seniors were really given.
spec fn State.has_true_reasons(
  self,
  id: YearMonth,
  month: Month,
  seniors: [Schedule],
  pilot: Str,
  decisions: [Decision],
) -> Bool {
  any turn: Turn {
    turn.limits == month.limits
      and @is_all_nearby(turn.nearby, id, pilot)
      and @is_carryover(turn.carryover, id, month.base, pilot)
      and (every code: Text {
        turn.taken.has(code) == any senior in seniors {
          any trip in senior.trips { trip.code == code }
        }
      })
      and turn.answers(decisions, decisions.map(decision => decision.trip))
  }
}

// I have my rest between this month's trips. Beside my trips in every other month, however far off,
// I have the rest that each of the two months promised.
spec fn State.keeps_rest(self, id: YearMonth, limits: Limits, mine: Schedule) -> Bool {
  is_rested(mine.trips, [], limits) and every other: YearMonth {
    if other != id and @months.row(other) is some(settled) {
      every flown in @flown_by(other, mine.pilot) {
        every trip in mine.trips {
          are_apart(trip, flown, limits.min_rest_hours)
            and are_apart(trip, flown, settled.limits.min_rest_hours)
        }
      }
    }
  }
}

// No calendar month to which this award adds flying takes me past its maximum. Until the next month
// has opened, this month's maximum stands in for its own.
spec fn State.keeps_maximums(self, id: YearMonth, month: Month, mine: Schedule) -> Bool {
  opaque

  midnight = month.base.midnight_after(id)
  this_month = mine.trips.sum(trip => trip.flying_before(midnight))
  runs_on = mine.trips.sum(trip => trip.flying_after(midnight))
  maximum = month.limits.max_flying_hours * 60
  (mine.trips.is_empty() or @carried_into(id, mine.pilot) + this_month <= maximum)
    and (runs_on == 0
      or if id.plus_months(1) is some(next)
          and @months.row(next) is some(later)
          and later.stage is not :draft {
            runs_on + @flying_within(next, later.base, mine.pilot)
              <= later.limits.max_flying_hours * 60
          } else {
            runs_on <= maximum
          })
}

pub spec fn State.is_carryover(
  self,
  given: Carryover,
  id: YearMonth,
  home: Base,
  pilot: Str,
) -> Bool {
  opaque

  given.midnight == home.midnight_after(id)
    and given.carried_in == @carried_into(id, pilot)
    and if id.plus_months(1) is some(next)
        and @months.row(next) is some(later)
        and later.stage is not :draft {
          given.next_month is some(load)
            and load.minutes == @flying_within(next, later.base, pilot)
            and load.max_hours == later.limits.max_flying_hours
        } else {
          given.next_month is none
        }
}

// The part of my trips of the month before that falls in this one.
spec fn State.carried_into(self, id: YearMonth, pilot: Str) -> Int {
  previous = id.plus_months(-1) else return 0
  earlier = @months.row(previous) else return 0
  midnight = earlier.base.midnight_after(previous)
  @flown_by(previous, pilot).sum(trip => trip.flying_after(midnight))
}

// The part of my trips of this month that falls in it.
spec fn State.flying_within(self, id: YearMonth, home: Base, pilot: Str) -> Int {
  midnight = home.midnight_after(id)
  @flown_by(id, pilot).sum(trip => trip.flying_before(midnight))
}

// My schedule is my award, with the month's history applied in order.
pub spec fn State.flown_by(self, id: YearMonth, pilot: Str) -> [Trip] {
  month = @months.row(id) else return []
  replayed(month.won_by(pilot), @history(id), pilot)
}

// This is `awarded_to` for a claim to add up, since a proof can't tell that building a list
// returns.
pub spec fn Month.won_by(self, pilot: Str) -> [Trip] {
  :awarded(schedules) = @stage else return []
  schedules.filter(schedule => schedule.pilot == pilot).flat_map(schedule => schedule.trips)
}

spec fn share_no_trip(first: Schedule, second: Schedule) -> Bool {
  every a in first.trips {
    every b in second.trips { a.code != b.code }
  }
}
