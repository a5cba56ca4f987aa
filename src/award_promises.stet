// What's claimed of the change that awards a month. In each of these, `self` is the data after that
// change, and `month` is the month as it's saved.
part of state

// The schedules and the reasons are the award of the saved bids, in the saved order of seniority,
// and each is saved for its own pilot.
pub spec fn State.has_award_of(self, before: State, id: YearMonth, month: Month) -> Bool {
  pilots = before.seniority
  results = award(before.bidders(id, month), month.limits)
  month.stage is :awarded(schedules)
    and schedules.size == pilots.size
    and every i in 0..pilots.size {
      schedules[i].pilot == pilots[i]
        and schedules[i].trips == in_flying_order(granted(results[i]))
        and @outcomes.row((id, pilots[i])) == Private(pilots[i], Outcome { decisions: results[i] })
    }
}

// What each pilot's turn starts from, with the most senior first.
pub spec fn State.bidders(self, id: YearMonth, month: Month) -> [Bidder] {
  opaque

  @seniority.map(pilot => Bidder {
    wishes: with_codes(month.trips, @ranking(id, pilot)),
    nearby: @trips_around(id, pilot),
    carryover: @carryover(id, month.base, pilot),
  })
}

// ## What that means to a pilot
// These don't mention `award`, so they'd notice if it were fed or used wrongly.

pub spec fn State.keeps_promises(self, before: State, id: YearMonth, month: Month) -> Bool {
  opaque

  month.stage is :awarded(schedules) and every place, mine in schedules {
    @answers_bid(before, id, month, mine)
      and before.has_true_reasons(
        id,
        month,
        schedules[..place],
        mine.pilot,
        @decisions(id, mine.pilot),
      )
      and before.keeps_rest(id, month.limits, mine)
      and before.keeps_maximums(id, month, mine)
      and every senior in schedules[..place] { share_no_code(senior.trips, mine.trips) }
  }
}

// I get an answer for each trip that I ranked, as it was posted and in my order, and I fly just
// those that were granted. My schedule lists them by date.
spec fn State.answers_bid(
  self,
  before: State,
  id: YearMonth,
  month: Month,
  mine: Schedule,
) -> Bool {
  decisions = @decisions(id, mine.pilot)
  decisions.map(decision => decision.trip.code) == before.ranking(id, mine.pilot)
    and (every decision in decisions { month.trips.has(decision.trip) })
    and is_permutation(mine.trips, granted(decisions))
    and every i in 1..mine.trips.size { mine.trips[i - 1].report.at <= mine.trips[i].report.at }
}

// Each answer is true, given my other months and the trips that my seniors were really given.
spec fn State.has_true_reasons(
  self,
  id: YearMonth,
  month: Month,
  seniors: [Schedule],
  pilot: Str,
  decisions: [Decision],
) -> Bool {
  any turn: Turn {
    turn.limits == month.limits
      and @is_all_nearby(turn.nearby, id, pilot)
      and @is_carryover(turn.carryover, id, month.base, pilot)
      and (every code: Text {
        turn.taken.has(code) == any senior in seniors {
          any trip in senior.trips { trip.code == code }
        }
      })
      and turn.answers(decisions, decisions.map(decision => decision.trip))
  }
}

// No calendar month to which this award adds flying takes me past its maximum.
spec fn State.keeps_maximums(self, id: YearMonth, month: Month, mine: Schedule) -> Bool {
  opaque

  midnight = month.base.midnight_after(id)
  this_month = mine.trips.sum(trip => trip.flying_before(midnight))
  runs_on = mine.trips.sum(trip => trip.flying_after(midnight))
  maximum = month.limits.max_flying_hours * 60
  (mine.trips.is_empty() or @carried_into(id, mine.pilot) + this_month <= maximum)
    and (runs_on == 0 or @has_room_next_month(id, month, mine.pilot, runs_on))
}
