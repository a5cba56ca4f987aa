// The terms in which all of the promises are put. They repeat the code's work on purpose, so that
// one slip can't change both.
part of state

// ## What's saved

// A month's changes, with the oldest first.
pub spec fn State.history(self, id: YearMonth) -> [Change] {
  saved = @histories.row(id) else return []
  saved.changes
}

// A pilot's saved ranking.
pub spec fn State.ranking(self, id: YearMonth, pilot: Str) -> [Text] {
  stored = @bids.row((id, pilot)) else return []
  bid = stored.read(private_rows.read_as(pilot)) else return []
  bid.ranking
}

// What became of a pilot's wishes.
pub spec fn State.decisions(self, id: YearMonth, pilot: Str) -> [Decision] {
  stored = @outcomes.row((id, pilot)) else return []
  outcome = stored.read(private_rows.read_as(pilot)) else return []
  outcome.decisions
}

// ## A pilot's trips

// My schedule is my award, with the month's history applied in order.
pub spec fn State.flown_by(self, id: YearMonth, pilot: Str) -> [Trip] {
  month = @months.row(id) else return []
  replayed(month.won_by(pilot), @history(id), pilot)
}

// This is `awarded_to` for a claim to add up, since a proof can't tell that building a list
// returns.
pub spec fn Month.won_by(self, pilot: Str) -> [Trip] {
  :awarded(schedules) = @stage else return []
  schedules.filter(schedule => schedule.pilot == pilot).flat_map(schedule => schedule.trips)
}

// ## Rest

// I have my rest between this month's trips. Beside my trips in every other month, however far off,
// I have the rest that each of the two months promised.
spec fn State.keeps_rest(self, id: YearMonth, limits: Limits, mine: Schedule) -> Bool {
  is_rested(mine.trips, [], limits) and every other: YearMonth {
    if other != id and @months.row(other) is some(settled) {
      every flown in @flown_by(other, mine.pilot) {
        every trip in mine.trips {
          are_apart(trip, flown, limits.min_rest_hours)
            and are_apart(trip, flown, settled.limits.min_rest_hours)
        }
      }
    }
  }
}

// `nearby` has just my trips of the months on either side.
pub spec fn State.is_all_nearby(self, nearby: [Booking], id: YearMonth, pilot: Str) -> Bool {
  every booking: Booking {
    nearby.has(booking) == any other: YearMonth {
      id.months_until(other).abs() == 1 and @has_booking(other, booking, pilot)
    }
  }
}

spec fn State.has_booking(self, id: YearMonth, booking: Booking, pilot: Str) -> Bool {
  @months.row(id) is some(month)
    and booking.min_rest_hours == month.limits.min_rest_hours
    and @flown_by(id, pilot).has(booking.trip)
}

// ## Flying

// The part of my trips of the month before that falls in this one.
spec fn State.carried_into(self, id: YearMonth, pilot: Str) -> Int {
  previous = id.plus_months(-1) else return 0
  earlier = @months.row(previous) else return 0
  midnight = earlier.base.midnight_after(previous)
  @flown_by(previous, pilot).sum(trip => trip.flying_after(midnight))
}

// The part of my trips of this month that falls in it.
spec fn State.flying_within(self, id: YearMonth, pilot: Str) -> Int {
  month = @months.row(id) else return 0
  midnight = month.base.midnight_after(id)
  @flown_by(id, pilot).sum(trip => trip.flying_before(midnight))
}

// A month's maximum, in hours, comes into force when the month opens.
spec fn State.maximum_in_force(self, id: YearMonth) -> Int? {
  month = try @months.row(id)
  if month.stage is :draft { none } else { month.limits.max_flying_hours }
}

// The next month has room for the minutes that run on from this one. Until its own maximum is in
// force, this month's stands in for it.
spec fn State.has_room_next_month(
  self,
  id: YearMonth,
  month: Month,
  pilot: Str,
  runs_on: Int,
) -> Bool {
  if id.plus_months(1) is some(next) and @maximum_in_force(next) is some(hours) {
    runs_on + @flying_within(next, pilot) <= hours * 60
  } else {
    runs_on <= month.limits.max_flying_hours * 60
  }
}

// `given` is true of my flying in the months on either side.
pub spec fn State.is_carryover(
  self,
  given: Carryover,
  id: YearMonth,
  home: Base,
  pilot: Str,
) -> Bool {
  opaque

  given.midnight == home.midnight_after(id)
    and given.carried_in == @carried_into(id, pilot)
    and if id.plus_months(1) is some(next) and @maximum_in_force(next) is some(hours) {
      given.next_month is some(load)
        and load.minutes == @flying_within(next, pilot)
        and load.max_hours == hours
    } else {
      given.next_month is none
    }
}
