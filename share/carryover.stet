// A pilot's flying in a calendar month, when trips run past its ends.
import ./limits { FlyingHours }
import ./trip { Trip }

// The flying that a pilot already has in a month, and the maximum that limits it.
pub data Load { minutes: Size, max_hours: FlyingHours }

// `midnight` ends the month. `carried_in` is the part of the pilot's trips of the month before that
// falls in it. `next_month` is none until that month has opened.
pub data Carryover { midnight: Moment, carried_in: Size, next_month: Load? }

// `trips` are the pilot's trips of this month.
pub fn Carryover.month_total(self, trips: [Trip]) -> Int {
  @carried_in + trips.sum(trip => trip.flying_before(@midnight))
}

pub fn Carryover.runs_on(self, trips: [Trip]) -> Int {
  trips.sum(trip => trip.flying_after(@midnight))
}
