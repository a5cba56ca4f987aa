// A pilot's line on the roster: their trips of one month, and what lies on either side of it.
import ./carryover { Carryover }
import ./fitting { Booking, Turn }
import ./limits { Limits }
import ./trip { Trip }

// A pilot who `has_left` the seniority list since the award may not fly their trips after all.
pub data Line {
  key id: Text,
  name: Text,
  has_left: Bool,
  trips: List<Trip>,
  nearby: List<Booking>,
  carryover: Carryover,
}

// A trip is judged for this pilot as a wish of theirs would be, if no senior wanted it.
pub fn Line.turn(self, limits: Limits) -> Turn {
  Turn { limits, nearby: @nearby, carryover: @carryover }
}

pub fn Line.has_room(self, trip: Trip, limits: Limits) -> Bool {
  @turn(limits).judge(trip, @trips) is :granted
}

// The pilot's flying in the calendar month.
pub fn Line.minutes(self) -> Int { @carryover.month_total(@trips) }
