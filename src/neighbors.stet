// Proves that a trip can only clash with those of its own month and the two beside it. If the
// longest trip or the longest rest is raised too far for that, `stet prove` fails here.
import time { YearMonth }
import ../share/fitting { are_apart }
import ../share/limits { RestHours }
import ../share/trip { Trip }

pub proof fn distant_trips_never_clash(a: Trip, b: Trip, first: YearMonth, second: YearMonth) {
  require a.belongs_in(first) and b.belongs_in(second) and first.months_until(second).abs() >= 2
  claim every rest: RestHours { are_apart(a, b, rest) }

  time.date_round_trip_from_day(day_at_base(a))
  time.date_round_trip_from_day(day_at_base(b))

  // At least a February lies between them.
  prove (time.epoch_day(b.report.date()) - time.epoch_day(a.report.date())).abs() > 28
}

spec fn day_at_base(trip: Trip) -> Int {
  (trip.report.at.micros() + trip.report.offset_minutes * 60_000_000).floor_div(86_400_000_000)
}
