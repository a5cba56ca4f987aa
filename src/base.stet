// The airport where every trip begins and ends.
import calls
import time { YearMonth }
import tzdata
import zone
import ../share/base_time { BaseTime }

pub data Base { airport: Text, zone_name: Text }

// Makes a Base from what a planner typed.
pub fn read(airport: Str, zone_name: Str) -> Base {
  code = airport_code(airport)
    else fail calls.invalid("Enter an airport's code, such as DEN.", field: "airport")
  if tzdata.load(zone_name) is none {
    fail calls.invalid("Choose a time zone from the list.", field: "zone_name")
  }

  Base { airport: code, zone_name }
}

// IATA's codes have three characters, and ICAO's have four.
pub fn airport_code(typed: Str) -> Text? {
  code = typed.trim().upper_ascii()
  if 3 <= code.size <= 4 and code.bytes.all(c => c is 'A'..='Z' | '0'..='9') { code } else { none }
}

// When the clocks change, a time that they repeat is taken the first time, and one that they skip
// moves forward.
pub fn Base.time_at(self, local: zone.LocalTime) -> BaseTime {
  clocks = tzdata.load(@zone_name) else panic("`read` only accepts a zone that's known")
  at = match clocks.to_moment(local) {
    :unique(moment) | :ambiguous(moment, _) | :skipped(_, moment) => moment
  }

  BaseTime { at, offset_minutes: clocks.offset_at(at).seconds / 60 }
}

pub fn Base.time_of(self, at: Moment) -> BaseTime {
  clocks = tzdata.load(@zone_name) else panic("`read` only accepts a zone that's known")
  BaseTime { at, offset_minutes: clocks.offset_at(at).seconds / 60 }
}

// The midnight that ends a month.
pub fn Base.end_of(self, month: YearMonth) -> Moment {
  clocks = tzdata.load(@zone_name) else panic("`read` only accepts a zone that's known")
  next = month.plus_months(1) else return clocks.start_of_day(month.last_day()) + 24h
  clocks.start_of_day(next.first_day())
}

// Claims name this, since a proof knows nothing of a call that may panic.
pub spec fn Base.midnight_after(self, month: YearMonth) -> Moment {
  if not (@end_of(month) returns _) { return Moment.epoch() }
  @end_of(month)
}

expect airport_code(" den ") == "DEN" and airport_code("KDEN") == "KDEN"
expect airport_code(each("", "DE", "DENVER", "D-N")) is none
