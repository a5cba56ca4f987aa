// A trip is a few days of flying that begins and ends at base.
import time
import zone
import ./base_time { BaseTime }

pub const max_trip_days = 14

pub type FlyingMinutes = Int where 1 <= it <= max_trip_days * 24 * 60

// The pilot is away from `report` until `release`. `stops` are the airports between leaving base
// and coming back for the last time. No two of a month's trips have the same `code`.
pub data Trip {
  key code: Text,
  report: BaseTime,
  release: BaseTime,
  flying_minutes: FlyingMinutes,
  stops: List<Text>,
  is_withdrawn: Bool = false,
} where report.at < release.at

// A trip belongs to the month in which it reports.
pub fn Trip.month(self) -> time.YearMonth { @report.date().year_month() }

// What a trip has to be like to be posted in a month.
pub fn Trip.belongs_in(self, id: time.YearMonth) -> Bool {
  @month() == id and @release.at - @report.at <= 24h * max_trip_days
}

// The flying that counts in the next month, given the midnight that ends the trip's own. There are
// no hours for single days, so it's estimated from the share of the trip's time, and rounded down.
pub fn Trip.flying_after(self, midnight: Moment) -> Int {
  claim 0 <= result <= @flying_minutes
  claim if @release.at <= midnight { result == 0 }
  claim if @report.at < midnight < @release.at {
    away = @release.at.micros() - @report.at.micros()
    result * away
      <= @flying_minutes * (@release.at.micros() - midnight.micros())
      < (result + 1) * away
  }

  if @release.at <= midnight { return 0 }
  later = @release.at - max(@report.at, midnight)
  Int(i128(@flying_minutes) * later.micros() / (@release.at - @report.at).micros())
}

pub fn Trip.flying_before(self, midnight: Moment) -> Int {
  // Every minute counts in exactly one month.
  claim result >= 0 and result + @flying_after(midnight) == @flying_minutes

  @flying_minutes - @flying_after(midnight)
}

// Each date on which the pilot is away, even for a minute.
pub fn Trip.dates(self) -> List<time.Date> { @report.date().through(@release.date()) }

pub fn Trip.route(self, base: Str) -> Text { "{base}–{@stops.join("–")}–{base}" }

pub fn Trip.figures(self) -> Text {
  "{@report.label()} – {@release.label()} · {hours_label(@flying_minutes)} of flying"
}

pub fn without_withdrawn(trips: [Trip]) -> List<Trip> {
  trips.filter(trip => not trip.is_withdrawn)
}

// The trips that have these codes, in the codes' order.
pub fn with_codes(trips: [Trip], codes: [Text]) -> List<Trip> {
  claim every trip in result { trips.has(trip) and codes.has(trip.code) }
  claim if every code in codes {
    any trip in trips { trip.code == code }
  } {
    result.map(trip => trip.code) == codes
  }

  codes.filter_map(code => trips.first_where(trip => trip.code == code))
}

pub spec fn share_no_code(firsts: [Trip], seconds: [Trip]) -> Bool {
  every a in firsts {
    every b in seconds { a.code != b.code }
  }
}

pub fn in_flying_order(trips: [Trip]) -> List<Trip> {
  claim is_permutation(result, trips)
  claim every trip: Trip { result.has(trip) == trips.has(trip) }
  claim every i in 1..result.size { result[i - 1].report.at <= result[i].report.at }

  trips.sorted_by(trip => trip.report.at)
}

pub fn total_flying(trips: [Trip]) -> Int { trips.sum(trip => trip.flying_minutes) }

pub fn days_off(month: time.YearMonth, trips: [Trip]) -> Int {
  away = trips.flat_map(trip => trip.dates())
  month.first_day().through(month.last_day()).count(date => not away.has(date))
}

// A trip as a planner types it.
pub data TripDetails {
  code: Text,
  report: zone.LocalTime,
  release: zone.LocalTime,
  flying: Text,
  stops: Text,
}

pub fn TripDetails.new(trip: Trip) -> TripDetails {
  TripDetails {
    code: trip.code,
    report: trip.report.local(),
    release: trip.release.local(),
    flying: hours_label(trip.flying_minutes),
    stops: trip.stops.join(" "),
  }
}

// The headings of those details in a spreadsheet.
pub const sheet_columns: List<Text> = ["trip", "report", "release", "flying", "stops"]

// The details that can still change after the award.
pub data Timing { report: zone.LocalTime, release: zone.LocalTime, flying: Text }

pub fn TripDetails.timing(self) -> Timing {
  Timing { report: @report, release: @release, flying: @flying }
}

pub fn Trip.timing(self) -> Timing { TripDetails(self).timing() }

// Crews write a length of time as hours and minutes, as in 14:05.
pub fn hours_label(minutes: Int) -> Text { "{minutes / 60}:{(minutes % 60).zero_pad(2)}" }

// Reads that form, or whole hours. A decimal is refused, since 14.30 could be meant in two ways.
pub fn parse_hours(typed: Str) -> FlyingMinutes? {
  (hours, rest) = typed.trim().cut(':')
  minutes = rest else "00"
  if hours.size > 3 or minutes.size != 2 or minutes >= "60" { return none }
  FlyingMinutes.of((try hours.parse_digits(10)) * 60 + (try minutes.parse_digits(10)))
}

expect hours_label(845) == "14:05"
expect parse_hours(" 14:05 ") == 845 and parse_hours("9") == 540
expect parse_hours(each("", "0:00", "14.30", "14:5", "14:60", "-1", "999")) is none
