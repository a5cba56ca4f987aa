// Checks what a planner typed for a trip.
import calls
import time { YearMonth }
import ../share/base_time { BaseTime, month_title }
import ../share/trip { FlyingMinutes, Timing, Trip, TripDetails, max_trip_days, parse_hours }
import ./base { Base, airport_code }

const max_stops = 40

pub fn read_trip(typed: TripDetails, month: YearMonth, home: Base) -> Trip {
  claim if succeeds { result.belongs_in(month) }

  code = read_code(typed.code)
  (report, release, flying_minutes) = read_timing(typed.timing(), month, home)
  Trip { code, report, release, flying_minutes, stops: read_stops(typed.stops, home.airport) }
}

pub fn with_timing(trip: Trip, typed: Timing, month: YearMonth, home: Base) -> Trip {
  claim if succeeds {
    result.belongs_in(month)
      and 1m * result.flying_minutes <= result.release.at - result.report.at
      and result.code == trip.code
      and result.stops == trip.stops
      and result.is_withdrawn == trip.is_withdrawn
  }

  (report, release, flying_minutes) = read_timing(typed, month, home)
  Trip { ..trip, report, release, flying_minutes }
}

fn read_timing(typed: Timing, month: YearMonth, home: Base) -> (BaseTime, BaseTime, FlyingMinutes) {
  (report, release) = (home.time_at(typed.report), home.time_at(typed.release))
  away = release.at - report.at
  if report.date().year_month() != month {
    fail calls.invalid("The trip has to report in {month_title(month)}.", field: "report")
  }

  if away <= 0s {
    fail calls.invalid("The release has to be after the report.", field: "release")
  }

  if away > 24h * max_trip_days {
    fail calls.invalid("A trip can last up to {max_trip_days} days.", field: "release")
  }

  flying_minutes = parse_hours(typed.flying) else fail calls.invalid(
    "Enter the flying in hours and minutes, such as 14:30.",
    field: "flying",
  )
  if 1m * flying_minutes > away {
    fail calls.invalid("That's more flying than the trip has time for.", field: "flying")
  }

  (report, release, flying_minutes)
}

fn read_code(typed: Str) -> Text {
  code = typed.trim().upper_ascii()
  if not (1 <= code.size <= 8 and code.bytes.all(c => c is 'A'..='Z' | '0'..='9')) {
    fail calls.invalid("Enter a trip number of up to 8 letters and digits.", field: "code")
  }

  code
}

// Takes "ORD BOS", or a whole route such as "DEN-ORD-BOS-DEN".
fn read_stops(typed: Str, home: Str) -> List<Text> {
  var stops = List<Text>()
  spaced = typed.replace("-", " ").replace("–", " ").replace(",", " ")
  for word in spaced.words() {
    stops.push(
      airport_code(word) else fail calls.invalid(
        "Enter the stops as airport codes, such as ORD BOS.",
        field: "stops",
      )
    )
  }

  if stops.last() == home { _ = stops.pop() }
  if stops.first() == home { _ = stops.remove(0) }
  if not (1 <= stops.size <= max_stops) {
    fail calls.invalid("Enter 1 to {max_stops} stops away from base.", field: "stops")
  }

  stops
}
