// Files that take a month's trips to a pilot's own calendar, or to a planner's spreadsheet.
import browser
import csv
import icons { Icon }
import zone
import ../../share/trip { Trip, hours_label, sheet_columns }
import ../../src/months { Posting }
import ../../src/roster { Roster }
import ../../src/schedules { MyTrips }
import ./my_changes { is_assigned }

pub view CalendarButton(month: Posting, mine: MyTrips) {
  <button
    on.click={
      contents = calendar_file(mine, month.base.airport, Clock.now())
      Files.download(File([contents], "trips-{month.id}.ics"))
    }
  >
    <Icon name={icons.calendar_plus}/>"Add to my calendar"
  </button>
}

pub view SheetButton(month: Posting, roster: Roster) {
  <button on.click={Files.download(File([roster_sheet(roster)], "roster-{month.id}.csv"))}>
    <Icon name={icons.download}/>"Download the roster"
  </button>
}

// This is iCalendar (RFC 5545).
fn calendar_file(mine: MyTrips, base: Str, now: Moment) -> Text {
  var lines: List<Text> = ["BEGIN:VCALENDAR", "VERSION:2.0", "PRODID:-//Crew Bidding//EN"]
  for trip in mine.trips {
    mark = if is_assigned(mine, trip) { " (assigned)" } else { "" }
    lines += [
      "BEGIN:VEVENT",
      "UID:crew-bidding-{base}-{trip.month()}-{trip.code}",
      "DTSTAMP:{stamp(now)}",
      "DTSTART:{stamp(trip.report.at)}",
      "DTEND:{stamp(trip.release.at)}",
      folded("SUMMARY:{trip.code} {trip.route(base)}{mark}"),
      "END:VEVENT",
    ]
  }

  "{lines.join("\r\n")}\r\nEND:VCALENDAR\r\n"
}

fn stamp(moment: Moment) -> Text { zone.format("%Y%m%dT%H%M%SZ", moment) }

// A line may have 75 bytes, and goes on after a space on the next.
fn folded(line: Str) -> Text {
  start = line.first_bytes(74)
  if start.size == line.size { line } else { "{start}\r\n {folded(line[start.size..])}" }
}

expect folded("a".repeat(73) + "–b") == "a".repeat(73) + "\r\n –b"

// An uncovered trip has a blank for its pilot.
fn roster_sheet(roster: Roster) -> Text {
  var sheet = csv.Writer.for_people(',')
  sheet.write_row(sheet_columns + ["pilot"])
  for line in roster.lines {
    for trip in line.trips { sheet.write_row(cells(trip, line.name)) }
  }

  for left in roster.uncovered { sheet.write_row(cells(left.trip, "")) }

  "\u{feff}{sheet.take_text()}"  // Excel needs this mark to read accented names.
}

fn cells(trip: Trip, pilot: Str) -> List<Text> {
  [
    trip.code,
    trip.report.for_sheet(),
    trip.release.for_sheet(),
    hours_label(trip.flying_minutes),
    trip.stops.join(" "),
    pilot,
  ]
}
