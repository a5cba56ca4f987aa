// Posts many trips at once, from a spreadsheet that was saved as CSV.
import calls
import csv
import time { YearMonth }
import zone
import server/backend { Now, Staff }
import ../share/trip { TripDetails, sheet_columns }
import ./access
import ./state { Month, State }
import ./trips

// If any line has a mistake, nothing is posted. Returns how many trips there were.
export mutation add_all(staff: Staff, now: Now, edit db: State, id: YearMonth, sheet: Text) -> Int {
  month = access.month_to_plan(db, staff, id, now)
  rows = read_rows(sheet) catch csv.ParseError(problem) {
    fail mistake(problem.line, "Its cells don't match the headings.")
  }

  if rows.is_empty() { fail calls.invalid("That file has no trips in it.") }
  db.months.put(id, with_posted(month, id, rows))
  rows.size
}

fn with_posted(month: Month, id: YearMonth, rows: [(Int, TripDetails)]) -> Month {
  claim if succeeds {
    result.stage == month.stage and month.trips.is_prefix_of(result.trips)
  }

  claim if succeeds and month.is_valid(id) { result.is_valid(id) }

  var posted = month
  for (line, details) in rows {
    _ = trips.post(edit posted, id, details) catch refusal { fail mistake(line, refusal.message) }
  }

  posted
}

// Each row comes with the number of its line.
fn read_rows(sheet: Str) -> List<(Int, TripDetails)> {
  var reader = csv.named_reader(sheet, csv.guess_separator(sheet))
  reader.rename_columns(name => name.trim().lower_ascii())
  if not sheet_columns.all(column => reader.names.has(column)) {
    fail calls.invalid("The first line needs these headings: {sheet_columns.join(", ")}.")
  }

  var rows = List<(Int, TripDetails)>()
  while reader.next() {
    if reader.row.all(text => text.is_blank()) { continue }
    rows.push(
      (
        reader.line,
        TripDetails {
          code: cell(reader, "trip"),
          report: time_cell(reader, "report"),
          release: time_cell(reader, "release"),
          flying: cell(reader, "flying"),
          stops: cell(reader, "stops"),
        },
      )
    )
  }

  rows
}

fn cell(reader: csv.Reader, column: Str) -> Text {
  (reader.get(column) else panic("the headings have been checked")).trim()
}

fn time_cell(reader: csv.Reader, column: Str) -> zone.LocalTime {
  typed = cell(reader, column)

  // `read` would take a date by itself to mean midnight.
  if typed.has(':') and zone.LocalTime.read(typed.replace(" ", "T")) is some(local) { return local }
  fail mistake(reader.line, "Write the {column} in the form 2027-04-01 06:00.")
}

fn mistake(line: Int, message: Str) -> calls.CallError {
  calls.invalid("Line {line}: {message} No trips were added.")
}
