// The table of trips that planners and pilots both use.
import fields
import time { YearMonth }
import extra/data_table
import ../../share/trip { Trip, hours_label }
import ../../src/months { Posting }

// The values that the table searches, sorts and filters by.
data TripRow { trip: Trip, route: Text, days: Text }
TripRow is fields.Fields

fn TripRow.new(trip: Trip, base: Str) -> TripRow {
  TripRow { trip, route: trip.route(base), days: trip.dates().size.with_noun("day", "days") }
}

// `extra` draws the last column. A compact table leaves out the picture of the month.
pub view TripTable(
  month: Posting,
  trips: [Trip],
  label: Str,
  empty: Str,
  last_column: data_table.Column,
  extra: view(Trip),
  is_compact: Bool = false,
  has_toolbar: Bool = true,
  tools: view(),
) {
  live rows = trips.map(trip => TripRow(trip, month.base.airport))
  live columns = [
    data_table.column("trip.code", "Trip", cell_class: "wrap", also_shows: ["route"]),
    data_table.column("trip.report.at", "Report", searchable: false),
    data_table.column("trip.release.at", "Release", searchable: false),
    data_table.column(
      "strip",
      "In the month",
      hidden: is_compact,
      cell_class: "wide-only",
      has_data: false,
    ),
    data_table.column("days", "Length", filter: true),
    data_table.column("trip.flying_minutes", "Flying", searchable: false),
    last_column,
  ]
  live table =
    data_table.table(@rows, row => row.trip.code, @columns, default_sort: "trip.report.at")

  if has_toolbar {
    <div class="row">
      <div class="search"><data_table.Search table={@table}/></div>
      <data_table.Filter table={@table} field="days"/>
      tools()
    </div>
  }
  <data_table.Table table={@table} label={label} empty={empty}>
    // A `cell` here would be shared by the table's default slots, and a build refuses to share
    // `extra`.
    view body() {
      <data_table.Rows table={@table}>
        view row(index, row) {
          <data_table.TableRow table={@table} index={index} row={row}>
            view cell(record, field) {
              if field == "actions" {
                extra(record.trip)
              } else {
                <TripCell month={month} row={record} field={field}/>
              }
            }
          </data_table.TableRow>
        }
      </data_table.Rows>
    }
  </data_table.Table>
  if has_toolbar or @table.page_count > 1 { <data_table.Footer table={@table}/> }
}

view TripCell(month: Posting, row: TripRow, field: Str) {
  match field {
    "trip.code" => <TripName trip={row.trip} base={month.base.airport}/>
    "trip.report.at" => "{row.trip.report.label()}"
    "trip.release.at" => "{row.trip.release.label()}"
    "strip" => <MonthStrip month={month.id} trip={row.trip}/>
    "days" => "{row.days}"
    else => "{hours_label(row.trip.flying_minutes)}"
  }
}

pub view TripName(trip: Trip, base: Str) {
  <div class="trip-name"><b>{trip.code}</b>" "<small>{trip.route(base)}</small></div>
}

view MonthStrip(month: YearMonth, trip: Trip) {
  live away = trip.dates()

  <span class="strip" aria-hidden="true">
    for date in month.first_day().through(month.last_day()) key date {
      <i class.weekend={date.weekday() > 5} class.away={@away.has(date)}></i>
    }
  </span>
}
