// The tables under a planner's roster.
import fields
import extra/data_table
import ../../share/trip { Trip, hours_label }
import ../../src/roster { Line, Uncovered }
import ./trip_table { TripName }

// `pilots` names the trip's pilot, or those who have room for it.
data CoverRow { trip: Trip, pilots: Text }
CoverRow is fields.Fields

pub view UncoveredTable(base: Str, uncovered: [Uncovered], on.pick: Text) {
  <CoverTable
    base={base}
    rows={uncovered.map(it => CoverRow { trip: it.trip, pilots: it.pilots_with_room.join(", ") })}
    is_covered={false}
    on.pick={on.pick(value)}
  />
}

pub view CoveredTable(base: Str, lines: [Line], on.pick: Text) {
  <CoverTable
    base={base}
    rows={lines.flat_map(line => line.trips.map(trip => CoverRow { trip, pilots: line.name }))}
    is_covered
    on.pick={on.pick(value)}
  />
}

view CoverTable(base: Str, rows: List<CoverRow>, is_covered: Bool, on.pick: Text) {
  live verb = if is_covered { "Change" } else { "Assign" }
  live columns = [
    data_table.column("trip.code", "Trip", cell_class: "wrap"),
    data_table.column("trip.report.at", "Report", searchable: false),
    data_table.column("trip.release.at", "Release", searchable: false),
    data_table.column("trip.flying_minutes", "Flying", searchable: false),
    data_table.column(
      "pilots",
      if is_covered { "Pilot" } else { "Who has room for it" },
      cell_class: "wrap",
    ),
    data_table.actions_column(@verb, width: 100),
  ]
  live table = data_table.table(rows, it => it.trip.code, @columns, default_sort: "trip.report.at")

  <data_table.Search table={@table} label="Find a trip or a pilot"/>
  <data_table.Table
    table={@table}
    label={if is_covered { "Covered trips" } else { "Uncovered trips" }}
    empty="No trip has a pilot."
  >
    view cell(row, field) {
      code = row.trip.code
      match field {
        "trip.code" => <TripName trip={row.trip} base={base}/>
        "trip.report.at" => "{row.trip.report.label()}"
        "trip.release.at" => "{row.trip.release.label()}"
        "trip.flying_minutes" => "{hours_label(row.trip.flying_minutes)}"
        "pilots" => if row.pilots.is_empty() {
          <span class="room danger">"Nobody"</span>
        } else {
          <span class="room">{row.pilots}</span>
        }
        else => <button class="small" aria-label="{@verb} {code}" on.click={on.pick(code)}>
          {@verb}
        </button>
      }
    }
  </data_table.Table>
  if @table.page_count > 1 { <data_table.Footer table={@table}/> }
}
