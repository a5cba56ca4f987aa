// The tables under a planner's roster.
import fields
import extra/data_table
import ../../share/line { Line }
import ../../share/trip { Trip, hours_label }
import ../../src/roster { Entry, NamedPlace, Uncovered }
import ./trip_table { TripName }

// `pilots` names the trip's pilot, or those who have room for it.
data CoverRow { trip: Trip, pilots: Text }
CoverRow is fields.Fields

pub view UncoveredTable(base: Str, uncovered: [Uncovered], on.pick: Text) {
  <CoverTable
    base={base}
    rows={uncovered.map(it => CoverRow { trip: it.trip, pilots: it.pilots_with_room.join(", ") })}
    is_covered={false}
    on.pick={on.pick(value)}
  />
}

pub view CoveredTable(base: Str, lines: [Line], on.pick: Text) {
  <CoverTable
    base={base}
    rows={lines.flat_map(line => line.trips.map(trip => CoverRow { trip, pilots: line.name }))}
    is_covered
    on.pick={on.pick(value)}
  />
}

view CoverTable(base: Str, rows: List<CoverRow>, is_covered: Bool, on.pick: Text) {
  live verb = if is_covered { "Change" } else { "Assign" }
  live columns = [
    data_table.column("trip.code", "Trip", cell_class: "wrap"),
    data_table.column("trip.report.at", "Report", searchable: false),
    data_table.column("trip.release.at", "Release", searchable: false),
    data_table.column("trip.flying_minutes", "Flying", searchable: false),
    data_table.column(
      "pilots",
      if is_covered { "Pilot" } else { "Who has room for it" },
      cell_class: "wrap",
    ),
    data_table.actions_column(@verb, width: 100),
  ]
  live table = data_table.table(rows, it => it.trip.code, @columns, default_sort: "trip.report.at")

  <data_table.Search table={@table} label="Find a trip or a pilot"/>
  <data_table.Table
    table={@table}
    label={if is_covered { "Covered trips" } else { "Uncovered trips" }}
    empty="No trip has a pilot."
  >
    view cell(row, field) {
      code = row.trip.code
      match field {
        "trip.code" => <TripName trip={row.trip} base={base}/>
        "trip.report.at" => "{row.trip.report.label()}"
        "trip.release.at" => "{row.trip.release.label()}"
        "trip.flying_minutes" => "{hours_label(row.trip.flying_minutes)}"
        "pilots" => if row.pilots.is_empty() {
          <span class="room danger">"Nobody"</span>
        } else {
          <span class="room">{row.pilots}</span>
        }
        else => <button class="small" aria-label="{@verb} {code}" on.click={on.pick(code)}>
          {@verb}
        </button>
      }
    }
  </data_table.Table>
  if @table.page_count > 1 { <data_table.Footer table={@table}/> }
}

// `order` keeps apart the changes that were made in the same minute.
data HistoryRow { order: Int, time: Text, code: Text, from: Text, to: Text, planner: Text }
HistoryRow is fields.Fields

fn HistoryRow.new(order: Int, entry: Entry) -> HistoryRow {
  HistoryRow {
    order,
    time: entry.at.label(),
    code: entry.code,
    from: describe(entry.from, entry.retiming?.before),
    to: describe(entry.to, entry.retiming?.after),
    planner: entry.planner,
  }
}

// Only a retiming shows the trip's figures.
fn describe(place: NamedPlace, retimed: read Trip?) -> Text {
  if retimed is some(trip) { "{in_words(place)}: {trip.figures()}" } else { in_words(place) }
}

fn in_words(place: NamedPlace) -> Text {
  match place {
    :unposted => "New trip"
    :uncovered => "Uncovered"
    :with_pilot(name) => name
    :canceled => "Canceled"
  }
}

pub view HistoryTable(entries: [Entry]) {
  live rows = List.filled_by(entries.size, i => HistoryRow(i, entries[i]))
  live columns = [
    data_table.column("code", "Trip"),
    data_table.column("from", "From", cell_class: "wrap"),
    data_table.column("to", "To", cell_class: "wrap"),
    data_table.column("planner", "By", cell_class: "wrap"),
    data_table.column("order", "When", searchable: false),
  ]
  live table = data_table.table(@rows, row => "{row.order}", @columns, default_sort: "-order")

  <data_table.Search table={@table} label="Find a trip or a person"/>
  <data_table.Table table={@table} label="History" empty="Nothing has changed since the award.">
    view cell(row, field) {
      <span class="entry">
        if field == "order" { "{row.time}" } else { "{@table.cell_text(row, field)}" }
      </span>
    }
  </data_table.Table>
  if @table.page_count > 1 { <data_table.Footer table={@table}/> }
}
