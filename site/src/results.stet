// An awarded month as its planner sees it, with the trips that still need a pilot.
import locale
import time { YearMonth }
import extra/data_table
import ../../share/trip { Trip, hours_label, total_flying }
import ../../src/months { Posting }
import ../../src/roster { Roster, Uncovered }
import ./calendar { Tone, TripBars }
import ./month_parts { Stat }
import ./trip_table { TripName }

pub view Results(month: Posting, roster: Roster) {
  live awarded = roster.lines.flat_map(line => line.trips)
  live left = roster.uncovered.map(it => it.trip)

  <dl class="stats">
    <Stat label="Trips covered" figure="{@awarded.size} of {@awarded.size + @left.size}"/>
    <Stat label="Trips uncovered" figure="{@left.size}"/>
    <Stat label="Flying awarded" figure={hours_label(total_flying(@awarded))}/>
    <Stat label="Flying uncovered" figure={hours_label(total_flying(@left))}/>
  </dl>
  for line in roster.lines if line.has_left {
    <p class="alert warning">
      "{line.name} is no longer on the seniority list, but was awarded {locale.list(line.trips.map(trip => trip.code))}."
    </p>
  }
  <h2>"Roster"</h2>
  <div
    class="timeline"
    tabindex="0"
    role="group"
    aria-label="Roster"
    style.--days="{month.id.last_day().day}"
  >
    <DateLine month={month.id}/>
    for line in roster.lines {
      <TripLine
        month={month.id}
        name={line.name}
        trips={line.trips}
        minutes={line.carryover.month_total(line.trips)}
        nearby={line.nearby.map(it => it.trip)}
      />
    }
    if not @left.is_empty() {
      <TripLine
        month={month.id}
        name="Uncovered"
        trips={@left}
        minutes={total_flying(@left)}
        tone={:uncovered}
      />
    }
  </div>
  <h2>"Uncovered trips"</h2>
  if @left.is_empty() {
    <p class="alert success">"Every trip has a pilot."</p>
  } else {
    <UncoveredTable base={month.base.airport} uncovered={roster.uncovered}/>
  }
}

view DateLine(month: YearMonth) {
  <div class="line dates" aria-hidden="true">
    <span class="line-name">"Pilot"</span>
    <div class="days">
      for date in month.first_day().through(month.last_day()) key date {
        <span class.weekend={date.weekday() > 5}>"{date.day}"</span>
      }
    </div>
    <span class="line-flying">"Flying"</span>
  </div>
}

view TripLine(
  month: YearMonth,
  name: Str,
  trips: [Trip],
  minutes: Int,
  nearby: [Trip] = [],
  tone: Tone = :flown,
) {
  <div class="line">
    <span class="line-name">{name}</span>
    <div class="days">
      <TripBars trips={nearby} first={month.first_day()} last={month.last_day()} tone={:nearby}/>
      <TripBars trips={trips} first={month.first_day()} last={month.last_day()} tone={tone}/>
    </div>
    <span class="line-flying">{hours_label(minutes)}</span>
  </div>
}

view UncoveredTable(base: Str, uncovered: List<Uncovered>) {
  live columns = [
    data_table.column("trip.code", "Trip", cell_class: "wrap"),
    data_table.column("trip.report.at", "Report"),
    data_table.column("trip.release.at", "Release"),
    data_table.column("trip.flying_minutes", "Flying"),
    data_table.column("room", "Who has room for it", cell_class: "wrap", has_data: false),
  ]
  live table =
    data_table.table(uncovered, it => it.trip.code, @columns, default_sort: "trip.report.at")

  <data_table.Table table={@table} label="Uncovered trips">
    view cell(row, field) {
      match field {
        "trip.code" => <TripName trip={row.trip} base={base}/>
        "trip.report.at" => "{row.trip.report.label()}"
        "trip.release.at" => "{row.trip.release.label()}"
        "trip.flying_minutes" => "{hours_label(row.trip.flying_minutes)}"
        else => if row.pilots_with_room.is_empty() {
          <span class="room danger">"Nobody"</span>
        } else {
          <span class="room">{row.pilots_with_room.join(", ")}</span>
        }
      }
    }
  </data_table.Table>
  if @table.page_count > 1 { <data_table.Footer table={@table}/> }
}
