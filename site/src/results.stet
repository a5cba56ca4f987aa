// An awarded month as its planner sees it, with the trips that still need a pilot.
import locale
import time { YearMonth }
import widgets/tabs
import ../../share/trip { Trip, hours_label, total_flying }
import ../../src/months { Posting }
import ../../src/roster { Entry, Roster }
import ./calendar { Tone, TripBars }
import ./change_dialog { ChangeDialog }
import ./month_parts { Stat }
import ./roster_tables { CoveredTable, HistoryTable, UncoveredTable }

type Tab = uncovered | covered | history

// `invited` has the ids of those who haven't accepted their invitation.
pub view Results(month: Posting, roster: Roster, changes: [Entry], invited: [Text]) {
  live covered = roster.lines.flat_map(line => line.trips)
  live left = roster.uncovered.map(it => it.trip)
  var tab = Tab.uncovered
  var picked_code: Text? = none

  <dl class="stats">
    <Stat label="Trips covered" figure="{@covered.size} of {@covered.size + @left.size}"/>
    <Stat label="Trips uncovered" figure="{@left.size}"/>
    <Stat label="Flying covered" figure={hours_label(total_flying(@covered))}/>
    <Stat label="Flying uncovered" figure={hours_label(total_flying(@left))}/>
  </dl>
  for line in roster.lines if line.has_left {
    <p class="alert warning">
      "{line.name} is no longer on the seniority list, but still has {locale.list(line.trips.map(trip => trip.code))}."
    </p>
  }
  for line in roster.lines if invited.has(line.id) and not line.trips.is_empty() {
    <p class="alert warning only-invited">
      "{line.name} is only invited and can't sign in yet, but has {locale.list(line.trips.map(trip => trip.code))}."
    </p>
  }
  <h2>"Roster"</h2>
  <div
    class="timeline"
    tabindex="0"
    role="group"
    aria-label="Roster"
    style.--days="{month.id.last_day().day}"
  >
    <DateLine month={month.id}/>
    for line in roster.lines {
      <TripLine
        month={month.id}
        name={line.name}
        trips={line.trips}
        minutes={line.minutes()}
        nearby={line.nearby.map(it => it.trip)}
        on.pick={@picked_code = value}
      />
    }
    if not @left.is_empty() {
      <TripLine
        month={month.id}
        name="Uncovered"
        trips={@left}
        minutes={total_flying(@left)}
        tone={:uncovered}
        on.pick={@picked_code = value}
      />
    }
  </div>
  <tabs.Tabs id="lists" aria-label="Show" items={Tab.all} selected={@tab} on.select={@tab = value}>
    view label(choice) {
      match choice {
        :uncovered => "Uncovered ({@left.size})"
        :covered => "Covered ({@covered.size})"
        :history => "History ({changes.size})"
      }
    }
  </tabs.Tabs>
  <tabs.Panel id="lists" class="stack">
    base = month.base.airport
    match @tab {
      :uncovered if @left.is_empty() => <p class="alert success">"Every trip has a pilot."</p>
      :uncovered => <UncoveredTable
        base={base}
        uncovered={roster.uncovered}
        on.pick={@picked_code = value}
      />
      :covered => <CoveredTable base={base} lines={roster.lines} on.pick={@picked_code = value}/>
      :history => <HistoryTable entries={changes}/>
    }
  </tabs.Panel>
  if (@covered + @left).first_where(trip => trip.code == @picked_code) is some(picked) {
    <ChangeDialog
      month={month}
      trip={picked}
      holder={copy roster.lines.first_where(line => line.trips.has(picked))}
      invited={invited}
      on.close={@picked_code = none}
    />
  }
}

view DateLine(month: YearMonth) {
  <div class="line dates" aria-hidden="true">
    <span class="line-name">"Pilot"</span>
    <div class="days">
      for date in month.first_day().through(month.last_day()) key date {
        <span class.weekend={date.weekday() > 5}>"{date.day}"</span>
      }
    </div>
    <span class="line-flying">"Flying"</span>
  </div>
}

view TripLine(
  month: YearMonth,
  name: Str,
  trips: [Trip],
  minutes: Int,
  nearby: [Trip] = [],
  tone: Tone = :flown,
  on.pick: Text,
) {
  <div class="line">
    <span class="line-name">{name}</span>
    <div class="days">
      <TripBars trips={nearby} first={month.first_day()} last={month.last_day()} tone={:nearby}/>
      <TripBars
        trips={trips}
        first={month.first_day()}
        last={month.last_day()}
        tone={tone}
        is_pickable
        on.pick={on.pick(value)}
      />
    </div>
    <span class="line-flying">{hours_label(minutes)}</span>
  </div>
}
