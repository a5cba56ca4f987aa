// Trips drawn as bars over the days that they take.
import locale
import time { Date, YearMonth }
import ../../share/fitting { Booking }
import ../../share/trip { Trip, hours_label }

// `nearby` are trips from other months, which are drawn faintly.
pub view Calendar(month: YearMonth, trips: [Trip], nearby: [Booking], ...div) {
  live last_day =
    max(month.last_day(), trips.map(trip => trip.release.date()).max() else month.last_day())
  live mondays = month.first_day().monday().through(@last_day).filter(date => date.weekday() == 1)

  <div class="calendar" ...>
    <div class="weekdays" aria-hidden="true">
      for weekday in 1..=7 { <span>{locale.weekday_name(weekday, short: true)}</span> }
    </div>
    for monday in @mondays key monday {
      sunday = monday.plus_days(6) else monday
      <div class="week">
        for date in monday.through(sunday) key date {
          <span class="date" class.outside={date.year_month() != month} aria-hidden="true">
            "{date.day}"
          </span>
        }
        <TripBars trips={nearby.map(it => it.trip)} first={monday} last={sunday} tone={:nearby}/>
        <TripBars trips={trips} first={monday} last={sunday}/>
      </div>
    }
  </div>
}

pub type Tone = flown | nearby | uncovered

// Draw these in a grid that has a column for each day from `first` to `last`. If they're
// pickable, a click sends a trip's code. The Tab key skips them, so give it another way.
pub view TripBars(
  trips: [Trip],
  first: Date,
  last: Date,
  tone: Tone = :flown,
  is_pickable: Bool = false,
  on.pick: Text,
) {
  for i, trip in trips.sorted_by(it => it.report.at) key i {
    (start, end) = (max(first, trip.report.date()), min(last, trip.release.date()))
    if start > end { continue }
    summary = "{trip.code}: {trip.report.label()} to {trip.release.label()}, flying {hours_label(trip.flying_minutes)}"
    <span
      class="bar bar-{tone.name}"
      class.pickable={is_pickable}
      class.began-earlier={trip.report.date() < first}
      class.goes-on={trip.release.date() > last}
      style.grid-column-start="{time.days_between(first, start) + 1}"
      style.grid-column-end="{time.days_between(first, end) + 2}"
      role={if is_pickable { "button" } else { "img" }}
      tabindex={if is_pickable { -1 }}
      aria-label={summary}
      data-tip={summary}
      on.click={on.pick(trip.code)}
      on.keydown.enter={on.pick(trip.code)}
    >
      <b>{trip.code}</b>" "<small>{trip.stops.join(" ")}</small>
    </span>
  }
}
