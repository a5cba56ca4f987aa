// The trips that a pilot can add to their ranking, and ways to narrow them down.
import icons { Icon }
import locale
import time { Date, YearMonth }
import extra/data_table
import widgets/menus
import ../../share/fitting { Turn }
import ../../share/trip { Trip, without_withdrawn }
import ../../src/bids
import ../../src/months { Posting }
import ./trip_table { TripTable }

// `held` are the ranked trips that fit together.
pub view TripChooser(month: Posting, ranking: [Text], turn: Turn, held: [Trip]) {
  var free_days: List<Date> = []
  var only_fitting = false
  live offered = without_withdrawn(month.trips).filter(trip => {
    not trip.dates().any(date => @free_days.has(date))
      and (not @only_fitting or held.has(trip) or turn.judge(trip, held) is :granted)
  })

  <TripTable
    month={month}
    trips={@offered}
    label="Trips"
    empty="No trip matches."
    last_column={data_table.actions_column("Your ranking", width: 92)}
    is_compact
  >
    view tools() {
      <FreeDays month={month.id} chosen={edit @free_days}/>
      <label>
        <input type="checkbox" role="switch" checked={edit @only_fitting}/>"Only what fits"
      </label>
    }
    view extra(trip) {
      if ranking.find(trip.code) is some(index) {
        <span class="badge primary">"No. {index + 1}"</span>
      } else {
        <button
          class="small"
          aria-label="Add {trip.code}"
          on.click={Server.bids.change(month.id, trip.code, :add)}
        >
          <Icon name={icons.plus}/>"Add"
        </button>
      }
    }
  </TripTable>
}

view FreeDays(month: YearMonth, edit chosen: List<Date>) {
  fn toggle(date: Date) {
    if @chosen.has(date) { @chosen.retain(other => other != date) } else { @chosen.push(date) }
  }

  <menus.Popover popup_label="Days to avoid">
    view label() {
      <Icon name={icons.calendar_off}/>
      if @chosen.is_empty() {
        "Avoid days"
      } else {
        "Avoiding {@chosen.size.with_noun("day", "days")}"
      }
    }
    <small class="muted">
      "This hides the trips that touch these days. It doesn't change your ranking."
    </small>
    <div class="day-grid">
      for weekday in 1..=7 {
        <small class="muted">{locale.weekday_name(weekday, short: true)}</small>
      }
      for date in month.first_day().through(month.last_day()) key date {
        <button
          class="ghost small"
          aria-label={locale.date(date, :month_and_day)}
          aria-pressed={@chosen.has(date)}
          style.grid-column-start="{date.weekday()}"
          on.click={toggle(date)}
        >
          "{date.day}"
        </button>
      }
    </div>
  </menus.Popover>
}
