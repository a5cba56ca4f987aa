// The first screen, which lists the months.
import icons { Icon }
import locale
import widgets/relative_time { RelativeTime }
import ../../share/base_time { month_title }
import ../../src/account
import ../../src/overview { Progress, Summary }
import ./layout { Shell }
import ./month_forms { NewMonthDialog }
import ./month_parts { StatusBadge }

view MonthsScreen() at "/" in Shell {
  live me = await Server.account.me()
  live summaries = await Server.overview.list()
  var is_adding = false

  <header>
    <h1>"Months"</h1>
    if @me.is_planner {
      <button class="primary" on.click={@is_adding = true}>
        <Icon name={icons.plus}/>"Set up a month"
      </button>
    }
  </header>
  <div class="two-panes">
    <div class="stack">
      if @summaries.is_empty() {
        <p class="empty">
          if @me.is_planner {
            "Invite your pilots under People, and then set up the first month."
          } else {
            "There's nothing to bid on yet."
          }
        </p>
      }
      for month in @summaries { <MonthCard month={month} is_planner={@me.is_planner}/> }
    </div>
    <HowItWorks/>
  </div>
  if @is_adding {
    <NewMonthDialog existing={@summaries} on.close={@is_adding = false}/>
  }
}

view MonthCard(month: Summary, is_planner: Bool) {
  <a
    class="card month"
    href={if is_planner { "/planning/{month.id}" } else { "/months/{month.id}" }}
  >
    <span class="leaf" aria-hidden="true">{locale.month_name(month.id.month, short: true)}</span>
    <div>
      <h2 class="row">{month_title(month.id)}<StatusBadge status={month.status}/></h2>
      <p class="progress">{describe(month.progress)}</p>
      <small class="muted">
        "{month.trip_count.with_noun("trip", "trips")} from {month.base.airport}"
        if month.status is :open {
          " · Closes " <RelativeTime at={month.deadline.at}/> ", on {month.deadline.label()}"
        }
      </small>
    </div>
    <Icon name={icons.chevron_right}/>
  </a>
}

fn describe(progress: Progress) -> Text {
  match progress {
    :not_open => "Pilots can't see this yet."
    :pilots_yet_to_bid(0) => "Every pilot has bid."
    :pilots_yet_to_bid(count) => "{count.with_noun("pilot has", "pilots have")} yet to bid."
    :trips_uncovered(0) => "Every trip has a pilot."
    :trips_uncovered(count) => "{count.with_noun("trip is", "trips are")} uncovered."
    :my_wishes(0) => "You haven't ranked any trips yet."
    :my_wishes(count) => "You've ranked {count.with_noun("trip", "trips")}."
    :my_trips(0) => "You have no trips."
    :my_trips(count) => "You have {count.with_noun("trip", "trips")}."
  }
}

view HowItWorks() {
  <aside class="how">
    <h2>"How bidding works"</h2>
    <ol>
      <li><b>"The planner posts the trips."</b>" Each begins and ends at base."</li>
      <li>
        <b>"Pilots rank the ones they want."</b>" Nobody else sees a ranking, not even the planner."
      </li>
      <li>
        <b>"The most senior goes first."</b>
        " At closing, each pilot gets every wish that's still free, leaves enough rest and stays within the month's flying."
      </li>
      <li>
        <b>"Every refusal is explained."</b>
        " Asking for a popular trip costs nothing, so rank what you really want."
      </li>
    </ol>
  </aside>
}
