// What the screens about one month share.
import widgets/relative_time { RelativeTime }
import ../../share/base_time { month_title }
import ../../share/carryover { Carryover }
import ../../share/limits { Limits }
import ../../share/trip { Trip, hours_label }
import ../../src/months { Posting, Status }

// `children` are the screen's buttons.
pub view MonthHeader(month: Posting, children: view()) {
  <title>{month_title(month.id)}</title>
  <header>
    <hgroup>
      <h1 class="row">{month_title(month.id)}<StatusBadge status={month.status}/></h1>
      <p>
        "At least {month.limits.min_rest_hours} h of rest between trips · "
        "At most {month.limits.max_flying_hours} h of flying · Times are local to {month.base.airport}"
      </p>
    </hgroup>
    <div class="row">children()</div>
  </header>
}

pub view Stat(label: Str, figure: Str, children: view()) {
  <div>
    <dt>{label}</dt>
    <dd class="figure">{figure}</dd>
    <dd>children()</dd>
  </div>
}

pub view DeadlineStat(month: Posting) {
  <Stat label="Deadline" figure={month.deadline.label()}>
    <RelativeTime at={month.deadline.at}/>
  </Stat>
}

pub view FlyingStat(label: Str, trips: [Trip], carryover: Carryover, limits: Limits) {
  live minutes = carryover.month_total(trips)
  live runs_on = carryover.runs_on(trips)

  <Stat label={label} figure="{hours_label(@minutes)} of {limits.max_flying_hours}:00">
    <progress aria-label={label} value={@minutes} max={limits.max_flying_hours * 60}></progress>
    if carryover.carried_in > 0 {
      <div class="carryover">"Includes {hours_label(carryover.carried_in)} carried in"</div>
    }
    if @runs_on > 0 {
      <div class="carryover">"Another {hours_label(@runs_on)} runs on"</div>
    }
  </Stat>
}

pub view StatusBadge(status: Status) {
  match status {
    :draft => <span class="badge">"Draft"</span>
    :open => <span class="badge warning">"Open for bids"</span>
    :awarded => <span class="badge success">"Awarded"</span>
  }
}
