// A pilot's schedule, and what became of each of their wishes.
import extra/data_table
import ../../share/carryover { Carryover }
import ../../share/fitting { Booking, Decision, granted }
import ../../share/limits { Limits }
import ../../share/trip { Trip, days_off, in_flying_order }
import ../../src/months { Posting }
import ../../src/schedules { MyAward, MyTrips }
import ./calendar { Calendar }
import ./month_parts { FlyingStat, Stat }
import ./my_changes { MyChanges, is_assigned }
import ./trip_table { TripTable }
import ./wish_line { WishLine }

// A pilot who joined after the award has none.
pub view MySchedule(
  month: Posting,
  award: MyAward?,
  mine: MyTrips,
  nearby: List<Booking>,
  carryover: Carryover,
) {
  live decisions = award?.decisions else []

  <dl class="stats">
    if award?.standing is some(standing) {
      <Stat label="Wishes granted" figure="{granted(@decisions).size} of {@decisions.size}"/>
      <Stat label="Your seniority" figure="{standing.place} of {standing.pilot_count}"/>
    }
    <Stat label="Days off" figure="{days_off(month.id, mine.trips + nearby.map(it => it.trip))}"/>
    <FlyingStat label="Flying" trips={mine.trips} carryover={carryover} limits={month.limits}/>
  </dl>
  <div class="two-panes">
    <div class="stack">
      <h2>"Your schedule"</h2>
      <Calendar month={month.id} trips={mine.trips} nearby={nearby}/>
      <TripTable
        month={month}
        trips={mine.trips}
        label="Your trips"
        empty="You have no trips this month."
        last_column={data_table.actions_column("Your ranking", width: 92)}
        is_compact
        has_toolbar={false}
      >
        view extra(trip) {
          if is_assigned(mine, trip) {
            <span class="badge warning">"Assigned"</span>
          } else if @decisions.find_where(it => it.trip.code == trip.code) is some(index) {
            <span class="badge primary">"No. {index + 1}"</span>
          }
        }
      </TripTable>
      if not mine.changes.is_empty() { <MyChanges changes={mine.changes}/> }
    </div>
    if award is none {
      <NotInAward/>
    } else {
      <Wishes
        decisions={@decisions}
        limits={month.limits}
        is_outdated={is_outdated(@decisions, mine.trips, nearby)}
      />
    }
  </div>
}

pub view NotInAward() {
  <p class="empty">"You weren't on the seniority list when this month was awarded."</p>
}

// The pilot's trips aren't those that were granted, or a reason names one that they no longer have.
fn is_outdated(decisions: [Decision], trips: [Trip], nearby: [Booking]) -> Bool {
  trips != in_flying_order(granted(decisions)) or decisions.any(decision => match decision.verdict {
    :overlaps(other) | :short_of_rest(other, _) | :too_little_rest(other) =>
      not trips.has(other) and not nearby.any(it => it.trip == other)
    else => false
  })
}

view Wishes(decisions: [Decision], limits: Limits, is_outdated: Bool) {
  <aside class="card stack">
    <h2>"What became of each wish"</h2>
    if is_outdated {
      <p class="alert outdated">
        "This is as it was at the award. Your schedule has changed since."
      </p>
    }
    if decisions.is_empty() { <p class="empty">"You didn't rank any trips."</p> }
    <ol class="list">
      for i, decision in decisions key decision.trip.code {
        <li>
          <WishLine rank={i + 1} decision={decision} limits={limits}>
            if decision.verdict is :granted {
              <span class="badge success">"Granted"</span>
            } else {
              <span class="badge">"Refused"</span>
            }
          </WishLine>
        </li>
      }
    </ol>
  </aside>
}
