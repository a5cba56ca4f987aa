// A pilot's schedule, and what became of each of their wishes.
import extra/data_table
import ../../share/carryover { Carryover }
import ../../share/fitting { Booking, granted }
import ../../share/trip { days_off }
import ../../src/months { Posting }
import ../../src/schedules { MyAward }
import ./calendar { Calendar }
import ./month_parts { FlyingStat, Stat }
import ./trip_table { TripTable }
import ./wish_line { WishLine }

pub view MySchedule(month: Posting, award: MyAward, nearby: List<Booking>, carryover: Carryover) {
  live won = granted(award.decisions)

  <dl class="stats">
    <Stat label="Wishes granted" figure="{@won.size} of {award.decisions.size}"/>
    <Stat label="Your seniority" figure="{award.standing.place} of {award.standing.pilot_count}"/>
    <Stat label="Days off" figure="{days_off(month.id, @won + nearby.map(it => it.trip))}"/>
    <FlyingStat label="Flying" trips={@won} carryover={carryover} limits={month.limits}/>
  </dl>
  <div class="two-panes">
    <div class="stack">
      <h2>"Your schedule"</h2>
      <Calendar month={month.id} trips={@won} nearby={nearby}/>
      <TripTable
        month={month}
        trips={@won}
        label="Your trips"
        empty="You have no trips this month."
        last_column={data_table.actions_column("Your ranking", width: 92)}
        is_compact
        has_toolbar={false}
      >
        view extra(trip) {
          if award.decisions.find_where(decision => decision.trip == trip) is some(index) {
            <span class="badge primary">"No. {index + 1}"</span>
          }
        }
      </TripTable>
    </div>
    <aside class="card stack">
      <h2>"What became of each wish"</h2>
      if award.decisions.is_empty() { <p class="empty">"You didn't rank any trips."</p> }
      <ol class="list">
        for i, decision in award.decisions key decision.trip.code {
          <li>
            <WishLine rank={i + 1} decision={decision} limits={month.limits}>
              if decision.verdict is :granted {
                <span class="badge success">"Granted"</span>
              } else {
                <span class="badge">"Refused"</span>
              }
            </WishLine>
          </li>
        }
      </ol>
    </aside>
  </div>
}
