// A month as a pilot sees it.
import time { YearMonth }
import ../../share/fitting { granted }
import ../../src/bids
import ../../src/months
import ../../src/schedules
import ../../src/seniority
import ./bidding { Bidding }
import ./downloads { CalendarButton }
import ./layout { Shell }
import ./month_parts { MonthHeader }
import ./my_schedule { MySchedule }

view PilotScreen(id: YearMonth) at "/months/{id}" in Shell {
  live month = await Server.months.get(id)
  live ranking = await Server.bids.mine(id)
  live standing = await Server.seniority.my_standing()
  live award = await Server.schedules.mine(id)
  live nearby = await Server.schedules.my_nearby_trips(id)
  live carryover = await Server.schedules.my_carryover(id)
  live won = granted(@award?.decisions else [])

  <MonthHeader month={@month}>
    if not @won.is_empty() { <CalendarButton month={@month} trips={@won}/> }
  </MonthHeader>
  if @award is some(award) {
    <MySchedule month={@month} award={award} nearby={@nearby} carryover={@carryover}/>
  } else if @month.status is :awarded {
    <p class="empty">"You weren't on the seniority list when this month was awarded."</p>
  } else if @standing is some(standing) {
    <Bidding
      month={@month}
      saved_ranking={@ranking}
      standing={standing}
      nearby={@nearby}
      carryover={@carryover}
    />
  } else {
    <p class="empty">"Only pilots on the seniority list can bid."</p>
  }
}
