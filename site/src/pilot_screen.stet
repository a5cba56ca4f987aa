// A month as a pilot sees it.
import time { YearMonth }
import ../../src/bids
import ../../src/months
import ../../src/schedules
import ../../src/seniority
import ./bidding { Bidding }
import ./downloads { CalendarButton }
import ./layout { Shell }
import ./month_parts { MonthHeader }
import ./my_schedule { MySchedule, NotInAward }

view PilotScreen(id: YearMonth) at "/months/{id}" in Shell {
  live month = await Server.months.get(id)
  live ranking = await Server.bids.mine(id)
  live standing = await Server.seniority.my_standing()
  live award = await Server.schedules.mine(id)
  live nearby = await Server.schedules.my_nearby_trips(id)
  live carryover = await Server.schedules.my_carryover(id)
  live mine = await Server.schedules.my_trips(id)

  <MonthHeader month={@month}>
    if not @mine.trips.is_empty() { <CalendarButton month={@month} mine={@mine}/> }
  </MonthHeader>
  if @award is not none or not @mine.changes.is_empty() {
    <MySchedule month={@month} award={@award} mine={@mine} nearby={@nearby} carryover={@carryover}/>
  } else if @month.status is :awarded {
    <NotInAward/>
  } else if @standing is some(standing) {
    <Bidding
      month={@month}
      saved_ranking={@ranking}
      standing={standing}
      nearby={@nearby}
      carryover={@carryover}
    />
  } else {
    <p class="empty">"Only pilots on the seniority list can bid."</p>
  }
}
