// A month as a pilot sees it.
import time { YearMonth }
import ../../src/bids
import ../../src/months
import ../../src/seniority
import ./bidding { Bidding }
import ./layout { Shell }
import ./month_parts { MonthHeader }

view PilotScreen(id: YearMonth) at "/months/{id}" in Shell {
  live month = await Server.months.get(id)
  live ranking = await Server.bids.mine(id)
  live standing = await Server.seniority.my_standing()

  <MonthHeader month={@month}/>
  if @standing is some(standing) {
    <Bidding month={@month} saved_ranking={@ranking} standing={standing}/>
  } else {
    <p class="empty">"Only pilots on the seniority list can bid."</p>
  }
}
