// The first screen, which lists the months.
import ../../share/base_time { month_title }
import ../../src/months
import ./layout { Shell }
import ./month_forms { NewMonthDialog }

view MonthsScreen() at "/" in Shell {
  live summaries = await Server.months.list()
  var is_adding = false

  <header>
    <h1>"Months"</h1>
    <button class="primary" on.click={@is_adding = true}>"Set up a month"</button>
  </header>
  <ul class="list">
    for month in @summaries {
      <li>
        <a href="/planning/{month.id}">{month_title(month.id)}</a>
        <small>{month.deadline.label()}</small>
      </li>
    }
  </ul>
  if @is_adding {
    <NewMonthDialog existing={@summaries} on.close={@is_adding = false}/>
  }
}
