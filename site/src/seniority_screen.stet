// The seniority list, which a planner can put in order.
import avatar { Avatar }
import extra/sortable { Sortable }
import ../../share/ordering
import ../../src/account
import ../../src/seniority { Pilot }
import ./layout { Shell }

view SeniorityScreen() at "/seniority" in Shell {
  live me = await Server.account.me()
  live saved = await Server.seniority.list()
  live pilots = {
    var ids = @saved.map(pilot => pilot.id)
    for call in Server.seniority.move.pending {
      ids = ordering.placed(ids, call.args.id, call.args.before)
    }

    ids.filter_map(id => @saved.first_where(pilot => pilot.id == id))
  }

  <title>"Seniority"</title>
  <header>
    <hgroup>
      <h1>"Seniority"</h1>
      <p>
        "Trips are awarded from the top down, in the order that stands when bidding closes."
        if @me.is_planner { " Drag a pilot to move them." }
      </p>
    </hgroup>
  </header>
  if @pilots.is_empty() {
    <p class="empty">"There are no pilots yet." <a href="/people">"Invite the first"</a></p>
  } else if @me.is_planner {
    <Sortable
      class="seniority"
      items={@pilots}
      id={pilot => pilot.id}
      name={pilot => pilot.name}
      label="Seniority list"
      on.move={Server.seniority.move(value.id, value.before)}
    >
      view row(pilot) {
        <PilotLine pilot={pilot} rank={(@pilots.find(pilot) else 0) + 1}/>
      }
    </Sortable>
  } else {
    <ol class="list seniority">
      for i, pilot in @pilots { <li><PilotLine pilot={pilot} rank={i + 1}/></li> }
    </ol>
  }
}

view PilotLine(pilot: Pilot, rank: Int) {
  <span class="person">
    <span class="rank">"{rank}"</span>
    <Avatar name={pilot.name}/>
    <span class="pilot-name">{pilot.name}</span>
  </span>
}
