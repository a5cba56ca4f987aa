// A month as its planner sees it.
import calls
import icons { Icon }
import time { YearMonth }
import extra/data_table
import widgets/dialog
import ../../share/trip { Trip, hours_label, to_be_flown, total_flying }
import ../../src/months { Posting }
import ../../src/trips
import ./layout { Shell }
import ./month_buttons { DeleteButton, OpenButton, TermsButton }
import ./month_parts { DeadlineStat, MonthHeader, Stat }
import ./trip_forms { EditTripDialog, NewTripDialog }
import ./trip_table { TripTable }

view PlanningScreen(id: YearMonth) at "/planning/{id}" in Shell {
  live month = await Server.months.get(id)

  <MonthHeader month={@month}>
    if @month.status is :draft { <DeleteButton month={@month}/> }
    <TermsButton month={@month}/>
    if @month.status is :draft { <OpenButton month={@month}/> }
  </MonthHeader>
  <Figures month={@month}/>
  <PostedTrips month={@month}/>
}

view Figures(month: Posting) {
  live flown = to_be_flown(month.trips)

  <dl class="stats">
    <Stat label="Trips" figure="{@flown.size}"/>
    <Stat label="Flying to cover" figure={hours_label(total_flying(@flown))}/>
    <DeadlineStat month={month}/>
  </dl>
}

view PostedTrips(month: Posting) {
  var is_adding = false
  var edited_code: Text? = none

  <TripTable
    month={month}
    trips={month.trips}
    label="Posted trips"
    empty="No trips have been posted yet."
    last_column={data_table.actions_column("Change", width: 120)}
  >
    view tools() {
      <button on.click={@is_adding = true}><Icon name={icons.plus}/>"Add a trip"</button>
    }
    view extra(trip) {
      if month.status is :draft {
        <DraftButtons month={month.id} trip={trip} on.edit={@edited_code = trip.code}/>
      } else if trip.is_withdrawn {
        <span class="badge danger">"Withdrawn"</span>
      } else {
        <WithdrawButton month={month.id} code={trip.code}/>
      }
    }
  </TripTable>
  if @is_adding {
    <NewTripDialog month={month.id} on.close={@is_adding = false}/>
  }
  if month.trips.first_where(trip => trip.code == @edited_code) is some(edited) {
    <EditTripDialog month={month.id} trip={edited} on.close={@edited_code = none}/>
  }
}

view DraftButtons(month: YearMonth, trip: Trip, on.edit) {
  live decision = calls.deciding_on(trip)

  <button
    class="ghost icon small"
    aria-label="Edit {trip.code}"
    data-tip="Edit"
    on.click={on.edit()}
  >
    <Icon name={icons.pencil}/>
  </button>
  <button
    class="ghost icon small"
    aria-label="Remove {trip.code}"
    data-tip="Remove"
    on.click={
      if await dialog.confirm(
        "Remove trip {trip.code}?",
        accept: "Remove trip",
        is_destructive: true,
      ) {
        await Server.trips.remove(month, @decision.seen)
      }
    }
  >
    <Icon name={icons.trash}/>
  </button>
}

view WithdrawButton(month: YearMonth, code: Str) {
  <button
    class="ghost small"
    aria-label="Withdraw {code}"
    on.click={
      detail = "Nobody will be awarded it. This can't be undone."
      if await dialog.confirm(
        "Withdraw trip {code}?",
        detail: detail,
        accept: "Withdraw trip",
        is_destructive: true,
      ) {
        await Server.trips.withdraw(month, code)
      }
    }
  >
    "Withdraw"
  </button>
}
