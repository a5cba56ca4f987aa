// A month as its planner sees it.
import calls
import icons { Icon }
import locale
import time { YearMonth }
import extra/data_table
import widgets/dialog
import ../../share/trip { Trip, hours_label, without_withdrawn, total_flying }
import ../../src/bids { Turnout }
import ../../src/months { Posting }
import ../../src/people
import ../../src/roster
import ../../src/trips
import ./downloads { SheetButton }
import ./fill_dialog { FillButton }
import ./import_dialog { ImportDialog }
import ./layout { Shell }
import ./month_buttons { CloseButton, DeleteButton, OpenButton, TermsButton }
import ./month_parts { DeadlineStat, MonthHeader, Stat }
import ./results { Results }
import ./trip_forms { EditTripDialog, NewTripDialog }
import ./trip_table { TripTable }

view PlanningScreen(id: YearMonth) at "/planning/{id}" in Shell {
  live month = await Server.months.get(id)
  live turnout = await Server.bids.turnout(id)
  live results = await Server.roster.get(id)
  live changes = await Server.roster.changes(id)
  live everyone = await Server.people.list()
  live invited = @everyone.filter(person => person.is_invited).map(person => person.id)

  <MonthHeader month={@month}>
    if @month.status is :draft { <DeleteButton month={@month}/> }
    if @month.status is not :awarded { <TermsButton month={@month}/> }
    if @month.status is :draft { <OpenButton month={@month}/> }
    if @month.status is :open { <CloseButton month={@month} turnout={@turnout}/> }
    if @results is some(results) {
      <SheetButton month={@month} roster={results}/>
      <NewTripButton month={@month}/>
      <FillButton month={@month} has_gaps={not results.uncovered.is_empty()}/>
    }
  </MonthHeader>
  if @results is some(results) {
    <Results month={@month} roster={results} changes={@changes} invited={@invited}/>
  } else {
    <Figures month={@month} turnout={@turnout}/>
    <PostedTrips month={@month}/>
  }
}

view NewTripButton(month: Posting) {
  var is_adding = false

  <button on.click={@is_adding = true}><Icon name={icons.plus}/>"Add a trip"</button>
  if @is_adding {
    <NewTripDialog month={month} on.close={@is_adding = false}/>
  }
}

view Figures(month: Posting, turnout: Turnout) {
  live posted = without_withdrawn(month.trips)

  <dl class="stats">
    <Stat label="Trips" figure="{@posted.size}"/>
    <Stat label="Flying to cover" figure={hours_label(total_flying(@posted))}/>
    if month.status is :open {
      <Stat
        label="Pilots who have bid"
        figure="{turnout.pilot_count - turnout.yet_to_bid.size} of {turnout.pilot_count}"
      />
    } else {
      <Stat label="Pilots" figure="{turnout.pilot_count}">
        "Together they may fly {turnout.pilot_count * month.limits.max_flying_hours}:00"
      </Stat>
    }
    <DeadlineStat month={month}/>
  </dl>
  if month.status is :open and not turnout.yet_to_bid.is_empty() {
    <p class="alert">"Still to bid: {locale.list(turnout.yet_to_bid)}."</p>
  }
}

view PostedTrips(month: Posting) {
  var is_adding = false
  var is_importing = false
  var edited_code: Text? = none

  <TripTable
    month={month}
    trips={month.trips}
    label="Posted trips"
    empty="No trips have been posted yet."
    last_column={data_table.actions_column("Change", width: 120)}
  >
    view tools() {
      <button on.click={@is_importing = true}><Icon name={icons.upload}/>"Import"</button>
      <button on.click={@is_adding = true}><Icon name={icons.plus}/>"Add a trip"</button>
    }
    view extra(trip) {
      if month.status is :draft {
        <DraftButtons month={month.id} trip={trip} on.edit={@edited_code = trip.code}/>
      } else if trip.is_withdrawn {
        <span class="badge danger">"Withdrawn"</span>
      } else {
        <WithdrawButton month={month.id} code={trip.code}/>
      }
    }
  </TripTable>
  if @is_importing {
    <ImportDialog month={month.id} on.close={@is_importing = false}/>
  }
  if @is_adding {
    <NewTripDialog month={month} on.close={@is_adding = false}/>
  }
  if month.trips.first_where(trip => trip.code == @edited_code) is some(edited) {
    <EditTripDialog month={month.id} trip={edited} on.close={@edited_code = none}/>
  }
}

view DraftButtons(month: YearMonth, trip: Trip, on.edit) {
  live decision = calls.deciding_on(trip)

  <button
    class="ghost icon small"
    aria-label="Edit {trip.code}"
    data-tip="Edit"
    on.click={on.edit()}
  >
    <Icon name={icons.pencil}/>
  </button>
  <button
    class="ghost icon small"
    aria-label="Remove {trip.code}"
    data-tip="Remove"
    on.click={
      if await dialog.confirm(
        "Remove trip {trip.code}?",
        accept: "Remove trip",
        is_destructive: true,
      ) {
        await Server.trips.remove(month, @decision.seen)
      }
    }
  >
    <Icon name={icons.trash}/>
  </button>
}

view WithdrawButton(month: YearMonth, code: Str) {
  <button
    class="ghost small"
    aria-label="Withdraw {code}"
    on.click={
      detail = "Nobody will be awarded it. This can't be undone."
      if await dialog.confirm(
        "Withdraw trip {code}?",
        detail: detail,
        accept: "Withdraw trip",
        is_destructive: true,
      ) {
        await Server.trips.withdraw(month, code)
      }
    }
  >
    "Withdraw"
  </button>
}
