// The dialogs in which a planner adds, edits and retimes a trip.
import calls
import editing { Draft }
import time { YearMonth }
import zone { LocalTime }
import widgets/dialog
import widgets/toasts
import ../../share/trip { Trip, TripDetails }
import ../../src/cover
import ../../src/history { Place }
import ../../src/months { Posting }
import ../../src/trips
import ./layout { Field }

pub view NewTripDialog(month: Posting, on.close) {
  var draft = Draft<TripDetails>.blank()

  <dialog.Dialog aria-label="New trip" on.close={on.close()}>
    <form
      edits={edit @draft}
      key={month.id}
      on.submit={
        if month.status is :awarded {
          await Server.cover.add_trip(month.id, form)
        } else {
          await Server.trips.add(month.id, form)
        }
        await on.close()
      }
    >
      <h2>"New trip"</h2>
      <TripFields details={edit @draft} on.cancel={on.close()}/>
    </form>
  </dialog.Dialog>
}

pub view EditTripDialog(month: YearMonth, trip: Trip, on.close) {
  var draft = Draft.of(TripDetails(trip))

  <dialog.Dialog aria-label="Trip {trip.code}" on.close={on.close()}>
    <form
      edits={edit @draft}
      key={trip.code}
      on.submit={
        await Server.trips.update(month, trip.code, form)
        await on.close()
      }
    >
      <h2>"Trip {trip.code}"</h2>
      <TripFields details={edit @draft} on.cancel={on.close()}/>
    </form>
  </dialog.Dialog>
}

// `whose` says in words where the trip is.
pub view RetimeDialog(month: YearMonth, trip: Trip, place: Place, whose: Str, on.close) {
  live decision = calls.deciding_on(place)
  var draft = Draft.of(trip.timing())

  <dialog.Dialog aria-label="Retime trip {trip.code}" on.close={on.close()}>
    <form
      edits={edit @draft}
      key={trip.code}
      on.submit={
        await Server.cover.retime(month, trip.code, @decision.seen, form)
        toasts.show("{trip.code} is retimed.", kind: :success)
        await on.close()
      }
    >
      <h2>"Retime trip {trip.code}"</h2>
      <p class="muted">{trip.figures()}<br/>{whose}</p>
      <div class="pair">
        <TimeFields report={edit @draft.report} release={edit @draft.release}/>
        <FlyingField flying={edit @draft.flying}/>
      </div>
      <footer>
        <button type="button" on.click={on.close()}>"Close"</button>
        <button class="primary">"Retime it"</button>
      </footer>
    </form>
  </dialog.Dialog>
}

view TripFields(edit details: Draft<TripDetails>, on.cancel) {
  <div class="pair">
    <Field label="Trip number" value={edit @details.code} placeholder="D101" required/>
    <FlyingField flying={edit @details.flying}/>
    <TimeFields report={edit @details.report} release={edit @details.release}/>
  </div>
  <Field label="Stops away from base" value={edit @details.stops} placeholder="ORD BOS" required/>
  <footer>
    <button type="button" on.click={on.cancel()}>"Cancel"</button>
    <button class="primary">"Save trip"</button>
  </footer>
}

view TimeFields(edit report: Draft<LocalTime>, edit release: Draft<LocalTime>) {
  <Field label="Report, base time" type="datetime-local" value={edit @report} required/>
  <Field label="Release, base time" type="datetime-local" value={edit @release} required/>
}

view FlyingField(edit flying: Draft<Text>) {
  <Field label="Flying time" value={edit @flying} placeholder="14:30" required/>
}
