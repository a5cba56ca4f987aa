// The dialog in which a planner assigns, moves, takes off or cancels one trip, or goes on to retime
// it.
import calls
import widgets/dialog
import widgets/toasts
import ../../share/line { Line }
import ../../share/trip { Trip, hours_label }
import ../../src/cover { Candidate }
import ../../src/history { Place }
import ../../src/months { Posting }
import ./trip_forms { RetimeDialog }

// `holder` is the trip's pilot, as the roster shows it. `invited` has the ids of those who haven't
// accepted their invitation.
pub view ChangeDialog(month: Posting, trip: Trip, holder: Line?, invited: [Text], on.close) {
  live place = if holder is some(line) { Place.with_pilot(line.id) } else { Place.uncovered }
  live decision = calls.deciding_on(@place)
  live choices = Server.cover.choices(month.id, trip.code)
  live others = match @choices {
    some(:open(pilots)) => pilots.filter(pilot => pilot.id != holder?.id)
    else => []
  }

  live options = @others.map(pilot => PilotOption(pilot, invited.has(pilot.id)))

  live whose = if holder is some(line) {
    "{line.name} has this trip."
  } else {
    "This trip is uncovered."
  }

  var is_retiming = false
  var chosen_id = ""
  live chosen = @others.first_where(pilot => pilot.id == @chosen_id)

  fn move(to: Place, news: Str) {
    await Server.cover.move(month.id, trip.code, @decision.seen, to)
    toasts.show(news, kind: :success)
    await on.close()
  }

  if @is_retiming {
    <RetimeDialog month={month.id} trip={trip} place={@place} whose={@whose} on.close={on.close()}/>
    return
  }
  <dialog.Dialog aria-label="Trip {trip.code}" on.close={on.close()}>
    <form
      on.submit={
        pilot = copy @chosen else return
        await move(:with_pilot(pilot.id), "{pilot.name} now has {trip.code}.")
      }
    >
      <h2>"Trip {trip.code}"</h2>
      <p class="muted">
        {trip.figures()}
        <br/>{trip.route(month.base.airport)}
      </p>
      <div class="row">
        <b class="holder">{@whose}</b>
        if holder is not none and @choices is some(:open(_)) {
          <button type="button" on.click={await move(:uncovered, "{trip.code} is now uncovered.")}>
            "Take it off"
          </button>
        }
        <button type="button" on.click={@is_retiming = true}>"Retime"</button>
      </div>
      match @choices {
        some(:open(_)) => <PilotChoice options={@options} chosen_id={edit @chosen_id}/>
        some(:locked(why)) => <p class="alert">{why}</p>
        none => <p class="muted">"Finding who has room…"</p>
      }
      if @chosen?.obstacle is some(why) {
        <p class="alert warning obstacle" role="status">{why}</p>
      }
      <footer>
        <button type="button" on.click={on.close()}>"Close"</button>
        if @choices is some(:open(_)) {
          <button
            type="button"
            class="danger"
            on.click={
              if await confirm_canceling(trip) { await move(:canceled, "{trip.code} is canceled.") }
            }
          >
            "Cancel trip"
          </button>
          <button class="primary" disabled={@chosen is none or @chosen?.obstacle is not none}>
            "Assign"
          </button>
        }
      </footer>
    </form>
  </dialog.Dialog>
}

fn confirm_canceling(trip: Trip) -> Bool {
  await dialog.confirm(
    "Cancel trip {trip.code}?",
    detail: "Nobody will fly it, and its number can't be used again. This can't be undone.",
    accept: "Cancel it for good",
    decline: "Keep it",
    is_destructive: true,
  )
}

data PilotOption { key id: Text, label: Text, has_room: Bool }

fn PilotOption.new(pilot: Candidate, is_only_invited: Bool) -> PilotOption {
  mark = if is_only_invited { " (only invited)" } else { "" }
  label = "{pilot.name}{mark}, with {hours_label(pilot.minutes)}"
  PilotOption { id: pilot.id, label, has_room: pilot.obstacle is none }
}

// A pilot with no room can be picked too, to see why.
view PilotChoice(options: [PilotOption], edit chosen_id: Text) {
  <label>
    "Give it to"
    <select value={edit @chosen_id}>
      <option value="">"Choose a pilot"</option>
      <PilotGroup label="Has room" options={options.filter(option => option.has_room)}/>
      <PilotGroup label="Has no room" options={options.filter(option => not option.has_room)}/>
    </select>
  </label>
}

view PilotGroup(label: Str, options: [PilotOption]) {
  if options.is_empty() { return }
  <optgroup label={label}>
    for option in options { <option value={option.id}>{option.label}</option> }
  </optgroup>
}
