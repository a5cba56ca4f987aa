// Where a pilot picks trips and ranks them. Each change is saved as it's made.
import icons { Icon }
import extra/sortable { Sortable }
import widgets/tabs
import ../../share/carryover { Carryover }
import ../../share/fitting { Booking, Decision, Turn, granted }
import ../../share/trip { with_codes }
import ../../src/bids
import ../../src/months { Posting }
import ../../src/seniority { Standing }
import ./calendar { Calendar }
import ./month_parts { DeadlineStat, FlyingStat, Stat }
import ./trip_chooser { TripChooser }
import ./wish_line { WishLine }

// A narrow screen shows one of these at a time.
type Pane = trips | ranking

pub view Bidding(
  month: Posting,
  saved_ranking: List<Text>,
  standing: Standing,
  nearby: List<Booking>,
  carryover: Carryover,
) {
  live unsaved = Server.bids.change.pending.filter(call => call.args.id == month.id)
  live ranking = {
    var codes = saved_ranking
    for call in @unsaved { codes = call.args.step.applied_to(codes, call.args.code) }
    codes
  }

  // What the pilot would get if no senior wanted the same trips. It uses nobody else's bid.
  live turn = Turn { limits: month.limits, nearby, carryover }
  live preview = @turn.decide(with_codes(month.trips, @ranking))
  live that_fit = granted(@preview)
  var pane = Pane.trips

  <dl class="stats">
    <DeadlineStat month={month}/>
    <Stat label="Your seniority" figure="{standing.place} of {standing.pilot_count}"/>
    <Stat label="Trips ranked" figure="{@ranking.size}">"{@that_fit.size} would fit together"</Stat>
    <FlyingStat
      label="Flying if you get those"
      trips={@that_fit}
      carryover={carryover}
      limits={month.limits}
    />
  </dl>
  <div class="pane-tabs">
    <tabs.Tabs
      id="panes"
      aria-label="Show"
      items={Pane.all}
      selected={@pane}
      on.select={@pane = value}
    >
      view label(choice) {
        if choice is :trips { "Choose trips" } else { "Rank them ({@ranking.size})" }
      }
    </tabs.Tabs>
  </div>
  <tabs.Panel id="panes" class="two-panes">
    <div class="stack" class.put-away={@pane != :trips}>
      <TripChooser month={month} ranking={@ranking} turn={@turn} held={@that_fit}/>
    </div>
    <aside class="card stack ranking" class.put-away={@pane != :ranking}>
      <div class="row">
        <h2>"Your ranking"</h2>
        <small class="muted end" role="status">
          if @unsaved.is_empty() { "Saved, and private to you" } else { "Saving…" }
        </small>
      </div>
      <div>
        <Calendar class="compact" month={month.id} trips={@that_fit} nearby={nearby}/>
        <small class="muted">"Your month, if no senior pilot takes these trips."</small>
      </div>
      <Ranking month={month} turn={@turn} preview={@preview}/>
    </aside>
  </tabs.Panel>
}

view Ranking(month: Posting, turn: Turn, preview: [Decision]) {
  if preview.is_empty() {
    <p class="empty">
      "Add the trips you want, best first. You'll only be awarded trips that you rank."
    </p>
    return
  }

  <p class="muted">
    "Drag to reorder. A backup gets its chance if a senior pilot takes a trip above it, so rank plenty."
  </p>
  <Sortable
    items={preview}
    id={decision => decision.trip.code}
    name={decision => decision.trip.code}
    label="Your ranking"
    on.move={Server.bids.change(
      month.id,
      value.id,
      if value.before is some(next) { :move_before(next) } else { :move_last },
    )}
  >
    view row(decision) {
      code = decision.trip.code
      <Prospect rank={(preview.find(decision) else 0) + 1} decision={decision} turn={turn}/>
      <button
        class="ghost icon small"
        aria-label="Remove {code}"
        on.click={Server.bids.change(month.id, code, :remove)}
      >
        <Icon name={icons.x}/>
      </button>
    }
  </Sortable>
}

// If a wish is ruled out, that reason is shown in place of one that a senior's bid could remove.
view Prospect(rank: Int, decision: Decision, turn: Turn) {
  live obstacle = turn.ruled_out_by(decision.trip)
  live shown = Decision { trip: decision.trip, verdict: @obstacle else decision.verdict }

  <WishLine rank={rank} decision={@shown} limits={turn.limits}>
    if decision.verdict is :granted {
      <span class="badge success">"Fits"</span>
    } else if @obstacle is not none {
      <span class="badge danger">"Ruled out"</span>
    } else {
      <span class="badge">"Backup"</span>
    }
  </WishLine>
}
