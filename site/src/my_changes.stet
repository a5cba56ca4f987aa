// What planners have changed in a pilot's schedule.
import ../../share/trip { Trip }
import ../../src/schedules { Event, MyChange, MyTrips }

// Whether a planner gave the pilot this trip of theirs, even if they were first awarded it.
pub fn is_assigned(mine: MyTrips, trip: Trip) -> Bool {
  mine.changes.any(change => change.trip.code == trip.code and change.event is :assigned)
}

table in_words(event: Event) -> Str {
  :assigned   => "was assigned to you"
  :taken_off  => "was taken off you"
  :canceled   => "was canceled"
  :retimed(_) => "was retimed"
}

pub view MyChanges(changes: [MyChange]) {
  <h2>"Changes to your schedule"</h2>
  <ol class="list my-changes">
    for i, change in changes key i {
      <li>
        <div>
          <span class="event"><b>{change.trip.code}</b>" {in_words(change.event)}"</span>
          if change.event is :retimed(was) {
            <small class="figures">"From {was.figures()}"</small>
            <small class="figures">"To {change.trip.figures()}"</small>
          } else {
            <small>"{change.trip.report.label()} – {change.trip.release.label()}"</small>
          }
          <small class="author">"By {change.planner}, on {change.at.label()}"</small>
        </div>
      </li>
    }
  </ol>
}
