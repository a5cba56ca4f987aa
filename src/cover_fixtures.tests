// The airline on which changes after the award are tested. Both months have a maximum of 30 hours
// and a rest of 12.
import calls { Edit, Seen }
import time { YearMonth }
import server/scenarios { Checkpoint, TestClient, checkpoint, move_clock, wait }
import ../share/trip { Timing, Trip, hours_label }
import ./account { signed_in }
import ./cover
import ./fixtures {
  answer_to, april, close_bidding, denver, details, local, may, open_month, rank, timing,
}
import ./history { Place }
import ./people_fixtures { Person, hire }
import ./roster { NamedPlace, Roster }
import ./schedules

pub data Airline { planner: TestClient, ann: Person, bob: Person, cy: Person }

// Ann gets A and Bob gets D, which leaves B, C and E uncovered.
pub fn award_april() -> Airline {
  airline = Airline {
    planner: signed_in("admin"),
    ann: hire("Ann"),
    bob: hire("Bob"),
    cy: hire("Cy"),
  }

  posted = [
    details("A", "04-05 06:00", "04-07 18:00", "15:00"),
    details("B", "04-08 05:59", "04-08 18:00", "6:00"),
    details("C", "04-12 06:00", "04-14 18:00", "15:00"),
    details("D", "04-20 06:00", "04-20 18:00", "5:00"),
    details("E", "04-30 12:00", "05-01 12:00", "10:00"),
  ]
  open_month(airline.planner, april, posted)
  rank(airline.ann.client, ["A"])
  rank(airline.bob.client, ["A", "D"])
  close_bidding(airline.planner)
  wait(10s)  // The award's mail goes out.
  airline
}

// M is 8 hours after E, and N leaves too little of May's maximum for E's 5:00.
pub fn Airline.open_next_month(self) {
  posted = [
    details("M", "05-01 20:00", "05-02 08:00", "4:00"),
    details("N", "05-10 06:00", "05-13 18:00", "26:00"),
  ]
  open_month(@planner, may, posted)
}

// Each of these changes returns the reason for its refusal, or "saved".
pub fn Airline.move(self, code: Str, from: Place, to: Place, id: YearMonth = april) -> Text {
  answer_to(@planner, Server.cover.move(id, code, Seen.of(from), to))
}

pub fn Airline.assign(self, code: Str, pilot: Person) -> Text {
  @move(code, :uncovered, pilot.place())
}

pub fn Airline.add_trip(self, code: Str, report: Str, release: Str, flying: Str = "5:00") -> Text {
  answer_to(@planner, Server.cover.add_trip(april, details(code, report, release, flying)))
}

// Retimes a trip from a fresh screen.
pub fn Airline.retime(self, code: Str, typed: Timing, id: YearMonth = april) -> Text {
  @retime_as_seen(@find(code, id), typed)
}

pub fn Airline.retime_as_seen(self, seen: (Trip, Place), typed: Timing) -> Text {
  (trip, place) = seen
  call = Server.cover.retime(trip.month(), trip.code, Seen.of(place), Edit.of(trip.timing(), typed))
  answer_to(@planner, call)
}

// D as it's retimed in most tests.
pub fn later_d() -> Timing { timing("04-21 08:00", "04-21 21:00", "6:30") }

// A trip as the roster now shows it, and where it is.
pub fn Airline.find(self, code: Str, id: YearMonth = april) -> (Trip, Place) {
  shown = @roster(id)
  placed = shown.lines.flat_map(line => line.trips.map(trip => (trip, Place.with_pilot(line.id))))
    + shown.uncovered.map(it => (it.trip, Place.uncovered))
  placed.first_where(it => it.0.code == code) else panic("it's on the roster")
}

pub fn Airline.roster(self, id: YearMonth = april) -> Roster {
  @planner.send(Server.roster.get(id)) else panic("it has been awarded")
}

// Each pilot's trips and total, and then the trips that are uncovered.
pub fn Airline.summary(self, id: YearMonth = april) -> Text {
  shown = @roster(id)
  lines = shown.lines.map(line => {
    total = hours_label(line.minutes())
    "{line.name} [{line.trips.map(trip => trip.code).join(" ")}] {total}"
  })

  "{lines.join(", ")}, uncovered [{shown.uncovered.map(it => it.trip.code).join(" ")}]"
}

pub const as_awarded = "Ann [A] 15:00, Bob [D] 5:00, Cy [] 0:00, uncovered [B C E]"

// How many mails Ann, Bob and Cy have had.
pub fn mail_counts(since: Checkpoint) -> List<Int> {
  wait(10s)
  ["Ann", "Bob", "Cy"].map(name => Int(since.outgoing_calls("MAIL {name}@example.com").size))
}

// Moves the clock to this time at base. The planner's session may have ended by then.
pub fn Airline.skip_to(edit self, time: Str) {
  move_clock(Duration.from_ms(denver.time_at(local(time)).at.ms() - checkpoint().at))
  @planner = signed_in("admin")
}

pub fn Airline.history(self) -> List<Text> {
  @planner.send(Server.roster.changes(april)).map(entry => {
    "{entry.planner}: {entry.code} from {in_a_word(entry.from)} to {in_a_word(entry.to)}"
  })
}

fn in_a_word(place: NamedPlace) -> Text {
  match place {
    :unposted => "unposted"
    :uncovered => "uncovered"
    :with_pilot(name) => name
    :canceled => "canceled"
  }
}

// How many changes Ann, Bob and Cy see.
pub fn Airline.change_counts(self) -> List<Int> {
  [@ann, @bob, @cy].map(it => Int(it.client.send(Server.schedules.my_trips(april)).changes.size))
}
