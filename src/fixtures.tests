// What the tests share. A scene starts on 2027-03-01, so next month is April.
import calls { ExportCall, Seen }
import test_tabs { BrowserTab, css }
import time { YearMonth }
import zone
import server/scenarios { TestClient }
import ../share/month_terms { Terms }
import ../share/trip { Timing, Trip, TripDetails }
import ./account { signed_in }
import ./base { Base }
import ./bids
import ./closing
import ./months
import ./trip_details { read_trip }
import ./trips

pub const denver = Base { airport: "DEN", zone_name: "America/Denver" }
pub const april = YearMonth { year: 2027, month: 4 }
pub const may = YearMonth { year: 2027, month: 5 }

// Reads a time such as "2028-01-01 12:00". One with no year, such as "04-01 06:00", is in 2027.
pub fn local(text: Str) -> zone.LocalTime {
  year = if text.size == "04-01 06:00".size { "2027-" } else { "" }
  zone.LocalTime.read("{year}{text.replace(" ", "T")}") else panic("that isn't a time")
}

pub fn details(code: Str, report: Str, release: Str, flying: Str) -> TripDetails {
  TripDetails { code, report: local(report), release: local(release), flying, stops: "ORD BOS" }
}

pub fn timing(report: Str, release: Str, flying: Str) -> Timing {
  Timing { report: local(report), release: local(release), flying }
}

// A trip in Denver, as it would be saved.
pub fn sample_trip(code: Str, report: Str, release: Str, flying: Str = "10") -> Trip {
  read_trip(details(code, report, release, flying), local(report).date.year_month(), denver)
}

// Sends a call, and returns the reason for its refusal, or "saved".
pub fn answer_to<T: Owned>(client: TestClient, call: ExportCall<T>) -> Text {
  _ = client.send(call) catch refusal { return refusal.message }
  "saved"
}

// The limits are in hours. In Denver, the usual deadline is just under an hour after a scene
// starts.
pub fn terms(deadline: Str = "03-01 03:00", rest: Int = 12, maximum: Int = 30) -> Terms {
  Terms { deadline: local(deadline), min_rest_hours: rest, max_flying_hours: maximum }
}

// Sets up a draft at a base in Denver.
pub fn plan_month(
  planner: TestClient,
  id: YearMonth,
  posted: [TripDetails],
  rest: Int = 12,
  maximum: Int = 30,
) {
  _ = planner.send(
    Server.months.create(id, "DEN", "America/Denver", terms(rest: rest, maximum: maximum))
  )
  for trip in posted { planner.send(Server.trips.add(id, trip)) }
}

pub fn open_month(
  planner: TestClient,
  id: YearMonth,
  posted: [TripDetails],
  rest: Int = 12,
  maximum: Int = 30,
) {
  plan_month(planner, id, posted, rest: rest, maximum: maximum)
  planner.send(Server.months.open(id, Seen.of(terms(rest: rest, maximum: maximum))))
}

// Sets up April with no trips, and returns its planner.
pub fn plan_april() -> TestClient {
  planner = signed_in("admin")
  plan_month(planner, april, [])
  planner
}

// Opens April with these trips, and returns its planner.
pub fn open_april() -> TestClient {
  planner = signed_in("admin")
  open_month(planner, april, [
    details("A1", "04-01 06:00", "04-03 18:00", "14:00"),
    details("B2", "04-03 08:00", "04-04 18:00", "9:00"),   // It overlaps A1.
    details("C3", "04-04 05:30", "04-05 12:00", "8:15"),   // It's 11:30 after A1.
    details("D4", "04-10 06:00", "04-13 18:00", "16:00"),  // With A1, it makes exactly 30 hours.
    details("E5", "04-20 06:00", "04-20 18:00", "5:45"),
    details("F6", "04-29 06:00", "05-02 20:00", "12:00"),
  ])
  planner
}

// M1 overlaps April's F6, and M2 is ten hours after it. With the 6:08 of F6 that fall in May, M3
// makes exactly 30 hours.
pub fn open_may(planner: TestClient) {
  open_month(planner, may, [
    details("M1", "05-01 06:00", "05-01 18:00", "6:00"),
    details("M2", "05-03 06:00", "05-03 18:00", "6:00"),
    details("M3", "05-10 06:00", "05-14 18:00", "23:52"),
  ])
}

pub fn close_bidding(planner: TestClient, month: YearMonth = april) {
  planner.send(Server.closing.close_now(month, Seen.of(planner.send(Server.bids.turnout(month)))))
}

pub fn rank(pilot: TestClient, codes: [Str], month: YearMonth = april) {
  for code in codes { pilot.send(Server.bids.change(month, code, :add)) }
}

// Moves a row of a sortable list up by one place, with the keyboard.
pub fn move_up(tab: BrowserTab, name: Str) {
  tab.press_in("Move {name}", "space")
  tab.press("arrowup")
  tab.press("space")
}

// The first and last columns that a trip's bar covers, counting from 1.
pub fn bar_columns(tab: BrowserTab, code: Str) -> (Int, Int) {
  style = tab.attribute(css(".bar[aria-label^='{code}:']"), "style") else ""
  edges = style.replace(";", " ").words().list().filter_map(word => word.to_int()).sorted()
  (edges[0], edges[1] - 1)
}
