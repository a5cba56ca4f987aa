// What the tests share. A scene starts on 2027-03-01, so next month is April.
import test_tabs { BrowserTab }
import time { YearMonth }
import zone
import server/scenarios { TestClient }
import ../share/trip { TripDetails }
import ./account { signed_in }
import ./base { Base }
import ./months { Terms }

pub const denver = Base { airport: "DEN", zone_name: "America/Denver" }
pub const april = YearMonth { year: 2027, month: 4 }
pub const may = YearMonth { year: 2027, month: 5 }

// Reads a time in 2027, such as "04-01 06:00".
pub fn local(text: Str) -> zone.LocalTime {
  zone.LocalTime.read("2027-{text.replace(" ", "T")}") else panic("that isn't a time")
}

pub fn details(code: Str, report: Str, release: Str, flying: Str) -> TripDetails {
  TripDetails { code, report: local(report), release: local(release), flying, stops: "ORD BOS" }
}

// With these, a pilot needs 12 hours of rest and may fly for 30.
pub fn terms(deadline: Str = "03-02 17:00") -> Terms {
  Terms { deadline: local(deadline), min_rest_hours: 12, max_flying_hours: 30 }
}

// Sets up April at a base in Denver, and returns its planner.
pub fn plan_april() -> TestClient {
  planner = signed_in("admin")
  _ = planner.send(Server.months.create(april, "DEN", "America/Denver", terms()))
  planner
}

// Moves a row of a sortable list up by one place, with the keyboard.
pub fn move_up(tab: BrowserTab, name: Str) {
  tab.press_in("Move {name}", "space")
  tab.press("arrowup")
  tab.press("space")
}
