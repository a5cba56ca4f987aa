import test_tabs { css }
import server/scenarios { TestClient }
import ./fixtures { april, details, open_april, plan_april }
import ./main { play }
import ./months

fn posted(viewer: TestClient) -> List<Trip> { viewer.send(Server.months.get(april)).trips }

test "no two trips share a number, whether one is added or edited" with scenarios {
  play(() => {
    planner = plan_april()
    for code in ["A1", "B1"] {
      planner.send(Server.trips.add(april, details(code, "04-01 06:00", "04-02 18:00", "9")))
    }

    second = TripDetails(posted(planner)[1])
    repeat = TripDetails { ..second, code: "a1" }
    taken = "This month already has a trip A1."
    expect planner.send(Server.trips.add(april, repeat)) fails e and e.message == taken
    expect planner.send(Server.trips.update(april, "B1", Edit.of(second, repeat))) fails e
      and e.message == taken
    expect posted(planner).map(trip => trip.code) == ["A1", "B1"]
  })
}

test "a screen that's out of date can't overwrite or remove a trip" with scenarios {
  play(() => {
    planner = plan_april()
    planner.send(Server.trips.add(april, details("A1", "04-01 06:00", "04-02 18:00", "9")))
    seen = copy posted(planner)[0]
    change = Edit.of(TripDetails(seen), TripDetails { ..TripDetails(seen), flying: "10" })
    _ = planner.send(Server.trips.update(april, "A1", change))
    expect planner.send(Server.trips.update(april, "A1", change)) fails e
      and e.code == "changed_elsewhere"
    expect planner.send(Server.trips.remove(april, Seen.of(seen))) fails e
      and e.code == "changed_elsewhere"
  })
}

test "a planner adds a trip after a mistake, edits it and removes it" with scenarios, test_tabs {
  play(() => {
    tab = plan_april().open_tab("/planning/2027-04")
    tab.click("Add a trip")
    tab.type("Trip number", "d101")
    tab.type("Flying time", "14.5")
    tab.type("Report, base time", "2027-04-02T06:15")
    tab.type("Release, base time", "2027-04-04T18:00")
    tab.type("Stops away from base", "ord bos")
    tab.click("Save trip")
    expect tab.is_visible("Enter the flying in hours and minutes, such as 14:30.")
    tab.type("Flying time", "14:30")
    tab.click("Save trip")
    expect tab.texts(css("tbody :is(td, th)")).filter(text => not text.is_empty())
      == ["D101 DEN–ORD–BOS–DEN", "Fri 2 Apr, 06:15", "Sun 4 Apr, 18:00", "3 days", "14:30"]
    expect tab.count(css(".strip .away")) == 3 and tab.count(css(".strip .away.weekend")) == 2

    tab.click("Edit D101")
    tab.type("Trip number", "D102")
    tab.type("Flying time", "9:05")
    tab.click("Save trip")
    expect tab.texts(css(".figure"))[..2] == ["1", "9:05"]
    tab.click("Remove D102")
    tab.click("Remove trip")
    expect tab.is_visible("No trips have been posted yet.")
  })
}

test "once bidding opens, a trip can be withdrawn but not edited or removed"
    with scenarios, test_tabs {
  play(() => {
    planner = open_april()
    first = copy posted(planner)[0]
    change = Edit.of(TripDetails(first), TripDetails { ..TripDetails(first), flying: "10" })
    too_late = "Bidding for April 2027 has already opened."
    expect planner.send(Server.trips.update(april, "A1", change)) fails e and e.message == too_late
    expect planner.send(Server.trips.remove(april, Seen.of(first))) fails e
      and e.message == too_late

    tab = planner.open_tab("/planning/2027-04")
    tab.click("Withdraw B2")
    tab.click("Withdraw trip")
    expect tab.is_visible("Withdrawn") and tab.texts(css(".figure"))[..2] == ["5", "56:00"]
  })
}
