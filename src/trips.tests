import server/scenarios { TestClient }
import ./fixtures { april, details, plan_april }
import ./main { play }
import ./months

fn posted(viewer: TestClient) -> List<Trip> { viewer.send(Server.months.get(april)).trips }

test "no two trips share a number, whether one is added or edited" with scenarios {
  play(() => {
    planner = plan_april()
    for code in ["A1", "B1"] {
      planner.send(Server.trips.add(april, details(code, "04-01 06:00", "04-02 18:00", "9")))
    }

    second = TripDetails(posted(planner)[1])
    repeat = TripDetails { ..second, code: "a1" }
    taken = "This month already has a trip A1."
    expect planner.send(Server.trips.add(april, repeat)) fails e and e.message == taken
    expect planner.send(Server.trips.update(april, "B1", Edit.of(second, repeat))) fails e
      and e.message == taken
    expect posted(planner).map(trip => trip.code) == ["A1", "B1"]
  })
}

test "a screen that's out of date can't overwrite or remove a trip" with scenarios {
  play(() => {
    planner = plan_april()
    planner.send(Server.trips.add(april, details("A1", "04-01 06:00", "04-02 18:00", "9")))
    seen = copy posted(planner)[0]
    change = Edit.of(TripDetails(seen), TripDetails { ..TripDetails(seen), flying: "10" })
    _ = planner.send(Server.trips.update(april, "A1", change))
    expect planner.send(Server.trips.update(april, "A1", change)) fails e
      and e.code == "changed_elsewhere"
    expect planner.send(Server.trips.remove(april, Seen.of(seen))) fails e
      and e.code == "changed_elsewhere"
  })
}
