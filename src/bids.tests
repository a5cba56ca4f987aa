import tasks
import server/scenarios { TestClient, anonymous, kill, start, wait }
import ./fixtures { april, open_april, plan_april, rank }
import ./main { play }
import ./people { new_pilot }
import ./trips

fn ranking_of(pilot: TestClient) -> List<Text> { pilot.send(Server.bids.mine(april)).ranking }

test "a bid is kept through a crash, and the planner sees who has none" with scenarios {
  play(() => {
    (planner, ann, bo) = (open_april(), new_pilot("Ann"), new_pilot("Bo"))
    rank(ann, ["A1", "B2", "C3"])
    ann.send(Server.bids.change(april, "C3", :move_before("A1")))
    rank(bo, ["A1"])
    bo.send(Server.bids.change(april, "A1", :remove))
    kill()
    start([])
    expect ranking_of(ann) == ["C3", "A1", "B2"]
    expect planner.send(Server.bids.turnout(april))
      == Turnout { pilot_count: 2, yet_to_bid: ["Bo"] }
  })
}

test "no wish is lost when pilots bid at once, each from two devices" with scenarios {
  play(() => {
    _ = open_april()
    pilots = [new_pilot("Ann"), new_pilot("Bo")]
    codes = ["A1", "A1", "B2", "C3"]
    simulate(only: [], () => {
      _ = tasks.map_index(
        4,
        i => pilots[i % 2].post_call(Server.bids.change(april, codes[i], :add)),
      )
    })

    expect ranking_of(pilots[0]).sorted() == ["A1", "B2"]
    expect ranking_of(pilots[1]).sorted() == ["A1", "C3"]
  })
}

test "only a pilot can bid, for a posted trip, before the deadline" with scenarios {
  play(() => {
    (planner, ann, adding) = (open_april(), new_pilot("Ann"), Server.bids.change(april, "A1", :add))
    expect anonymous().send(adding) fails e and e.kind is :signed_out
    expect planner.send(adding) fails e
      and e.message == "Only pilots on the seniority list can bid."
    planner.send(Server.trips.withdraw(april, "B2"))
    expect rank(ann, ["B2"]) fails e and e.message == "Trip B2 has been withdrawn."
    expect rank(ann, ["Z9"]) fails e and e.message == "There's no such trip."
    wait(1h)
    expect ann.send(adding) fails e and e.message == "Bidding for April 2027 has closed."
  })
}

test "a draft takes no bids" with scenarios {
  play(() => {
    _ = plan_april()
    expect rank(new_pilot("Ann"), ["A1"]) fails e and e.message == "There's no such month."
  })
}
