import tasks
import test_tabs { css }
import server/scenarios { TestClient, anonymous, kill, start, wait }
import ./fixtures {
  april, close_bidding, details, may, move_up, open_april, open_may, plan_april, rank,
}
import ./main { play }
import ./people_fixtures { hire }
import ./trips

fn ranking_of(pilot: TestClient) -> List<Text> { pilot.send(Server.bids.mine(april)) }

test "a bid is kept through a crash, and the planner sees who has none" with scenarios {
  play(() => {
    (planner, ann, bo) = (open_april(), hire("Ann").client, hire("Bo").client)
    rank(ann, ["A1", "B2", "C3"])
    ann.send(Server.bids.change(april, "C3", :move_before("A1")))
    rank(bo, ["A1"])
    bo.send(Server.bids.change(april, "A1", :remove))
    kill()
    start([])
    expect ranking_of(ann) == ["C3", "A1", "B2"]
    expect planner.send(Server.bids.turnout(april))
      == Turnout { pilot_count: 2, yet_to_bid: ["Bo"] }
  })
}

test "no wish is lost when pilots bid at once, each from two devices" with scenarios {
  play(() => {
    _ = open_april()
    pilots = [hire("Ann").client, hire("Bo").client]
    codes = ["A1", "A1", "B2", "C3"]
    simulate(only: [], () => {
      _ = tasks.map_index(
        4,
        i => pilots[i % 2].post_call(Server.bids.change(april, codes[i], :add)),
      )
    })

    expect ranking_of(pilots[0]).sorted() == ["A1", "B2"]
    expect ranking_of(pilots[1]).sorted() == ["A1", "C3"]
  })
}

test "only a pilot can bid, for a posted trip, before the deadline" with scenarios {
  play(() => {
    (planner, ann, adding) =
      (open_april(), hire("Ann").client, Server.bids.change(april, "A1", :add))
    expect anonymous().send(adding) fails e and e.kind is :signed_out
    expect planner.send(adding) fails e
      and e.message == "Only pilots on the seniority list can bid."
    planner.send(Server.trips.withdraw(april, "B2"))
    expect rank(ann, ["B2"]) fails e and e.message == "Trip B2 has been withdrawn."
    expect rank(ann, ["Z9"]) fails e and e.message == "There's no such trip."
    wait(1h)
    expect ann.send(adding) fails e and e.message == "Bidding for April 2027 has closed."
  })
}

test "a draft takes no bids" with scenarios {
  play(() => {
    _ = plan_april()
    expect rank(hire("Ann").client, ["A1"]) fails e and e.message == "There's no such month."
  })
}

// ## Through the page

test "a pilot ranks trips, and sees which would fit" with scenarios, test_tabs {
  play(() => {
    (_, _, bo) = (open_april(), hire("Ann"), hire("Bo").client)
    tab = bo.open_tab("/months/2027-04")
    for code in ["A1", "B2", "C3", "D4", "E5"] { tab.click("Add {code}") }
    expect tab.texts(css(".figure")) == ["Mon 1 Mar, 03:00", "2 of 2", "5", "30:00 of 30:00"]
    expect tab.is_visible("2 would fit together") and tab.is_visible("No. 5")
    expect tab.texts(css(".reason")) == [
      "Overlaps A1, which you ranked higher.",
      "Leaves only 11:30 of rest after A1, which you ranked higher. You need 12:00.",
      "Would bring your April flying to 35:45, over the maximum of 30:00.",
    ]

    tab.click("Remove B2")
    move_up(tab, "C3")
    expect tab.texts(css(".wish-title"))
      == ["C3 8:15 Fits", "A1 14:00 Backup", "D4 16:00 Fits", "E5 5:45 Fits"]
    expect tab.has_text(css(".reason"), "11:30 of rest before C3")
    expect ranking_of(bo) == ["C3", "A1", "D4", "E5"]
  })
}

test "a wish that can never be granted isn't called a backup" with scenarios, test_tabs {
  play(() => {
    (planner, ann) = (open_april(), hire("Ann").client)
    open_may(planner)
    planner.send(Server.trips.add(may, details("M4", "05-03 12:00", "05-04 18:00", "6")))
    planner.send(Server.trips.add(may, details("M5", "05-04 12:00", "05-14 18:00", "31")))
    rank(ann, ["F6"])
    close_bidding(planner)

    // M2 and M5 both overlap M4, and would be refused even if a senior took it.
    rank(ann, ["M4", "M2", "M5"], may)
    tab = ann.open_tab("/months/2027-05")
    expect tab.texts(css(".wish .badge")) == ["Fits", "Ruled out", "Ruled out"]
    expect tab.texts(css(".reason")) == [
      "Leaves only 10:00 of rest after your April trip F6. You need 12:00.",
      "Would bring your May flying to 37:08, over the maximum of 30:00.",
    ]
  })
}

test "a wish is saved once if its reply is lost, and taken back if it can't be saved"
    with scenarios, test_tabs {
  play(() => {
    (_, ann) = (open_april(), hire("Ann").client)
    tab = ann.open_tab("/months/2027-04")
    tab.set_network(each(:lost_request(1), :lost_reply(1)))
    tab.click("Add A1")
    wait(45s)
    tab.set_network(:offline)
    tab.click("Add D4")
    expect tab.count(css(".wish")) == 2 and tab.is_visible("Saving…")
    wait(1m)
    expect tab.count(css(".wish")) == 1 and ranking_of(ann) == ["A1"]
    expect tab.has_text(css("body"), "The server can't be reached")
  })
}

test "a pilot narrows the trips to those that fit, or that miss some days"
    with scenarios, test_tabs {
  play(() => {
    (_, ann) = (open_april(), hire("Ann").client)
    rank(ann, ["A1"])
    tab = ann.open_tab("/months/2027-04")
    tab.click("Only what fits")
    expect tab.texts(css(".trip-name b")) == ["A1", "D4", "E5", "F6"]
    tab.click("Avoid days")
    for day in ["Apr 13", "Apr 21", "Apr 29"] { tab.click(day) }
    expect tab.texts(css(".trip-name b")) == ["A1", "E5"]
  })
}
