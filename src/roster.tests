import test_tabs { css }
import server/scenarios { wait }
import ./cover_fixtures { award_april, later_d }
import ./fixtures { april, bar_columns, close_bidding, may, open_april, open_may, rank, timing }
import ./main { play }
import ./people
import ./people_fixtures { hire }
import ./trips

test "a planner closes bidding early, and sees what's left and who has room"
    with scenarios, test_tabs {
  play(() => {
    (planner, ann, bo, _) = (open_april(), hire("Ann").client, hire("Bo").client, hire("Cy"))
    rank(ann, ["A1", "D4"])
    rank(bo, ["A1", "B2"])
    planner.send(Server.trips.withdraw(april, "E5"))
    tab = planner.open_tab("/planning/2027-04")
    expect tab.is_visible("2 of 3") and tab.is_visible("Still to bid: Cy.")
    tab.click("Close bidding")
    expect tab.has_text(css("dialog"), "1 pilot hasn't bid")
    tab.click("Close and award")

    expect tab.texts(css(".figure")) == ["3 of 5", "2", "39:00", "20:15"]
    expect tab.texts(css(".line-name")) == ["Pilot", "Ann", "Bo", "Cy", "Uncovered"]
    expect tab.texts(css(".line-flying")) == ["Flying", "30:00", "9:00", "0:00", "20:15"]
    expect tab.texts(css(".trip-name b")) == ["C3", "F6"]
    expect tab.texts(css(".room")) == ["Cy", "Bo, Cy"]
    expect bar_columns(tab, "D4") == (10, 13) and bar_columns(tab, "F6") == (29, 30)

    tab.click("Download the roster")
    sheet = tab.downloads()[0].text()
    expect sheet.lines().size == 6
    expect sheet.lines()[3] == "B2,2027-04-03 08:00,2027-04-04 18:00,9:00,ORD BOS,Bo"
    expect sheet.lines()[4] == "C3,2027-04-04 05:30,2027-04-05 12:00,8:15,ORD BOS,"
    expect ann.send(Server.roster.get(april)) fails e and e.kind is :forbidden
  })
}

test "a pilot has no room for a trip that clashes with last month's" with scenarios {
  play(() => {
    planner = open_april()
    open_may(planner)
    rank(hire("Ann").client, ["F6"])
    for id in [april, may] { close_bidding(planner, id) }
    left = planner.send(Server.roster.get(may))?.uncovered else []
    expect left.map(it => it.pilots_with_room) == [[], [], ["Ann"]]
  })
}

test "a pilot who has joined since the award has room too" with scenarios {
  play(() => {
    planner = open_april()
    rank(hire("Ann").client, ["A1", "D4"])
    close_bidding(planner)
    _ = hire("Bo")
    left = planner.send(Server.roster.get(april))?.uncovered else []
    expect left.map(it => it.pilots_with_room) == [["Bo"], ["Bo"], ["Bo"], ["Bo"]]
  })
}

test "the planner is warned of trips whose pilot has left" with scenarios, test_tabs {
  play(() => {
    (planner, ann) = (open_april(), hire("Ann"))
    rank(ann.client, ["B2", "E5"])
    close_bidding(planner)
    planner.send(Server.people.set_disabled(ann.id, true))
    tab = planner.open_tab("/planning/2027-04")
    expect tab.is_visible("Ann is no longer on the seniority list, but still has B2 and E5.")
    expect tab.texts(css(".room")).all(names => names == "Nobody")
  })
}

test "the roster doesn't show the order in which a pilot ranked their trips"
    with scenarios, test_tabs {
  play(() => {
    (planner, ann) = (open_april(), hire("Ann"))
    open_may(planner)
    rank(ann.client, ["E5", "F6", "B2"])
    for id in [april, may] { close_bidding(planner, id) }
    lines = [april, may].flat_map(id => planner.send(Server.roster.get(id))?.lines else [])
    expect lines[0].trips.map(trip => trip.code) == ["B2", "E5", "F6"]
    expect lines[1].nearby.map(it => it.trip) == lines[0].trips

    planner.send(Server.people.set_disabled(ann.id, true))
    expect planner.open_tab("/planning/2027-04").has_text(css(".warning"), "B2, E5, and F6")
  })
}

// ## After a planner's changes

test "a canceled trip leaves the roster and its download" with scenarios, test_tabs {
  play(() => {
    tab = award_april().planner.open_tab("/planning/2027-04")
    tab.click("Covered (2)")
    tab.click("Change D")
    tab.click("Cancel trip")
    tab.click("Keep it")
    expect tab.texts(css(".figure"))[0] == "2 of 5"
    tab.click("Cancel trip")
    tab.click("Cancel it for good")
    expect tab.texts(css(".figure"))[0] == "1 of 4" and tab.count(css("dialog")) == 0

    tab.click("Download the roster")
    expect tab.downloads()[0].text().lines()[1..].map(line => Text(line.cut(',').0))
      == ["A", "B", "C", "E"]
  })
}

test "a planner adds a trip, and reads the history with the newest first"
    with scenarios, test_tabs {
  play(() => {
    (airline, pat) = (award_april(), hire("Pat", :planner).client)
    tab = pat.open_tab("/planning/2027-04")
    tab.click("History (0)")
    expect tab.is_visible("Nothing has changed since the award.")
    expect airline.move("A", airline.ann.place(), airline.bob.place()) == "saved"
    expect airline.move("D", airline.bob.place(), :canceled) == "saved"
    wait(5m)

    tab.click("Add a trip")
    tab.type("Trip number", "D")
    tab.type("Flying time", "5")
    tab.type("Report, base time", "2027-04-20T06:00")
    tab.type("Release, base time", "2027-04-20T18:00")
    tab.type("Stops away from base", "ORD")
    tab.click("Save trip")
    expect tab.is_visible("This month already has a trip D.")
    tab.type("Trip number", "F")
    tab.click("Save trip")

    expect tab.texts(css(".entry")).chunks(5).list().map(row => row.join(" | ")) == [
      "F | New trip | Uncovered | Pat | Mon 1 Mar, 02:05",
      "D | Bob | Canceled | Admin | Mon 1 Mar, 02:00",
      "A | Ann | Bob | Admin | Mon 1 Mar, 02:00",
    ]
    tab.click("Uncovered (4)")
    expect tab.texts(css(".trip-name b")) == ["B", "C", "F", "E"]
  })
}

test "the roster and its download have the new figures, and the history has both"
    with scenarios, test_tabs {
  play(() => {
    airline = award_april()
    expect airline.retime("D", later_d()) == "saved"
    expect airline.retime("B", timing("04-09 06:00", "04-09 18:00", "7:00")) == "saved"
    tab = airline.planner.open_tab("/planning/2027-04")
    expect tab.texts(css(".figure")) == ["2 of 5", "3", "21:30", "32:00"]
    expect bar_columns(tab, "D") == (21, 21) and bar_columns(tab, "B") == (9, 9)
    tab.click("Download the roster")
    expect tab.downloads()[0].text().lines()[2..4] == [
      "D,2027-04-21 08:00,2027-04-21 21:00,6:30,ORD BOS,Bob",
      "B,2027-04-09 06:00,2027-04-09 18:00,7:00,ORD BOS,",
    ]

    tab.click("History (2)")
    expect tab.texts(css(".entry")).chunks(5).list().flat_map(row => row[..3].list()) == [
      "B",
      "Uncovered: Thu 8 Apr, 05:59 – Thu 8 Apr, 18:00 · 6:00 of flying",
      "Uncovered: Fri 9 Apr, 06:00 – Fri 9 Apr, 18:00 · 7:00 of flying",
      "D",
      "Bob: Tue 20 Apr, 06:00 – Tue 20 Apr, 18:00 · 5:00 of flying",
      "Bob: Wed 21 Apr, 08:00 – Wed 21 Apr, 21:00 · 6:30 of flying",
    ]
  })
}
