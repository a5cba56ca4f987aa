import test_tabs { BrowserTab, css }
import server/scenarios { becomes_true, wait }
import ./cover_fixtures { award_april }
import ./fixtures { april, bar_columns, close_bidding, may, open_april, open_may, rank }
import ./main { play }
import ./people
import ./people_fixtures { hire }
import ./trips

test "a planner closes bidding early, and sees what's left and who has room"
    with scenarios, test_tabs {
  play(() => {
    (planner, ann, bo, _) = (open_april(), hire("Ann").client, hire("Bo").client, hire("Cy"))
    rank(ann, ["A1", "D4"])
    rank(bo, ["A1", "B2"])
    planner.send(Server.trips.withdraw(april, "E5"))
    tab = planner.open_tab("/planning/2027-04")
    expect tab.is_visible("2 of 3") and tab.is_visible("Still to bid: Cy.")
    tab.click("Close bidding")
    expect tab.has_text(css("dialog"), "1 pilot hasn't bid")
    tab.click("Close and award")

    expect tab.texts(css(".figure")) == ["3 of 5", "2", "39:00", "20:15"]
    expect tab.texts(css(".line-name")) == ["Pilot", "Ann", "Bo", "Cy", "Uncovered"]
    expect tab.texts(css(".line-flying")) == ["Flying", "30:00", "9:00", "0:00", "20:15"]
    expect tab.texts(css(".trip-name b")) == ["C3", "F6"]
    expect tab.texts(css(".room")) == ["Cy", "Bo, Cy"]
    expect bar_columns(tab, "D4") == (10, 13) and bar_columns(tab, "F6") == (29, 30)

    tab.click("Download the roster")
    sheet = tab.downloads()[0].text()
    expect sheet.lines().size == 6
    expect sheet.lines()[3] == "B2,2027-04-03 08:00,2027-04-04 18:00,9:00,ORD BOS,Bo"
    expect sheet.lines()[4] == "C3,2027-04-04 05:30,2027-04-05 12:00,8:15,ORD BOS,"
    expect ann.send(Server.roster.get(april)) fails e and e.kind is :forbidden
  })
}

test "a pilot has no room for a trip that clashes with last month's" with scenarios {
  play(() => {
    planner = open_april()
    open_may(planner)
    rank(hire("Ann").client, ["F6"])
    for id in [april, may] { close_bidding(planner, id) }
    left = planner.send(Server.roster.get(may))?.uncovered else []
    expect left.map(it => it.pilots_with_room) == [[], [], ["Ann"]]
  })
}

test "a pilot who has joined since the award has room too" with scenarios {
  play(() => {
    planner = open_april()
    rank(hire("Ann").client, ["A1", "D4"])
    close_bidding(planner)
    _ = hire("Bo")
    left = planner.send(Server.roster.get(april))?.uncovered else []
    expect left.map(it => it.pilots_with_room) == [["Bo"], ["Bo"], ["Bo"], ["Bo"]]
  })
}

test "the planner is warned of trips whose pilot has left" with scenarios, test_tabs {
  play(() => {
    (planner, ann) = (open_april(), hire("Ann"))
    rank(ann.client, ["B2", "E5"])
    close_bidding(planner)
    planner.send(Server.people.set_disabled(ann.id, true))
    tab = planner.open_tab("/planning/2027-04")
    expect tab.is_visible("Ann is no longer on the seniority list, but still has B2 and E5.")
    expect tab.texts(css(".room")).all(names => names == "Nobody")
  })
}

test "the roster doesn't show the order in which a pilot ranked their trips"
    with scenarios, test_tabs {
  play(() => {
    (planner, ann) = (open_april(), hire("Ann"))
    open_may(planner)
    rank(ann.client, ["E5", "F6", "B2"])
    for id in [april, may] { close_bidding(planner, id) }
    lines = [april, may].flat_map(id => planner.send(Server.roster.get(id))?.lines else [])
    expect lines[0].trips.map(trip => trip.code) == ["B2", "E5", "F6"]
    expect lines[1].nearby.map(it => it.trip) == lines[0].trips

    planner.send(Server.people.set_disabled(ann.id, true))
    expect planner.open_tab("/planning/2027-04").has_text(css(".warning"), "B2, E5, and F6")
  })
}

// ## Changing trips from the roster

fn flying(tab: BrowserTab) -> List<Text> { tab.texts(css(".line:not(.dates) .line-flying")) }

test "a planner sees why a pilot has no room, and assigns, moves and takes off a trip"
    with scenarios, test_tabs {
  play(() => {
    airline = award_april()
    tab = airline.planner.open_tab("/planning/2027-04")
    tab.click("Assign B")
    expect tab.texts(css("optgroup[label='Has room'] option"))
      == ["Bob, with 5:00", "Cy, with 0:00"]
    tab.type("Give it to", "Ann, with 15:00")
    expect tab.is_visible("It leaves only 11:59 of rest after A, and they need 12:00.")
    expect tab.is_disabled(css("dialog .primary"))
    tab.type("Give it to", "Cy, with 0:00")
    tab.click(css("dialog .primary"))
    expect tab.count(css("dialog")) == 0 and flying(tab) == ["15:00", "5:00", "6:00", "25:00"]

    tab.click(css(".bar[aria-label^='D:']"))
    expect tab.is_visible("Bob has this trip.") and tab.count(css("optgroup option")) == 2
    tab.type("Give it to", "Ann, with 15:00")
    tab.click(css("dialog .primary"))
    tab.click("Covered (3)")
    expect tab.texts(css(".trip-name b")) == ["A", "B", "D"]
    expect tab.texts(css(".room")) == ["Ann", "Cy", "Ann"]

    tab.click("Change A")
    tab.click("Take it off")
    expect tab.texts(css(".figure")) == ["2 of 5", "3", "11:00", "40:00"]
    expect flying(tab) == ["5:00", "0:00", "6:00", "40:00"]
  })
}

test "a canceled trip leaves the roster and its download" with scenarios, test_tabs {
  play(() => {
    tab = award_april().planner.open_tab("/planning/2027-04")
    tab.click("Covered (2)")
    tab.click("Change D")
    tab.click("Cancel trip")
    tab.click("Keep it")
    expect tab.texts(css(".figure"))[0] == "2 of 5"
    tab.click("Cancel trip")
    tab.click("Cancel it for good")
    expect tab.texts(css(".figure"))[0] == "1 of 4" and tab.count(css("dialog")) == 0

    tab.click("Download the roster")
    expect tab.downloads()[0].text().lines()[1..].map(line => Text(line.cut(',').0))
      == ["A", "B", "C", "E"]
  })
}

test "a planner doesn't move a trip that another has just assigned" with scenarios, test_tabs {
  play(() => {
    airline = award_april()
    tab = airline.planner.open_tab("/planning/2027-04")
    tab.click("Assign C")
    tab.type("Give it to", "Cy, with 0:00")

    // The screen either hasn't heard of the change, or has just been redrawn under their finger.
    is_cut_off = each(false, true)
    if is_cut_off { tab.set_network(:offline) }
    expect airline.assign("C", airline.ann) == "saved"
    if not is_cut_off {
      expect becomes_true(5s, () => tab.is_visible("Ann has this trip."))
    }

    tab.click(css("dialog .primary"))
    tab.set_network(:ok)
    expect becomes_true(30s, () => tab.is_visible("Ann has this trip."))
    expect becomes_true(30s, () => tab.has_text(css("dialog"), "changed"))
    expect airline.history() == ["Admin: C from uncovered to Ann"]
  })
}

test "a trip that has ended can only be retimed" with scenarios, test_tabs {
  play(() => {
    var airline = award_april()
    airline.skip_to("04-08 18:00")
    tab = airline.planner.open_tab("/planning/2027-04")
    tab.click("Assign B")
    expect tab.is_visible("Trip B ended on Thu 8 Apr, 18:00, so it can only be retimed.")
    expect tab.texts(css("dialog button")) == ["Retime", "Close"]
    tab.click("Retime")
    tab.type("Flying time", "6:10")
    tab.click("Retime it")
    expect flying(tab) == ["15:00", "5:00", "0:00", "31:10"]
  })
}

test "a trip that reports while its dialog is open says what to do, and offers only a retiming"
    with scenarios, test_tabs {
  play(() => {
    var airline = award_april()
    airline.skip_to("04-05 05:59")
    tab = airline.planner.open_tab("/planning/2027-04")
    tab.click(css(".bar[aria-label^='A:']"))
    expect tab.is_visible("Take it off")
    wait(65s)
    expect tab.has_text(css("dialog"), "Retime it to what was flown, and add a trip for the rest.")
    expect tab.texts(css("dialog button")) == ["Retime", "Close"]
  })
}

test "a planner adds a trip, and reads the history with the newest first"
    with scenarios, test_tabs {
  play(() => {
    (airline, pat) = (award_april(), hire("Pat", :planner).client)
    tab = pat.open_tab("/planning/2027-04")
    tab.click("History (0)")
    expect tab.is_visible("Nothing has changed since the award.")
    expect airline.move("A", airline.ann.place(), airline.bob.place()) == "saved"
    expect airline.move("D", airline.bob.place(), :canceled) == "saved"
    wait(5m)

    tab.click("Add a trip")
    tab.type("Trip number", "D")
    tab.type("Flying time", "5")
    tab.type("Report, base time", "2027-04-20T06:00")
    tab.type("Release, base time", "2027-04-20T18:00")
    tab.type("Stops away from base", "ORD")
    tab.click("Save trip")
    expect tab.is_visible("This month already has a trip D.")
    tab.type("Trip number", "F")
    tab.click("Save trip")

    expect tab.texts(css(".entry")).chunks(5).list().map(row => row.join(" | ")) == [
      "F | New trip | Uncovered | Pat | Mon 1 Mar, 02:05",
      "D | Bob | Canceled | Admin | Mon 1 Mar, 02:00",
      "A | Ann | Bob | Admin | Mon 1 Mar, 02:00",
    ]
    tab.click("Uncovered (4)")
    expect tab.texts(css(".trip-name b")) == ["B", "C", "F", "E"]
  })
}
