import test_tabs { css }
import server/scenarios
import ./fixtures { april, bar_columns, close_bidding, may, open_april, open_may, rank }
import ./main { play }
import ./people { invited, new_pilot }
import ./trips

test "a planner closes bidding early, and sees what's left and who has room"
    with scenarios, test_tabs {
  play(() => {
    (planner, ann, bo, _) = (open_april(), new_pilot("Ann"), new_pilot("Bo"), new_pilot("Cy"))
    rank(ann, ["A1", "D4"])
    rank(bo, ["A1", "B2"])
    planner.send(Server.trips.withdraw(april, "E5"))
    tab = planner.open_tab("/planning/2027-04")
    expect tab.is_visible("2 of 3") and tab.is_visible("Still to bid: Cy.")
    tab.click("Close bidding")
    expect tab.has_text(css("dialog"), "1 pilot hasn't bid")
    tab.click("Close and award")

    expect tab.texts(css(".figure")) == ["3 of 5", "2", "39:00", "20:15"]
    expect tab.texts(css(".line-name")) == ["Pilot", "Ann", "Bo", "Cy", "Uncovered"]
    expect tab.texts(css(".line-flying")) == ["Flying", "30:00", "9:00", "0:00", "20:15"]
    expect tab.texts(css(".trip-name b")) == ["C3", "F6"]
    expect tab.texts(css(".room")) == ["Cy", "Bo, Cy"]
    expect bar_columns(tab, "D4") == (10, 13) and bar_columns(tab, "F6") == (29, 30)

    tab.click("Download the roster")
    sheet = tab.downloads()[0].text()
    expect sheet.lines().size == 6
    expect sheet.lines()[3] == "B2,2027-04-03 08:00,2027-04-04 18:00,9:00,ORD BOS,Bo"
    expect sheet.lines()[4] == "C3,2027-04-04 05:30,2027-04-05 12:00,8:15,ORD BOS,"
    expect ann.send(Server.roster.get(april)) fails e and e.kind is :forbidden
  })
}

test "a pilot has no room for a trip that clashes with last month's" with scenarios {
  play(() => {
    planner = open_april()
    open_may(planner)
    rank(new_pilot("Ann"), ["F6"])
    for id in [april, may] { close_bidding(planner, id) }
    left = planner.send(Server.roster.get(may))?.uncovered else []
    expect left.map(it => it.pilots_with_room) == [[], [], ["Ann"]]
  })
}

test "a pilot who has joined since the award has room too" with scenarios {
  play(() => {
    planner = open_april()
    rank(new_pilot("Ann"), ["A1", "D4"])
    close_bidding(planner)
    _ = new_pilot("Bo")
    left = planner.send(Server.roster.get(april))?.uncovered else []
    expect left.map(it => it.pilots_with_room) == [["Bo"], ["Bo"], ["Bo"], ["Bo"]]
  })
}

test "the planner is warned of trips whose pilot has left" with scenarios, test_tabs {
  play(() => {
    (planner, (ann, ann_id)) = (open_april(), invited("Ann"))
    rank(ann, ["B2", "E5"])
    close_bidding(planner)
    planner.send(Server.people.set_disabled(ann_id, true))
    tab = planner.open_tab("/planning/2027-04")
    expect tab.is_visible("Ann is no longer on the seniority list, but was awarded B2 and E5.")
    expect tab.texts(css(".room")).all(names => names == "Nobody")
  })
}

test "the roster doesn't show the order in which a pilot ranked their trips"
    with scenarios, test_tabs {
  play(() => {
    (planner, (ann, ann_id)) = (open_april(), invited("Ann"))
    open_may(planner)
    rank(ann, ["E5", "F6", "B2"])
    for id in [april, may] { close_bidding(planner, id) }
    lines = [april, may].flat_map(id => planner.send(Server.roster.get(id))?.lines else [])
    expect lines[0].trips.map(trip => trip.code) == ["B2", "E5", "F6"]
    expect lines[1].nearby.map(it => it.trip) == lines[0].trips

    planner.send(Server.people.set_disabled(ann_id, true))
    expect planner.open_tab("/planning/2027-04").has_text(css(".warning"), "B2, E5, and F6")
  })
}
