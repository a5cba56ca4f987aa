import test_tabs { css }
import server/scenarios
import ./account { signed_in }
import ./fixtures { april, details, may, open_april, plan_april, terms }
import ./main { play }
import ./overview
import ./people_fixtures { hire }
import ./trips

test "a planner sets up a month, whose deadline is by the base's clocks" with scenarios, test_tabs {
  play(() => {
    planner = signed_in("admin")
    tab = planner.open_tab("/")
    tab.click("Set up a month")
    tab.type("Base airport", "den")
    tab.type("Time zone at base", "denver")
    tab.click("America/Denver")
    tab.type("Bidding closes, base time", "2027-03-20T17:00")
    tab.click("Create month")

    created = copy planner.send(Server.overview.list())[0]
    expect created.id == april and created.base.airport == "DEN"
    expect "{created.deadline.at}" == "2027-03-20T23:00:00.000Z"
    expect tab.has_text(css("main"), "Sat 20 Mar, 17:00")
  })
}

test "the first month on offer is the next one by the base's calendar" with scenarios, test_tabs {
  play(() => {
    // At 01:00 UTC on 1 April it's still March in Denver, and two hours earlier it's April in
    // Tokyo.
    (zone_name, hours, first) =
      each(("America/Denver", 736, "April 2027"), ("Asia/Tokyo", 734, "May 2027"))
    december = YearMonth { year: 2027, month: 12 }
    _ = signed_in("admin")
      .send(Server.months.create(december, "XYZ", zone_name, terms("11-20 17:00")))
    scenarios.wait(1h * hours)
    tab = signed_in("admin").open_tab("/")
    tab.click("Set up a month")
    expect tab.texts(css("select[name=id] option"))[0] == first
  })
}

test "a mistake in a new month is explained" with scenarios {
  play(() => {
    planner = plan_april()
    for (call, message) in [
      (Server.months.create(april, "DEN", "UTC", terms()), "April 2027 is already set up."),
      (
        Server.months.create(may, "Denver", "UTC", terms()),
        "Enter an airport's code, such as DEN.",
      ),
      (Server.months.create(may, "DEN", "Mars", terms()), "Choose a time zone from the list."),
      (
        Server.months.create(may, "DEN", "UTC", terms("03-01 08:59")),
        "That time has already passed.",
      ),
      (
        Server.months.create(may, "DEN", "UTC", terms("05-01 00:00")),
        "Bidding has to close before May 2027 begins.",
      ),
    ] {
      expect planner.send(call) fails e and e.message == message
    }
  })
}

test "pilots see a month only once its planner opens it" with scenarios, test_tabs {
  play(() => {
    (planner, ann, _) = (plan_april(), hire("Ann").client, hire("Bo"))
    expect ann.send(Server.overview.list()).is_empty()
    expect ann.send(Server.months.get(april)) fails e and e.kind is :not_found

    planner.send(Server.trips.add(april, details("A1", "04-01 06:00", "04-02 18:00", "9")))
    tab = planner.open_tab("/planning/2027-04")
    tab.click("Deadline and limits")
    tab.type("Minimum rest (hours)", "10")
    tab.click("Save")
    expect tab.has_text(
      css("hgroup"),
      "At least 10 h of rest between trips · At most 30 h of flying",
    )
    expect tab.is_visible("Together they may fly 60:00")
    tab.click("Open bidding")
    tab.click("Open now")
    expect tab.is_visible("Open for bids")
    expect ann.send(Server.months.get(april)).limits
      == Limits { min_rest_hours: 10, max_flying_hours: 30 }
  })
}

test "a month can't open with no trips, on unseen terms or after its deadline" with scenarios {
  play(() => {
    (planner, opening) = (plan_april(), Server.months.open(april, Seen.of(terms())))
    expect planner.send(opening) fails e and e.message == "Post a trip before you open bidding."
    planner.send(Server.trips.add(april, details("A1", "04-01 06:00", "04-02 18:00", "9")))
    out_of_date = Server.months.open(april, Seen.of(terms("03-09 12:00")))
    expect planner.send(out_of_date) fails e and e.code == "changed_elsewhere"
    scenarios.wait(1h)
    expect planner.send(opening) fails e and e.message.starts_with("The deadline has passed.")
  })
}

test "a draft can be deleted, and an open month can't" with scenarios, test_tabs {
  play(() => {
    tab = plan_april().open_tab("/planning/2027-04")
    tab.click("Delete draft")
    tab.click("Delete")
    expect tab.address() == "/" and not tab.is_visible("April 2027")
    expect open_april().send(Server.months.delete(april, Seen.of(6))) fails e
      and e.message == "Bidding for April 2027 has already opened."
  })
}
