import test_tabs { css }
import server/scenarios
import ./account { signed_in }
import ./fixtures { april, may, plan_april, terms }
import ./main { play }

test "a planner sets up a month, whose deadline is by the base's clocks" with scenarios, test_tabs {
  play(() => {
    planner = signed_in("admin")
    tab = planner.open_tab("/")
    tab.click("Set up a month")
    tab.type("Base airport", "den")
    tab.type("Time zone at base", "denver")
    tab.click("America/Denver")
    tab.type("Bidding closes", "2027-03-20T17:00")
    tab.click("Create month")

    created = copy planner.send(Server.months.list())[0]
    expect created.id == april and created.base.airport == "DEN"
    expect "{created.deadline.at}" == "2027-03-20T23:00:00.000Z"
    expect tab.has_text(css("main"), "Sat 20 Mar, 17:00")
  })
}

test "a mistake in a new month is explained" with scenarios {
  play(() => {
    planner = plan_april()
    for (call, message) in [
      (Server.months.create(april, "DEN", "UTC", terms()), "April 2027 is already set up."),
      (
        Server.months.create(may, "Denver", "UTC", terms()),
        "Enter an airport's code, such as DEN.",
      ),
      (Server.months.create(may, "DEN", "Mars", terms()), "Choose a time zone from the list."),
      (
        Server.months.create(may, "DEN", "UTC", terms("03-01 08:59")),
        "That time has already passed.",
      ),
      (
        Server.months.create(may, "DEN", "UTC", terms("05-01 00:00")),
        "Bidding has to close before May 2027 begins.",
      ),
    ] {
      expect planner.send(call) fails e and e.message == message
    }
  })
}
