// Tests that what runs into the next month fits its maximum, from the moment that it opens.
import calls { Edit, Seen }
import tasks
import test_tabs { css }
import time { YearMonth }
import server/scenarios { TestClient, checkpoint, wait }
import ../share/trip { TripDetails }
import ./account { signed_in }
import ./cover
import ./cover_fixtures { Airline, award_april, mail_counts }
import ./fill
import ./fixtures {
  answer_to, april, close_bidding, details, may, open_month, plan_month, rank, terms,
}
import ./main { play }
import ./months
import ./people
import ./people_fixtures { hire }

// Nine tenths of this fall in May.
fn long_trip(flying: Str = "30:00") -> TripDetails {
  details("L", "04-30 12:00", "05-05 12:00", flying)
}

fn plan_may(planner: TestClient, maximum: Int) {
  plan_month(planner, may, [details("N", "05-10 06:00", "05-10 18:00", "1:00")], maximum: maximum)
}

// `maximum` is the draft's.
fn open_draft(planner: TestClient, maximum: Int, id: YearMonth = may) -> Text {
  answer_to(planner, Server.months.open(id, Seen.of(terms(maximum: maximum))))
}

fn set_maximum(planner: TestClient, from: Int, to: Int, id: YearMonth = may) -> Text {
  answer_to(planner, Server.months.set_terms(id, Edit.of(terms(maximum: from), terms(maximum: to))))
}

test "a retiming has to fit the maximum of a next month that's open" with scenarios {
  play(() => {
    airline = award_april()
    plan_may(airline.planner, 20)
    expect open_draft(airline.planner, 20) == "saved"
    expect airline.retime("D", long_trip().timing())
      == "Bob has no room for D. It would bring their May flying to 27:00, over the maximum of 20:00."
    expect airline.retime("D", long_trip("22:15").timing())
      == "Bob has no room for D. It would bring their May flying to 20:01, over the maximum of 20:00."
    expect airline.retime("D", long_trip("22:14").timing()) == "saved"
    close_bidding(airline.planner, may)
    expect airline.summary(may) == "Ann [] 0:00, Bob [] 20:00, Cy [] 0:00, uncovered [N]"
  })
}

test "so do an assignment and a fill" with scenarios {
  play(() => {
    airline = award_april()
    airline.planner.send(Server.cover.add_trip(april, long_trip()))
    plan_may(airline.planner, 20)
    expect open_draft(airline.planner, 20) == "saved"
    expect airline.assign("L", airline.cy)
      == "Cy has no room for L. It would bring their May flying to 27:00, over the maximum of 20:00."
    expect airline.planner.send(Server.fill.propose(april, [])).uncovered == ["L"]
  })
}

test "so do a preview and an award, but not while it's a draft" with scenarios, test_tabs {
  play(() => {
    (planner, bob) = (signed_in("admin"), hire("Bob").client)
    open_month(planner, april, [long_trip()])
    rank(bob, ["L"])
    plan_may(planner, 20)
    is_open = each(true, false)
    if is_open { expect open_draft(planner, 20) == "saved" }

    reason = "Would bring your May flying to 27:00, over the maximum of 20:00."
    tab = bob.open_tab("/months/2027-04")
    expect tab.texts(css(".wish .badge")) == if is_open { ["Ruled out"] } else { ["Fits"] }
    expect tab.has_text(css(".wish"), reason) == is_open
    close_bidding(planner)
    tab.reload()
    expect tab.texts(css(".wish .badge")) == if is_open { ["Refused"] } else { ["Granted"] }
    expect tab.has_text(css(".wish"), reason) == is_open
  })
}

test "a month can't open, or have its maximum lowered, below what a pilot carries in"
    with scenarios {
  play(() => {
    airline = award_april()
    planner = copy airline.planner
    plan_may(planner, 21)
    expect airline.retime("D", long_trip().timing()) == "saved"
    expect airline.assign("E", airline.ann) == "saved"

    // A pilot who has left still has their trip, and may come back.
    if each(false, true) {
      planner.send(Server.people.set_disabled(airline.bob.id, true))
    }

    expect set_maximum(planner, 21, 20) == "saved"
    expect open_draft(planner, 20)
      == "Bob already carries 27:00 of flying into May 2027, over the maximum of 20:00."
    expect set_maximum(planner, 20, 27) == "saved" and open_draft(planner, 27) == "saved"
    expect set_maximum(planner, 27, 28) == "saved"
    expect set_maximum(planner, 28, 27) == "saved"
    wait(10s)  // Their mail goes out.

    // Ann carries in 5:00, but it's the most that the planner has to allow for.
    (since, lower) = (checkpoint(), each(26, 4))
    expect set_maximum(planner, 27, lower)
      == "Bob already carries 27:00 of flying into May 2027, over the maximum of {lower}:00."
    expect mail_counts(since) == [0, 0, 0]
    expect planner.send(Server.months.get(may)).limits.max_flying_hours == 27
  })
}

test "the planner is shown why a month can't open, or have its maximum lowered"
    with scenarios, test_tabs {
  play(() => {
    airline = award_april()
    plan_may(airline.planner, 20)
    expect airline.retime("D", long_trip().timing()) == "saved"
    tab = airline.planner.open_tab("/planning/2027-05")
    tab.click("Open bidding")
    tab.click("Open now")
    expect tab.screen().contains("Bob already carries 27:00 of flying into May 2027")

    expect set_maximum(airline.planner, 20, 27) == "saved"
    expect open_draft(airline.planner, 27) == "saved"
    tab.reload()
    tab.click("Deadline and limits")
    tab.type("Maximum flying (hours)", "26")
    tab.click("Save")
    expect tab.has_text(css("dialog"), "27:00 of flying into May 2027, over the maximum of 26:00.")
  })
}

test "of a retiming and a lower maximum that race, just one is saved" with scenarios {
  play(() => {
    airline = award_april()
    is_lowering = each(false, true)
    plan_may(airline.planner, if is_lowering { 30 } else { 20 })
    if is_lowering { expect open_draft(airline.planner, 30) == "saved" }
    seen = airline.find("D")
    answers = simulate(only: [], () => tasks.map_index(2, i => if i == 0 {
      airline.retime_as_seen(seen, long_trip().timing())
    } else if is_lowering {
      set_maximum(airline.planner, 30, 20)
    } else {
      open_draft(airline.planner, 20)
    }))

    expect answers.count(answer => answer == "saved") == 1
    expect answers.count(answer => answer.ends_with("over the maximum of 20:00.")) == 1
  })
}

test "flying and rest carry across the end of a year" with scenarios {
  play(() => {
    airline = Airline {
      planner: signed_in("admin"),
      ann: hire("Ann"),
      bob: hire("Bob"),
      cy: hire("Cy"),
    }

    Airline { planner, ann, bob, .. } = airline
    (december, january) = (YearMonth { year: 2027, month: 12 }, YearMonth { year: 2028, month: 1 })
    open_month(planner, december, [details("X", "12-31 12:00", "2028-01-01 12:00", "10")])
    rank(ann.client, ["X"], december)
    close_bidding(planner, december)

    y = details("Y", "2028-01-01 20:00", "2028-01-02 08:00", "4")
    plan_month(planner, january, [y], maximum: 4)
    expect open_draft(planner, 4, january)
      == "Ann already carries 5:00 of flying into January 2028, over the maximum of 4:00."
    expect set_maximum(planner, 4, 5, january) == "saved"
    expect open_draft(planner, 5, january) == "saved"
    close_bidding(planner, january)

    expect airline.move("Y", :uncovered, ann.place(), january)
      == "Ann has no room for Y. It leaves only 8:00 of rest after their December trip X, and they need 12:00."
    expect airline.move("Y", :uncovered, bob.place(), january) == "saved"
    expect airline.move("X", ann.place(), bob.place(), december)
      == "Bob has no room for X. It leaves only 8:00 of rest before their January trip Y, and they need 12:00."
  })
}
