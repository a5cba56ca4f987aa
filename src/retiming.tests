// Tests `cover.retime`, and all that goes by a retimed trip.
import calls { Edit, Seen }
import tasks
import test_tabs { BrowserTab, css }
import server/scenarios { becomes_true, checkpoint, kill, start, wait }
import ./bids
import ./closing
import ./cover
import ./cover_fixtures { Airline, as_awarded, award_april, later_d, mail_counts }
import ./fill
import ./fixtures { april, bar_columns, close_bidding, details, may, rank, timing }
import ./history { Place }
import ./main { play }
import ./months
import ./overview
import ./people
import ./people_fixtures { hire }
import ./roster
import ./schedules
import ./trips

// How many changes Ann, Bob and Cy see.
fn Airline.change_counts(self) -> List<Int> {
  [@ann, @bob, @cy].map(it => Int(it.client.send(Server.schedules.my_trips(april)).changes.size))
}

test "a retimed trip keeps its pilot, who gets one mail and sees one change" with scenarios {
  play(() => {
    (airline, since) = (award_april(), checkpoint())
    (was, bob) = (airline.find("D").0, airline.bob.client)
    expect airline.retime("D", later_d()) == "saved"
    expect airline.summary() == "Ann [A] 15:00, Bob [D] 6:30, Cy [] 0:00, uncovered [B C E]"
    trip = airline.find("D").0
    expect trip.timing() == later_d() and trip.stops == was.stops
    expect bob.send(Server.schedules.my_trips(april)).trips == [trip]
    expect bob.send(Server.schedules.mine(april))?.decisions[1].trip == was
    expect mail_counts(since) == [0, 1, 0] and airline.change_counts() == [0, 1, 0]
    expect airline.history() == ["Admin: D from Bob to Bob"]
  })
}

test "an uncovered trip stays uncovered, and is offered by its new figures" with scenarios {
  play(() => {
    (airline, since) = (award_april(), checkpoint())
    expect airline.roster().uncovered[0].pilots_with_room == ["Bob", "Cy"]
    expect airline.retime("B", timing("04-08 06:00", "04-08 18:00", "6:00")) == "saved"
    expect airline.summary() == as_awarded
    expect mail_counts(since) == [0, 0, 0] and airline.change_counts() == [0, 0, 0]
    expect airline.roster().uncovered[0].pilots_with_room == ["Ann", "Bob", "Cy"]
    expect airline.assign("B", airline.ann) == "saved"
    expect airline.summary() == "Ann [A B] 21:00, Bob [D] 5:00, Cy [] 0:00, uncovered [C E]"
  })
}

test "an added trip can be retimed, more than once" with scenarios {
  play(() => {
    airline = award_april()
    added = details("F", "04-25 06:00", "04-25 18:00", "5:00")
    airline.planner.send(Server.cover.add_trip(april, added))
    for typed in [later_d(), added.timing()] {
      expect airline.retime("F", typed) == "saved" and airline.find("F").0.timing() == typed
    }

    expect airline.summary() == "Ann [A] 15:00, Bob [D] 5:00, Cy [] 0:00, uncovered [B C E F]"
  })
}

test "retiming doesn't change whom Fill may give a trip to" with scenarios {
  play(() => {
    airline = award_april()
    Airline { planner, ann, bob, cy } = airline
    expect airline.move("A", ann.place(), :uncovered) == "saved"
    expect airline.retime("A", timing("04-06 06:00", "04-08 18:00", "15:00")) == "saved"
    expect airline.change_counts() == [1, 0, 0]

    proposal = planner.send(Server.fill.propose(april, [bob.id, cy.id]))
    expect proposal.assignments.map(it => it.code) == ["B", "C", "E"]
    expect proposal.assignments.all(it => it.pilot == ann.id) and proposal.uncovered == ["A"]
    expect planner.send(Server.fill.propose(april, [])).assignments[0].pilot == cy.id
  })
}

test "a retiming has to make a proper trip, and a different one" with scenarios {
  play(() => {
    (airline, since) = (award_april(), checkpoint())
    for (report, release, flying, why) in [
      ("05-01 06:00", "05-01 18:00", "5:00", "The trip has to report in April 2027."),
      ("04-20 06:00", "04-20 06:00", "5:00", "The release has to be after the report."),
      ("04-20 06:00", "05-05 06:00", "5:00", "A trip can last up to 14 days."),
      ("04-20 06:00", "04-20 18:00", "13:00", "That's more flying than the trip has time for."),
      ("04-20 06:00", "04-20 18:00", "5:00", "That wouldn't change trip D."),
      ("04-20 06:00", "04-20 18:00", "5", "That wouldn't change trip D."),
    ] {
      expect airline.retime("D", timing(report, release, flying)) == why
    }

    expect airline.history().is_empty() and mail_counts(since) == [0, 0, 0]
  })
}

test "only a planner can retime, and only a trip of an awarded month that's to be flown"
    with scenarios {
  play(() => {
    airline = award_april()
    Airline { planner, bob, .. } = airline
    (trip, place) = airline.find("D")
    call = Server.cover.retime(april, "D", Seen.of(place), Edit.of(trip.timing(), later_d()))
    expect bob.client.send(call) fails e and e.kind is :forbidden
    expect airline.move("D", place, :canceled) == "saved"
    expect airline.retime_as_seen((trip, each(place, :canceled)), later_d())
      == "Trip D was canceled."
    expect airline.history() == ["Admin: D from Bob to canceled"]

    airline.open_next_month()
    posted = (planner.send(Server.months.get(may)).trips[0], Place.uncovered)
    typed = timing("05-02 06:00", "05-02 18:00", "4:00")
    expect airline.retime_as_seen(posted, typed) == "May 2027 hasn't been awarded yet."
    planner.send(Server.trips.withdraw(may, "M"))
    close_bidding(planner, may)
    expect airline.retime_as_seen(posted, typed) == "Trip M was withdrawn."
  })
}

test "a retiming from a stale screen is refused, and a fresh one outlasts a restart"
    with scenarios {
  play(() => {
    airline = award_april()
    Airline { planner, bob, cy, .. } = airline
    (first_seen, typed) = (airline.find("D"), timing("04-22 06:00", "04-22 18:00", "5:00"))
    expect airline.retime("D", later_d()) == "saved"
    expect airline.retime_as_seen(first_seen, each(typed, later_d()))
      == "Trip D has been retimed since you saw it, so nothing was changed."

    next_seen = airline.find("D")
    expect airline.move("D", bob.place(), cy.place()) == "saved"
    expect airline.retime_as_seen(next_seen, typed)
      == "Trip D is no longer where you saw it, so nothing was changed."
    listed = planner.send(Server.overview.list())[0]
    expect listed.trip_count == 5 and listed.progress == :trips_uncovered(3)

    entries = planner.send(Server.roster.changes(april))
    kill()
    start([])
    expect airline.summary() == "Ann [A] 15:00, Bob [] 0:00, Cy [D] 6:30, uncovered [B C E]"
    expect cy.client.send(Server.schedules.my_trips(april)).trips[0].timing() == later_d()
    expect planner.send(Server.roster.changes(april)) == entries and entries.size == 2
  })
}

test "an uncovered trip can be assigned until its latest release time" with scenarios {
  play(() => {
    var airline = award_april()
    airline.skip_to("04-08 17:59")
    expect airline.retime("B", timing("04-08 05:59", each("04-08 17:00", "04-08 17:59"), "6:00"))
      == "saved"
    expect airline.retime("B", timing("04-08 05:59", "04-08 20:00", "6:00")) == "saved"
    (time, answer) = each(
      ("04-08 19:59", "saved"),
      ("04-08 20:00", "Trip B ended on Thu 8 Apr, 20:00, so it can only be retimed."),
    )
    airline.skip_to(time)
    expect airline.assign("B", airline.cy) == answer
  })
}

test "a trip that hasn't really begun can be moved once it's retimed to report later"
    with scenarios {
  play(() => {
    var airline = award_april()
    airline.skip_to("04-05 06:10")
    expect airline.retime("A", timing("04-05 08:00", "04-07 18:00", "15:00")) == "saved"
    expect airline.move("A", airline.ann.place(), airline.cy.place()) == "saved"
    expect airline.summary() == "Ann [] 0:00, Bob [D] 5:00, Cy [A] 15:00, uncovered [B C E]"
    airline.skip_to("04-05 08:00")
    expect airline.move("A", airline.cy.place(), :uncovered)
      .starts_with("Trip A reported on Mon 5 Apr, 08:00, so it can't be moved")
  })
}

// ## Recording what was flown

test "a trip that ran late is recorded once it fits, and then counts toward its pilot's rest"
    with scenarios {
  play(() => {
    var airline = award_april()
    expect airline.retime("B", timing("04-08 06:00", "04-08 18:00", "6:00")) == "saved"
    expect airline.assign("B", airline.ann) == "saved"
    airline.skip_to("04-07 20:05")
    late = timing("04-05 06:00", "04-07 20:00", "15:00")
    expect airline.retime("A", late)
      == "Ann has no room for A. It leaves only 10:00 of rest before B, and they need 12:00."
    expect airline.move("B", airline.ann.place(), :uncovered) == "saved"
    wait(10s)  // Its mail goes out.

    (earlier, since) = (airline.history(), checkpoint())
    expect airline.retime("A", late) == "saved"
    expect airline.history() == earlier + ["Admin: A from Ann to Ann"]
    expect mail_counts(since) == [1, 0, 0]
    expect airline.assign("B", airline.ann)
      == "Ann has no room for B. It leaves only 10:00 of rest after A, and they need 12:00."

    airline.skip_to("05-03 09:00")
    expect airline.retime("D", timing("04-20 06:00", "04-20 18:00", "5:30")) == "saved"
    expect airline.summary() == "Ann [A] 15:00, Bob [D] 5:30, Cy [] 0:00, uncovered [B C E]"
  })
}

test "a trip is cut short at a time that has passed, and another pilot flies the rest"
    with scenarios {
  play(() => {
    var airline = award_april()
    airline.skip_to("04-06 10:30")
    expect airline.retime("A", timing("04-05 06:00", "04-06 10:00", "7:00")) == "saved"
    expect airline.add_trip("G", "04-06 12:00", "04-07 18:00", "8:00") == "saved"
    expect airline.assign("G", airline.ann)
      == "Ann has no room for G. It leaves only 2:00 of rest after A, and they need 12:00."
    expect airline.assign("G", airline.cy) == "saved"
    expect airline.summary() == "Ann [A] 7:00, Bob [D] 5:00, Cy [G] 8:00, uncovered [B C E]"
  })
}

// ## A retimed trip has to fit its pilot

test "a retiming can't leave a pilot with an overlap, too little rest or too much flying"
    with scenarios {
  play(() => {
    airline = award_april()
    expect airline.assign("C", airline.ann) == "saved"
    wait(10s)  // Its mail goes out.

    // The limits still hold for someone who has left the seniority list.
    has_left = each(false, true)
    if has_left {
      airline.planner.send(Server.people.set_disabled(airline.ann.id, true))
    }

    since = checkpoint()
    expect airline.retime("A", timing("04-05 06:00", "04-12 06:01", "15:00"))
      == "Ann has no room for A. It overlaps C, from Mon 12 Apr, 06:00 to Wed 14 Apr, 18:00."
    expect airline.retime("A", timing("04-05 06:00", "04-11 18:01", "15:00"))
      == "Ann has no room for A. It leaves only 11:59 of rest before C, and they need 12:00."
    expect airline.retime("A", timing("04-05 06:00", "04-07 18:00", "15:01"))
      == "Ann has no room for A. It would bring their April flying to 30:01, over the maximum of 30:00."
    expect airline.retime("A", timing("04-05 06:00", "04-11 18:00", "15:00")) == "saved"
    expect airline.history().size == 2 and mail_counts(since)[0] == if has_left { 0 } else { 1 }
  })
}

test "a retiming has to fit beside the months on either side" with scenarios {
  play(() => {
    airline = award_april()
    expect airline.assign("E", airline.cy) == "saved"
    airline.open_next_month()
    close_bidding(airline.planner, may)
    expect airline.retime("N", timing("05-02 00:00", "05-05 00:00", "25:00"), may) == "saved"
    expect airline.move("N", :uncovered, airline.cy.place(), may) == "saved"

    expect airline.retime("E", timing("04-30 12:00", "05-01 12:01", "10:00"))
      == "Cy has no room for E. It leaves only 11:59 of rest before their May trip N, and they need 12:00."
    expect airline.retime("E", timing("04-30 12:00", "05-01 12:00", "10:02"))
      == "Cy has no room for E. It would bring their May flying to 30:01, over the maximum of 30:00."
    expect airline.retime("N", timing("05-01 23:59", "05-05 00:00", "25:00"), may)
      == "Cy has no room for N. It leaves only 11:59 of rest after their April trip E, and they need 12:00."
    expect airline.retime("E", timing("04-29 12:00", "04-30 12:00", "10:00")) == "saved"
    expect airline.retime("N", timing("05-01 00:00", "05-05 00:00", "30:00"), may) == "saved"
  })
}

// ## Races and crashes

test "a retiming that races another planner's change is saved just if it came first"
    with scenarios {
  play(() => {
    (airline, pat) = (award_april(), hire("Pat", :planner).client)
    (trip, place) = airline.find("D")

    // This would overlap C, so only one of each pair can be saved.
    typed = timing("04-12 06:00", "04-12 18:00", "5:00")
    is_other_retiming = each(false, true)
    replies = simulate(only: [], () => tasks.map_index(2, i => if i == 0 {
      airline.planner.post_call(
        Server.cover.retime(april, "D", Seen.of(place), Edit.of(trip.timing(), typed))
      )
    } else if is_other_retiming {
      pat.post_call(
        Server.cover.retime(april, "D", Seen.of(place), Edit.of(trip.timing(), later_d()))
      )
    } else {
      pat.post_call(Server.cover.move(april, "C", Seen.of(Place.uncovered), place))
    }))

    expect replies.count(reply => reply.status() == 200) == 1
    expect replies.all(reply => reply.status() < 500) and airline.history().size == 1
    expect (airline.find("D").0.timing() == typed) == (replies[0].status() == 200)
  })
}

test "a retiming that races another month's closing leaves the pilot their rest" with scenarios {
  play(() => {
    airline = award_april()
    Airline { planner, bob, .. } = airline
    airline.open_next_month()
    rank(bob.client, ["M"], may)
    closing = Server.closing.close_now(may, Seen.of(planner.send(Server.bids.turnout(may))))
    edited = Edit.of(airline.find("D").0.timing(), timing("04-30 12:00", "05-01 12:00", "5:00"))
    replies = simulate(only: [], () => tasks.map_index(2, i => if i == 0 {
      planner.post_call(Server.cover.retime(april, "D", Seen.of(bob.place()), edited))
    } else {
      planner.post_call(closing)
    }))

    expect replies[0].status() < 500 and replies[1].status() == 200
    expect airline.find("M", may).1
      == if replies[0].status() == 200 { Place.uncovered } else { bob.place() }
  })
}

test "a retiming is saved once, with its mail, even if the server crashes or its disk fails"
    with scenarios {
  set_time_limit(2m)
  play(() => {
    (airline, since) = (award_april(), checkpoint())
    (trip, place) = airline.find("D")
    call = Server.cover.retime(april, "D", Seen.of(place), Edit.of(trip.timing(), later_d()))
    same_call = airline.planner.with_header("idempotency-key", "retiming")
    _ = simulate(() => same_call.post_call(call))
    expect same_call.send(call) == later_d() and airline.history().size == 1

    // A mail can go twice if the server stops just as it's sent.
    expect becomes_true(
      15m,
      () => mail_counts(since).map(count => count > 0) == [false, true, false],
    )
  })
}

// ## On the page

test "a pilot's schedule has a trip's new figures, and their wish has the old ones"
    with scenarios, test_tabs {
  play(() => {
    airline = award_april()
    tab = airline.bob.client.open_tab("/months/2027-04")
    expect airline.retime("D", later_d()) == "saved"

    expect becomes_true(5s, () => tab.texts(css(".event")) == ["D was retimed"])
    expect tab.texts(css(".figures")) == [
      "From Tue 20 Apr, 06:00 – Tue 20 Apr, 18:00 · 5:00 of flying",
      "To Wed 21 Apr, 08:00 – Wed 21 Apr, 21:00 · 6:30 of flying",
    ]
    expect tab.texts(css("tbody .badge")) == ["No. 2"] and bar_columns(tab, "D") == (3, 3)
    expect tab.has_text(css("tbody"), "Wed 21 Apr, 21:00")
    expect tab.texts(css(".figure"))[3] == "6:30 of 30:00"
    expect tab.texts(css(".wish .badge")) == ["Refused", "Granted"]
    expect tab.texts(css(".wish .muted"))[2..] == ["5:00", "Tue 20, 06:00 – Tue 20, 18:00"]
    expect tab.is_visible("This is as it was at the award. Your schedule has changed since.")

    tab.click("Add to my calendar")
    expect tab.downloads()[0]
      .text()
      .contains(
        "DTSTART:20270421T140000Z\r\nDTEND:20270422T030000Z\r\nSUMMARY:D DEN–ORD–BOS–DEN\r\n"
      )
  })
}

test "an assigned trip stays marked, and carries its new share into the next month"
    with scenarios, test_tabs {
  play(() => {
    airline = award_april()
    expect airline.assign("E", airline.cy) == "saved"
    expect airline.retime("E", timing("04-30 12:00", "05-02 00:00", "12:00")) == "saved"
    tab = airline.cy.client.open_tab("/months/2027-04")
    expect tab.texts(css("tbody .badge")) == ["Assigned"]
    expect tab.texts(css(".event")) == ["E was assigned to you", "E was retimed"]
    expect tab.texts(css(".figure"))[3] == "4:00 of 30:00"
    tab.click("Add to my calendar")
    expect tab.downloads()[0].text().contains("SUMMARY:E DEN–ORD–BOS–DEN (assigned)")

    airline.open_next_month()
    tab.visit("/months/2027-05")
    expect tab.texts(css(".carryover")) == ["Includes 8:00 carried in"]
  })
}

test "the roster and its download have the new figures, and the history has both"
    with scenarios, test_tabs {
  play(() => {
    airline = award_april()
    expect airline.retime("D", later_d()) == "saved"
    expect airline.retime("B", timing("04-09 06:00", "04-09 18:00", "7:00")) == "saved"
    tab = airline.planner.open_tab("/planning/2027-04")
    expect tab.texts(css(".figure")) == ["2 of 5", "3", "21:30", "32:00"]
    expect bar_columns(tab, "D") == (21, 21) and bar_columns(tab, "B") == (9, 9)
    tab.click("Download the roster")
    expect tab.downloads()[0].text().lines()[2..4] == [
      "D,2027-04-21 08:00,2027-04-21 21:00,6:30,ORD BOS,Bob",
      "B,2027-04-09 06:00,2027-04-09 18:00,7:00,ORD BOS,",
    ]

    tab.click("History (2)")
    expect tab.texts(css(".entry")).chunks(5).list().flat_map(row => row[..3].list()) == [
      "B",
      "Uncovered: Thu 8 Apr, 05:59 – Thu 8 Apr, 18:00 · 6:00 of flying",
      "Uncovered: Fri 9 Apr, 06:00 – Fri 9 Apr, 18:00 · 7:00 of flying",
      "D",
      "Bob: Tue 20 Apr, 06:00 – Tue 20 Apr, 18:00 · 5:00 of flying",
      "Bob: Wed 21 Apr, 08:00 – Wed 21 Apr, 21:00 · 6:30 of flying",
    ]
  })
}

// ## The form

const fields: [Str; 3] = ["Report, base time", "Release, base time", "Flying time"]

fn open_form(tab: BrowserTab, code: Str) {
  tab.click(css(".bar[aria-label^='{code}:']"))
  tab.click("Retime")
}

fn fill_in(tab: BrowserTab, values: [Str; 3]) {
  for i, value in values { tab.type(fields[i], value) }
}

fn shown(tab: BrowserTab) -> Text { fields.map(field => tab.value(field)).join(" ") }

test "a planner retimes a trip from the roster, in a form that starts with its present figures"
    with scenarios, test_tabs {
  play(() => {
    airline = award_april()
    tab = airline.planner.open_tab("/planning/2027-04")
    open_form(tab, "D")
    expect shown(tab) == "2027-04-20T06:00 2027-04-20T18:00 5:00"
    tab.click("Retime it")
    expect tab.has_text(css("dialog"), "That wouldn't change trip D.")
    fill_in(tab, ["2027-04-21T08:00", "2027-04-21T21:00", "13:01"])
    tab.click("Retime it")
    expect tab.is_visible("That's more flying than the trip has time for.")
    tab.type("Flying time", "6:30")
    tab.click("Retime it")
    expect tab.count(css("dialog")) == 0 and airline.find("D").0.timing() == later_d()

    // What's typed and then dropped doesn't come back.
    open_form(tab, "D")
    tab.type("Flying time", "1:00")
    tab.click("Close")
    open_form(tab, "D")
    expect shown(tab) == "2027-04-21T08:00 2027-04-21T21:00 6:30"
    tab.click("Close")
    open_form(tab, "B")
    expect shown(tab) == "2027-04-08T05:59 2027-04-08T18:00 6:00"
    tab.type("Report, base time", "2027-04-08T06:00")
    tab.click("Retime it")
    expect tab.texts(css(".room"))[0] == "Ann, Bob, Cy"
  })
}

test "a planner doesn't retime a trip that another has just retimed or moved"
    with scenarios, test_tabs {
  play(() => {
    airline = award_april()
    tab = airline.planner.open_tab("/planning/2027-04")
    open_form(tab, "D")
    fill_in(tab, ["2027-04-22T06:00", "2027-04-22T18:00", "5:00"])

    // The screen either hasn't heard of the change, or has just been redrawn under their finger.
    (is_cut_off, is_moved) = (each(false, true), each(false, true))
    if is_cut_off { tab.set_network(:offline) }
    expect "saved"
      == if is_moved {
        airline.move("D", airline.bob.place(), airline.cy.place())
      } else {
        airline.retime("D", later_d())
      }

    news = if is_moved { "Cy has this trip." } else { "Wed 21 Apr, 08:00" }
    if not is_cut_off {
      expect becomes_true(5s, () => tab.has_text(css("dialog"), news))
    }

    tab.click("Retime it")
    tab.set_network(:ok)
    expect becomes_true(30s, () => tab.has_text(css("dialog"), news))
    expect becomes_true(30s, () => tab.has_text(css("dialog"), "changed"))
    wait(1m)
    expect airline.history().size == 1
  })
}
