import tasks
import test_tabs { css }
import server/scenarios { becomes_true, checkpoint, kill, last_as_reply, start, wait }
import ../share/fitting { Verdict }
import ./bids
import ./closing
import ./cover_fixtures { Airline, as_awarded, award_april, later_d, mail_counts }
import ./fixtures { april, close_bidding, details, may, plan_april, rank, terms, timing }
import ./main { play }
import ./months
import ./overview
import ./people
import ./people_fixtures { hire, invite }
import ./schedules
import ./trip_import
import ./trips

test "a trip is only assigned if it fits, and a refusal has its figures" with scenarios {
  play(() => {
    (airline, since) = (award_april(), checkpoint())
    expect airline.assign("B", airline.ann)
      == "Ann has no room for B. It leaves only 11:59 of rest after A, and they need 12:00."
    expect airline.summary() == as_awarded
    expect airline.assign("C", airline.ann) == "saved"
    expect airline.assign("E", airline.ann)
      == "Ann has no room for E. It would bring their April flying to 35:00, over the maximum of 30:00."
    expect airline.summary() == "Ann [A C] 30:00, Bob [D] 5:00, Cy [] 0:00, uncovered [B E]"
    expect airline.planner.send(Server.overview.list())[0].progress == :trips_uncovered(2)
    expect airline.ann.client.send(Server.overview.list())[0].progress == :my_trips(2)

    expect mail_counts(since) == [1, 0, 0]
    mail = last_as_reply(since.outgoing_calls("MAIL Ann@example.com")).body
    expect mail.words().list().join(" ")
      == "A planner has changed your trips. https://app.example/months/2027-04"
  })
}

test "a trip moves in one step, or stays where it is" with scenarios {
  play(() => {
    (airline, since) = (award_april(), checkpoint())
    Airline { ann, bob, cy, .. } = airline
    expect airline.move("A", ann.place(), bob.place()) == "saved"
    expect mail_counts(since) == [1, 1, 0]
    expect ann.client.send(Server.schedules.mine(april))?.decisions.map(it => it.verdict)
      == [Verdict.granted]
    expect bob.client.send(Server.schedules.mine(april))?.decisions.map(it => it.verdict)
      == [Verdict.taken_by_senior, :granted]

    expect airline.assign("B", cy) == "saved"
    expect airline.move("B", cy.place(), bob.place())
      == "Bob has no room for B. It leaves only 11:59 of rest after A, and they need 12:00."
    expect airline.summary() == "Ann [] 0:00, Bob [A D] 20:00, Cy [B] 6:00, uncovered [C E]"
    expect mail_counts(since) == [1, 1, 1]
    expect airline.history() == ["Admin: A from Ann to Bob", "Admin: B from uncovered to Cy"]
  })
}

test "a preview and a later award count the trips as they then stand" with scenarios, test_tabs {
  play(() => {
    airline = award_april()
    airline.open_next_month()
    expect airline.assign("E", airline.ann) == "saved"
    rank(airline.ann.client, ["M", "N"], may)
    tab = airline.ann.client.open_tab("/months/2027-05")
    expect tab.texts(css(".wish .badge")) == ["Ruled out", "Ruled out"]

    is_off_in_time = each(false, true)
    if not is_off_in_time { close_bidding(airline.planner, may) }
    expect airline.move("E", airline.ann.place(), :uncovered) == "saved"
    if is_off_in_time { close_bidding(airline.planner, may) }
    tab.reload()
    if is_off_in_time {
      expect tab.texts(css(".wish .badge")) == ["Granted", "Granted"]
    } else {
      expect tab.texts(css(".reason")) == [
        "Leaves only 8:00 of rest after your April trip E. You need 12:00.",
        "Would bring your May flying to 31:00, over the maximum of 30:00.",
      ]
    }

    expect tab.count(css(".outdated")) == if is_off_in_time { 0 } else { 1 }
  })
}

test "a trip has to fit beside the next month's, as those now stand" with scenarios {
  play(() => {
    airline = award_april()
    Airline { bob, cy, .. } = airline
    airline.open_next_month()
    rank(bob.client, ["N"], may)
    rank(cy.client, ["M"], may)
    close_bidding(airline.planner, may)
    expect airline.roster().uncovered[2].pilots_with_room == ["Ann"]
    expect airline.assign("E", bob)
      == "Bob has no room for E. It would bring their May flying to 31:00, over the maximum of 30:00."
    expect airline.assign("E", cy)
      == "Cy has no room for E. It leaves only 8:00 of rest before their May trip M, and they need 12:00."

    expect airline.move("M", cy.place(), :uncovered, may) == "saved"
    expect airline.roster().uncovered[2].pilots_with_room == ["Ann", "Cy"]
    expect airline.assign("E", cy) == "saved"
    expect airline.summary(may) == "Ann [] 0:00, Bob [N] 26:00, Cy [] 5:00, uncovered [M]"
    expect airline.move("M", :uncovered, cy.place(), may)
      == "Cy has no room for M. It leaves only 8:00 of rest after their April trip E, and they need 12:00."
  })
}

test "a change from a stale screen is refused" with scenarios {
  play(() => {
    airline = award_april()
    Airline { ann, bob, cy, .. } = airline
    expect airline.assign("C", ann) == "saved"
    for (from, to) in [
      (Place.uncovered, cy.place()),
      (:uncovered, :canceled),
      (bob.place(), Place.uncovered),
    ] {
      expect airline.move("C", from, to)
        == "Trip C is no longer where you saw it, so nothing was changed."
    }

    expect airline.move("B", cy.place(), bob.place())
      == "Trip B is no longer where you saw it, so nothing was changed."
    expect airline.summary() == "Ann [A C] 30:00, Bob [D] 5:00, Cy [] 0:00, uncovered [B E]"
  })
}

test "a canceled trip is gone for good, and only a pilot on today's list gets a trip"
    with scenarios {
  play(() => {
    (airline, since) = (award_april(), checkpoint())
    Airline { bob, cy, .. } = airline
    expect airline.move("D", bob.place(), :canceled) == "saved"
    expect airline.move("E", :uncovered, :canceled) == "saved"
    expect mail_counts(since) == [0, 1, 0]
    expect airline.move("D", each(:uncovered, :canceled), cy.place()) == "Trip D was canceled."
    expect airline.planner.send(Server.overview.list())[0].trip_count == 3

    expect airline.assign("B", cy) == "saved" and airline.assign("C", hire("Dee")) == "saved"
    airline.planner.send(Server.people.set_disabled(cy.id, true))
    expect airline.move("B", cy.place(), :uncovered) == "saved"
    for pilot in [cy.id, hire("Pat", :planner).id, "nobody"] {
      expect airline.move("B", :uncovered, :with_pilot(pilot))
        == "That pilot is no longer on the seniority list."
    }

    expect airline.summary() == "Ann [A] 15:00, Bob [] 0:00, Dee [C] 15:00, uncovered [B]"
  })
}

test "an added trip starts uncovered, and the history outlasts a restart" with scenarios {
  play(() => {
    airline = award_april()
    Airline { ann, bob, cy, .. } = airline
    expect airline.move("A", ann.place(), :uncovered) == "saved"
    expect airline.assign("A", ann) == "saved"
    expect airline.move("D", bob.place(), :canceled) == "saved"
    expect airline.add_trip("d", "04-20 06:00", "04-20 18:00") == "This month already has a trip D."
    expect airline.add_trip("F", "04-20 06:00", "04-20 18:00") == "saved"
    expect airline.add_trip("F", "04-21 06:00", "04-21 18:00") == "This month already has a trip F."
    expect airline.add_trip("G", "05-01 06:00", "05-01 18:00")
      == "The trip has to report in April 2027."
    expect airline.summary() == "Ann [A] 15:00, Bob [] 0:00, Cy [] 0:00, uncovered [B C E F]"
    summary = airline.planner.send(Server.overview.list())[0]
    expect summary.trip_count == 5 and summary.progress == :trips_uncovered(4)

    airline.planner.send(Server.people.set_disabled(cy.id, true))
    expect airline.assign("F", cy) == "That pilot is no longer on the seniority list."
    expect airline.assign("F", bob) == "saved"
    kill()
    start([])
    expect airline.summary() == "Ann [A] 15:00, Bob [F] 5:00, uncovered [B C E]"
    expect airline.history() == [
      "Admin: A from Ann to uncovered",
      "Admin: A from uncovered to Ann",
      "Admin: D from Bob to canceled",
      "Admin: F from unposted to uncovered",
      "Admin: F from uncovered to Bob",
    ]
  })
}

test "an added trip may have begun, but has to end in the future" with scenarios {
  play(() => {
    var airline = award_april()
    airline.skip_to("04-20 18:00")
    expect airline.add_trip("F", "04-20 06:00", "04-20 18:00")
      == "The trip has to end in the future."
    expect airline.add_trip("F", "04-20 06:00", "04-20 18:01") == "saved"
    expect airline.planner.send(Server.roster.changes(april)).map(entry => entry.at.label())
      == ["Tue 20 Apr, 18:00"]
  })
}

test "withdrawn and canceled trips count toward a month's 1,000, but not in the list of months"
    with scenarios {
  set_time_limit(2m)
  play(() => {
    planner = plan_april()
    rows = List.filled_by(999, i => "T{i},2027-04-10 06:00,2027-04-10 18:00,5,ORD\n")
    sheet = "trip,report,release,flying,stops\n{rows.join("")}"
    expect planner.send(Server.trip_import.add_all(april, sheet)) == 999
    planner.send(Server.months.open(april, Seen.of(terms())))
    planner.send(Server.trips.withdraw(april, "T0"))
    close_bidding(planner)

    planner.send(Server.cover.add_trip(april, details("F", "04-25 06:00", "04-25 18:00", "5")))
    planner.send(Server.cover.move(april, "F", Seen.of(Place.uncovered), :canceled))
    one_more = Server.cover.add_trip(april, details("G", "04-26 06:00", "04-26 18:00", "5"))
    expect planner.send(one_more) fails e and e.message == "A month can have up to 1,000 trips."
    expect planner.send(Server.overview.list())[0].trip_count == 998
  })
}

test "the history keeps the name of a pilot whose invitation is withdrawn" with scenarios {
  play(() => {
    airline = award_april()
    dee = invite("Dee").id
    expect airline.move("B", :uncovered, :with_pilot(dee)) == "saved"
    airline.planner.send(Server.people.withdraw(dee))
    expect airline.roster().lines[3].name == "Dee" and airline.roster().lines[3].has_left
    expect airline.move("B", :with_pilot(dee), :uncovered) == "saved"
    expect airline.history() == ["Admin: B from uncovered to Dee", "Admin: B from Dee to uncovered"]
  })
}

test "a change is saved once, with its mail, even if the server crashes or its disk fails"
    with scenarios {
  set_time_limit(2m)
  play(() => {
    (airline, since) = (award_april(), checkpoint())
    moving = Server.cover.move(april, "A", Seen.of(airline.ann.place()), airline.bob.place())
    same_call = airline.planner.with_header("idempotency-key", "moving")
    _ = simulate(() => same_call.post_call(moving))
    same_call.send(moving)
    expect airline.history() == ["Admin: A from Ann to Bob"]

    // A mail can go twice if the server stops just as it's sent.
    expect becomes_true(
      15m,
      () => mail_counts(since).map(count => count > 0) == [true, true, false],
    )
  })
}

test "from its report time, a trip can't be moved, taken off or canceled, and still counts"
    with scenarios {
  play(() => {
    var airline = award_april()
    Airline { ann, cy, .. } = copy airline
    expect airline.assign("C", ann) == "saved"
    expect airline.add_trip("F", "04-07 18:00", "04-09 18:00", "15:00") == "saved"
    wait(10s)  // C's mail goes out.

    time = each("04-05 05:59", "04-05 06:00", "04-07 17:59", "04-07 18:00")
    airline.skip_to(time)
    since = checkpoint()
    answer = airline.move("A", ann.place(), each(cy.place(), Place.uncovered, Place.canceled))
    if time == "04-05 05:59" {
      expect answer == "saved"
      return
    }

    expect answer
      == "Trip A reported on Mon 5 Apr, 06:00, so it can't be moved, taken off or canceled. Retime it to what was flown, and add a trip for the rest. If it hasn't really begun, retime it to report later."
    expect airline.assign("F", ann)
      == "Ann has no room for F. It leaves only 0:00 of rest after A, and they need 12:00."
    expect airline.summary() == "Ann [A C] 30:00, Bob [D] 5:00, Cy [] 0:00, uncovered [B E F]"
    expect airline.history().size == 2 and mail_counts(since) == [0, 0, 0]
  })
}

test "an uncovered trip can be assigned or canceled until its release time" with scenarios {
  play(() => {
    var airline = award_april()
    (time, answer) = each(
      ("04-08 12:00", "saved"),
      ("04-08 17:59", "saved"),
      ("04-08 18:00", "Trip B ended on Thu 8 Apr, 18:00, so it can only be retimed."),
    )
    airline.skip_to(time)
    expect airline.move("B", :uncovered, each(airline.cy.place(), Place.canceled)) == answer
  })
}

test "a trip that's assigned after its report time stays, until it's retimed to report later"
    with scenarios {
  play(() => {
    var airline = award_april()
    Airline { bob, cy, .. } = copy airline
    airline.skip_to("04-08 12:00")
    expect airline.assign("B", cy) == "saved"
    expect airline.move("B", cy.place(), :uncovered)
      .starts_with("Trip B reported on Thu 8 Apr, 05:59, so it can't be moved")
    expect airline.retime("B", timing("04-08 13:00", "04-08 20:00", "6:00")) == "saved"
    expect airline.move("B", cy.place(), bob.place()) == "saved"
    expect airline.summary() == "Ann [A] 15:00, Bob [B D] 11:00, Cy [] 0:00, uncovered [C E]"
  })
}

test "a change that's wrong in two ways is always refused for the same one" with scenarios {
  play(() => {
    var airline = award_april()
    Airline { ann, bob, cy, .. } = copy airline
    first_seen = airline.find("D")
    expect airline.move("A", ann.place(), cy.place()) == "saved"
    expect airline.retime("D", later_d()) == "saved"
    expect airline.move("D", bob.place(), ann.place()) == "saved"
    airline.skip_to("04-06 12:00")

    // A has also been moved, D has also been retimed, and the new B would also have ended.
    expect airline.move("A", ann.place(), :uncovered)
      .starts_with("Trip A reported on Mon 5 Apr, 06:00, so it can't be moved")
    expect airline.retime_as_seen(first_seen, timing("04-22 06:00", "04-22 18:00", "5:00"))
      == "Trip D is no longer where you saw it, so nothing was changed."
    expect airline.add_trip("B", "04-01 06:00", "04-01 18:00") == "This month already has a trip B."
    expect airline.history().size == 3
  })
}

test "a pilot can't change anything" with scenarios {
  play(() => {
    airline = award_april()
    Airline { ann, .. } = airline
    expect ann.client.send(
      Server.cover.move(april, "C", Seen.of(Place.uncovered), ann.place())
    ) fails e and e.kind is :forbidden
    typed = details("F", "04-20 06:00", "04-20 18:00", "5")
    expect ann.client.send(Server.cover.add_trip(april, typed)) fails e and e.kind is :forbidden
    expect ann.client.send(Server.roster.changes(april)) fails e and e.kind is :forbidden
    expect airline.summary() == as_awarded
  })
}

test "a change that means nothing is refused" with scenarios {
  play(() => {
    airline = award_april()
    place = airline.ann.place()
    expect airline.move("A", place, place) == "That wouldn't change trip A."
    expect airline.move("B", :uncovered, :uncovered) == "That wouldn't change trip B."
    expect airline.move("A", place, :unposted) == "Cancel the trip instead."
    expect airline.move("Z", :unposted, :uncovered) == "There's no such trip."
    expect airline.move("M", :uncovered, place, may) == "There's no such month."

    airline.open_next_month()
    expect airline.move("M", :uncovered, place, may) == "May 2027 hasn't been awarded yet."
    airline.planner.send(Server.trips.withdraw(may, "M"))
    close_bidding(airline.planner, may)
    expect airline.move("M", :uncovered, place, may) == "Trip M was withdrawn."
  })
}

test "of two planners who act at once, just one gives the trip or takes the room" with scenarios {
  play(() => {
    (airline, pat) = (award_april(), hire("Pat", :planner).client)
    (other_trip, other_pilot) = each(("C", airline.cy.place()), ("E", airline.ann.place()))
    replies = simulate(only: [], () => tasks.map_index(2, i => if i == 0 {
      airline.planner.post_call(
        Server.cover.move(april, "C", Seen.of(Place.uncovered), airline.ann.place())
      )
    } else {
      pat.post_call(Server.cover.move(april, other_trip, Seen.of(Place.uncovered), other_pilot))
    }))

    expect replies.count(reply => reply.status() == 200) == 1
    expect replies.all(reply => reply.status() < 500) and airline.roster().uncovered.size == 2
  })
}

test "an assignment that races another month's closing leaves the pilot with just one of two"
    with scenarios {
  play(() => {
    airline = award_april()
    Airline { planner, ann, .. } = airline
    airline.open_next_month()
    rank(ann.client, ["M"], may)
    closing = Server.closing.close_now(may, Seen.of(planner.send(Server.bids.turnout(may))))
    replies = simulate(only: [], () => tasks.map_index(2, i => if i == 0 {
      planner.post_call(Server.cover.move(april, "E", Seen.of(Place.uncovered), ann.place()))
    } else {
      planner.post_call(closing)
    }))

    expect replies[0].status() < 500 and replies[1].status() == 200
    flown = [april, may].flat_map(id => airline.roster(id).lines[0].trips.map(trip => trip.code))
    expect flown == if replies[0].status() == 200 { ["A", "E"] } else { ["A", "M"] }
  })
}
