import test_tabs { css }
import server/scenarios { checkpoint, last_as_reply, wait }
import ../share/fitting { Verdict }
import ./cover_fixtures { Airline, as_awarded, award_april, later_d, mail_counts }
import ./fixtures { april, close_bidding, details, may, rank, timing }
import ./main { play }
import ./overview
import ./people
import ./people_fixtures { hire, invite }
import ./schedules

test "a trip is only assigned if it fits, and a refusal has its figures" with scenarios {
  play(() => {
    (airline, since) = (award_april(), checkpoint())
    expect airline.assign("B", airline.ann)
      == "Ann has no room for B. It leaves only 11:59 of rest after A, and they need 12:00."
    expect airline.summary() == as_awarded
    expect airline.assign("C", airline.ann) == "saved"
    expect airline.assign("E", airline.ann)
      == "Ann has no room for E. It would bring their April flying to 35:00, over the maximum of 30:00."
    expect airline.summary() == "Ann [A C] 30:00, Bob [D] 5:00, Cy [] 0:00, uncovered [B E]"
    expect airline.planner.send(Server.overview.list())[0].progress == :trips_uncovered(2)
    expect airline.ann.client.send(Server.overview.list())[0].progress == :my_trips(2)

    expect mail_counts(since) == [1, 0, 0]
    mail = last_as_reply(since.outgoing_calls("MAIL Ann@example.com")).body
    expect mail.words().list().join(" ")
      == "A planner has changed your trips. https://app.example/months/2027-04"
  })
}

test "a trip moves in one step, or stays where it is" with scenarios {
  play(() => {
    (airline, since) = (award_april(), checkpoint())
    Airline { ann, bob, cy, .. } = airline
    expect airline.move("A", ann.place(), bob.place()) == "saved"
    expect mail_counts(since) == [1, 1, 0]
    expect ann.client.send(Server.schedules.mine(april))?.decisions.map(it => it.verdict)
      == [Verdict.granted]
    expect bob.client.send(Server.schedules.mine(april))?.decisions.map(it => it.verdict)
      == [Verdict.taken_by_senior, :granted]

    expect airline.assign("B", cy) == "saved"
    expect airline.move("B", cy.place(), bob.place())
      == "Bob has no room for B. It leaves only 11:59 of rest after A, and they need 12:00."
    expect airline.summary() == "Ann [] 0:00, Bob [A D] 20:00, Cy [B] 6:00, uncovered [C E]"
    expect mail_counts(since) == [1, 1, 1]
    expect airline.history() == ["Admin: A from Ann to Bob", "Admin: B from uncovered to Cy"]
  })
}

test "a preview and a later award count the trips as they then stand" with scenarios, test_tabs {
  play(() => {
    airline = award_april()
    airline.open_next_month()
    expect airline.assign("E", airline.ann) == "saved"
    rank(airline.ann.client, ["M", "N"], may)
    tab = airline.ann.client.open_tab("/months/2027-05")
    expect tab.texts(css(".wish .badge")) == ["Ruled out", "Ruled out"]

    is_off_in_time = each(false, true)
    if not is_off_in_time { close_bidding(airline.planner, may) }
    expect airline.move("E", airline.ann.place(), :uncovered) == "saved"
    if is_off_in_time { close_bidding(airline.planner, may) }
    tab.reload()
    if is_off_in_time {
      expect tab.texts(css(".wish .badge")) == ["Granted", "Granted"]
    } else {
      expect tab.texts(css(".reason")) == [
        "Leaves only 8:00 of rest after your April trip E. You need 12:00.",
        "Would bring your May flying to 31:00, over the maximum of 30:00.",
      ]
    }

    expect tab.count(css(".outdated")) == if is_off_in_time { 0 } else { 1 }
  })
}

test "a trip has to fit beside the next month's, as those now stand" with scenarios {
  play(() => {
    airline = award_april()
    Airline { bob, cy, .. } = airline
    airline.open_next_month()
    rank(bob.client, ["N"], may)
    rank(cy.client, ["M"], may)
    close_bidding(airline.planner, may)
    expect airline.roster().uncovered[2].pilots_with_room == ["Ann"]
    expect airline.assign("E", bob)
      == "Bob has no room for E. It would bring their May flying to 31:00, over the maximum of 30:00."
    expect airline.assign("E", cy)
      == "Cy has no room for E. It leaves only 8:00 of rest before their May trip M, and they need 12:00."

    expect airline.move("M", cy.place(), :uncovered, may) == "saved"
    expect airline.roster().uncovered[2].pilots_with_room == ["Ann", "Cy"]
    expect airline.assign("E", cy) == "saved"
    expect airline.summary(may) == "Ann [] 0:00, Bob [N] 26:00, Cy [] 5:00, uncovered [M]"
    expect airline.move("M", :uncovered, cy.place(), may)
      == "Cy has no room for M. It leaves only 8:00 of rest after their April trip E, and they need 12:00."
  })
}

test "a canceled trip is gone for good, and only a pilot on today's list gets a trip"
    with scenarios {
  play(() => {
    (airline, since) = (award_april(), checkpoint())
    Airline { bob, cy, .. } = airline
    expect airline.move("D", bob.place(), :canceled) == "saved"
    expect airline.move("E", :uncovered, :canceled) == "saved"
    expect mail_counts(since) == [0, 1, 0]
    expect airline.move("D", each(:uncovered, :canceled), cy.place()) == "Trip D was canceled."
    expect airline.planner.send(Server.overview.list())[0].trip_count == 3

    expect airline.assign("B", cy) == "saved" and airline.assign("C", hire("Dee")) == "saved"
    airline.planner.send(Server.people.set_disabled(cy.id, true))
    expect airline.move("B", cy.place(), :uncovered) == "saved"
    for pilot in [cy.id, hire("Pat", :planner).id, "nobody"] {
      expect airline.move("B", :uncovered, :with_pilot(pilot))
        == "That pilot is no longer on the seniority list."
    }

    expect airline.summary() == "Ann [A] 15:00, Bob [] 0:00, Dee [C] 15:00, uncovered [B]"
  })
}

test "the history keeps the name of a pilot whose invitation is withdrawn" with scenarios {
  play(() => {
    airline = award_april()
    dee = invite("Dee").id
    expect airline.move("B", :uncovered, :with_pilot(dee)) == "saved"
    airline.planner.send(Server.people.withdraw(dee))
    expect airline.roster().lines[3].name == "Dee" and airline.roster().lines[3].has_left
    expect airline.move("B", :with_pilot(dee), :uncovered) == "saved"
    expect airline.history() == ["Admin: B from uncovered to Dee", "Admin: B from Dee to uncovered"]
  })
}

test "a pilot can't change anything" with scenarios {
  play(() => {
    airline = award_april()
    Airline { ann, .. } = airline
    expect ann.client.send(
      Server.cover.move(april, "C", Seen.of(Place.uncovered), ann.place())
    ) fails e and e.kind is :forbidden
    typed = details("F", "04-20 06:00", "04-20 18:00", "5")
    expect ann.client.send(Server.cover.add_trip(april, typed)) fails e and e.kind is :forbidden
    expect ann.client.send(Server.roster.changes(april)) fails e and e.kind is :forbidden
    expect airline.summary() == as_awarded
  })
}

// ## A retimed trip and its pilot

test "a retimed trip keeps its pilot, who gets one mail and sees one change" with scenarios {
  play(() => {
    (airline, since) = (award_april(), checkpoint())
    (was, bob) = (airline.find("D").0, airline.bob.client)
    expect airline.retime("D", later_d()) == "saved"
    expect airline.summary() == "Ann [A] 15:00, Bob [D] 6:30, Cy [] 0:00, uncovered [B C E]"
    trip = airline.find("D").0
    expect trip.timing() == later_d() and trip.stops == was.stops
    expect bob.send(Server.schedules.my_trips(april)).trips == [trip]
    expect bob.send(Server.schedules.mine(april))?.decisions[1].trip == was
    expect mail_counts(since) == [0, 1, 0] and airline.change_counts() == [0, 1, 0]
    expect airline.history() == ["Admin: D from Bob to Bob"]
  })
}

test "an uncovered trip stays uncovered, and is offered by its new figures" with scenarios {
  play(() => {
    (airline, since) = (award_april(), checkpoint())
    expect airline.roster().uncovered[0].pilots_with_room == ["Bob", "Cy"]
    expect airline.retime("B", timing("04-08 06:00", "04-08 18:00", "6:00")) == "saved"
    expect airline.summary() == as_awarded
    expect mail_counts(since) == [0, 0, 0] and airline.change_counts() == [0, 0, 0]
    expect airline.roster().uncovered[0].pilots_with_room == ["Ann", "Bob", "Cy"]
    expect airline.assign("B", airline.ann) == "saved"
    expect airline.summary() == "Ann [A B] 21:00, Bob [D] 5:00, Cy [] 0:00, uncovered [C E]"
  })
}

test "a retiming can't leave a pilot with an overlap, too little rest or too much flying"
    with scenarios {
  play(() => {
    airline = award_april()
    expect airline.assign("C", airline.ann) == "saved"
    wait(10s)  // Its mail goes out.

    // The limits still hold for someone who has left the seniority list.
    has_left = each(false, true)
    if has_left {
      airline.planner.send(Server.people.set_disabled(airline.ann.id, true))
    }

    since = checkpoint()
    expect airline.retime("A", timing("04-05 06:00", "04-12 06:01", "15:00"))
      == "Ann has no room for A. It overlaps C, from Mon 12 Apr, 06:00 to Wed 14 Apr, 18:00."
    expect airline.retime("A", timing("04-05 06:00", "04-11 18:01", "15:00"))
      == "Ann has no room for A. It leaves only 11:59 of rest before C, and they need 12:00."
    expect airline.retime("A", timing("04-05 06:00", "04-07 18:00", "15:01"))
      == "Ann has no room for A. It would bring their April flying to 30:01, over the maximum of 30:00."
    expect airline.retime("A", timing("04-05 06:00", "04-11 18:00", "15:00")) == "saved"
    expect airline.history().size == 2 and mail_counts(since)[0] == if has_left { 0 } else { 1 }
  })
}

test "a retiming has to fit beside the months on either side" with scenarios {
  play(() => {
    airline = award_april()
    expect airline.assign("E", airline.cy) == "saved"
    airline.open_next_month()
    close_bidding(airline.planner, may)
    expect airline.retime("N", timing("05-02 00:00", "05-05 00:00", "25:00"), may) == "saved"
    expect airline.move("N", :uncovered, airline.cy.place(), may) == "saved"

    expect airline.retime("E", timing("04-30 12:00", "05-01 12:01", "10:00"))
      == "Cy has no room for E. It leaves only 11:59 of rest before their May trip N, and they need 12:00."
    expect airline.retime("E", timing("04-30 12:00", "05-01 12:00", "10:02"))
      == "Cy has no room for E. It would bring their May flying to 30:01, over the maximum of 30:00."
    expect airline.retime("N", timing("05-01 23:59", "05-05 00:00", "25:00"), may)
      == "Cy has no room for N. It leaves only 11:59 of rest after their April trip E, and they need 12:00."
    expect airline.retime("E", timing("04-29 12:00", "04-30 12:00", "10:00")) == "saved"
    expect airline.retime("N", timing("05-01 00:00", "05-05 00:00", "30:00"), may) == "saved"
  })
}

test "a trip that ran late is recorded once it fits, and then counts toward its pilot's rest"
    with scenarios {
  play(() => {
    var airline = award_april()
    expect airline.retime("B", timing("04-08 06:00", "04-08 18:00", "6:00")) == "saved"
    expect airline.assign("B", airline.ann) == "saved"
    airline.skip_to("04-07 20:05")
    late = timing("04-05 06:00", "04-07 20:00", "15:00")
    expect airline.retime("A", late)
      == "Ann has no room for A. It leaves only 10:00 of rest before B, and they need 12:00."
    expect airline.move("B", airline.ann.place(), :uncovered) == "saved"
    wait(10s)  // Its mail goes out.

    (earlier, since) = (airline.history(), checkpoint())
    expect airline.retime("A", late) == "saved"
    expect airline.history() == earlier + ["Admin: A from Ann to Ann"]
    expect mail_counts(since) == [1, 0, 0]
    expect airline.assign("B", airline.ann)
      == "Ann has no room for B. It leaves only 10:00 of rest after A, and they need 12:00."

    airline.skip_to("05-03 09:00")
    expect airline.retime("D", timing("04-20 06:00", "04-20 18:00", "5:30")) == "saved"
    expect airline.summary() == "Ann [A] 15:00, Bob [D] 5:30, Cy [] 0:00, uncovered [B C E]"
  })
}

test "a trip is cut short at a time that has passed, and another pilot flies the rest"
    with scenarios {
  play(() => {
    var airline = award_april()
    airline.skip_to("04-06 10:30")
    expect airline.retime("A", timing("04-05 06:00", "04-06 10:00", "7:00")) == "saved"
    expect airline.add_trip("G", "04-06 12:00", "04-07 18:00", "8:00") == "saved"
    expect airline.assign("G", airline.ann)
      == "Ann has no room for G. It leaves only 2:00 of rest after A, and they need 12:00."
    expect airline.assign("G", airline.cy) == "saved"
    expect airline.summary() == "Ann [A] 7:00, Bob [D] 5:00, Cy [G] 8:00, uncovered [B C E]"
  })
}
