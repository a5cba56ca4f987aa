import tasks
import test_tabs { css }
import server/scenarios { becomes_true, checkpoint, wait }
import ../share/trip { hours_label }
import ./cover_fixtures { Airline, as_awarded, award_april, mail_counts }
import ./fixtures { answer_to, april, close_bidding, details, may, timing }
import ./main { play }
import ./people
import ./people_fixtures { Person, hire, invite }
import ./schedules
import ./seniority

fn Airline.propose(self, left_out: [Person] = [], id: YearMonth = april) -> Proposal {
  @planner.send(Server.fill.propose(id, left_out.map(pilot => pilot.id)))
}

fn Airline.accept(self, proposal: Proposal, left_out: [Person] = []) -> Text {
  ids = left_out.map(pilot => pilot.id)
  answer_to(@planner, Server.fill.accept(april, ids, Seen.of(proposal)))
}

fn Proposal.in_words(self) -> Text {
  pairs = @assignments.map(it => {
    "{it.code} {@totals.first_where(total => total.id == it.pilot)?.name else "nobody"}"
  })

  "{pairs.join(", ")}, uncovered [{@uncovered.join(" ")}]"
}

const refusal = "The proposal has changed, so none of it was saved."

test "each trip goes to the pilot with the least flying, and each gets one mail" with scenarios {
  play(() => {
    (airline, since) = (award_april(), checkpoint())
    proposal = airline.propose()
    expect proposal.in_words() == "B Cy, C Bob, E Cy, uncovered []"
    expect proposal.totals.map(it => hours_label(it.minutes)) == ["15:00", "20:00", "11:00"]
    expect airline.summary() == as_awarded

    expect airline.accept(proposal) == "saved"
    expect airline.summary() == "Ann [A] 15:00, Bob [C D] 20:00, Cy [B E] 11:00, uncovered []"
    expect airline.history() == [
      "Admin: B from uncovered to Cy",
      "Admin: C from uncovered to Bob",
      "Admin: E from uncovered to Cy",
    ]
    expect airline.accept(proposal) == refusal
    expect mail_counts(since) == [0, 1, 1]
  })
}

test "a pilot who is left out gets nothing" with scenarios {
  play(() => {
    airline = award_april()
    proposal = airline.propose([airline.cy])
    expect proposal.in_words() == "B Bob, C Bob, E Ann, uncovered []"
    expect airline.accept(proposal) == refusal
    expect airline.accept(proposal, [airline.cy]) == "saved"
    expect airline.summary() == "Ann [A E] 20:00, Bob [B C D] 26:00, Cy [] 0:00, uncovered []"
  })
}

test "a pilot who joined after the award is proposed too, and sees the trip" with scenarios {
  play(() => {
    (airline, dee) = (award_april(), hire("Dee"))
    expect airline.accept(airline.propose()) == "saved"
    expect dee.client.send(Server.schedules.my_trips(april)).trips.map(trip => trip.code) == ["B"]
  })
}

test "someone who is only invited is skipped until they accept" with scenarios {
  play(() => {
    airline = award_april()
    di = invite("Di")
    proposal = airline.propose()
    expect proposal.in_words() == "B Cy, C Bob, E Cy, uncovered []"
    if each(false, true) {
      di.accept()
      expect airline.accept(proposal) == refusal
      expect airline.propose().in_words() == "B Di, C Cy, E Bob, uncovered []"
    } else {
      expect airline.accept(proposal) == "saved"
      expect airline.summary() == "Ann [A] 15:00, Bob [C D] 20:00, Cy [B E] 11:00, uncovered []"
    }
  })
}

test "a tie goes to the most junior on today's list" with scenarios {
  play(() => {
    (airline, dee) = (award_april(), hire("Dee"))
    expect airline.propose().in_words() == "B Dee, C Cy, E Bob, uncovered []"
    airline.planner.send(Server.seniority.move(airline.cy.id, none))
    expect airline.propose().in_words() == "B Cy, C Dee, E Bob, uncovered []"
  })
}

test "trips that report together go by their numbers as text" with scenarios {
  play(() => {
    airline = award_april()
    for code in ["9", "10"] {
      expect airline.add_trip(code, "04-01 06:00", "04-01 18:00", "1") == "saved"
    }

    expect airline.propose([airline.ann, airline.bob]).in_words()
      == "10 Cy, B Cy, C Cy, E Cy, uncovered [9]"
  })
}

test "flying that's carried in counts toward the least" with scenarios {
  play(() => {
    airline = award_april()
    expect airline.assign("E", airline.cy) == "saved"
    airline.open_next_month()
    close_bidding(airline.planner, may)
    airline.planner.send(
      Server.cover.add_trip(may, details("P", "05-05 06:00", "05-05 18:00", "1"))
    )

    // Cy starts with 5:00, so Ann gets P although Cy has room for it and is junior.
    expect airline.propose(id: may).in_words() == "M Bob, P Ann, N Ann, uncovered []"
  })
}

test "a proposal that would now be different saves nothing" with scenarios {
  play(() => {
    (airline, since) = (award_april(), checkpoint())
    proposal = airline.propose()
    expect airline.assign("C", airline.ann) == "saved"
    expect airline.accept(proposal) == refusal
    expect airline.history().size == 1 and mail_counts(since) == [1, 0, 0]
    expect airline.propose().in_words() == "B Cy, E Bob, uncovered []"
  })
}

test "a proposal saves nothing once a trip that it showed reports at another time" with scenarios {
  play(() => {
    airline = award_april()
    proposal = airline.propose()
    expect airline.retime("C", timing("04-13 06:00", "04-15 18:00", "15:00")) == "saved"
    fresh = airline.propose()
    expect fresh.in_words() == proposal.in_words() and fresh.totals == proposal.totals
    expect airline.accept(proposal) == refusal and airline.accept(fresh) == "saved"
    expect airline.find("C").0.report.label() == "Tue 13 Apr, 06:00"
  })
}

test "a proposal that has been tampered with, or that time has overtaken, saves nothing"
    with scenarios {
  play(() => {
    var airline = award_april()
    var proposal = airline.propose()
    match each(0..3) {
      0 => proposal.assignments[1].pilot = airline.ann.id
      1 => proposal.totals[0].minutes = 0
      else => airline.skip_to("04-08 05:59")
    }

    expect airline.accept(proposal) == refusal and airline.summary() == as_awarded
  })
}

test "a trip is never proposed for a pilot whom it was taken or moved off" with scenarios {
  play(() => {
    airline = award_april()
    Airline { ann, bob, cy, .. } = airline
    if each(false, true) {
      expect airline.move("A", ann.place(), :uncovered) == "saved"
    } else {
      expect airline.move("A", ann.place(), cy.place()) == "saved"
      expect airline.move("A", cy.place(), :uncovered) == "saved"
    }

    expect airline.propose([bob, cy]).in_words() == "B Ann, C Ann, E Ann, uncovered [A]"
    expect airline.assign("A", ann) == "saved"
  })
}

test "retiming doesn't change whom Fill may give a trip to" with scenarios {
  play(() => {
    airline = award_april()
    Airline { planner, ann, bob, cy } = airline
    expect airline.move("A", ann.place(), :uncovered) == "saved"
    expect airline.retime("A", timing("04-06 06:00", "04-08 18:00", "15:00")) == "saved"
    expect airline.change_counts() == [1, 0, 0]

    proposal = planner.send(Server.fill.propose(april, [bob.id, cy.id]))
    expect proposal.assignments.map(it => it.code) == ["B", "C", "E"]
    expect proposal.assignments.all(it => it.pilot == ann.id) and proposal.uncovered == ["A"]
    expect planner.send(Server.fill.propose(april, [])).assignments[0].pilot == cy.id
  })
}

test "a trip whose report time has come is left for the planner" with scenarios {
  play(() => {
    var airline = award_april()
    airline.skip_to("04-08 05:58")
    expect airline.propose().in_words() == "B Cy, C Bob, E Cy, uncovered []"
    airline.skip_to("04-08 05:59")
    expect airline.propose().in_words() == "C Cy, E Bob, uncovered [B]"
    expect airline.assign("B", airline.cy) == "saved"
  })
}

test "a trip that's retimed to report later can be proposed again" with scenarios {
  play(() => {
    var airline = award_april()
    airline.skip_to("04-15 12:00")
    expect airline.propose().in_words() == "E Cy, uncovered [B C]"
    expect airline.retime("C", timing("04-22 06:00", "04-24 18:00", "15:00")) == "saved"
    expect airline.propose().in_words() == "C Cy, E Bob, uncovered [B]"
  })
}

test "a pilot can't ask for a proposal or accept one" with scenarios {
  play(() => {
    airline = award_april()
    (ann, seen) = (airline.ann.client, Seen.of(airline.propose()))
    expect ann.send(Server.fill.propose(april, [])) fails e and e.kind is :forbidden
    expect ann.send(Server.fill.accept(april, [], seen)) fails e and e.kind is :forbidden
  })
}

test "a fill that races another planner's change is saved whole or not at all" with scenarios {
  play(() => {
    (airline, pat) = (award_april(), hire("Pat", :planner).client)
    seen = Seen.of(airline.propose())
    replies = simulate(only: [], () => tasks.map_index(2, i => if i == 0 {
      airline.planner.post_call(Server.fill.accept(april, [], seen))
    } else {
      pat.post_call(Server.cover.move(april, "C", Seen.of(Place.uncovered), airline.ann.place()))
    }))

    expect replies.count(reply => reply.status() == 200) == 1
    expect airline.summary()
      == if replies[0].status() == 200 {
        "Ann [A] 15:00, Bob [C D] 20:00, Cy [B E] 11:00, uncovered []"
      } else {
        "Ann [A C] 30:00, Bob [D] 5:00, Cy [] 0:00, uncovered [B E]"
      }
  })
}

// ## On the page

test "a planner leaves a pilot out, reads the proposal and accepts it" with scenarios, test_tabs {
  play(() => {
    airline = award_april()
    tab = airline.planner.open_tab("/planning/2027-04")
    tab.click("Fill the gaps")
    expect tab.texts(css(".proposed td")).join(" ")
      == "B Thu 8, 05:59 Cy C Mon 12, 06:00 Bob E Fri 30, 12:00 Cy"
    expect tab.texts(css(".totals td")).join(" ") == "Ann 15:00 Bob 20:00 Cy 11:00"
    expect tab.is_visible("No trip would stay uncovered.")
    tab.click("Drop it")
    expect airline.summary() == as_awarded

    tab.click("Fill the gaps")
    tab.type("Leave out", "bo")
    tab.click(css("[role=option]", text: "Bob"))
    expect tab.texts(css(".totals td")).join(" ") == "Ann 20:00 Bob 5:00 Cy 21:00"
    tab.type("Leave out", "an")
    tab.click(css("[role=option]", text: "Ann"))
    tab.click("Accept")
    expect airline.summary() == "Ann [A] 15:00, Bob [D] 5:00, Cy [B C E] 26:00, uncovered []"
    expect tab.count(css("dialog")) == 0 and tab.is_disabled("Fill the gaps")
  })
}

test "the planner is told who is only invited, and may still assign them by hand"
    with scenarios, test_tabs {
  play(() => {
    airline = award_april()
    di = invite("Di")
    tab = airline.planner.open_tab("/planning/2027-04")
    tab.click("Fill the gaps")
    expect tab.texts(css(".skipped")) == ["Skipped until they accept their invitation: Di."]
    tab.click("Drop it")
    expect tab.count(css(".only-invited")) == 0

    tab.click("Assign B")
    tab.type("Give it to", "Di (only invited), with 0:00")
    tab.click(css("dialog .primary"))
    expect tab.texts(css(".only-invited"))
      == ["Di is only invited and can't sign in yet, but has B."]

    di.accept()
    expect becomes_true(5s, () => tab.count(css(".only-invited")) == 0)
    wait(1s)  // The page ignores a click on a button that has just moved.
    tab.click("Assign C")
    expect tab.texts(css("optgroup option"))
      == ["Ann, with 15:00", "Bob, with 5:00", "Cy, with 0:00", "Di, with 6:00"]
    tab.click("Close")
    tab.click("Fill the gaps")
    expect tab.count(css(".proposed td")) == 6 and tab.count(css(".skipped")) == 0
  })
}

test "those who are only invited are marked with or without room, until they're withdrawn"
    with scenarios, test_tabs {
  play(() => {
    airline = award_april()
    (di, _) = (invite("Di").id, invite("Ed"))
    expect airline.move("A", airline.ann.place(), :with_pilot(di)) == "saved"
    tab = airline.planner.open_tab("/planning/2027-04")
    tab.click("Fill the gaps")
    expect tab.texts(css(".skipped")) == ["Skipped until they accept their invitation: Di, Ed."]
    tab.click("Drop it")

    tab.click("Assign B")
    expect tab.texts(css("optgroup[label='Has no room'] option"))
      == ["Di (only invited), with 15:00"]
    expect tab.texts(css("optgroup[label='Has room'] option"))
      == ["Ann, with 0:00", "Bob, with 5:00", "Cy, with 0:00", "Ed (only invited), with 0:00"]
    tab.click("Close")

    airline.planner.send(Server.people.withdraw(di))
    warnings: List<Text> = ["Di is no longer on the seniority list, but still has A."]
    expect becomes_true(5s, () => tab.texts(css(".warning")) == warnings)
  })
}

test "a proposal is renewed on the screen when someone accepts their invitation"
    with scenarios, test_tabs {
  play(() => {
    airline = award_april()
    di = invite("Di")
    tab = airline.planner.open_tab("/planning/2027-04")
    tab.click("Fill the gaps")
    expect tab.count(css(".skipped")) == 1
    di.accept()
    expect becomes_true(3s, () => tab.count(css(".skipped")) == 0)
    expect tab.texts(css(".proposed td"))[..3] == ["B", "Thu 8, 05:59", "Di"]
  })
}

test "a proposal that goes stale on the screen is refused, and a fresh one takes its place"
    with scenarios, test_tabs {
  play(() => {
    airline = award_april()
    tab = airline.planner.open_tab("/planning/2027-04")
    tab.click("Fill the gaps")
    is_cut_off = each(false, true)
    if is_cut_off { tab.set_network(:offline) }
    expect airline.assign("C", airline.ann) == "saved"
    if not is_cut_off {
      expect becomes_true(5s, () => tab.count(css(".proposed td")) == 6)
    }

    tab.click("Accept")
    tab.set_network(:ok)
    expect becomes_true(30s, () => tab.has_text(css("dialog"), "changed"))
    expect airline.history().size == 1

    expect becomes_true(30s, () => tab.count(css(".proposed td")) == 6)
    tab.click("Accept")
    expect airline.summary() == "Ann [A C] 30:00, Bob [D E] 10:00, Cy [B] 6:00, uncovered []"
  })
}

test "a proposal is renewed on the screen if a report time comes before it's accepted"
    with scenarios, test_tabs {
  play(() => {
    var airline = award_april()
    airline.skip_to("04-08 05:58")
    tab = airline.planner.open_tab("/planning/2027-04")
    tab.click("Fill the gaps")
    wait(1m)
    tab.click("Accept")
    expect tab.has_text(css("dialog"), "changed") and airline.history().is_empty()
    expect becomes_true(5s, () => tab.is_visible("Would stay uncovered: B."))
  })
}
