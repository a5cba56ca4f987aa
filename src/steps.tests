// When a trip can be added, moved or retimed. cover.tests has whether it then fits its pilot.
import server/scenarios { checkpoint, kill, start, wait }
import ./cover
import ./cover_fixtures { Airline, award_april, later_d, mail_counts }
import ./fixtures { april, close_bidding, details, may, plan_april, terms, timing }
import ./main { play }
import ./months
import ./overview
import ./people
import ./roster
import ./schedules
import ./trip_import

// ## Adding

test "an added trip starts uncovered, and the history outlasts a restart" with scenarios {
  play(() => {
    airline = award_april()
    Airline { ann, bob, cy, .. } = airline
    expect airline.move("A", ann.place(), :uncovered) == "saved"
    expect airline.assign("A", ann) == "saved"
    expect airline.move("D", bob.place(), :canceled) == "saved"
    expect airline.add_trip("d", "04-20 06:00", "04-20 18:00") == "This month already has a trip D."
    expect airline.add_trip("F", "04-20 06:00", "04-20 18:00") == "saved"
    expect airline.add_trip("F", "04-21 06:00", "04-21 18:00") == "This month already has a trip F."
    expect airline.add_trip("G", "05-01 06:00", "05-01 18:00")
      == "The trip has to report in April 2027."
    expect airline.summary() == "Ann [A] 15:00, Bob [] 0:00, Cy [] 0:00, uncovered [B C E F]"
    summary = airline.planner.send(Server.overview.list())[0]
    expect summary.trip_count == 5 and summary.progress == :trips_uncovered(4)

    airline.planner.send(Server.people.set_disabled(cy.id, true))
    expect airline.assign("F", cy) == "That pilot is no longer on the seniority list."
    expect airline.assign("F", bob) == "saved"
    kill()
    start([])
    expect airline.summary() == "Ann [A] 15:00, Bob [F] 5:00, uncovered [B C E]"
    expect airline.history() == [
      "Admin: A from Ann to uncovered",
      "Admin: A from uncovered to Ann",
      "Admin: D from Bob to canceled",
      "Admin: F from unposted to uncovered",
      "Admin: F from uncovered to Bob",
    ]
  })
}

test "an added trip may have begun, but has to end in the future" with scenarios {
  play(() => {
    var airline = award_april()
    airline.skip_to("04-20 18:00")
    expect airline.add_trip("F", "04-20 06:00", "04-20 18:00")
      == "The trip has to end in the future."
    expect airline.add_trip("F", "04-20 06:00", "04-20 18:01") == "saved"
    expect airline.planner.send(Server.roster.changes(april)).map(entry => entry.at.label())
      == ["Tue 20 Apr, 18:00"]
  })
}

test "withdrawn and canceled trips count toward a month's 1,000, but not in the list of months"
    with scenarios {
  set_time_limit(2m)
  play(() => {
    planner = plan_april()
    rows = List.filled_by(999, i => "T{i},2027-04-10 06:00,2027-04-10 18:00,5,ORD\n")
    sheet = "trip,report,release,flying,stops\n{rows.join("")}"
    expect planner.send(Server.trip_import.add_all(april, sheet)) == 999
    planner.send(Server.months.open(april, Seen.of(terms())))
    planner.send(Server.trips.withdraw(april, "T0"))
    close_bidding(planner)

    planner.send(Server.cover.add_trip(april, details("F", "04-25 06:00", "04-25 18:00", "5")))
    planner.send(Server.cover.move(april, "F", Seen.of(Place.uncovered), :canceled))
    one_more = Server.cover.add_trip(april, details("G", "04-26 06:00", "04-26 18:00", "5"))
    expect planner.send(one_more) fails e and e.message == "A month can have up to 1,000 trips."
    expect planner.send(Server.overview.list())[0].trip_count == 998
  })
}

// ## Moving

test "a change that means nothing is refused" with scenarios {
  play(() => {
    airline = award_april()
    place = airline.ann.place()
    expect airline.move("A", place, place) == "That wouldn't change trip A."
    expect airline.move("B", :uncovered, :uncovered) == "That wouldn't change trip B."
    expect airline.move("A", place, :unposted) == "Cancel the trip instead."
    expect airline.move("Z", :unposted, :uncovered) == "There's no such trip."
    expect airline.move("M", :uncovered, place, may) == "There's no such month."

    airline.open_next_month()
    expect airline.move("M", :uncovered, place, may) == "May 2027 hasn't been awarded yet."
    airline.planner.send(Server.trips.withdraw(may, "M"))
    close_bidding(airline.planner, may)
    expect airline.move("M", :uncovered, place, may) == "Trip M was withdrawn."
  })
}

test "a change from a stale screen is refused" with scenarios {
  play(() => {
    airline = award_april()
    Airline { ann, bob, cy, .. } = airline
    expect airline.assign("C", ann) == "saved"
    for (from, to) in [
      (Place.uncovered, cy.place()),
      (:uncovered, :canceled),
      (bob.place(), Place.uncovered),
    ] {
      expect airline.move("C", from, to)
        == "Trip C is no longer where you saw it, so nothing was changed."
    }

    expect airline.move("B", cy.place(), bob.place())
      == "Trip B is no longer where you saw it, so nothing was changed."
    expect airline.summary() == "Ann [A C] 30:00, Bob [D] 5:00, Cy [] 0:00, uncovered [B E]"
  })
}

test "from its report time, a trip can't be moved, taken off or canceled, and still counts"
    with scenarios {
  play(() => {
    var airline = award_april()
    Airline { ann, cy, .. } = copy airline
    expect airline.assign("C", ann) == "saved"
    expect airline.add_trip("F", "04-07 18:00", "04-09 18:00", "15:00") == "saved"
    wait(10s)  // C's mail goes out.

    time = each("04-05 05:59", "04-05 06:00", "04-07 17:59", "04-07 18:00")
    airline.skip_to(time)
    since = checkpoint()
    answer = airline.move("A", ann.place(), each(cy.place(), Place.uncovered, Place.canceled))
    if time == "04-05 05:59" {
      expect answer == "saved"
      return
    }

    expect answer
      == "Trip A reported on Mon 5 Apr, 06:00, so it can't be moved, taken off or canceled. Retime it to what was flown, and add a trip for the rest. If it hasn't really begun, retime it to report later."
    expect airline.assign("F", ann)
      == "Ann has no room for F. It leaves only 0:00 of rest after A, and they need 12:00."
    expect airline.summary() == "Ann [A C] 30:00, Bob [D] 5:00, Cy [] 0:00, uncovered [B E F]"
    expect airline.history().size == 2 and mail_counts(since) == [0, 0, 0]
  })
}

test "an uncovered trip can be assigned or canceled until its release time" with scenarios {
  play(() => {
    var airline = award_april()
    (time, answer) = each(
      ("04-08 12:00", "saved"),
      ("04-08 17:59", "saved"),
      ("04-08 18:00", "Trip B ended on Thu 8 Apr, 18:00, so it can only be retimed."),
    )
    airline.skip_to(time)
    expect airline.move("B", :uncovered, each(airline.cy.place(), Place.canceled)) == answer
  })
}

test "an uncovered trip can be assigned until its latest release time" with scenarios {
  play(() => {
    var airline = award_april()
    airline.skip_to("04-08 17:59")
    expect airline.retime("B", timing("04-08 05:59", each("04-08 17:00", "04-08 17:59"), "6:00"))
      == "saved"
    expect airline.retime("B", timing("04-08 05:59", "04-08 20:00", "6:00")) == "saved"
    (time, answer) = each(
      ("04-08 19:59", "saved"),
      ("04-08 20:00", "Trip B ended on Thu 8 Apr, 20:00, so it can only be retimed."),
    )
    airline.skip_to(time)
    expect airline.assign("B", airline.cy) == answer
  })
}

test "a trip that hasn't really begun can be moved once it's retimed to report later"
    with scenarios {
  play(() => {
    var airline = award_april()
    airline.skip_to("04-05 06:10")
    expect airline.retime("A", timing("04-05 08:00", "04-07 18:00", "15:00")) == "saved"
    expect airline.move("A", airline.ann.place(), airline.cy.place()) == "saved"
    expect airline.summary() == "Ann [] 0:00, Bob [D] 5:00, Cy [A] 15:00, uncovered [B C E]"
    airline.skip_to("04-05 08:00")
    expect airline.move("A", airline.cy.place(), :uncovered)
      .starts_with("Trip A reported on Mon 5 Apr, 08:00, so it can't be moved")
  })
}

test "a trip that's assigned after its report time stays, until it's retimed to report later"
    with scenarios {
  play(() => {
    var airline = award_april()
    Airline { bob, cy, .. } = copy airline
    airline.skip_to("04-08 12:00")
    expect airline.assign("B", cy) == "saved"
    expect airline.move("B", cy.place(), :uncovered)
      .starts_with("Trip B reported on Thu 8 Apr, 05:59, so it can't be moved")
    expect airline.retime("B", timing("04-08 13:00", "04-08 20:00", "6:00")) == "saved"
    expect airline.move("B", cy.place(), bob.place()) == "saved"
    expect airline.summary() == "Ann [A] 15:00, Bob [B D] 11:00, Cy [] 0:00, uncovered [C E]"
  })
}

// ## Retiming

test "a retiming has to make a proper trip, and a different one" with scenarios {
  play(() => {
    (airline, since) = (award_april(), checkpoint())
    for (report, release, flying, why) in [
      ("05-01 06:00", "05-01 18:00", "5:00", "The trip has to report in April 2027."),
      ("04-20 06:00", "04-20 06:00", "5:00", "The release has to be after the report."),
      ("04-20 06:00", "05-05 06:00", "5:00", "A trip can last up to 14 days."),
      ("04-20 06:00", "04-20 18:00", "13:00", "That's more flying than the trip has time for."),
      ("04-20 06:00", "04-20 18:00", "5:00", "That wouldn't change trip D."),
      ("04-20 06:00", "04-20 18:00", "5", "That wouldn't change trip D."),
    ] {
      expect airline.retime("D", timing(report, release, flying)) == why
    }

    expect airline.history().is_empty() and mail_counts(since) == [0, 0, 0]
  })
}

test "only a planner can retime, in an awarded month, and not a withdrawn or canceled trip"
    with scenarios {
  play(() => {
    airline = award_april()
    Airline { planner, bob, .. } = airline
    (trip, place) = airline.find("D")
    call = Server.cover.retime(april, "D", Seen.of(place), Edit.of(trip.timing(), later_d()))
    expect bob.client.send(call) fails e and e.kind is :forbidden
    expect airline.move("D", place, :canceled) == "saved"
    expect airline.retime_as_seen((trip, each(place, :canceled)), later_d())
      == "Trip D was canceled."
    expect airline.history() == ["Admin: D from Bob to canceled"]

    airline.open_next_month()
    posted = (planner.send(Server.months.get(may)).trips[0], Place.uncovered)
    typed = timing("05-02 06:00", "05-02 18:00", "4:00")
    expect airline.retime_as_seen(posted, typed) == "May 2027 hasn't been awarded yet."
    planner.send(Server.trips.withdraw(may, "M"))
    close_bidding(planner, may)
    expect airline.retime_as_seen(posted, typed) == "Trip M was withdrawn."
  })
}

test "a retiming from a stale screen is refused, and a fresh one outlasts a restart"
    with scenarios {
  play(() => {
    airline = award_april()
    Airline { planner, bob, cy, .. } = airline
    (first_seen, typed) = (airline.find("D"), timing("04-22 06:00", "04-22 18:00", "5:00"))
    expect airline.retime("D", later_d()) == "saved"
    expect airline.retime_as_seen(first_seen, each(typed, later_d()))
      == "Trip D has been retimed since you saw it, so nothing was changed."

    next_seen = airline.find("D")
    expect airline.move("D", bob.place(), cy.place()) == "saved"
    expect airline.retime_as_seen(next_seen, typed)
      == "Trip D is no longer where you saw it, so nothing was changed."
    listed = planner.send(Server.overview.list())[0]
    expect listed.trip_count == 5 and listed.progress == :trips_uncovered(3)

    entries = planner.send(Server.roster.changes(april))
    kill()
    start([])
    expect airline.summary() == "Ann [A] 15:00, Bob [] 0:00, Cy [D] 6:30, uncovered [B C E]"
    expect cy.client.send(Server.schedules.my_trips(april)).trips[0].timing() == later_d()
    expect planner.send(Server.roster.changes(april)) == entries and entries.size == 2
  })
}

test "an added trip can be retimed, more than once" with scenarios {
  play(() => {
    airline = award_april()
    added = details("F", "04-25 06:00", "04-25 18:00", "5:00")
    airline.planner.send(Server.cover.add_trip(april, added))
    for typed in [later_d(), added.timing()] {
      expect airline.retime("F", typed) == "saved" and airline.find("F").0.timing() == typed
    }

    expect airline.summary() == "Ann [A] 15:00, Bob [D] 5:00, Cy [] 0:00, uncovered [B C E F]"
  })
}

// ## Which refusal comes first

test "a change that's wrong in two ways is always refused for the same one" with scenarios {
  play(() => {
    var airline = award_april()
    Airline { ann, bob, cy, .. } = copy airline
    first_seen = airline.find("D")
    expect airline.move("A", ann.place(), cy.place()) == "saved"
    expect airline.retime("D", later_d()) == "saved"
    expect airline.move("D", bob.place(), ann.place()) == "saved"
    airline.skip_to("04-06 12:00")

    // A has also been moved, D has also been retimed, and the new B would also have ended.
    expect airline.move("A", ann.place(), :uncovered)
      .starts_with("Trip A reported on Mon 5 Apr, 06:00, so it can't be moved")
    expect airline.retime_as_seen(first_seen, timing("04-22 06:00", "04-22 18:00", "5:00"))
      == "Trip D is no longer where you saw it, so nothing was changed."
    expect airline.add_trip("B", "04-01 06:00", "04-01 18:00") == "This month already has a trip B."
    expect airline.history().size == 3
  })
}
