// Changes after the award that race one another or a closing, or that meet a crash.
import calls { Edit, Seen }
import tasks
import server/scenarios { becomes_true, checkpoint }
import ./bids
import ./closing
import ./cover
import ./cover_fixtures { Airline, award_april, later_d, mail_counts }
import ./fixtures { april, may, rank, timing }
import ./history { Place }
import ./main { play }
import ./people_fixtures { hire }

// ## Races

test "of two planners who act at once, just one gives the trip or takes the room" with scenarios {
  play(() => {
    (airline, pat) = (award_april(), hire("Pat", :planner).client)
    (other_trip, other_pilot) = each(("C", airline.cy.place()), ("E", airline.ann.place()))
    replies = simulate(only: [], () => tasks.map_index(2, i => if i == 0 {
      airline.planner.post_call(
        Server.cover.move(april, "C", Seen.of(Place.uncovered), airline.ann.place())
      )
    } else {
      pat.post_call(Server.cover.move(april, other_trip, Seen.of(Place.uncovered), other_pilot))
    }))

    expect replies.count(reply => reply.status() == 200) == 1
    expect replies.all(reply => reply.status() < 500) and airline.roster().uncovered.size == 2
  })
}

test "a retiming that races another planner's change is saved just if it came first"
    with scenarios {
  play(() => {
    (airline, pat) = (award_april(), hire("Pat", :planner).client)
    (trip, place) = airline.find("D")

    // This would overlap C, so only one of each pair can be saved.
    typed = timing("04-12 06:00", "04-12 18:00", "5:00")
    is_other_retiming = each(false, true)
    replies = simulate(only: [], () => tasks.map_index(2, i => if i == 0 {
      airline.planner.post_call(
        Server.cover.retime(april, "D", Seen.of(place), Edit.of(trip.timing(), typed))
      )
    } else if is_other_retiming {
      pat.post_call(
        Server.cover.retime(april, "D", Seen.of(place), Edit.of(trip.timing(), later_d()))
      )
    } else {
      pat.post_call(Server.cover.move(april, "C", Seen.of(Place.uncovered), place))
    }))

    expect replies.count(reply => reply.status() == 200) == 1
    expect replies.all(reply => reply.status() < 500) and airline.history().size == 1
    expect (airline.find("D").0.timing() == typed) == (replies[0].status() == 200)
  })
}

test "an assignment that races another month's closing leaves the pilot with just one of two"
    with scenarios {
  play(() => {
    airline = award_april()
    Airline { planner, ann, .. } = airline
    airline.open_next_month()
    rank(ann.client, ["M"], may)
    closing = Server.closing.close_now(may, Seen.of(planner.send(Server.bids.turnout(may))))
    replies = simulate(only: [], () => tasks.map_index(2, i => if i == 0 {
      planner.post_call(Server.cover.move(april, "E", Seen.of(Place.uncovered), ann.place()))
    } else {
      planner.post_call(closing)
    }))

    expect replies[0].status() < 500 and replies[1].status() == 200
    flown = [april, may].flat_map(id => airline.roster(id).lines[0].trips.map(trip => trip.code))
    expect flown == if replies[0].status() == 200 { ["A", "E"] } else { ["A", "M"] }
  })
}

test "a retiming that races another month's closing leaves the pilot their rest" with scenarios {
  play(() => {
    airline = award_april()
    Airline { planner, bob, .. } = airline
    airline.open_next_month()
    rank(bob.client, ["M"], may)
    closing = Server.closing.close_now(may, Seen.of(planner.send(Server.bids.turnout(may))))
    edited = Edit.of(airline.find("D").0.timing(), timing("04-30 12:00", "05-01 12:00", "5:00"))
    replies = simulate(only: [], () => tasks.map_index(2, i => if i == 0 {
      planner.post_call(Server.cover.retime(april, "D", Seen.of(bob.place()), edited))
    } else {
      planner.post_call(closing)
    }))

    expect replies[0].status() < 500 and replies[1].status() == 200
    expect airline.find("M", may).1
      == if replies[0].status() == 200 { Place.uncovered } else { bob.place() }
  })
}

// ## Crashes

test "a change is saved once, with its mail, even if the server crashes or its disk fails"
    with scenarios {
  set_time_limit(2m)
  play(() => {
    (airline, since) = (award_april(), checkpoint())
    moving = Server.cover.move(april, "A", Seen.of(airline.ann.place()), airline.bob.place())
    same_call = airline.planner.with_header("idempotency-key", "moving")
    _ = simulate(() => same_call.post_call(moving))
    same_call.send(moving)
    expect airline.history() == ["Admin: A from Ann to Bob"]

    // A mail can go twice if the server stops just as it's sent.
    expect becomes_true(
      15m,
      () => mail_counts(since).map(count => count > 0) == [true, true, false],
    )
  })
}

test "a retiming is saved once, with its mail, even if the server crashes or its disk fails"
    with scenarios {
  set_time_limit(2m)
  play(() => {
    (airline, since) = (award_april(), checkpoint())
    (trip, place) = airline.find("D")
    call = Server.cover.retime(april, "D", Seen.of(place), Edit.of(trip.timing(), later_d()))
    same_call = airline.planner.with_header("idempotency-key", "retiming")
    _ = simulate(() => same_call.post_call(call))
    expect same_call.send(call) == later_d() and airline.history().size == 1

    // A mail can go twice if the server stops just as it's sent.
    expect becomes_true(
      15m,
      () => mail_counts(since).map(count => count > 0) == [false, true, false],
    )
  })
}
