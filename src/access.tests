import calls { Edit, Seen }
import server/access_test { Customer }
import server/scenarios { TestClient, anonymous }
import server/two_worlds
import ../share/trip { Timing, TripDetails }
import ./account { signed_in }
import ./bids
import ./cover
import ./fill
import ./fixtures {
  april, close_bidding, details, may, open_april, plan_month, rank, terms, timing,
}
import ./history { Place }
import ./main { play }
import ./months
import ./people
import ./people_fixtures { hire, id_of }
import ./roster
import ./schedules
import ./trip_import
import ./trips

// This fails if a user can see or change what's another's, or use what's only for staff. It finds
// each export by itself, and these are the ones that are meant to show the same things to everyone.
test "each route keeps users apart" with scenarios {
  set_time_limit(5m)
  access_test.run(play_with_open_month, set_up_users, [
    :shared("/_calls/reset/*"),
    :shared("/_calls/overview/list"),
    :shared("/_calls/months/get"),
    :shared("/_calls/seniority/list"),
    :shared("/_calls/seniority/my_standing"),
  ])
}

// The test above lets a `:shared` route send anything. This one plays a scene twice, changing only
// a secret, and fails if any route then sends an outsider something different.
test "only a planner can tell what a member's email address is" with scenarios {
  set_time_limit(5m)
  two_worlds.run(play, worlds => {
    (admin, bo) = (signed_in("admin"), hire("bo").client)
    _ = worlds.secretly_either(
      owner: admin,
      outsiders: [bo, anonymous()],
      () => admin.post_call(Server.people.invite("Ann", "ann@example.com", :pilot)),
      () => admin.post_call(Server.people.invite("Ann", "amy@example.com", :pilot)),
    )
  })
}

// Closing is meant to show the planner the schedules. The next tests go on from there.
test "neither another pilot nor the planner can tell what a pilot has bid" with scenarios {
  set_time_limit(5m)
  two_worlds.run(
    play,
    worlds => {
      (planner, ann, bo, cy) =
        (open_april(), hire("Ann").client, hire("Bo").client, hire("Cy").client)
      _ = worlds.secretly_either(
        owner: bo,
        outsiders: [ann, cy, planner],
        () => bo.post_call(Server.bids.change(april, "A1", :add)),
        () => bo.post_call(Server.bids.change(april, "D4", :add)),
      )
      for pilot in [ann, cy] { rank(pilot, ["A1"]) }
      _ = planner.send(Server.bids.turnout(april))
      try_planners_changes(planner, ["A1", "D4"])
    },
    except: ["POST /_calls/closing/close_now"],
  )
}

test "after the award, nothing that a senior pilot sees depends on a junior's bid" with scenarios {
  set_time_limit(5m)
  two_worlds.run(play, worlds => {
    (planner, senior, junior) = (open_april(), hire("Ann").client, hire("Bo").client)
    rank(senior, ["A1", "B2", "D4"])
    _ = worlds.secretly(owner: junior, outsiders: [senior], () => {
      rank(junior, ["D4"])
      junior.post_call(Server.bids.change(april, "B2", :add))
    })

    close_bidding(planner)
    expect senior.send(Server.schedules.mine(april)) is not none
  })
}

test "after the award, nobody else can tell which wish was refused" with scenarios {
  set_time_limit(5m)
  two_worlds.run(play, worlds => {
    (planner, ann, bo) = (open_april(), hire("Ann").client, hire("Bo").client)
    rank(ann, ["A1"])
    rank(bo, ["A1", "B2"])
    _ = worlds.secretly_either(
      owner: ann,
      outsiders: [planner, bo],
      () => ann.post_call(Server.bids.change(april, "B2", :add)),
      () => ann.post_call(Server.bids.change(april, "C3", :add)),
    )
    close_bidding(planner)
    expect bo.send(Server.schedules.mine(april)) is not none
    expect planner.send(Server.roster.get(april)) is not none
    for code in ["B2", "C3"] { _ = planner.post_call(Server.trips.withdraw(april, code)) }
    try_planners_changes(planner, ["B2", "C3"])
  })
}

test "after the award, nobody else can tell which of a pilot's trips they ranked first"
    with scenarios {
  set_time_limit(5m)
  two_worlds.run(play, worlds => {
    (planner, ann, bo) = (open_april(), hire("Ann").client, hire("Bo").client)
    rank(ann, ["B2", "E5", "F6"])
    _ = worlds.secretly_either(
      owner: ann,
      outsiders: [planner, bo],
      () => ann.post_call(Server.bids.change(april, "B2", :move_last)),
      () => ann.post_call(Server.bids.change(april, "F6", :move_before("E5"))),
    )
    close_bidding(planner)
    expect bo.send(Server.schedules.mine(april)) is not none
    expect planner.send(Server.roster.get(april)) is not none
    try_planners_changes(planner, ["B2", "F6"])
  })
}

test "a junior who didn't ask for them can't tell which trips a senior got" with scenarios {
  set_time_limit(5m)
  two_worlds.run(play, worlds => {
    (planner, senior, junior) = (open_april(), hire("Ann").client, hire("Bo").client)
    _ = worlds.secretly_either(
      owner: senior,
      outsiders: [junior],
      () => senior.post_call(Server.bids.change(april, "A1", :add)),
      () => senior.post_call(Server.bids.change(april, "F6", :add)),
    )
    rank(junior, ["E5"])
    close_bidding(planner)
    expect junior.send(Server.schedules.my_nearby_trips(may)).map(it => it.trip.code) == ["E5"]
  })
}

// In both worlds Ann is awarded A1 and D4, and what she's refused is the secret.
test "no change, proposal or refusal after the award tells anyone what a pilot had bid"
    with scenarios {
  set_time_limit(5m)
  two_worlds.run(play, worlds => {
    (planner, ann, bo) = (open_april(), hire("Ann"), hire("Bo"))
    rank(ann.client, ["A1", "D4"])
    _ = worlds.secretly_either(
      owner: ann.client,
      outsiders: [planner, bo.client],
      () => ann.client.post_call(Server.bids.change(april, "B2", :add)),
      () => ann.client.post_call(Server.bids.change(april, "A1", :move_last)),
    )
    close_bidding(planner)
    (with_ann, with_bo) = (ann.place(), bo.place())
    _ = planner.send(Server.cover.choices(april, "B2"))
    _ = planner.post_call(Server.cover.move(april, "B2", Seen.of(Place.uncovered), with_ann))
    planner.send(Server.cover.move(april, "A1", Seen.of(with_ann), with_bo))
    planner.send(Server.cover.add_trip(april, details("G7", "04-15 06:00", "04-15 12:00", "2")))
    for flying in ["31:00", "17:00"] {
      edited = Edit.of(d4_flying("16:00"), d4_flying(flying))
      _ = planner.post_call(Server.cover.retime(april, "D4", Seen.of(with_ann), edited))
    }

    proposal = planner.send(Server.fill.propose(april, []))
    planner.send(Server.fill.accept(april, [], Seen.of(proposal)))
    _ = planner.send(Server.roster.changes(april))
    _ = bo.client.send(Server.schedules.my_trips(april))
  })
}

test "a pilot can't tell what has been changed in another's schedule" with scenarios {
  set_time_limit(5m)
  two_worlds.run(play, worlds => {
    (planner, ann, bo) = (open_april(), hire("Ann"), hire("Bo"))
    rank(ann.client, ["A1"])
    close_bidding(planner)
    seen = Seen.of(ann.place())
    _ = worlds.secretly_either(
      owner: planner,
      outsiders: [ann.client],
      () => planner.post_call(Server.cover.move(april, "A1", seen, bo.place())),
      () => planner.post_call(Server.cover.move(april, "A1", seen, :uncovered)),
    )
    expect ann.client.send(Server.schedules.my_trips(april)).changes.size == 1
  })
}

test "a pilot can't tell how another's trip has been retimed" with scenarios {
  set_time_limit(5m)
  two_worlds.run(play, worlds => {
    (planner, ann, bo) = (open_april(), hire("Ann"), hire("Bo").client)
    for pilot in [ann.client, bo] { rank(pilot, ["D4"]) }
    close_bidding(planner)
    (seen, was) = (Seen.of(ann.place()), d4_flying("16:00"))
    _ = worlds.secretly_either(
      owner: planner,
      outsiders: [bo],
      () => planner.post_call(Server.cover.retime(april, "D4", seen, Edit.of(was, d4_flying("1")))),
      () => planner.post_call(Server.cover.retime(april, "D4", seen, Edit.of(was, d4_flying("2")))),
    )
    expect ann.client.send(Server.schedules.my_trips(april)).changes.size == 1
    expect bo.send(Server.schedules.my_trips(april)).changes.is_empty()
    _ = bo.send(Server.schedules.mine(april))
    _ = bo.send(Server.months.get(april))
  })
}

fn d4_flying(flying: Str) -> Timing { timing("04-10 06:00", "04-13 18:00", flying) }

// two_worlds can't make up the arguments for these. Each is tried on April, with the trips that the
// secret is about, where it may be refused. Then it's tried on a draft of May, where most succeed.
fn try_planners_changes(planner: TestClient, codes: [Str]) {
  plan_month(planner, may, [])
  for code in codes {
    planner.send(Server.trips.add(may, details(code, "05-03 06:00", "05-03 18:00", "6")))
  }

  for id in [april, may] {
    posted = planner.send(Server.months.get(id)).trips
    for trip in posted.filter(it => codes.has(it.code)) {
      typed = TripDetails(trip)
      _ = planner.post_call(Server.trips.update(id, trip.code, Edit.of(typed, typed)))
      _ = planner.post_call(Server.trips.remove(id, Seen.of(trip)))
      shorter = Edit.of(trip.timing(), Timing { ..trip.timing(), flying: "1" })
      _ = planner.post_call(Server.cover.retime(id, trip.code, Seen.of(Place.uncovered), shorter))
      row = "{trip.code},{id}-25 06:00,{id}-25 18:00,6,ORD"
      _ = planner.post_call(
        Server.trip_import.add_all(id, "trip,report,release,flying,stops\n{row}")
      )
    }

    _ = planner.post_call(Server.cover.move(id, codes[0], Seen.of(Place.uncovered), :canceled))
    nothing = fill.Proposal { assignments: [], totals: [], uncovered: [], skipped: [] }
    _ = planner.post_call(Server.fill.accept(id, [], Seen.of(nothing)))
    _ = planner.post_call(Server.months.set_terms(id, Edit.of(terms(), terms("03-02 12:00"))))
    _ = planner.post_call(Server.months.delete(id, Seen.of(posted.size)))
  }

  planner.send(Server.people.invite("Di", "Di@example.com", :pilot))
  planner.send(Server.people.withdraw(id_of(planner, "Di")))
}

fn play_with_open_month(scene: fn()) {
  play(() => {
    _ = open_april()
    scene()
  })
}

// List what a lower role may use after `except`, so that a route that's added later is refused too.
const only_for_admins = """
  /_calls/people/* except /_calls/people/list /_calls/people/invite /_calls/people/withdraw
  /_calls/people/set_disabled
  """

// This is called for each of two users, on one server. If the test can't make an export work, it
// prints a line to add here, and a release waits for that.
fn set_up_users(name: Str) -> Customer {
  (user, signed_out, admin) = (hire(name).client, hire("old-{name}").client, signed_in("admin"))
  expect signed_out.post("/_calls/sign_out", "").status() == 204
  (clerk, leaver) = (hire("clerk-{name}", :planner).client, hire("left-{name}", :planner))
  rank(user, ["A1", "B2"])
  _ = user.send(Server.bids.mine(april))
  _ = user.send(Server.schedules.mine(april))
  _ = user.send(Server.schedules.my_trips(april))
  _ = user.send(Server.schedules.my_nearby_trips(april))
  _ = user.send(Server.schedules.my_carryover(april))
  Customer {
    people: [user],
    staff: [copy admin, copy clerk],
    staff_only: [
      "/_calls/people/*", "/_calls/seniority/move", "/_calls/trips/*", "/_calls/trip_import/*",
      "/_calls/months/create", "/_calls/months/zone_names", "/_calls/months/set_terms",
      "/_calls/months/open", "/_calls/months/delete", "/_calls/bids/turnout", "/_calls/closing/*",
      "/_calls/roster/*", "/_calls/cover/*", "/_calls/fill/*",
    ],
    refused: [(signed_out, "/_calls/account/me"), (clerk, only_for_admins)],
    leavers: [(leaver.client, admin.new_call(Server.people.set_disabled(leaver.id, true)))],
  }
}
