// These tests break each rule in `State.rules` on purpose. The mutations never do, so nothing else
// would notice if a rule were weakened or removed.
import ./fixtures { april, denver, details, local }
import ./trip_details { read_trip }

fn draft() -> Month {
  limits = Limits { min_rest_hours: 12, max_flying_hours: 30 }
  Month { base: denver, limits, deadline: denver.time_at(local("03-20 17:00")) }
}

fn sample_trip(code: Str, report: Str, release: Str, flying: Str = "10") -> Trip {
  read_trip(details(code, report, release, flying), local(report).date.year_month(), denver)
}

fn with_posted(trips: [Trip]) -> State {
  var db = State {}
  db.months.put(april, Month { ..draft(), trips, stage: :open })
  db
}

fn with_open_april() -> State {
  with_posted([sample_trip("A1", "04-01 06:00", "04-02 18:00")])
}

fn may_edit_april(user_id: Str, before: State, make_edit: fn(edit Month)) -> Bool {
  is_allowed(user_id, before, db => { _ = db.months.update(april, month => make_edit(edit month)) })
}

// Returns whether the rules let `user_id` make this edit. Only "pat" is a planner.
fn is_allowed(user_id: Str, before: State = State {}, make_edit: fn(edit State)) -> Bool {
  role = if user_id == "pat" { Role.planner } else { Role.pilot }
  var after = copy before, tx = saved_state.fake_tx(user_id, Moment.epoch(), role.rank())
  make_edit(edit after)
  saved_state.run_rules(before, after, edit tx)
  tx.broken_rule is none
}

test "only a planner can set someone else's name" {
  expect is_allowed(each("ann", "pat"), db => db.names.put("ann", "Ann"))
  expect not is_allowed("bo", db => db.names.put("ann", "Ann"))
}

test "only a planner can change a month" {
  expect is_allowed("pat", db => db.months.put(april, draft()))
  expect not is_allowed(each("ann", ""), db => db.months.put(april, draft()))
}

test "only a planner can change the seniority list, and nobody is on it twice" {
  expect is_allowed("pat", db => { db.seniority = ["bo", "ann"] })
  expect not is_allowed("bo", db => { db.seniority = ["bo", "ann"] })
  expect not is_allowed("pat", db => { db.seniority = ["bo", "ann", "bo"] })
}

test "a trip that's open to bids can only be withdrawn" {
  (db, another) = (with_open_april(), sample_trip("B2", "04-08 06:00", "04-09 18:00"))
  expect may_edit_april("pat", db, month => { month.trips[0].is_withdrawn = true })
  expect may_edit_april("pat", db, month => month.trips.push(another))
  expect not may_edit_april("pat", db, month => { month.trips[0].flying_minutes = 1 })
  expect not may_edit_april("pat", db, month => month.trips.clear())
  expect not may_edit_april("pat", db, month => { month.stage = :draft })
  expect not is_allowed("pat", db, after => after.months.remove(april))
}

test "a month's trips belong in it, and have different numbers" {
  db = with_open_april()
  longest = sample_trip("B2", "04-30 23:59", "05-14 23:59")
  expect may_edit_april("pat", db, month => month.trips.push(longest))

  var too_long = longest
  too_long.release.at += 1m
  in_may = sample_trip("M1", "05-01 00:00", "05-02 18:00")
  wrong = each(too_long, in_may, Trip { ..longest, code: "A1" })
  expect not may_edit_april("pat", db, month => month.trips.push(wrong))
  expect not may_award([("ann", [longest])], db)
}

fn overdue() -> State {
  var db = with_open_april()
  _ = db.months.update(april, month => { month.deadline.at = Moment.epoch() })
  db
}

fn awarded_to(lines: [(Text, List<Trip>)]) -> Stage {
  :awarded(lines.map(((pilot, trips)) => Schedule { pilot, trips }))
}

fn may_award(lines: [(Text, List<Trip>)], before: State) -> Bool {
  may_edit_april("pat", before, month => { month.stage = awarded_to(lines) })
}

test "a job may award a month at its deadline, and change nothing else" {
  expect may_edit_april("", overdue(), month => { month.stage = :awarded([]) })
  expect not may_edit_april("", with_open_april(), month => { month.stage = :awarded([]) })
  expect not may_edit_april("", overdue(), month => {
    month.stage = :awarded([])
    month.limits.min_rest_hours = 1
  })
}

test "an award never changes" {
  var db = State {}
  db.months.put(april, Month { ..draft(), stage: :awarded([]) })
  db.outcomes.put((april, "ann"), Private("ann", Outcome { decisions: [] }))
  expect not may_award([("ann", [])], db)
  expect not is_allowed("pat", db, after => after.outcomes.remove((april, "ann")))
}

test "no trip goes to two pilots, and every schedule is legal" {
  first = sample_trip("A1", "04-01 06:00", "04-02 18:00")
  rested = sample_trip("B2", "04-03 06:00", "04-05 18:00", flying: "20")
  too_much = Trip { ..rested, code: "C3", flying_minutes: 1_201 }
  too_soon = sample_trip("D4", each("04-02 06:00", "04-03 05:59"), "04-05 18:00")
  db = with_posted([first, rested, too_much, too_soon])
  expect may_award([("ann", [first, rested])], db)
  expect not may_award([("ann", [first]), ("bo", [first])], db)
  expect not may_award([("ann", [first, too_much])], db)
  expect not may_award([("ann", [too_soon, first])], db)
}

test "a schedule has to be legal beside the pilot's other months" {
  late = sample_trip("F6", "04-29 06:00", "04-30 18:01")
  in_may: List<Trip> = [sample_trip("M1", "05-01 06:00", "05-02 18:00")]
  var db = with_posted([late])
  db.months.put(fixtures.may, Month {
    ..draft(),
    trips: in_may,
    stage: awarded_to([("ann", in_may)]),
  })

  expect may_award([("bo", [late])], db) and not may_award([("ann", [late])], db)
}

fn may_bid(user_id: Str, before: State, owner: Str = "ann", ranking: List<Text> = ["A1"]) -> Bool {
  is_allowed(user_id, before, db => db.bids.put((april, "ann"), Private(owner, Bid { ranking })))
}

test "nobody else changes a pilot's bid" {
  expect may_bid("ann", with_open_april())
  expect not may_bid(each("bo", "pat", ""), with_open_april())
  expect not may_bid("ann", with_open_april(), owner: "bo")
}

test "a bid only changes while bidding is open" {
  expect not may_bid("ann", overdue())
  var db = State {}
  db.months.put(april, Month { ..draft(), stage: each(:draft, :awarded([])) })
  expect not may_bid("ann", db)
}

test "a bid ranks posted trips, each just once" {
  var db = with_open_april()
  _ = db.months.update(
    april,
    month => month.trips.push(sample_trip("B2", "04-08 06:00", "04-09 18:00")),
  )
  db.months.put(fixtures.may, Month {
    ..draft(),
    trips: [sample_trip("M1", "05-01 06:00", "05-02 18:00")],
    stage: :open,
  })

  expect may_bid("ann", db, ranking: ["B2", "A1"])
  expect not may_bid("ann", db, ranking: each(["A1", "B2", "A1"], ["A1", "Z9"], ["a1"], ["M1"]))
}
