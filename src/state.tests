// These tests break each rule in `State.rules` on purpose. The mutations never do, so nothing else
// would notice if a rule were weakened or removed. Each names the rule that has to refuse, or else
// another rule could hide that it no longer does.
import ./fixtures { april, denver, local, sample_trip }

fn draft() -> Month {
  limits = Limits { min_rest_hours: 12, max_flying_hours: 30 }
  Month { base: denver, limits, deadline: denver.time_at(local("03-20 17:00")) }
}

fn with_posted(trips: [Trip]) -> State {
  var db = State {}
  db.months.put(april, Month { ..draft(), trips, stage: :open })
  db
}

fn with_open_april() -> State {
  with_posted([sample_trip("A1", "04-01 06:00", "04-02 18:00")])
}

fn try_on_april(user_id: Str, before: State, make_edit: fn(edit Month)) -> Text {
  try_edit(user_id, before, db => { _ = db.months.update(april, month => make_edit(edit month)) })
}

// Returns the name of the first rule that this edit breaks, or "saved". Only "pat" is a planner.
fn try_edit(user_id: Str, before: State = State {}, make_edit: fn(edit State)) -> Text {
  role = if user_id == "pat" { Role.planner } else { Role.pilot }
  var after = copy before, tx = saved_state.fake_tx(user_id, Moment.epoch(), role.rank())
  make_edit(edit after)
  saved_state.run_rules(before, after, edit tx)
  if tx.broken_rule is some(rule) { "{rule.text()}" } else { "saved" }
}

test "only a planner can set someone else's name" {
  rule = "only a planner can set someone else's name"
  expect try_edit(each("ann", "pat"), db => db.names.put("ann", "Ann")) == "saved"
  expect try_edit("bo", db => db.names.put("ann", "Ann")) == rule
}

test "only a planner can change a month" {
  rule = "only a planner or its deadline can change a month"
  expect try_edit("pat", db => db.months.put(april, draft())) == "saved"
  expect try_edit(each("ann", ""), db => db.months.put(april, draft())) == rule
}

test "only a planner can change the seniority list, and nobody is on it twice" {
  rule = "only a planner can change the seniority list"
  expect try_edit("pat", db => { db.seniority = ["bo", "ann"] }) == "saved"
  expect try_edit("bo", db => { db.seniority = ["bo", "ann"] }) == rule
  expect try_edit("pat", db => { db.seniority = ["bo", "ann", "bo"] })
    == "nobody is on the seniority list twice"
}

test "a trip that's open to bids can only be withdrawn" {
  rule = "a trip that's open to bids can only be withdrawn"
  (db, another) = (with_open_april(), sample_trip("B2", "04-08 06:00", "04-09 18:00"))
  expect try_on_april("pat", db, month => { month.trips[0].is_withdrawn = true }) == "saved"
  expect try_on_april("pat", db, month => month.trips.push(another)) == "saved"
  expect try_on_april("pat", db, month => { month.trips[0].flying_minutes = 1 }) == rule
  expect try_on_april("pat", db, month => month.trips.clear()) == rule
  expect try_on_april("pat", db, month => { month.stage = :draft }) == rule
  expect try_edit("pat", db, after => after.months.remove(april)) == rule
}

test "a month's trips belong in it, and have different numbers" {
  rule = "a month's trips belong in it, and have different numbers"
  db = with_open_april()
  longest = sample_trip("B2", "04-30 23:59", "05-14 23:59")
  expect try_on_april("pat", db, month => month.trips.push(longest)) == "saved"

  var too_long = longest
  too_long.release.at += 1m
  in_may = sample_trip("M1", "05-01 00:00", "05-02 18:00")
  wrong = each(too_long, in_may, Trip { ..longest, code: "A1" })
  expect try_on_april("pat", db, month => month.trips.push(wrong)) == rule
  with_unposted_trip = Month { ..draft(), stage: awarded_to([("ann", [longest])]) }
  expect not has_proper_trips(april, with_unposted_trip)
}

fn overdue() -> State {
  var db = with_open_april()
  _ = db.months.update(april, month => { month.deadline.at = Moment.epoch() })
  db
}

fn awarded_to(lines: [(Text, List<Trip>)]) -> Stage {
  :awarded(lines.map(((pilot, trips)) => Schedule { pilot, trips }))
}

// Lists these pilots in order of seniority, with a bid for their trips.
fn with_bids(take db: State, lines: [(Text, List<Trip>)]) -> State {
  for (pilot, trips) in lines {
    db.seniority.push(pilot)
    db.bids.put((april, pilot), Private(pilot, Bid { ranking: trips.map(trip => trip.code) }))
  }

  db
}

// Saves April's award as the closing does, whether or not it's right.
fn save_award(edit db: State, lines: [(Text, List<Decision>)]) {
  stage = awarded_to(lines.map(((pilot, decisions)) => (pilot, granted(decisions))))
  _ = db.months.update(april, month => { month.stage = stage })
  for (pilot, decisions) in lines { save_outcome(edit db, pilot, decisions) }
}

fn save_outcome(edit db: State, pilot: Str, decisions: List<Decision>) {
  db.outcomes.put((april, pilot), Private(pilot, Outcome { decisions }))
}

fn grant(trip: Trip) -> Decision { Decision { trip, verdict: :granted } }

// Tries to give each pilot all the trips that they bid for.
fn try_award(lines: [(Text, List<Trip>)], before: State) -> Text {
  all_granted = lines.map(((pilot, trips)) => (pilot, trips.map(grant)))
  try_edit("pat", with_bids(copy before, lines), db => save_award(edit db, all_granted))
}

test "a job may award a month at its deadline, and change nothing else" {
  rule = "only a planner or its deadline can change a month"
  expect try_on_april("", overdue(), month => { month.stage = :awarded([]) }) == "saved"
  expect try_on_april("", with_open_april(), month => { month.stage = :awarded([]) }) == rule
  expect try_on_april("", overdue(), month => {
    month.stage = :awarded([])
    month.limits.min_rest_hours = 1
  }) == rule
}

test "an award never changes" {
  rule = "an award never changes"
  var db = State {}
  db.months.put(april, Month { ..draft(), stage: :awarded([]) })
  db.outcomes.put((april, "ann"), Private("ann", Outcome { decisions: [] }))
  expect try_on_april("pat", db, month => { month.stage = awarded_to([("ann", [])]) }) == rule
  expect try_edit("pat", db, after => after.outcomes.remove((april, "ann"))) == rule
}

test "no trip goes to two pilots, and every schedule is legal" {
  rule = "no trip goes to two pilots, and every schedule is legal"
  first = sample_trip("A1", "04-01 06:00", "04-02 18:00")
  rested = sample_trip("B2", "04-03 06:00", "04-05 18:00", flying: "20")
  too_much = Trip { ..rested, code: "C3", flying_minutes: 1_201 }
  too_soon = sample_trip("D4", each("04-02 06:00", "04-03 05:59"), "04-05 18:00")
  db = with_posted([first, rested, too_much, too_soon])
  expect try_award([("ann", [first, rested])], db) == "saved"
  expect try_award([("ann", [first]), ("bo", [first])], db) == rule
  expect try_award([("ann", [first, too_much])], db) == rule
  expect try_award([("ann", [too_soon, first])], db) == rule
}

test "a schedule has to be legal beside the pilot's other months" {
  rule = "no trip goes to two pilots, and every schedule is legal"
  late = sample_trip("F6", "04-29 06:00", "04-30 18:01")
  in_may: List<Trip> = [sample_trip("M1", "05-01 06:00", "05-02 18:00")]
  var db = with_posted([late])
  db.months.put(fixtures.may, Month {
    ..draft(),
    trips: in_may,
    stage: awarded_to([("ann", in_may)]),
  })

  expect try_award([("bo", [late])], db) == "saved"
  expect try_award([("ann", [late])], db) == rule
}

test "a schedule needs the longer of two months' rests" {
  rule = "no trip goes to two pilots, and every schedule is legal"
  rested = sample_trip("A1", "04-28 06:00", "04-29 06:00")
  too_late = sample_trip("B2", "04-28 06:00", "04-29 06:01")
  var db =
    with_award(with_posted([rested, too_late]), sample_trip("M1", "05-01 06:00", "05-02 18:00"))

  _ = db.months.update(each(april, fixtures.may), month => { month.limits.min_rest_hours = 48 })
  expect try_award([("ann", [rested])], db) == "saved"
  expect try_award([("ann", [too_late])], db) == rule
}

test "a schedule has to fit each calendar month that it adds flying to" {
  rule = "no trip goes to two pilots, and every schedule is legal"

  // Half of each of these falls in the next month, and every month's maximum starts as 30 hours.
  in_march = sample_trip("Z9", "03-31 00:00", "04-02 00:00", flying: "40")
  late = sample_trip("F6", "04-29 00:00", "05-03 00:00", flying: "20")
  in_may = sample_trip("M1", "05-31 00:00", "06-02 00:00", flying: "30")
  (a_bit_more, too_much) = (
    Trip { ..late, code: "G7", flying_minutes: 1_201 },
    Trip { ..late, code: "H8", flying_minutes: 1_202 },
  )
  posted = with_posted([late, a_bit_more, too_much])

  after_march = with_award(copy posted, in_march)
  expect try_award([("ann", [late])], after_march) == "saved"
  expect try_award([("ann", [a_bit_more])], after_march) == rule

  before_may = with_award(copy posted, in_may, max_hours: 25)
  expect try_award([("ann", [a_bit_more])], before_may) == "saved"
  expect try_award([("ann", [too_much])], before_may) == rule

  // Until May opens, April's maximum stands in for it.
  fits = sample_trip("J9", "04-30 12:00", "05-02 12:00", flying: "40")
  runs_over = Trip { ..fits, code: "K1", flying_minutes: 2_402 }
  expect try_award([("ann", [fits])], with_posted([fits])) == "saved"
  expect try_award([("ann", [runs_over])], with_posted([runs_over])) == rule

  // From then its own applies, whether that's lower or higher.
  (stage, hours, trip, answer) = each(
    (Stage.draft, 29, fits, "saved"),
    (Stage.open, 29, fits, rule),
    (Stage.draft, 31, runs_over, rule),
    (Stage.open, 31, runs_over, "saved"),
  )
  var db = with_posted([trip])
  limits = Limits { min_rest_hours: 12, max_flying_hours: hours }
  db.months.put(fixtures.may, Month { ..draft(), limits, stage })
  expect try_award([("ann", [trip])], db) == answer
}

// Adds the trip's month, as one that gave it to Ann.
fn with_award(take db: State, trip: Trip, max_hours: Int = 30) -> State {
  var month = Month { ..draft(), trips: [trip], stage: awarded_to([("ann", [trip])]) }
  month.limits.max_flying_hours = max_hours
  db.months.put(trip.month(), month)
  db
}

test "schedules and reasons come from the bids, in order of seniority" {
  rule = "schedules and reasons come from the bids, in order of seniority"
  wanted = sample_trip("A1", "04-01 06:00", "04-02 18:00")
  unwanted = sample_trip("B2", "04-08 06:00", "04-09 18:00")
  db = with_bids(with_posted([wanted, unwanted]), [("ann", [wanted]), ("bo", [wanted])])
  (won, lost) = (grant(wanted), Decision { trip: wanted, verdict: :taken_by_senior })
  fair: List<(Text, List<Decision>)> = [("ann", [won]), ("bo", [lost])]
  expect try_edit("pat", db, after => save_award(edit after, fair)) == "saved"

  // Each of these is legal to fly.
  unfair: List<List<(Text, List<Decision>)>> = [
    [("bo", [won]), ("ann", [lost])],                   // The junior is served first.
    [("ann", [lost]), ("bo", [won])],                   // The results are swapped.
    [("ann", [won]), ("bo", [lost, grant(unwanted)])],  // Bo didn't rank that.
    // The reason is false.
    [("ann", [won]), ("bo", [Decision { trip: wanted, verdict: :withdrawn }])],
    [("ann", [won]), ("bo", [])],  // There's no reason.
    [("ann", [won])],              // Bo is left out.
  ]
  for lines in unfair {
    expect try_edit("pat", db, after => save_award(edit after, lines)) == rule
  }

  // The schedules are right, and the reasons that are saved beside them aren't.
  slip = each(0..3)
  expect try_edit("pat", db, after => {
    save_award(edit after, fair)
    match slip {
      0 => after.outcomes.remove((april, "bo"))
      1 => after.outcomes.put((april, "bo"), Private("ann", Outcome { decisions: [lost] }))
      else => save_outcome(edit after, "cy", [won])
    }
  }) == rule

  expect try_edit("pat", db, after => save_outcome(edit after, "ann", [won])) == rule
}

test "a schedule can't be saved in the order that it was ranked" {
  rule = "schedules and reasons come from the bids, in order of seniority"
  early = sample_trip("A1", "04-01 06:00", "04-02 18:00")
  late = sample_trip("B2", "04-08 06:00", "04-09 18:00")
  expect try_award([("ann", [late, early])], with_posted([early, late])) == rule

  // One that an earlier release saved so is put in order as it's read.
  expect Schedule.upgrade(RankedSchedule { pilot: "ann", trips: [late, early] })
    == Schedule { pilot: "ann", trips: [early, late] }
}

fn try_bid(user_id: Str, before: State, owner: Str = "ann", ranking: List<Text> = ["A1"]) -> Text {
  try_edit(user_id, before, db => db.bids.put((april, "ann"), Private(owner, Bid { ranking })))
}

test "nobody else changes a pilot's bid" {
  rule = "nobody else changes a pilot's bid"
  expect try_bid("ann", with_open_april()) == "saved"
  expect try_bid(each("bo", "pat", ""), with_open_april()) == rule
  expect try_bid("ann", with_open_april(), owner: "bo") == rule
}

test "a bid only changes while bidding is open" {
  rule = "a bid only changes while bidding is open"
  expect try_bid("ann", overdue()) == rule
  var db = State {}
  db.months.put(april, Month { ..draft(), stage: each(:draft, :awarded([])) })
  expect try_bid("ann", db) == rule
}

test "a bid ranks posted trips, each just once" {
  rule = "a bid ranks posted trips, each just once"
  var db = with_open_april()
  _ = db.months.update(
    april,
    month => month.trips.push(sample_trip("B2", "04-08 06:00", "04-09 18:00")),
  )
  db.months.put(fixtures.may, Month {
    ..draft(),
    trips: [sample_trip("M1", "05-01 06:00", "05-02 18:00")],
    stage: :open,
  })

  expect try_bid("ann", db, ranking: ["B2", "A1"]) == "saved"
  expect try_bid("ann", db, ranking: each(["A1", "B2", "A1"], ["A1", "Z9"], ["a1"], ["M1"])) == rule
}

// ## Changes after the award

fn with_april_awarded(posted: [Trip], lines: [(Text, List<Trip>)]) -> State {
  var db = State {}
  db.months.put(april, Month { ..draft(), trips: posted, stage: awarded_to(lines) })
  db
}

fn add_changes(edit db: State, moves: [(Trip, Place, Place)], id: YearMonth = april) {
  at = denver.time_at(local("03-21 09:00"))
  added = moves.map(((trip, from, to)) => Change { at, planner: "pat", trip, from, to })
  db.histories.put(id, History { changes: db.changes_of(id) + added })
}

fn try_changes(before: State, moves: [(Trip, Place, Place)], user_id: Str = "pat") -> Text {
  try_edit(user_id, before, db => add_changes(edit db, moves))
}

const with_ann = Place.with_pilot("ann")
const with_bo = Place.with_pilot("bo")

test "a schedule is its award with the history applied in order" {
  a = sample_trip("A1", "04-01 06:00", "04-02 18:00")
  b = sample_trip("B2", "04-08 06:00", "04-09 18:00")
  c = sample_trip("C3", "04-15 06:00", "04-16 18:00")
  var db = with_april_awarded([a, b], [("ann", [a])])
  add_changes(edit db, [
    (a, with_ann, with_bo),
    (b, :uncovered, with_ann),
    (c, :unposted, :uncovered),
    (a, with_bo, :canceled),
  ])
  expect db.trips_of(april, "ann") == [b] and db.trips_of(april, "bo").is_empty()
  expect db.trips_around(fixtures.may, "ann").map(it => it.trip) == [b]
  expect db.months.get(april)?.uncovered(db.changes_of(april)) == [c]
}

test "only a planner can change a month after its award, and past history never changes" {
  trip = sample_trip("A1", "04-01 06:00", "04-02 18:00")
  var db = with_april_awarded([trip], [])
  expect try_changes(db, [(trip, :uncovered, with_ann)]) == "saved"
  expect try_changes(db, [(trip, :uncovered, with_ann)], each("ann", ""))
    == "only a planner can change a month after its award"

  rule = "past history never changes"
  add_changes(edit db, [(trip, :uncovered, with_ann)])
  expect try_edit("pat", db, after => after.histories.remove(april)) == rule
  expect try_edit("pat", db, after => after.histories.put(april, History { changes: [] })) == rule
  expect try_edit("pat", db, after => {
    _ = after.histories.update(april, saved => { saved.changes[0].planner = "sam" })
  }) == rule
}

test "a change takes a trip from where it is" {
  rule = "a change takes a trip from where it is, to where it fits"
  flown = sample_trip("A1", "04-01 06:00", "04-02 18:00")
  added = sample_trip("B2", "04-08 06:00", "04-09 18:00")
  withdrawn = Trip { ..added, code: "C3", is_withdrawn: true }
  db = with_april_awarded([flown, withdrawn], [("ann", [flown])])
  expect try_changes(db, [(flown, with_ann, with_bo), (flown, with_bo, :canceled)]) == "saved"
  expect try_changes(db, [(added, :unposted, :uncovered), (added, :uncovered, with_bo)]) == "saved"

  wrong: List<List<(Trip, Place, Place)>> = [
    [(flown, :uncovered, with_bo)],
    [(flown, with_ann, :unposted)],
    [(flown, with_ann, :canceled), (flown, :canceled, :uncovered)],
    [(Trip { ..flown, flying_minutes: 1 }, with_ann, with_bo)],
    [(withdrawn, :uncovered, with_bo)],
    [(added, :uncovered, with_bo)],
    [(added, :unposted, with_bo)],
    [(Trip { ..added, code: "A1" }, :unposted, :uncovered)],
  ]
  for moves in wrong { expect try_changes(db, moves) == rule }

  expect try_changes(with_posted([flown]), [(flown, :uncovered, with_ann)]) == rule
  in_may = sample_trip("M1", "05-01 06:00", "05-02 18:00")
  expect try_changes(db, [(in_may, :unposted, :uncovered)])
    == "a history's trips belong in its month"
}

test "a change only gives a trip that fits, beside the trips that the pilot now has" {
  rule = "a change takes a trip from where it is, to where it fits"
  first = sample_trip("A1", "04-01 06:00", "04-02 18:00")
  rested = sample_trip("B2", "04-03 06:00", "04-05 18:00", flying: "20")
  too_much = Trip { ..rested, code: "C3", flying_minutes: 1_201 }
  too_soon = sample_trip("D4", "04-03 05:59", "04-05 18:00")
  late = sample_trip("F6", "04-29 06:00", "04-30 18:01")
  in_may = sample_trip("M1", "05-01 06:00", "05-02 18:00")
  posted = with_april_awarded([first, rested, too_much, too_soon, late], [("ann", [first])])
  var db = with_award(posted, in_may)
  expect try_changes(db, [(rested, :uncovered, with_ann)]) == "saved"
  expect try_changes(db, [(each(too_much, too_soon, late), :uncovered, with_ann)]) == rule
  expect try_changes(db, [(rested, :uncovered, with_bo), (too_soon, :uncovered, with_bo)]) == rule
  expect try_changes(db, [(first, with_ann, with_bo), (too_soon, :uncovered, with_ann)]) == "saved"

  add_changes(edit db, [(in_may, with_ann, with_bo)], fixtures.may)
  expect try_changes(db, [(late, :uncovered, with_ann)]) == "saved"
  expect try_changes(db, [(late, :uncovered, with_bo)]) == rule
}

test "an award has to be legal beside the trips that were assigned in another month" {
  late = sample_trip("F6", "04-29 06:00", "04-30 18:01")
  in_may = sample_trip("M1", "05-01 06:00", "05-02 18:00")
  var db = with_award(with_posted([late]), in_may)
  add_changes(edit db, [(in_may, with_ann, with_bo)], fixtures.may)
  expect try_award([("ann", [late])], db) == "saved"
  expect try_award([("bo", [late])], db)
    == "no trip goes to two pilots, and every schedule is legal"
}

// ## Retiming

fn add_retiming(edit db: State, was: Trip, trip: Trip, from: Place, to: Place) {
  at = denver.time_at(local("03-21 09:00"))
  change = Change { at, planner: "pat", trip, from, to, retimed_from: was }
  db.histories.put(april, History { changes: db.changes_of(april) + [change] })
}

fn try_retiming(before: State, was: Trip, trip: Trip, from: Place, to: Place) -> Text {
  try_edit("pat", before, db => add_retiming(edit db, was, trip, from, to))
}

test "a retimed trip stays where it is, and later changes start from its new figures" {
  a = sample_trip("A1", "04-01 06:00", "04-02 18:00")
  b = sample_trip("B2", "04-08 06:00", "04-09 18:00")
  new_a = sample_trip("A1", "04-02 06:00", "04-03 18:00")
  new_b = Trip { ..b, flying_minutes: 1 }
  var db = with_april_awarded([a, b], [("ann", [a])])
  add_retiming(edit db, a, new_a, with_ann, with_ann)
  add_retiming(edit db, b, new_b, :uncovered, :uncovered)
  expect db.trips_of(april, "ann") == [new_a]
  expect db.months.get(april)?.uncovered(db.changes_of(april)) == [new_b]

  expect try_changes(db, [(new_a, with_ann, with_bo)]) == "saved"
  expect try_changes(db, [(a, with_ann, with_bo)])
    == "a change takes a trip from where it is, to where it fits"
}

test "a retiming changes just a trip's times and flying, from what they were" {
  rule = "a change takes a trip from where it is, to where it fits"
  was = sample_trip("A1", "04-01 06:00", "04-02 18:00")
  later = sample_trip("A1", "04-02 06:00", "04-03 18:00", flying: "11")
  other = sample_trip("B2", "04-08 06:00", "04-09 18:00")
  var db = with_april_awarded([was, other], [("ann", [was])])
  expect try_retiming(db, was, later, with_ann, with_ann) == "saved"

  wrong: List<(Trip, Trip, Place, Place)> = [
    (was, later, with_ann, with_bo),
    (was, later, with_ann, :uncovered),
    (was, later, with_bo, with_bo),
    (was, Trip { ..later, stops: ["SFO"] }, with_ann, with_ann),
    (was, Trip { ..later, code: "B2" }, with_ann, with_ann),
    (was, Trip { ..later, code: "Z9" }, :unposted, :uncovered),
    (Trip { ..was, flying_minutes: 1 }, later, with_ann, with_ann),
  ]
  for (before, after, from, to) in wrong {
    expect try_retiming(db, before, after, from, to) == rule
  }

  add_changes(edit db, [(was, with_ann, :canceled)])
  expect try_retiming(db, was, later, :canceled, :canceled) == rule
}

test "a retimed trip has to fit beside its pilot's others" {
  rule = "a change takes a trip from where it is, to where it fits"
  first = sample_trip("A1", "04-01 06:00", "04-02 18:00")
  was = sample_trip("B2", "04-08 06:00", "04-09 18:00")
  rested = sample_trip("B2", "04-03 06:00", "04-05 18:00", flying: "20")
  too_much = Trip { ..rested, flying_minutes: 1_201 }
  too_soon = sample_trip("B2", "04-03 05:59", "04-05 18:00")
  too_late = sample_trip("B2", "04-29 06:00", "04-30 18:01")
  in_april = with_april_awarded([first, was], [("ann", [first, was])])
  db = with_award(in_april, sample_trip("M1", "05-01 06:00", "05-02 18:00"))
  expect try_retiming(db, was, rested, with_ann, with_ann) == "saved"
  expect try_retiming(db, was, each(too_much, too_soon, too_late), with_ann, with_ann) == rule
}
