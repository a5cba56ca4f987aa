// The first releases counted all of a trip in the month in which it reports, and took the rest from
// one month. Today's rules would refuse to save their awards, so these are built by hand.
import calls { Edit, Seen }
import time { YearMonth }
import server/backend
import server/private_rows { Private }
import server/saved_state
import ../share/fitting { Decision, granted }
import ../share/limits { Limits }
import ../share/trip { Timing, Trip }
import ./closing
import ./cover
import ./fixtures { april, denver, local, may, sample_trip }
import ./history { Place }
import ./months
import ./roles { Role }
import ./schedules
import ./state { Bid, Month, Outcome, Schedule, State }
import ./steps { Step }

const june = YearMonth { year: 2027, month: 6 }

// Ann has ranked all of the trips.
fn save_open_month(edit db: State, id: YearMonth, trips: List<Trip>, min_rest_hours: Int = 12) {
  limits = Limits { min_rest_hours, max_flying_hours: 85 }
  deadline = denver.time_at(local("03-20 17:00"))
  db.months.put(id, Month { base: denver, limits, deadline, trips, stage: :open })
  db.bids.put((id, "ann"), Private("ann", Bid { ranking: trips.map(trip => trip.code) }))
}

fn save_award(edit db: State, id: YearMonth, decisions: List<Decision>, rest: Int) {
  save_open_month(edit db, id, decisions.map(decision => decision.trip), min_rest_hours: rest)
  schedule = Schedule { pilot: "ann", trips: granted(decisions) }
  _ = db.months.update(id, month => { month.stage = :awarded([schedule]) })
  db.outcomes.put((id, "ann"), Private("ann", Outcome { decisions }))
}

test "an earlier release's awards stay as they are, and don't stop the next" {
  a = sample_trip("A", "04-30 12:00", "05-10 12:00", "85:00")
  b = sample_trip("B", "05-15 06:00", "05-25 06:00", "85:00")
  in_april: List<Decision> = [
    Decision { trip: a, verdict: :granted },
    Decision {
      trip: sample_trip("D", "04-05 06:00", "04-15 06:00", "75"),
      verdict: :over_maximum(9_600),
    },
  ]

  // B is too soon after A for April's rest, as well as too much for May.
  in_may: List<Decision> = [
    Decision { trip: b, verdict: :granted },
    Decision {
      trip: sample_trip("R", "05-25 10:00", "05-25 18:00", "1"),
      verdict: :too_little_rest(b),
    },
  ]
  in_june = sample_trip("N", "06-10 06:00", "06-20 06:00", "85:00")
  var before = State { seniority: ["ann"] }
  save_award(edit before, april, in_april, 168)
  save_award(edit before, may, in_may, 12)
  save_open_month(edit before, june, [in_june])

  var db = copy before, tx = saved_state.fake_tx("", denver.time_at(local("03-20 17:00")).at)
  closing.close_when_due(edit db, edit tx, june)
  saved_state.run_rules(before, db, edit tx)
  expect tx.broken_rule is none
  expect db.trips_of(june, "ann") == [in_june]

  ann = backend.fake_user("ann")
  expect schedules.mine(ann, db, april)?.decisions == in_april
  expect schedules.mine(ann, db, may)?.decisions == in_may
  expect schedules.my_carryover(ann, db, may).month_total([b]) == 165 * 60 + 45
}

test "an open month that a pilot already carries too much into can be changed and awarded" {
  long = sample_trip("L", "04-30 12:00", "05-05 12:00", "30:00")
  wish = sample_trip("N", "05-10 06:00", "05-10 18:00", "1:00")
  var before = State { seniority: ["ann"] }
  save_award(edit before, april, [Decision { trip: long, verdict: :granted }], 12)
  save_open_month(edit before, may, [wish])
  _ = before.months.update(may, month => { month.limits.max_flying_hours = 20 })

  // Ann carries in 27:00. Only a lower maximum would make that worse.
  var month = before.months.get(may) else panic("it's there")
  month.limits.max_flying_hours = 19
  expect months.check_maximum(before, may, month) fails e and e.message.contains("27:00")
  hours = each(20, 21)
  month.limits.max_flying_hours = hours
  month.deadline = denver.time_at(local("03-25 17:00"))
  months.check_maximum(before, may, month)

  var db = copy before, tx = saved_state.fake_tx("pat", month.deadline.at, Role.planner.rank())
  db.months.put(may, month)
  saved_state.run_rules(before, db, edit tx)
  before = copy db
  closing.close_when_due(edit db, edit tx, may)
  saved_state.run_rules(before, db, edit tx)
  expect tx.broken_rule is none and db.trips_of(may, "ann").is_empty()
  expect schedules.mine(backend.fake_user("ann"), db, may)?.decisions
    == [Decision { trip: wish, verdict: :too_much_flying(:own, 28 * 60, hours) }]
}

test "an award that breaks today's limits doesn't stop a change" {
  a = sample_trip("A", "05-01 06:00", "05-10 12:00", "85:00")
  b = sample_trip("B", "05-10 13:00", "05-20 06:00", "85:00")
  c = sample_trip("C", "05-20 07:00", "05-22 06:00", "10:00")
  spare = sample_trip("S", "05-28 06:00", "05-28 18:00", "1:00")
  var db = State { seniority: ["ann"] }
  save_award(edit db, may, [a, b, c].map(trip => Decision { trip, verdict: :granted }), 12)
  _ = db.months.update(may, month => month.trips.push(spare))

  // Without A, Ann is still over 85 hours. With 96, S fits, though B and C are still too close.
  has_room = each(false, true)
  if has_room {
    _ = db.months.update(may, month => { month.limits.max_flying_hours = 96 })
  }

  var steps: List<Step> = [
    :move("A", Seen.of(Place.with_pilot("ann")), each(Place.uncovered, Place.canceled)),
  ]
  if has_room {
    steps.push(:move("S", Seen.of(Place.uncovered), :with_pilot("ann")))
  }

  for step in steps {
    before = copy db
    var tx =
      saved_state.fake_tx("pat", denver.time_at(local("04-20 17:00")).at, Role.planner.rank())
    cover.save(edit db, edit tx, may, before.months.get(may) else panic("it's there"), [step])
    saved_state.run_rules(before, db, edit tx)
    expect tx.broken_rule is none
  }

  expect db.trips_of(may, "ann") == if has_room { [b, c, spare] } else { [b, c] }
}

test "an award that breaks today's limits doesn't stop a retiming that itself fits" {
  a = sample_trip("A", "05-01 06:00", "05-10 12:00", "40:00")
  b = sample_trip("B", "05-10 13:00", "05-20 06:00", "40:00")
  c = sample_trip("C", "05-25 06:00", "05-27 06:00", "10:00")
  var before = State { seniority: ["ann"] }
  save_award(edit before, may, [a, b, c].map(trip => Decision { trip, verdict: :granted }), 12)

  // Ann has 90 hours of her 85, and A and B are too close.
  (flying, fits) = each(("5:00", true), ("5:01", false))
  edited = Edit.of(c.timing(), Timing { ..c.timing(), flying })
  (month, seen) =
    (before.months.get(may) else panic("it's there"), Seen.of(Place.with_pilot("ann")))
  var tx = saved_state.fake_tx("pat", denver.time_at(local("04-20 17:00")).at, Role.planner.rank())
  var db = copy before
  _ = cover.save(edit db, edit tx, may, month, [:retime("C", seen, edited)]) catch e {
    expect not fits and e.message.contains("85:01")
    return
  }

  saved_state.run_rules(before, db, edit tx)
  expect fits and tx.broken_rule is none
}
