// These tests break each rule in `State.rules` on purpose. The mutations never do, so nothing else
// would notice if a rule were weakened or removed.
import ./fixtures { april, denver, local }

fn draft() -> Month {
  limits = Limits { min_rest_hours: 12, max_flying_hours: 30 }
  Month { base: denver, limits, deadline: denver.time_at(local("03-20 17:00")) }
}

// Returns whether the rules let `user_id` make this edit. Only "pat" is a planner.
fn is_allowed(user_id: Str, make_edit: fn(edit State)) -> Bool {
  before = State {}
  role = if user_id == "pat" { Role.planner } else { Role.pilot }
  var after = copy before, tx = saved_state.fake_tx(user_id, Moment.epoch(), role.rank())
  make_edit(edit after)
  saved_state.run_rules(before, after, edit tx)
  tx.broken_rule is none
}

test "only a planner can set someone else's name" {
  expect is_allowed(each("ann", "pat"), db => db.names.put("ann", "Ann"))
  expect not is_allowed("bo", db => db.names.put("ann", "Ann"))
}

test "only a planner can change a month" {
  expect is_allowed("pat", db => db.months.put(april, draft()))
  expect not is_allowed(each("ann", ""), db => db.months.put(april, draft()))
}

test "only a planner can change the seniority list, and nobody is on it twice" {
  expect is_allowed("pat", db => { db.seniority = ["bo", "ann"] })
  expect not is_allowed("bo", db => { db.seniority = ["bo", "ann"] })
  expect not is_allowed("pat", db => { db.seniority = ["bo", "ann", "bo"] })
}
