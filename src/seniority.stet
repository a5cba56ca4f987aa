// The order in which pilots are awarded their trips. Everyone may read it, and planners set it.
import calls
import server/backend { Staff, Tx, User }
import ../share/ordering { RankChange }
import ./account
import ./roles { Role }
import ./state { State }

pub data Pilot { key id: Text, name: Text }

export query list(_: User, db: State) -> List<Pilot> {
  db.seniority.map(id => Pilot { id, name: account.name_of(db, id) })
}

// `place` is 1 for the most senior pilot.
pub data Standing { place: Int, pilot_count: Int }

export query my_standing(user: User, db: State) -> Standing? {
  Standing { place: (try db.seniority.find(user.id)) + 1, pilot_count: db.seniority.size }
}

// A move names a neighbor and not a position, so it still means the same on a list that another
// planner has just changed.
export mutation move(_: Staff, edit db: State, id: Text, before: Text?) {
  // Only that pilot moves, and to just where they were put.
  spec step = if before is some(next) { RankChange.move_before(next) } else { RankChange.move_last }
  claim if succeeds { step.turns(old db.seniority, id, db.seniority) }

  if not db.seniority.has(id) or (before is some(next) and not db.seniority.has(next)) {
    fail calls.invalid("That pilot is no longer on the seniority list.")
  }

  if before != id { db.seniority = ordering.placed(db.seniority, id, before) }
}

// Call this after changing an account, to keep just the pilots who aren't disabled on the list.
pub fn follow_account(edit db: State, tx: Tx, id: Str) {
  // Everyone else keeps their order, and someone who joins starts at the bottom.
  claim RankChange.add.turns(old db.seniority, id, db.seniority)
    or RankChange.remove.turns(old db.seniority, id, db.seniority)

  is_flying =
    tx.members.get(id) is some(member) and member.role == Role.pilot.rank() and not member.disabled
  if not is_flying {
    db.seniority = ordering.without(db.seniority, id)
  } else if not db.seniority.has(id) {
    db.seniority.push(id)
  }
}
