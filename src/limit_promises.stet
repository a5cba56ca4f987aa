// What's claimed of each change to a month's limits. `self` is the data after that change.
part of state

// A maximum that comes into force, as its month opens or as it's lowered, has room for the flying
// that I carry in. One that's already in force may not, if an earlier release saved it.
spec fn State.has_fair_maximum(self, before: State, id: YearMonth) -> Bool {
  hours = @maximum_in_force(id) else return true
  if before.maximum_in_force(id) is some(earlier) and earlier <= hours { return true }
  every pilot: Text { @carried_into(id, pilot) <= hours * 60 }
}
