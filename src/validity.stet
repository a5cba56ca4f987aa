// What's true of the saved data at all times. `State.rules` proves that every change keeps it so,
// and `State.invariants` tests the rows that a new release starts with.
part of state

pub spec fn State.is_valid(self) -> Bool { has_no_repeats(@seniority) and @has_valid_months() }

pub proof fn new_state_is_valid() { claim State {}.is_valid() }

spec fn State.has_valid_months(self) -> Bool {
  every id: YearMonth {
    if @months.row(id) is some(month) { month.is_valid(id) }
  }
}

// Its trips report in the month, aren't too long and have different codes. It awards only those.
pub spec fn Month.is_valid(self, id: YearMonth) -> Bool {
  (every trip in @trips { trip.belongs_in(id) })
    and (every i in 0..@trips.size {
      every j in 0..i { @trips[i].code != @trips[j].code }
    })
    and if @stage is :awarded(schedules) {
      every schedule in schedules {
        every trip in schedule.trips { @trips.has(trip) }
      }
    }
}
