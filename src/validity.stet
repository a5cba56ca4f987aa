// What's true of the saved data at all times. `State.rules` proves that every change keeps it so,
// and `State.invariants` tests the rows that a new release starts with.
part of state

pub spec fn State.is_valid(self) -> Bool {
  has_no_repeats(@seniority)
    and @has_valid_months()
    and @has_valid_histories()
    and @has_valid_bids()
}

pub proof fn new_state_is_valid() { claim State {}.is_valid() }

spec fn State.has_valid_months(self) -> Bool {
  every id: YearMonth {
    if @months.row(id) is some(month) { month.is_valid(id) }
  }
}

// Its trips report in the month, aren't too long and have different codes. It awards only those.
pub spec fn Month.is_valid(self, id: YearMonth) -> Bool {
  (every trip in @trips { trip.belongs_in(id) })
    and (every i in 0..@trips.size {
      every j in 0..i { @trips[i].code != @trips[j].code }
    })
    and if @stage is :awarded(schedules) {
      every schedule in schedules {
        every trip in schedule.trips { @trips.has(trip) }
      }
    }
}

spec fn State.has_valid_histories(self) -> Bool {
  every id: YearMonth {
    every change in @history(id) { change.trip.belongs_in(id) }
  }
}

pub spec fn State.has_valid_bids(self) -> Bool {
  every key: (YearMonth, Text) {
    if @bids.row(key) is some(stored) { @is_valid_bid(key.0, key.1, stored) }
  }
}

// It's the pilot's own, for a month that has opened, and it ranks posted trips, each just once.
pub spec fn State.is_valid_bid(self, id: YearMonth, pilot: Str, stored: Private<Bid>) -> Bool {
  stored.read(private_rows.read_as(pilot)) is some(bid)
    and @months.row(id) is some(month)
    and month.stage is not :draft
    and has_no_repeats(bid.ranking)
    and every code in bid.ranking { month.posts(code) }
}

pub spec fn Month.posts(self, code: Str) -> Bool {
  any trip in @trips { trip.code == code }
}
