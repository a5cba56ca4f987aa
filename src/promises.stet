// What's claimed of the change that awards a month. In each of these, `self` is the data after that
// change, and `month` is the month as it's saved.
part of state

// The schedules and the reasons are the award of the saved bids, in the saved order of seniority,
// and each is saved for its own pilot.
pub spec fn State.has_award_of(self, before: State, id: YearMonth, month: Month) -> Bool {
  pilots = before.seniority
  results = award(before.bidders(id, month), month.limits)
  month.stage is :awarded(schedules)
    and schedules.size == pilots.size
    and every i in 0..pilots.size {
      schedules[i].pilot == pilots[i]
        and schedules[i].trips == granted(results[i])
        and @outcomes.row((id, pilots[i])) == Private(pilots[i], Outcome { decisions: results[i] })
    }
}

// What each pilot's turn starts from, with the most senior first.
pub spec fn State.bidders(self, id: YearMonth, month: Month) -> [Bidder] {
  @seniority.map(pilot => Bidder {
    wishes: with_codes(month.trips, @ranking(id, pilot)),
    nearby: @trips_around(id, pilot),
  })
}
