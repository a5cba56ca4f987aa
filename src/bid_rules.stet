// The tests that the store makes of bids. They open everyone's, so main.stet lets only the store's
// rules call them.
import time { YearMonth }
import server/private_rows { Private }
import ../share/ordering { has_no_repeats }
import ./state { Bid, State }

pub fn is_proper_bid(db: State, id: YearMonth, pilot: Str, stored: Private<Bid>) -> Bool {
  claim result == db.is_valid_bid(id, pilot, stored)

  bid = stored.read(private_rows.read_as(pilot)) else return false
  is_posted = db.months.read(id, month => {
    month.stage is not :draft
      and bid.ranking.all(code => month.trips.any(trip => trip.code == code))
  })

  is_posted == true and has_no_repeats(bid.ranking)
}
