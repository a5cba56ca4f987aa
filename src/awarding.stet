// Builds everyone's schedules, from the most senior pilot down.
import ../share/fitting { Decision, Turn, granted, is_legal }
import ../share/limits { Limits }
import ../share/trip { Trip }

// `wishes` has the favorite first. `nearby` are the pilot's trips in the months on either side.
pub data Bidder { wishes: List<Trip>, nearby: List<Trip> }

// `bidders` has the most senior first. The result has each one's decisions, in the same order.
pub fn award(bidders: [Bidder], limits: Limits) -> List<List<Decision>> {
  var results = List<List<Decision>>()
  for bidder in bidders {
    results.push(turn_after(results, bidder, limits).decide(bidder.wishes))
  }

  results
}

fn turn_after(seniors: [List<Decision>], bidder: Bidder, limits: Limits) -> Turn {
  taken = seniors.flat_map(decisions => granted(decisions).map(won => won.code))
  Turn { limits, nearby: bidder.nearby, taken }
}
