// Builds everyone's schedules, from the most senior pilot down.
import ../share/carryover { Carryover }
import ../share/fitting { Booking, Decision, Turn, granted, is_legal }
import ../share/limits { Limits }
import ../share/trip { Trip, share_no_code }

// `wishes` has the favorite first. `nearby` are the pilot's trips in the months on either side.
pub data Bidder { wishes: List<Trip>, nearby: List<Booking>, carryover: Carryover }

// `bidders` has the most senior first. The result has each one's decisions, in the same order.
pub fn award(bidders: [Bidder], limits: Limits) -> List<List<Decision>> {
  // Each pilot's result comes from their own bid, and from what their seniors got.
  claim result.size == bidders.size
  claim every i in 0..result.size {
    result[i] == turn_after(result[..i], bidders[i], limits).decide(bidders[i].wishes)
  }

  // Nobody is overworked, and no trip goes to two pilots.
  claim every i in 0..result.size {
    is_legal(granted(result[i]), bidders[i].nearby, bidders[i].carryover, limits)
  }

  claim every i in 0..result.size {
    every j in 0..i { share_no_code(granted(result[i]), granted(result[j])) }
  }

  // Each wish gets a true answer, and nobody gets a trip that they didn't ask for.
  claim every i in 0..result.size { is_answered(result[..i], bidders[i], limits, result[i]) }
  claim every i in 0..result.size {
    every won in granted(result[i]) { bidders[i].wishes.has(won) }
  }

  var results = List<List<Decision>>()
  for bidder in bidders {
    results.push(turn_after(results, bidder, limits).decide(bidder.wishes))
  }

  results
}

fn turn_after(seniors: [List<Decision>], bidder: Bidder, limits: Limits) -> Turn {
  claim result.limits == limits
    and result.nearby == bidder.nearby
    and result.carryover == bidder.carryover
  claim every code: Text {
    result.taken.has(code) == any decisions in seniors {
      any won in granted(decisions) { won.code == code }
    }
  }

  taken = seniors.flat_map(decisions => granted(decisions).map(won => won.code))
  Turn { limits, nearby: bidder.nearby, carryover: bidder.carryover, taken }
}

pub spec fn is_answered(
  seniors: [List<Decision>],
  bidder: Bidder,
  limits: Limits,
  decisions: [Decision],
) -> Bool {
  any turn: Turn {
    turn.limits == limits
      and turn.nearby == bidder.nearby
      and turn.carryover == bidder.carryover
      and (every code: Text {
        turn.taken.has(code) == any theirs in seniors {
          any won in granted(theirs) { won.code == code }
        }
      })
      and turn.answers(decisions, bidder.wishes)
  }
}

// If the top `count` pilots bid the same in two awards, they get the same trips and the same
// reasons, whoever is below them and whatever those pilots bid.
pub proof fn juniors_change_nothing(
  first: [Bidder],
  second: [Bidder],
  count: Size,
  limits: Limits,
) {
  require count <= first.size and count <= second.size and first[..count] == second[..count]
  claim award(first, limits)[..count] == award(second, limits)[..count]

  if count > 0 { juniors_change_nothing(first, second, count - 1, limits) }
}
