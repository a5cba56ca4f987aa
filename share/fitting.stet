// Which of one pilot's wishes fit, and why the others don't. The server awards trips with this, and
// the page previews a bid with it.
import ./limits { Limits, RestHours }
import ./trip { Trip, total_flying }

pub type Verdict =
  | granted
  | withdrawn
  | overlaps(Trip)
  | short_of_rest(other: Trip, hours: RestHours)
  | over_maximum(minutes: Int)
  | taken_by_senior
  // Only earlier releases gave this, by the limits of the wish's own month.
  | too_little_rest(Trip)

pub data Decision { trip: Trip, verdict: Verdict }

// A trip that a pilot already has, and the minimum rest of its month.
pub data Booking { trip: Trip, min_rest_hours: RestHours }

// What's settled before a pilot's turn. `nearby` are their trips in the months on either side, and
// `taken` are the codes of the trips that senior pilots got.
pub data Turn { limits: Limits, nearby: List<Booking>, taken: List<Text> = [] }

// This is negative if the trips overlap.
pub fn rest_between(a: Trip, b: Trip) -> Duration {
  max(b.report.at - a.release.at, a.report.at - b.release.at)
}

// `held` are the trips that the pilot has been granted so far this month.
pub fn Turn.judge(self, wish: Trip, held: [Trip]) -> Verdict {
  claim @is_true(result, wish, held)

  if wish.is_withdrawn { return :withdrawn }
  own = @nearby + held.map(trip => Booking { trip, min_rest_hours: @limits.min_rest_hours })
  if own.first_where(other => rest_between(wish, other.trip) < 0s) is some(other) {
    return :overlaps(other.trip)
  }

  if own.first_where(other => rest_between(wish, other.trip) < 1h * @rest_beside(other))
      is some(other) {
    return :short_of_rest(other.trip, @rest_beside(other))
  }

  minutes = total_flying(held) + wish.flying_minutes
  if minutes > @limits.max_flying_hours * 60 { return :over_maximum(minutes) }

  // This comes last, so that a pilot learns as little as possible of what their seniors asked for.
  if @taken.has(wish.code) { :taken_by_senior } else { :granted }
}

fn Turn.rest_beside(self, other: Booking) -> RestHours {
  max(@limits.min_rest_hours, other.min_rest_hours)
}

// Goes down a pilot's ranking, and grants each wish that fits with those granted above it.
pub fn Turn.decide(self, wishes: [Trip]) -> List<Decision> {
  claim @answers(result, wishes)
  claim is_legal(granted(result), @nearby, @limits)
  claim every won in granted(result) { wishes.has(won) and not @taken.has(won.code) }

  var decisions = List<Decision>(), held = List<Trip>()
  for done, wish in wishes {
    invariant held == granted(decisions) and is_legal(held, @nearby, @limits)
    invariant @answers(decisions, wishes[..done])

    verdict = @judge(wish, held)
    if verdict is :granted { held.push(wish) }
    decisions.push(Decision { trip: wish, verdict })
  }

  decisions
}

// The reason why a wish will be refused whatever the seniors take, and wherever it's ranked.
pub fn Turn.ruled_out_by(self, wish: Trip) -> Verdict? {
  claim (result is none) == (not wish.is_withdrawn and is_legal([wish], @nearby, @limits))
  claim if result is some(verdict) { @is_true(verdict, wish, []) }

  verdict = @judge(wish, [])
  if verdict is :granted | :taken_by_senior { none } else { verdict }
}

pub fn granted(decisions: [Decision]) -> List<Trip> {
  // The claims and the code both call this, so only this claim would notice a mistake in it.
  claim every wish: Trip {
    result.has(wish) == decisions.has(Decision { trip: wish, verdict: :granted })
  }

  decisions.filter(decision => decision.verdict is :granted).map(decision => decision.trip)
}

// ## What the claims mean
// These do their own arithmetic, so that a slip in the code above can't change both.

pub spec fn are_apart(a: Trip, b: Trip, hours: Int) -> Bool {
  gap = hours * 3_600_000_000
  a.release.at.micros() + gap <= b.report.at.micros()
    or b.release.at.micros() + gap <= a.report.at.micros()
}

// Trips of two months need the rest that each of those asks for.
spec fn is_clear_of(trip: Trip, nearby: [Booking], rest: Int) -> Bool {
  every other in nearby {
    are_apart(trip, other.trip, rest) and are_apart(trip, other.trip, other.min_rest_hours)
  }
}

// No two trips overlap or are too close, and the month's flying is within its maximum.
pub spec fn is_legal(trips: [Trip], nearby: [Booking], limits: Limits) -> Bool {
  rest = limits.min_rest_hours
  (every i in 0..trips.size {
    every j in 0..i { are_apart(trips[i], trips[j], rest) }
  })
    and (every own in trips { is_clear_of(own, nearby, rest) })
    and trips.sum(own => own.flying_minutes) <= limits.max_flying_hours * 60
}

// Each refusal names a fact that rules out a grant, so a wish that fits can only be granted.
spec fn Turn.is_true(self, verdict: Verdict, wish: Trip, held: [Trip]) -> Bool {
  rest = @limits.min_rest_hours
  total = held.sum(own => own.flying_minutes) + wish.flying_minutes
  fits = not wish.is_withdrawn
    and (every other in held { are_apart(wish, other, rest) })
    and is_clear_of(wish, @nearby, rest)
    and total <= @limits.max_flying_hours * 60
  match verdict {
    :granted => fits and not @taken.has(wish.code)
    :withdrawn => wish.is_withdrawn
    :overlaps(other) => not are_apart(wish, other, 0)
      and (held.has(other) or any near in @nearby { near.trip == other })
    :short_of_rest(other, hours) => are_apart(wish, other, 0)
      and not are_apart(wish, other, hours)
      and ((held.has(other) and hours == rest) or any near in @nearby {
        near.trip == other and hours == max(rest, near.min_rest_hours)
      })
    :over_maximum(minutes) => minutes == total and total > @limits.max_flying_hours * 60
    :taken_by_senior => fits and @taken.has(wish.code)
    :too_little_rest(_) => false
  }
}

// Every wish has a verdict, which is true of the trips that were granted above it.
pub spec fn Turn.answers(self, decisions: [Decision], wishes: [Trip]) -> Bool {
  decisions.size == wishes.size and every i in 0..wishes.size {
    decisions[i].trip == wishes[i]
      and @is_true(decisions[i].verdict, wishes[i], granted(decisions[..i]))
  }
}
