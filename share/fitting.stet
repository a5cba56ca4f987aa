// Which of one pilot's wishes fit, and why the others don't. The server awards trips with this, and
// the page previews a bid with it.
import time
import ./carryover { Carryover, Load }
import ./limits { FlyingHours, Limits, RestHours }
import ./trip { Trip }

// A wish adds flying to the month in which it reports, and perhaps to the next.
pub type WhichMonth = own | next

pub fn WhichMonth.title(self, wish: Trip) -> Text {
  time.month_names[if self is :own { wish.month().month - 1 } else { wish.month().month % 12 }]
}

pub type Verdict =
  | granted
  | withdrawn
  | overlaps(Trip)
  | short_of_rest(other: Trip, hours: RestHours)
  | too_much_flying(month: WhichMonth, minutes: Int, max_hours: FlyingHours)
  | taken_by_senior
  // Only earlier releases gave these, by the limits and the whole trips of the wish's own month.
  | too_little_rest(Trip)
  | over_maximum(minutes: Int)

pub data Decision { trip: Trip, verdict: Verdict }

// A trip that a pilot already has, and the minimum rest of its month.
pub data Booking { trip: Trip, min_rest_hours: RestHours }

// What's settled before a pilot's turn. `nearby` are their trips in the months on either side, and
// `taken` are the codes of the trips that senior pilots got.
pub data Turn {
  limits: Limits,
  nearby: List<Booking>,
  carryover: Carryover,
  taken: List<Text> = [],
}

// This is negative if the trips overlap.
pub fn rest_between(a: Trip, b: Trip) -> Duration {
  max(b.report.at - a.release.at, a.report.at - b.release.at)
}

// `held` are the trips that the pilot has been granted so far this month.
pub fn Turn.judge(self, wish: Trip, held: [Trip]) -> Verdict {
  claim @is_true(result, wish, held)

  if wish.is_withdrawn { return :withdrawn }
  own = @nearby + held.map(trip => Booking { trip, min_rest_hours: @limits.min_rest_hours })
  if own.first_where(other => rest_between(wish, other.trip) < 0s) is some(other) {
    return :overlaps(other.trip)
  }

  if own.first_where(other => rest_between(wish, other.trip) < 1h * @rest_beside(other))
      is some(other) {
    return :short_of_rest(other.trip, @rest_beside(other))
  }

  max_hours = @limits.max_flying_hours
  minutes = @carryover.month_total(held) + wish.flying_before(@carryover.midnight)
  if minutes > max_hours * 60 { return :too_much_flying(:own, minutes, max_hours) }

  runs_on = wish.flying_after(@carryover.midnight)
  if runs_on > 0 {
    next = @carryover.next_month else Load { minutes: 0, max_hours }
    later = next.minutes + @carryover.runs_on(held) + runs_on
    if later > next.max_hours * 60 { return :too_much_flying(:next, later, next.max_hours) }
  }

  // This comes last, so that a pilot learns as little as possible of what their seniors asked for.
  if @taken.has(wish.code) { :taken_by_senior } else { :granted }
}

fn Turn.rest_beside(self, other: Booking) -> RestHours {
  max(@limits.min_rest_hours, other.min_rest_hours)
}

// Goes down a pilot's ranking, and grants each wish that fits with those granted above it.
pub fn Turn.decide(self, wishes: [Trip]) -> List<Decision> {
  claim @answers(result, wishes)
  claim is_legal(granted(result), @nearby, @carryover, @limits)
  claim every won in granted(result) { wishes.has(won) and not @taken.has(won.code) }

  var decisions = List<Decision>(), held = List<Trip>()
  for done, wish in wishes {
    invariant held == granted(decisions) and is_legal(held, @nearby, @carryover, @limits)
    invariant @answers(decisions, wishes[..done])

    verdict = @judge(wish, held)
    if verdict is :granted { held.push(wish) }
    decisions.push(Decision { trip: wish, verdict })
  }

  decisions
}

// The reason why a wish will be refused whatever the seniors take, and wherever it's ranked.
pub fn Turn.ruled_out_by(self, wish: Trip) -> Verdict? {
  claim (result is none)
    == (not wish.is_withdrawn and is_legal([wish], @nearby, @carryover, @limits))
  claim if result is some(verdict) { @is_true(verdict, wish, []) }

  verdict = @judge(wish, [])
  if verdict is :granted | :taken_by_senior { none } else { verdict }
}

pub fn granted(decisions: [Decision]) -> List<Trip> {
  // The claims and the code both call this, so only this claim would notice a mistake in it.
  claim every wish: Trip {
    result.has(wish) == decisions.has(Decision { trip: wish, verdict: :granted })
  }

  decisions.filter(decision => decision.verdict is :granted).map(decision => decision.trip)
}

// ## What the claims mean
// These do their own arithmetic, so that a slip in the code above can't change both.

pub spec fn are_apart(a: Trip, b: Trip, hours: Int) -> Bool {
  gap = hours * 3_600_000_000
  a.release.at.micros() + gap <= b.report.at.micros()
    or b.release.at.micros() + gap <= a.report.at.micros()
}

// Trips of two months need the rest that each of those asks for.
spec fn is_clear_of(trip: Trip, nearby: [Booking], rest: Int) -> Bool {
  every other in nearby {
    are_apart(trip, other.trip, rest) and are_apart(trip, other.trip, other.min_rest_hours)
  }
}

pub spec fn is_legal(
  trips: [Trip],
  nearby: [Booking],
  carryover: Carryover,
  limits: Limits,
) -> Bool {
  is_rested(trips, nearby, limits) and is_within_maximums(trips, carryover, limits)
}

// No two trips overlap or are too close.
pub spec fn is_rested(trips: [Trip], nearby: [Booking], limits: Limits) -> Bool {
  rest = limits.min_rest_hours
  (every i in 0..trips.size {
    every j in 0..i { are_apart(trips[i], trips[j], rest) }
  }) and (every own in trips { is_clear_of(own, nearby, rest) })
}

// Each month to which the trips add flying is within its maximum. It may be over without them.
pub spec fn is_within_maximums(trips: [Trip], carryover: Carryover, limits: Limits) -> Bool {
  within = trips.sum(own => own.flying_before(carryover.midnight))
  runs_on = trips.sum(own => own.flying_after(carryover.midnight))
  (trips.is_empty() or carryover.carried_in + within <= limits.max_flying_hours * 60)
    and (runs_on == 0 or match carryover.next_month {
      some(next) => next.minutes + runs_on <= next.max_hours * 60
      none => runs_on <= limits.max_flying_hours * 60
    })
}

// Each refusal names a fact that rules out a grant, so a wish that fits can only be granted.
pub spec fn Turn.is_true(self, verdict: Verdict, wish: Trip, held: [Trip]) -> Bool {
  rest = @limits.min_rest_hours
  Carryover { midnight, carried_in, next_month } = @carryover
  total = carried_in + held.sum(own => own.flying_before(midnight)) + wish.flying_before(midnight)
  next_total = (next_month?.minutes else 0)
    + held.sum(own => own.flying_after(midnight))
    + wish.flying_after(midnight)
  next_maximum = next_month?.max_hours else @limits.max_flying_hours
  is_over = total > @limits.max_flying_hours * 60
  is_next_over = wish.flying_after(midnight) > 0 and next_total > next_maximum * 60
  fits = not wish.is_withdrawn
    and (every other in held { are_apart(wish, other, rest) })
    and is_clear_of(wish, @nearby, rest)
    and not (is_over or is_next_over)
  match verdict {
    :granted => fits and not @taken.has(wish.code)
    :withdrawn => wish.is_withdrawn
    :overlaps(other) => not are_apart(wish, other, 0)
      and (held.has(other) or any near in @nearby { near.trip == other })
    :short_of_rest(other, hours) => are_apart(wish, other, 0)
      and not are_apart(wish, other, hours)
      and ((held.has(other) and hours == rest) or any near in @nearby {
        near.trip == other and hours == max(rest, near.min_rest_hours)
      })
    :too_much_flying(:own, minutes, hours) =>
      is_over and minutes == total and hours == @limits.max_flying_hours
    :too_much_flying(:next, minutes, hours) =>
      is_next_over and not is_over and minutes == next_total and hours == next_maximum
    :taken_by_senior => fits and @taken.has(wish.code)
    :too_little_rest(_) | :over_maximum(_) => false
  }
}

// Every wish has a verdict, which is true of the trips that were granted above it.
pub spec fn Turn.answers(self, decisions: [Decision], wishes: [Trip]) -> Bool {
  decisions.size == wishes.size and every i in 0..wishes.size {
    decisions[i].trip == wishes[i]
      and @is_true(decisions[i].verdict, wishes[i], granted(decisions[..i]))
  }
}
