import ../share/base_time { BaseTime }
import ../share/fitting { Verdict }

const usual = Limits { min_rest_hours: 12, max_flying_hours: 30 }

// Makes a trip from times in minutes, on a clock that starts at 0.
fn trip_at(code: Str, start: Int, end: Int, flying_minutes: Int = 60) -> Trip {
  (report, release) = (minute(start), minute(end))
  Trip { code, report, release, flying_minutes, stops: ["ORD"] }
}

fn minute(count: Int) -> BaseTime {
  BaseTime { at: Moment.epoch() + 1m * count, offset_minutes: 0 }
}

fn verdicts(bids: [List<Trip>], nearby: List<Trip> = []) -> List<List<Verdict>> {
  bookings = nearby.map(trip => Booking { trip, min_rest_hours: 12 })
  carryover = Carryover { midnight: minute(31 * 24 * 60).at, carried_in: 0, next_month: none }
  award(bids.map(wishes => Bidder { wishes, nearby: bookings, carryover }), usual)
    .map(decisions => decisions.map(decision => decision.verdict))
}

test "a senior's last choice beats a junior's first" {
  (a, b) = (trip_at("A", 0, 100), trip_at("B", 5_000, 5_100))
  expect verdicts([[a, b], [], [b]]) == [[:granted, :granted], [], [:taken_by_senior]]
  expect verdicts([]).is_empty()
}

test "a trip that a senior can't fit is left for a junior" {
  (a, b) = (trip_at("A", 0, 1_000), trip_at("B", 100, 200))
  expect verdicts([[a, b], [b, a]]) == [[:granted, :overlaps(a)], [:granted, :overlaps(b)]]
}

test "exactly the minimum rest is enough, on either side of a trip" {
  held = trip_at("A", 1_000, 2_000)
  gap = each(0, 719, 720)
  wish = each(trip_at("B", 2_000 + gap, 3_000), trip_at("B", 0, 1_000 - gap))
  expected: Verdict = if gap == 720 { :granted } else { :short_of_rest(held, 12) }
  expect verdicts([[held, wish]])[0][1] == expected
  expect verdicts([[wish]], nearby: [held])[0][0] == expected
}

test "a shorter trip can still reach the maximum after a longer one is refused" {
  wishes: List<Trip> = [
    trip_at("A", 0, 2_000, 1_200), trip_at("B", 4_000, 5_000, 601), trip_at("C", 4_000, 5_000, 600),
  ]
  last_month = trip_at("Z", -9_000, -6_000, 1_800)
  expect verdicts([wishes], nearby: [last_month])
    == [[:granted, :too_much_flying(:own, 1_801, 30), :granted]]
}

test "a wish that's refused doesn't block the ones below it" {
  (a, b) = (trip_at("A", 0, 100), trip_at("B", 0, 100))
  gone = Trip { ..trip_at("C", 0, 100), is_withdrawn: true }
  expect verdicts([[a], [gone, a, b]])[1] == [:withdrawn, :taken_by_senior, :granted]
}

// The model marks off the hours on each pilot's calendar, where the code compares pairs of trips.
test "the award matches a planner with a wall chart" (
  shapes: [(u8, u8, u8); 12],
  bids: List<List<u8>>,
) {
  spans =
    shapes.map(shape => (Int(shape.0), Int(shape.0) + 1 + Int(shape.1) % 48, 1 + Int(shape.2) % 16))
  trips = List.filled_by(12, i => trip_at("{i}", spans[i].0 * 60, spans[i].1 * 60, spans[i].2 * 60))
  results = verdicts(bids.map(bid => bid.map(pick => trips[Int(pick) % 12])))

  var is_taken = [false; 12]
  for rank, bid in bids {
    var is_busy = [false; 320], hours_flown = 0
    for choice, pick in bid {
      index = Int(pick) % 12
      (start, end, hours) = spans[index]
      fits =
        not is_taken[index] and not is_busy[start..end + 12].has(true) and hours_flown + hours <= 30
      expect (results[rank][choice] is :granted) == fits
      if not fits { continue }
      is_taken[index] = true
      hours_flown += hours
      for hour in start..end + 12 { is_busy[hour] = true }
    }
  }
}
