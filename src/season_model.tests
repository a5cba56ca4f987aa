// Compares three months' awards with a plain model, through the whole server. Each month has its
// own limits, they open and close in any order, and their trips crowd around the midnights between
// them. After each closing, the planner changes the months that have been awarded, and the maximums
// of those that haven't. The changes go on while the trips are flown.
import calls { Edit, Seen }
import time { YearMonth }
import zone
import server/scenarios { Reply, TestClient, checkpoint, move_clock }
import ../share/fitting { Verdict }
import ../share/month_terms { Terms }
import ../share/trip { Trip, TripDetails, hours_label }
import ./account { signed_in }
import ./base { Base }
import ./cover
import ./fill
import ./fixtures { close_bidding, rank, terms }
import ./history { Place }
import ./main { play }
import ./months
import ./people_fixtures { hire }
import ./roster
import ./schedules
import ./trip_details { read_trip }
import ./trips

// The base is Berlin, whose clocks go back on 31 October.
const season: [YearMonth; 3] = [
  YearMonth { year: 2027, month: 10 },
  YearMonth { year: 2027, month: 11 },
  YearMonth { year: 2027, month: 12 },
]

const midnights_in_utc: [Str; 3] = [
  "2027-10-31T23:00:00Z", "2027-11-30T23:00:00Z", "2027-12-31T23:00:00Z",
]

const berlin = Base { airport: "BER", zone_name: "Europe/Berlin" }

const pilot_names: [Str; 2] = ["Ann", "Bo"]

data TripShape { start: u16, length: u16, flying: u16, places: [u8; 2] }

data MonthShape {
  rest: u8,
  maximum: u8,
  starts_open: Bool,
  closes: u8,
  early: [TripShape; 2],
  late: [TripShape; 2],
}

// Generated numbers lean toward the small, which would seldom make a trip that runs past its month.
fn scattered(number: Int, below: Int) -> Int { number * 67 % below }

fn MonthShape.rest_hours(self) -> Int { 1 + Int(@rest) % 48 }

fn max_hours_of(number: u8) -> Int { 1 + scattered(number, 30) }

fn MonthShape.terms_with(self, max_flying_hours: Int) -> Terms {
  terms("03-20 17:00", rest: @rest_hours(), maximum: max_flying_hours)
}

// It reports within two days of `from`, and lasts up to four.
fn TripShape.details(self, code: Str, from: time.Date) -> TripDetails {
  midnight = zone.LocalTime { date: from, time: time.TimeOfDay.from_ms_since_midnight(0) }
  (starts, lasts) = (30m * scattered(@start, 96), 30m * (6 + scattered(@length, 187)))
  TripDetails {
    code,
    report: midnight.plus(starts) else panic("it's in 2027"),
    release: midnight.plus(starts + lasts) else panic("it's in 2027"),
    flying: hours_label(1 + scattered(@flying, lasts / 3m)),
    stops: "FRA",
  }
}

// It reports near the start of the month or near its end.
fn TripShape.details_in(self, id: YearMonth, code: Str) -> TripDetails {
  day = if @places[0] % 2 == 0 { 1 } else { id.last_day().day - 1 }
  @details(code, id.first_day().with_day(day))
}

// Sets up the month as a draft, and returns each pilot's ranking of its trips.
fn plan(planner: TestClient, id: YearMonth, shape: MonthShape) -> List<List<Trip>> {
  chosen = shape.terms_with(max_hours_of(shape.maximum))
  _ = planner.send(Server.months.create(id, "BER", "Europe/Berlin", chosen))
  shapes = shape.early[..] + shape.late[..]
  for i, trip in shapes {
    from = id.first_day().with_day(if i < 2 { 1 } else { id.last_day().day - 1 })
    planner.send(Server.trips.add(id, trip.details("{i}", from)))
  }

  posted = planner.send(Server.months.get(id)).trips

  // Each pilot leaves out some of the trips, so that a few go uncovered.
  List.filled_by(pilot_names.size, pilot => {
    ranked = List.filled_by(posted.size, i => i).filter(i => shapes[i].places[pilot] % 4 != 3)
    ranked.sorted_by(i => shapes[i].places[pilot]).map(i => posted[i])
  })
}

// In the model, a month is its place in `season`.
data Flown { pilot: Int, month: Int, trip: Trip }

data Model {
  months: [MonthShape; 3],
  max_hours: List<Int>,
  now: Moment = Moment.epoch(),
  opened: List<Int> = [],
  awarded: List<Int> = [],
  flown: List<Flown> = [],
  posted: List<Trip> = [],
  taken_off: List<Flown> = [],
  canceled: List<Trip> = [],
}

// This spreads the minutes of flying evenly back from the release, and counts those that lie wholly
// after midnight.
fn Flown.minutes_in(self, calendar_month: Int) -> Int {
  midnight = time.parse(midnights_in_utc[@month]) else panic("that's a time")
  (away, flying) = (@trip.release.at - @trip.report.at, @trip.flying_minutes)
  var minutes = 0
  for n in 1..=flying {
    is_later = away * n <= (@trip.release.at - midnight) * flying
    if calendar_month == @month + (if is_later { 1 } else { 0 }) { minutes += 1 }
  }

  minutes
}

fn Model.obstacle(self, wish: Flown) -> Text? {
  own = @flown.filter(other => other.pilot == wish.pilot)
  if own.any(other => comes_within(0, wish.trip, other.trip)) { return "overlap" }
  for other in own {
    hours = max(@months[wish.month].rest_hours(), @months[other.month].rest_hours())
    if comes_within(hours, wish.trip, other.trip) { return "rest of {hours}" }
  }

  for month in 0..=season.size {
    minutes = own.sum(other => other.minutes_in(month)) + wish.minutes_in(month)
    hours = @max_hours[if @opened.has(month) { month } else { wish.month }]
    if wish.minutes_in(month) > 0 and minutes > hours * 60 {
      return "{minutes} of {hours}:00, {month - wish.month} months on"
    }
  }

  none
}

fn comes_within(hours: Int, a: Trip, b: Trip) -> Bool {
  a.report.at < b.release.at + 1h * hours and b.report.at < a.release.at + 1h * hours
}

fn Model.answer(edit self, wish: Flown) -> Text {
  if @obstacle(wish) is some(why) { return why }
  if @flown.any(other => other.trip == wish.trip) { return "taken" }
  @flown.push(wish)
  "granted"
}

fn in_words(verdict: Verdict) -> Text {
  match verdict {
    :granted => "granted"
    :withdrawn => "withdrawn"
    :overlaps(_) => "overlap"
    :short_of_rest(_, hours) => "rest of {hours}"
    :too_much_flying(which, minutes, hours) => "{minutes} of {hours}:00, {Int(which)} months on"
    :taken_by_senior => "taken"
    :too_little_rest(_) | :over_maximum(_) => "an earlier release's"
  }
}

// A step names a month among those that are awarded, and a trip among that month's. The last two
// actions are about the month after it.
type Action =
  | give(pilot: u8)
  | take_off
  | cancel
  | add(TripShape)
  | fill(left_out: u8)
  | retime(TripShape)
  | open_next
  | set_next_maximum(u8)

data Step { month: u8, trip: u8, action: Action }

fn Model.uncovered(self, month: Int) -> List<Trip> {
  @posted.filter(trip => {
    trip.month() == season[month] and not @canceled.has(trip) and @flown.all(it => it.trip != trip)
  })
}

// Gives the trip to a pilot or to nobody, and returns false if that's refused.
fn Model.move(edit self, month: Int, trip: Trip, pilot: Int?) -> Bool {
  holding = @flown.filter(it => it.trip == trip)
  if @canceled.has(trip) or holding.any(it => it.pilot == pilot) { return false }
  if trip.release.at <= @now or holding.any(it => it.trip.report.at <= @now) { return false }
  if pilot is some(taker) and @obstacle(Flown { pilot: taker, month, trip }) is not none {
    return false
  }

  @taken_off += holding
  @flown.retain(it => it.trip != trip)
  if pilot is some(taker) { @flown.push(Flown { pilot: taker, month, trip }) }
  true
}

// Puts `trip` in the place of `was` everywhere, and returns false if that's refused.
fn Model.retime(edit self, was: Trip, trip: Trip) -> Bool {
  if @canceled.has(was) or trip == was { return false }
  others = Model { ..self, flown: @flown.filter(it => it.trip != was) }
  if @flown.any(it => it.trip == was and others.obstacle(Flown { ..it, trip }) is not none) {
    return false
  }

  @posted = @posted.map(it => if it == was { trip } else { it })
  @flown = @flown.map(it => if it.trip == was { Flown { ..it, trip } } else { it })
  @taken_off = @taken_off.map(it => if it.trip == was { Flown { ..it, trip } } else { it })
  true
}

fn Model.total(self, pilot: Int, month: Int) -> Int {
  @flown.filter(it => it.pilot == pilot).sum(it => it.minutes_in(month))
}

fn Model.fill(edit self, month: Int, left_out: [Int]) {
  for trip in @uncovered(month).sorted_by(it => it.code[..]).sorted_by(it => it.report.at) {
    if trip.report.at <= @now { continue }
    offers = [0, 1].map(pilot => Flown { pilot, month, trip }).filter(offer => {
      not left_out.has(offer.pilot) and not @taken_off.has(offer) and @obstacle(offer) is none
    })

    ranked = offers.sorted_by(offer => (@total(offer.pilot, month), -offer.pilot))
    if ranked.first() is some(best) { @flown.push(best) }
  }
}

fn Model.most_flying(self, month: Int) -> Int { max(@total(0, month), @total(1, month)) }

fn Model.terms_of(self, month: Int) -> Terms { @months[month].terms_with(@max_hours[month]) }

// These two act on both the model and the server.
fn Model.open(edit self, month: Int, planner: TestClient) {
  is_allowed = not @opened.has(month) and @most_flying(month) <= @max_hours[month] * 60
  opening = Server.months.open(season[month], Seen.of(@terms_of(month)))
  expect is_saved(planner.post_call(opening)) == is_allowed
  if is_allowed { @opened.push(month) }
}

fn Model.set_maximum(edit self, month: Int, hours: Int, planner: TestClient) {
  is_allowed =
    not @awarded.has(month) and (not @opened.has(month) or @most_flying(month) <= hours * 60)
  edited = Edit.of(@terms_of(month), @months[month].terms_with(hours))
  expect is_saved(planner.post_call(Server.months.set_terms(season[month], edited))) == is_allowed
  if is_allowed { @max_hours[month] = hours }
}

fn Model.month_of(self, step: Step) -> Int { @awarded[Int(step.month) % @awarded.size] }

fn Model.trip_of(self, step: Step) -> Trip {
  in_month = @posted.filter(it => it.month() == season[@month_of(step)])
  in_month[Int(step.trip) % in_month.size]
}

// When a step is taken, by its trip's times.
type Point = before_report | at_report | before_release | at_release | a_day_later

fn Point.on(self, trip: Trip) -> Moment {
  match self {
    :before_report => trip.report.at - 1m
    :at_report => trip.report.at
    :before_release => trip.release.at - 1m
    :at_release => trip.release.at
    :a_day_later => trip.release.at + 24h
  }
}

// The clock only moves forward.
fn Model.skip_to(edit self, moment: Moment) {
  if moment <= @now { return }
  move_clock(Duration.from_ms(moment.ms() - checkpoint().at))
  @now = moment
}

// Takes the step in both the model and the server. `ids` are the pilots'.
fn Model.follow(edit self, step: Step, planner: TestClient, ids: [Text]) {
  (month, trip) = (@month_of(step), @trip_of(step))
  id = season[month]
  holder = @flown.first_where(it => it.trip == trip)?.pilot
  from = if holder is some(pilot) { Place.with_pilot(ids[pilot]) } else { Place.uncovered }
  match step.action {
    :give(number) => {
      pilot = Int(number) % 2
      expect is_moved(planner, trip, from, :with_pilot(ids[pilot])) == @move(month, trip, pilot)
    }
    :take_off => expect is_moved(planner, trip, from, :uncovered)
      == (holder is not none and @move(month, trip, none))
    :cancel => {
      is_allowed = @move(month, trip, none)
      expect is_moved(planner, trip, from, :canceled) == is_allowed
      if is_allowed { @canceled.push(trip) }
    }
    :add(shape) => {
      typed = shape.details_in(id, "{@posted.count(it => it.month() == id) + 6}")
      added = read_trip(typed, id, berlin)
      is_allowed = @now < added.release.at
      expect is_saved(planner.post_call(Server.cover.add_trip(id, typed))) == is_allowed
      if is_allowed { @posted.push(added) }
    }
    :retime(shape) => {
      typed = shape.details_in(id, trip.code)
      edited = Edit.of(trip.timing(), typed.timing())
      reply = planner.post_call(Server.cover.retime(id, trip.code, Seen.of(from), edited))
      expect is_saved(reply) == @retime(trip, read_trip(typed, id, berlin))
    }
    :fill(number) => {
      left_out = [0, 1].filter(pilot => pilot == Int(number) % 4)
      proposal = planner.send(Server.fill.propose(id, left_out.map(pilot => ids[pilot])))
      planner.send(Server.fill.accept(id, left_out.map(pilot => ids[pilot]), Seen.of(proposal)))
      @fill(month, left_out)
      expect proposal.totals.map(it => it.minutes) == [0, 1].map(pilot => @total(pilot, month))
      expect proposal.uncovered.sorted() == @uncovered(month).map(it => it.code).sorted()
    }
    :open_next => @open((month + 1) % season.size, planner)
    :set_next_maximum(number) =>
      @set_maximum((month + 1) % season.size, max_hours_of(number), planner)
  }

  // Whatever the rules above allow, nobody is over the maximum of a month that has opened.
  expect @opened.all(it => @most_flying(it) <= @max_hours[it] * 60)
}

fn is_moved(planner: TestClient, trip: Trip, from: Place, to: Place) -> Bool {
  is_saved(planner.post_call(Server.cover.move(trip.month(), trip.code, Seen.of(from), to)))
}

fn is_saved(reply: Reply) -> Bool {
  expect reply.status() < 500
  reply.status() == 200
}

test "a season's awards and changes agree with a plain model" (
  shapes: [MonthShape; 3],
  steps: [[Step?; 4]; 3],
  late_steps: [(Step, Point); 8],
) with scenarios {
  set_time_limit(3m)
  play(() => {
    (planner, hired) = (signed_in("admin"), pilot_names.map(name => hire(name)))
    (pilots, ids) = (hired.map(it => it.client), hired.map(it => it.id))
    bids = List.filled_by(3, month => plan(planner, season[month], shapes[month]))
    var model = Model { months: shapes, max_hours: shapes.map(it => max_hours_of(it.maximum)) }
    model.posted = season.flat_map(id => planner.send(Server.months.get(id)).trips)
    for month, shape in shapes {
      if shape.starts_open { model.open(month, planner) }
    }

    for month in [0, 1, 2].sorted_by(i => shapes[i].closes) {
      id = season[month]
      model.open(month, planner)
      if not model.opened.has(month) {
        model.set_maximum(month, model.most_flying(month).ceil_div(60), planner)
        model.open(month, planner)
      }

      for pilot, bid in bids[month] { rank(pilots[pilot], bid.map(trip => trip.code[..]), id) }
      close_bidding(planner, id)
      model.awarded.push(month)
      for pilot, bid in bids[month] {
        sent = pilots[pilot].send(Server.schedules.mine(id))?.decisions else []
        expect sent.map(decision => in_words(decision.verdict))
          == bid.map(trip => model.answer(Flown { pilot, month, trip }))
      }

      for step in steps[month].filter_map(it => it) { model.follow(step, planner, ids) }
    }

    // Sessions end as the clock moves on, so from here people sign in afresh.
    for (step, point) in late_steps.sorted_by(it => it.1.on(model.trip_of(it.0))) {
      model.skip_to(point.on(model.trip_of(step)))
      model.follow(step, signed_in("admin"), ids)
    }

    (reader, clients) = (signed_in("admin"), pilot_names.map(name => signed_in(name)))
    for month, id in season {
      roster = reader.send(Server.roster.get(id)) else panic("it has been awarded")
      for pilot, client in clients {
        flown = model.flown.filter(it => it.pilot == pilot and it.month == month)
        by_date = flown.map(it => it.trip).sorted_by(trip => trip.report.at)
        expect roster.lines[pilot].trips == by_date
        expect client.send(Server.schedules.my_trips(id)).trips == by_date
      }

      expect roster.uncovered.map(it => it.trip) == model.uncovered(month)
      for left in roster.uncovered {
        with_room =
          [0, 1].filter(pilot => model.obstacle(Flown { pilot, month, trip: left.trip }) is none)
        expect left.pilots_with_room == with_room.map(pilot => Text(pilot_names[pilot]))
      }
    }
  })
}
