// The proofs stop at each export's parameters. This goes through the whole server, as pilots and
// planners do, and compares it with a plain model.
import server/scenarios { TestClient, kill, start }
import ../share/fitting { Verdict }
import ./bids
import ./fixtures { april, close_bidding, open_april }
import ./main { play }
import ./people
import ./people_fixtures { hire, id_of }
import ./roster
import ./schedules
import ./seniority
import ./trips

type Pilot = ann | bo | cy

// These are trips of `open_april` in order of date. Its maximum is 1,800 minutes.
table Wish | code: Str | minutes: Int {
  a1       | "A1"      | 840
  b2       | "B2"      | 540
  c3       | "C3"      | 495
  d4       | "D4"      | 960
  e5       | "E5"      | 345
}

table clash(first: Wish, second: Wish) -> Str? {
  :b2        | :a1 or :c3 => "overlap"
  :a1 or :c3 | :b2        => "overlap"
  :a1        | :c3        => "rest"
  :c3        | :a1        => "rest"
  _          | _          => none
}

type Step =
  | add(Pilot, Wish)
  | remove(Pilot, Wish)
  | move(Pilot, Wish, before: Wish)
  | withdraw(Wish)
  | make_most_junior(Pilot)
  | crash

type Steps = List<Step> where it.size <= 12

data Model {
  order: List<Pilot> = [:ann, :bo, :cy],
  rankings: List<List<Wish>>,
  withdrawn: List<Wish> = [],
}

fn Model.follow(edit self, step: Step) {
  match step {
    :add(pilot, wish) => {
      edit ranking = @rankings[Int(pilot)]
      if not ranking.has(wish) and not @withdrawn.has(wish) { ranking.push(wish) }
    }
    :remove(pilot, wish) => @rankings[Int(pilot)].retain(other => other != wish)
    :move(pilot, wish, before) => {
      edit ranking = @rankings[Int(pilot)]
      (some(from), some(to)) = (ranking.find(wish), ranking.find(before)) else return
      _ = ranking.remove(from)
      ranking.insert(if from < to { to - 1 } else { to }, wish)
    }
    :withdraw(wish) => @withdrawn.push(wish)
    :make_most_junior(pilot) => @order = @order.filter(other => other != pilot) + [pilot]
    :crash => {}
  }
}

fn Model.answer(self, wish: Wish, held: [Wish], taken: [Wish]) -> Str {
  if @withdrawn.has(wish) { return "withdrawn" }
  for kind in ["overlap", "rest"] {
    if held.any(other => clash(wish, other) == kind) { return kind }
  }

  if held.sum(other => other.minutes) + wish.minutes > 1_800 { return "maximum" }
  if taken.has(wish) { "taken" } else { "granted" }
}

table in_a_word(verdict: Verdict) -> Str {
  :granted                  => "granted"
  :withdrawn                => "withdrawn"
  :overlaps(_)              => "overlap"
  :short_of_rest(_, _)      => "rest"
  :too_much_flying(_, _, _) => "maximum"
  :taken_by_senior          => "taken"
  else                      => "an earlier release's"
}

// Everyone starts with a bid, so that even a few steps leave pilots wanting the same trips.
const first_steps: List<Step> = [
  :add(:ann, :a1), :add(:ann, :c3), :add(:bo, :a1), :add(:bo, :d4), :add(:bo, :b2), :add(:bo, :c3),
  :add(:cy, :d4), :add(:cy, :c3), :add(:cy, :e5),
]

// These happen after the award.
type Turnover = leave(Pilot) | come_back(Pilot) | hire
type Turnovers = List<Turnover> where it.size <= 4

// Returns the seniority list that comes of them, with the name "new" for each pilot who is hired.
fn play_turnover(planner: TestClient, order: [Pilot], changes: [Turnover]) -> List<Text> {
  var names = order.map(pilot => Text(pilot.name))
  for i, change in changes {
    match change {
      :leave(pilot) => {
        planner.send(Server.people.set_disabled(id_of(planner, pilot.name), true))
        names.retain(name => name != pilot.name)
      }
      :come_back(pilot) => {
        planner.send(Server.people.set_disabled(id_of(planner, pilot.name), false))
        if not names.has(pilot.name) { names.push(pilot.name) }
      }
      :hire => {
        planner.send(Server.people.invite("new", "new{i}@example.com", :pilot))
        names.push("new")
      }
    }
  }

  names
}

test "bids and their award agree with a plain model" (steps: Steps, later: Turnovers)
    with scenarios {
  set_time_limit(2m)
  play(() => {
    (planner, pilots) = (open_april(), Pilot.all.map(pilot => hire(pilot.name)))
    var model = Model { rankings: [[], [], []] }
    for step in first_steps + steps {
      match step {
        :add(pilot, wish) => {
          reply = pilots[Int(pilot)].client.post_call(Server.bids.change(april, wish.code, :add))
          expect (reply.status() == 200) == (not model.withdrawn.has(wish))
        }
        :remove(pilot, wish) =>
          pilots[Int(pilot)].client.send(Server.bids.change(april, wish.code, :remove))
        :move(pilot, wish, before) => pilots[Int(pilot)].client.send(
          Server.bids.change(april, wish.code, :move_before(before.code))
        )
        :withdraw(wish) => planner.send(Server.trips.withdraw(april, wish.code))
        :make_most_junior(pilot) => planner.send(Server.seniority.move(pilots[Int(pilot)].id, none))
        :crash => {
          kill()
          start([])
        }
      }

      model.follow(step)
    }

    close_bidding(planner)
    roster = planner.send(Server.roster.get(april)) else panic("it has been awarded")
    var taken = List<Wish>(), flown = Map<Text, List<Wish>>()
    for place, pilot in model.order {
      var held = List<Wish>(), answers = List<Text>()
      for wish in model.rankings[Int(pilot)] {
        answer = model.answer(wish, held, taken)
        answers.push("{wish.code} {answer}")
        if answer == "granted" { held.push(wish) }
      }

      sent = pilots[Int(pilot)].client.send(Server.schedules.mine(april))?.decisions else []
      expect sent.map(it => "{it.trip.code} {in_a_word(it.verdict)}") == answers
      expect roster.lines[place].name == pilot.name
      by_date = Wish.all.filter(wish => held.has(wish)).map(wish => Text(wish.code))
      expect roster.lines[place].trips.map(trip => trip.code) == by_date
      taken += held
      flown[pilot.name] = held
    }

    left = roster.uncovered.map(it => it.trip.code)
    expect Wish.all.all(
      wish => left.has(wish.code) == not (taken.has(wish) or model.withdrawn.has(wish))
    )

    names = play_turnover(planner, model.order, later)
    for uncovered in planner.send(Server.roster.get(april))?.uncovered else [] {
      wish = Wish.all.first_where(it => it.code == uncovered.trip.code) else continue
      expect uncovered.pilots_with_room
        == names.filter(name => model.answer(wish, flown.get(name) else [], []) == "granted")
    }
  })
}
