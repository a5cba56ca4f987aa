import tasks
import server/scenarios { TestClient, kill, start, wait }
import ../share/fitting { Verdict }
import ./fixtures { april, close_bidding, may, open_april, open_may, plan_april, rank }
import ./main { play }
import ./people
import ./people_fixtures { hire }
import ./schedules
import ./seniority
import ./trips

fn verdicts(pilot: TestClient, id: YearMonth = april) -> List<Verdict> {
  mine = pilot.send(Server.schedules.mine(id)) else panic("it hasn't been awarded")
  mine.decisions.map(decision => decision.verdict)
}

test "bidding closes at the deadline, or when the server is back" with scenarios {
  play(() => {
    (_, ann, bo) = (open_april(), hire("Ann").client, hire("Bo").client)
    rank(bo, ["A1", "B2"])
    rank(ann, ["A1"])
    wait(59m)
    expect ann.send(Server.schedules.mine(april)) is none
    is_down = each(false, true)
    if is_down { kill() }
    wait(2m)
    if is_down { start([]) }
    wait(5s)
    expect verdicts(ann) == [:granted] and verdicts(bo) == [:taken_by_senior, :granted]
  })
}

test "the seniority list counts as it is at closing" with scenarios {
  play(() => {
    planner = open_april()
    (ann, bo, cy) = (hire("Ann"), hire("Bo"), hire("Cy"))
    for pilot in [ann, bo, cy] { rank(pilot.client, ["A1"]) }
    planner.send(Server.people.set_disabled(ann.id, true))
    planner.send(Server.seniority.move(cy.id, bo.id))
    close_bidding(planner)
    planner.send(Server.seniority.move(bo.id, cy.id))
    expect verdicts(cy.client) == [:granted] and verdicts(bo.client) == [:taken_by_senior]
    expect bo.client.send(Server.schedules.mine(april))?.standing.place == 2
  })
}

test "trips clash across the end of a month, whichever is awarded first" with scenarios {
  play(() => {
    (planner, ann) = (open_april(), hire("Ann").client)
    open_may(planner)
    rank(ann, ["F6"])
    rank(ann, ["M1", "M2", "M3"], may)
    order = each([april, may], [may, april])
    for id in order { close_bidding(planner, id) }
    if order[0] == april {
      expect verdicts(ann, may) is [:overlaps(_), :short_of_rest(_, 12), :granted]
    } else {
      expect verdicts(ann) is [:overlaps(_)]
    }
  })
}

test "two months that close at the same moment don't give a pilot trips that clash" with scenarios {
  play(() => {
    (planner, ann) = (open_april(), hire("Ann").client)
    open_may(planner)
    rank(ann, ["F6"])
    rank(ann, ["M1"], may)
    wait(61m)
    both = verdicts(ann) + verdicts(ann, may)
    expect both is [:granted, :overlaps(_)] | [:overlaps(_), :granted]
  })
}

test "a bid that races the closing either counts or is refused" with scenarios {
  play(() => {
    (planner, ann) = (open_april(), hire("Ann").client)
    rank(ann, ["A1"])
    closing = Server.closing.close_now(april, Seen.of(planner.send(Server.bids.turnout(april))))
    replies = simulate(only: [], () => tasks.map_index(3, i => {
      if i == 1 {
        ann.post_call(Server.bids.change(april, "D4", :add))
      } else {
        planner.post_call(closing)
      }
    }))

    is_saved = replies.map(reply => reply.status() == 200)
    expect is_saved[0] != is_saved[2]
    expect verdicts(ann).size == if is_saved[1] { 2 } else { 1 }
  })
}

test "a month is awarded once, even if the server crashes or its disk fails" with scenarios {
  set_time_limit(2m)
  play(() => {
    (planner, ann) = (open_april(), hire("Ann").client)
    rank(ann, ["A1"])
    closing = Server.closing.close_now(april, Seen.of(planner.send(Server.bids.turnout(april))))
    same_call = planner.with_header("idempotency-key", "closing")
    _ = simulate(() => same_call.post_call(closing))
    same_call.send(closing)
    expect verdicts(ann) == [:granted]
  })
}

test "nothing about a month can change once it has closed" with scenarios {
  play(() => {
    (planner, ann) = (open_april(), hire("Ann").client)
    close_bidding(planner)
    too_late = "Bidding for April 2027 has closed."
    expect rank(ann, ["A1"]) fails e and e.message == too_late
    expect close_bidding(planner) fails e and e.message == too_late
    expect planner.send(Server.trips.withdraw(april, "A1")) fails e and e.message == too_late
  })
}

test "a planner who thinks that everyone has bid can't close on a pilot who hasn't" with scenarios {
  play(() => {
    (planner, ann) = (open_april(), hire("Ann").client)
    rank(ann, ["A1"])
    closing = Server.closing.close_now(april, Seen.of(planner.send(Server.bids.turnout(april))))
    expect ann.send(closing) fails e and e.kind is :forbidden
    ann.send(Server.bids.change(april, "A1", :remove))
    expect planner.send(closing) fails e and e.code == "changed_elsewhere"
  })
}

test "a draft isn't awarded, even when its deadline passes" with scenarios {
  play(() => {
    planner = plan_april()
    wait(61m)
    expect close_bidding(planner) fails e and e.message == "Bidding hasn't opened yet."
  })
}
