// The limits across the end of a month, on trips whose answers were worked out by hand.
import calls { Edit, Seen }
import tasks
import test_tabs { BrowserTab, css }
import time { YearMonth }
import server/scenarios { TestClient, checkpoint, wait }
import ../share/trip { TripDetails }
import ./account { signed_in }
import ./cover
import ./cover_fixtures { Airline, award_april, mail_counts }
import ./fill
import ./fixtures {
  answer_to, april, close_bidding, details, may, open_month, plan_month, rank, terms,
}
import ./main { play }
import ./months
import ./people
import ./people_fixtures { hire }
import ./schedules
import ./trips

table Sample | report: Str   | release: Str  | flying: Str {
  a          | "04-30 12:00" | "05-10 12:00" | "85:00"
  b          | "05-15 06:00" | "05-25 06:00" | "85:00"
  c          | "04-29 12:00" | "05-02 12:00" | "20:00"
  d          | "04-05 06:00" | "04-15 06:00" | "75:00"
  e          | "05-10 06:00" | "05-20 06:00" | "75:01"
  f          | "05-10 06:00" | "05-20 06:00" | "75:00"
  g          | "04-30 22:00" | "05-01 04:00" | "5:01"
  h          | "05-10 06:00" | "05-10 14:00" | "5:00"
  j          | "04-30 06:00" | "04-30 18:00" | "5:00"
  k          | "05-02 17:59" | "05-02 23:00" | "3:00"
  l          | "05-02 18:00" | "05-02 23:00" | "3:00"
  m          | "05-03 11:00" | "05-03 18:00" | "3:00"
}

fn open_samples(
  planner: TestClient,
  id: YearMonth,
  samples: [Sample],
  rest: Int = 12,
  maximum: Int = 85,
) {
  trips = samples.map(it => details(it.name, it.report, it.release, it.flying))
  open_month(planner, id, trips, rest: rest, maximum: maximum)
}

fn screen(pilot: TestClient, id: YearMonth) -> BrowserTab { pilot.open_tab("/months/{id}") }

// The month's total, and what's said of the flying that crosses its ends.
fn flying(tab: BrowserTab) -> List<Text> {
  tab.texts(css(".stats > :last-child .figure, .stats .carryover"))
}

// ## Flying that's shared between two months

test "flying that runs on counts against the next month's maximum" with scenarios, test_tabs {
  play(() => {
    (planner, ann) = (signed_in("admin"), hire("Ann").client)
    open_samples(planner, april, [:a])
    open_samples(planner, may, [:b])
    rank(ann, ["A"])
    rank(ann, ["B"], may)
    for id in [april, may] { close_bidding(planner, id) }
    expect screen(ann, may).texts(css(".reason"))
      == ["Would bring your May flying to 165:45, over the maximum of 85:00."]
    expect flying(screen(ann, may)) == ["80:45 of 85:00", "Includes 80:45 carried in"]

    tab = screen(ann, april)
    expect flying(tab) == ["4:15 of 85:00", "Another 80:45 runs on"]
    expect tab.texts(css(".wish-title")) == ["A 85:00 Granted"]

    // A pilot's line has their month's total, and the totals of trips are whole.
    roster = planner.open_tab("/planning/2027-04")
    expect roster.texts(css(".line-flying")) == ["Flying", "4:15"]
    expect roster.texts(css(".figure")) == ["1 of 1", "0", "85:00", "0:00"]
    roster.visit("/planning/2027-05")
    expect roster.texts(css(".line-flying")) == ["Flying", "80:45", "85:00"]
  })
}

test "both months can come to exactly their maximum, as the preview says"
    with scenarios, test_tabs {
  play(() => {
    (planner, ann) = (signed_in("admin"), hire("Ann").client)
    open_samples(planner, april, [:c, :d])
    open_samples(planner, may, [:e, :f])
    rank(ann, ["D", "C"])
    rank(ann, ["E", "F"], may)
    for id in [april, may] {
      tab = screen(ann, id)
      for is_awarded in [false, true] {
        if is_awarded {
          close_bidding(planner, id)
          tab.reload()
        }

        if id == april {
          expect tab.count(css(".reason")) == 0
          expect flying(tab) == ["85:00 of 85:00", "Another 10:00 runs on"]
        } else {
          expect tab.texts(css(".reason"))
            == ["Would bring your May flying to 85:01, over the maximum of 85:00."]
          expect flying(tab) == ["85:00 of 85:00", "Includes 10:00 carried in"]
        }
      }
    }
  })
}

test "two months that close at the same moment don't both fill May" with scenarios {
  play(() => {
    (planner, ann) = (signed_in("admin"), hire("Ann").client)
    open_samples(planner, april, [:a])
    open_samples(planner, may, [:b])
    rank(ann, ["A"])
    rank(ann, ["B"], may)
    wait(61m)
    both = [april, may].flat_map(id => ann.send(Server.schedules.mine(id))?.decisions else [])
    expect both.map(decision => decision.verdict) is [:granted, :too_much_flying(:own, 9_945, 85)]
      | [:too_much_flying(:next, 9_945, 85), :granted]
  })
}

test "a pilot's carryover says nothing of a draft" with scenarios {
  play(() => {
    (planner, ann) = (signed_in("admin"), hire("Ann").client)
    open_samples(planner, april, [:a])
    plan_month(planner, may, [])
    expect ann.send(Server.schedules.my_carryover(april)).next_month is none
    expect ann.send(Server.schedules.my_carryover(may)) fails e and e.kind is :not_found
  })
}

test "the later month's part is rounded down" with scenarios, test_tabs {
  play(() => {
    (planner, ann) = (signed_in("admin"), hire("Ann").client)
    open_samples(planner, april, [:g])
    planner.send(Server.trips.add(april, details("G2", "04-30 22:00", "05-01 00:00", "1:30")))
    rank(ann, ["G", "G2"])
    tab = screen(ann, april)
    expect flying(tab) == ["1:41 of 85:00", "Another 3:20 runs on"]
    tab.click("Remove G")
    expect flying(tab) == ["1:30 of 85:00"]
  })
}

test "what runs on has to fit a month that's already awarded" with scenarios, test_tabs {
  play(() => {
    (planner, ann, _) = (signed_in("admin"), hire("Ann").client, hire("Bob"))
    open_samples(planner, april, [:c])
    open_samples(planner, may, [:f], maximum: 80)
    rank(ann, ["C"])
    rank(ann, ["F"], may)
    for id in [may, april] { close_bidding(planner, id) }
    expect screen(ann, april).texts(css(".reason"))
      == ["Would bring your May flying to 85:00, over the maximum of 80:00."]
    expect planner.open_tab("/planning/2027-04").texts(css(".room")) == ["Bob"]
  })
}

test "a pilot who carries in the whole maximum gets nothing" with scenarios, test_tabs {
  play(() => {
    (planner, ann, bob) = (signed_in("admin"), hire("Ann").client, hire("Bob").client)
    open_samples(planner, april, [:c])
    open_samples(planner, may, [:h], maximum: 10)
    rank(ann, ["C"])
    close_bidding(planner)
    for pilot in [ann, bob] { rank(pilot, ["H"], may) }
    tab = screen(ann, may)
    expect tab.texts(css(".wish .badge")) == ["Ruled out"]

    close_bidding(planner, may)
    tab.reload()
    expect tab.texts(css(".reason"))
      == ["Would bring your May flying to 15:00, over the maximum of 10:00."]
    expect flying(tab) == ["10:00 of 10:00", "Includes 10:00 carried in"]
    expect screen(bob, may).texts(css(".wish .badge")) == ["Granted"]
  })
}

// ## The next month's maximum, from the moment that it opens

// Nine tenths of this fall in May.
fn long_trip(flying: Str = "30:00") -> TripDetails {
  details("L", "04-30 12:00", "05-05 12:00", flying)
}

fn plan_may(planner: TestClient, maximum: Int) {
  plan_month(planner, may, [details("N", "05-10 06:00", "05-10 18:00", "1:00")], maximum: maximum)
}

// `maximum` is the draft's.
fn open_draft(planner: TestClient, maximum: Int, id: YearMonth = may) -> Text {
  answer_to(planner, Server.months.open(id, Seen.of(terms(maximum: maximum))))
}

fn set_maximum(planner: TestClient, from: Int, to: Int, id: YearMonth = may) -> Text {
  answer_to(planner, Server.months.set_terms(id, Edit.of(terms(maximum: from), terms(maximum: to))))
}

test "until the next month opens, this month's maximum limits what runs on"
    with scenarios, test_tabs {
  play(() => {
    (planner, ann) = (signed_in("admin"), hire("Ann").client)

    // With 4 hours, both months would be over.
    maximum = each(60, 4)
    open_samples(planner, april, [:a], maximum: maximum)
    is_may_open = each(false, true)
    if is_may_open { open_samples(planner, may, [:b], maximum: 100) }
    rank(ann, ["A"])
    close_bidding(planner)
    expect screen(ann, april).texts(css(".reason"))
      == if maximum == 60 and is_may_open {
        []
      } else if maximum == 60 {
        ["Would bring your May flying to 80:45, over the maximum of 60:00."]
      } else {
        ["Would bring your April flying to 4:15, over the maximum of 4:00."]
      }
  })
}

test "a retiming has to fit the maximum of a next month that's open" with scenarios {
  play(() => {
    airline = award_april()
    plan_may(airline.planner, 20)
    expect open_draft(airline.planner, 20) == "saved"
    expect airline.retime("D", long_trip().timing())
      == "Bob has no room for D. It would bring their May flying to 27:00, over the maximum of 20:00."
    expect airline.retime("D", long_trip("22:15").timing())
      == "Bob has no room for D. It would bring their May flying to 20:01, over the maximum of 20:00."
    expect airline.retime("D", long_trip("22:14").timing()) == "saved"
    close_bidding(airline.planner, may)
    expect airline.summary(may) == "Ann [] 0:00, Bob [] 20:00, Cy [] 0:00, uncovered [N]"
  })
}

test "an assignment and a fill have to fit the maximum of a next month that's open" with scenarios {
  play(() => {
    airline = award_april()
    airline.planner.send(Server.cover.add_trip(april, long_trip()))
    plan_may(airline.planner, 20)
    expect open_draft(airline.planner, 20) == "saved"
    expect airline.assign("L", airline.cy)
      == "Cy has no room for L. It would bring their May flying to 27:00, over the maximum of 20:00."
    expect airline.planner.send(Server.fill.propose(april, [])).uncovered == ["L"]
  })
}

test "a preview and an award go by the next month's maximum, but not while it's a draft"
    with scenarios, test_tabs {
  play(() => {
    (planner, bob) = (signed_in("admin"), hire("Bob").client)
    open_month(planner, april, [long_trip()])
    rank(bob, ["L"])
    plan_may(planner, 20)
    is_open = each(true, false)
    if is_open { expect open_draft(planner, 20) == "saved" }

    reason = "Would bring your May flying to 27:00, over the maximum of 20:00."
    tab = bob.open_tab("/months/2027-04")
    expect tab.texts(css(".wish .badge")) == if is_open { ["Ruled out"] } else { ["Fits"] }
    expect tab.has_text(css(".wish"), reason) == is_open
    close_bidding(planner)
    tab.reload()
    expect tab.texts(css(".wish .badge")) == if is_open { ["Refused"] } else { ["Granted"] }
    expect tab.has_text(css(".wish"), reason) == is_open
  })
}

test "a month can't open, or have its maximum lowered, below what a pilot carries in"
    with scenarios {
  play(() => {
    airline = award_april()
    planner = copy airline.planner
    plan_may(planner, 21)
    expect airline.retime("D", long_trip().timing()) == "saved"
    expect airline.assign("E", airline.ann) == "saved"

    // A pilot who has left still has their trip, and may come back.
    if each(false, true) {
      planner.send(Server.people.set_disabled(airline.bob.id, true))
    }

    expect set_maximum(planner, 21, 20) == "saved"
    expect open_draft(planner, 20)
      == "Bob already carries 27:00 of flying into May 2027, over the maximum of 20:00."
    expect set_maximum(planner, 20, 27) == "saved" and open_draft(planner, 27) == "saved"
    expect set_maximum(planner, 27, 28) == "saved"
    expect set_maximum(planner, 28, 27) == "saved"
    wait(10s)  // Their mail goes out.

    // Ann carries in 5:00, but it's the most that the planner has to allow for.
    (since, lower) = (checkpoint(), each(26, 4))
    expect set_maximum(planner, 27, lower)
      == "Bob already carries 27:00 of flying into May 2027, over the maximum of {lower}:00."
    expect mail_counts(since) == [0, 0, 0]
    expect planner.send(Server.months.get(may)).limits.max_flying_hours == 27
  })
}

test "the planner is shown why a month can't open, or have its maximum lowered"
    with scenarios, test_tabs {
  play(() => {
    airline = award_april()
    plan_may(airline.planner, 20)
    expect airline.retime("D", long_trip().timing()) == "saved"
    tab = airline.planner.open_tab("/planning/2027-05")
    tab.click("Open bidding")
    tab.click("Open now")
    expect tab.screen().contains("Bob already carries 27:00 of flying into May 2027")

    expect set_maximum(airline.planner, 20, 27) == "saved"
    expect open_draft(airline.planner, 27) == "saved"
    tab.reload()
    tab.click("Deadline and limits")
    tab.type("Maximum flying (hours)", "26")
    tab.click("Save")
    expect tab.has_text(css("dialog"), "27:00 of flying into May 2027, over the maximum of 26:00.")
  })
}

test "of a retiming and a lower maximum that race, just one is saved" with scenarios {
  play(() => {
    airline = award_april()
    is_lowering = each(false, true)
    plan_may(airline.planner, if is_lowering { 30 } else { 20 })
    if is_lowering { expect open_draft(airline.planner, 30) == "saved" }
    seen = airline.find("D")
    answers = simulate(only: [], () => tasks.map_index(2, i => if i == 0 {
      airline.retime_as_seen(seen, long_trip().timing())
    } else if is_lowering {
      set_maximum(airline.planner, 30, 20)
    } else {
      open_draft(airline.planner, 20)
    }))

    expect answers.count(answer => answer == "saved") == 1
    expect answers.count(answer => answer.ends_with("over the maximum of 20:00.")) == 1
  })
}

// ## Rest between two months

test "the longer of two months' rests applies between their trips" with scenarios, test_tabs {
  play(() => {
    (planner, ann) = (signed_in("admin"), hire("Ann").client)
    (april_rest, may_rest) = each((48, 12), (12, 48))
    open_samples(planner, april, [:j], rest: april_rest)
    open_samples(planner, may, [:k, :l, :m], rest: may_rest)
    rank(ann, ["J"])
    rank(ann, ["K", "L", "M"], may)
    close_bidding(planner)

    var reasons: List<Text> = ["Leaves only 47:59 of rest after your April trip J. You need 48:00."]
    if may_rest == 48 {
      reasons.push("Leaves only 12:00 of rest after L, which you ranked higher. You need 48:00.")
    }

    tab = screen(ann, may)
    expect tab.texts(css(".reason")) == reasons
    expect tab.texts(css(".wish .badge"))
      == ["Ruled out", "Fits", if may_rest == 48 { "Backup" } else { "Fits" }]
    close_bidding(planner, may)
    tab.reload()
    expect tab.texts(css(".reason")) == reasons
    expect tab.texts(css(".wish .badge"))
      == ["Refused", "Granted", if may_rest == 48 { "Refused" } else { "Granted" }]
  })
}

test "a later month's longer rest applies when it's awarded first" with scenarios, test_tabs {
  play(() => {
    (planner, ann) = (signed_in("admin"), hire("Ann").client)
    open_samples(planner, april, [:j])
    open_samples(planner, may, [:k], rest: 48)
    rank(ann, ["J"])
    rank(ann, ["K"], may)
    for id in [may, april] { close_bidding(planner, id) }
    expect screen(ann, april).texts(css(".reason"))
      == ["Leaves only 47:59 of rest before your May trip K. You need 48:00."]
  })
}

test "flying and rest carry across the end of a year" with scenarios {
  play(() => {
    airline = Airline {
      planner: signed_in("admin"),
      ann: hire("Ann"),
      bob: hire("Bob"),
      cy: hire("Cy"),
    }

    Airline { planner, ann, bob, .. } = airline
    (december, january) = (YearMonth { year: 2027, month: 12 }, YearMonth { year: 2028, month: 1 })
    open_month(planner, december, [details("X", "12-31 12:00", "2028-01-01 12:00", "10")])
    rank(ann.client, ["X"], december)
    close_bidding(planner, december)

    y = details("Y", "2028-01-01 20:00", "2028-01-02 08:00", "4")
    plan_month(planner, january, [y], maximum: 4)
    expect open_draft(planner, 4, january)
      == "Ann already carries 5:00 of flying into January 2028, over the maximum of 4:00."
    expect set_maximum(planner, 4, 5, january) == "saved"
    expect open_draft(planner, 5, january) == "saved"
    close_bidding(planner, january)

    expect airline.move("Y", :uncovered, ann.place(), january)
      == "Ann has no room for Y. It leaves only 8:00 of rest after their December trip X, and they need 12:00."
    expect airline.move("Y", :uncovered, bob.place(), january) == "saved"
    expect airline.move("X", ann.place(), bob.place(), december)
      == "Bob has no room for X. It leaves only 8:00 of rest before their January trip Y, and they need 12:00."
  })
}
