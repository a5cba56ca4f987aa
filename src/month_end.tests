// The limits across the end of a month, on trips whose answers were worked out by hand.
import test_tabs { BrowserTab, css }
import time { YearMonth }
import server/scenarios { TestClient }
import ./fixtures { april, close_bidding, details, may, open_month, rank }
import ./account { signed_in }
import ./main { play }
import ./people { new_pilot }

table Sample | report: Str   | release: Str  | flying: Str {
  j          | "04-30 06:00" | "04-30 18:00" | "5:00"
  k          | "05-02 17:59" | "05-02 23:00" | "3:00"
  l          | "05-02 18:00" | "05-02 23:00" | "3:00"
  m          | "05-03 11:00" | "05-03 18:00" | "3:00"
}

fn open(planner: TestClient, id: YearMonth, samples: [Sample], rest: Int = 12, maximum: Int = 85) {
  trips = samples.map(it => details(it.name, it.report, it.release, it.flying))
  open_month(planner, id, trips, rest, maximum)
}

fn screen(pilot: TestClient, id: YearMonth) -> BrowserTab { pilot.open_tab("/months/{id}") }

test "the longer of two months' rests applies between their trips" with scenarios, test_tabs {
  play(() => {
    (planner, ann) = (signed_in("admin"), new_pilot("Ann"))
    (april_rest, may_rest) = each((48, 12), (12, 48))
    open(planner, april, [:j], rest: april_rest)
    open(planner, may, [:k, :l, :m], rest: may_rest)
    rank(ann, ["J"])
    rank(ann, ["K", "L", "M"], may)
    close_bidding(planner)

    var reasons: List<Text> = ["Leaves only 47:59 of rest after your April trip J. You need 48:00."]
    if may_rest == 48 {
      reasons.push("Leaves only 12:00 of rest after L, which you ranked higher. You need 48:00.")
    }

    tab = screen(ann, may)
    expect tab.texts(css(".reason")) == reasons
    expect tab.texts(css(".wish .badge"))
      == ["Ruled out", "Fits", if may_rest == 48 { "Backup" } else { "Fits" }]
    close_bidding(planner, may)
    tab.reload()
    expect tab.texts(css(".reason")) == reasons
    expect tab.texts(css(".wish .badge"))
      == ["Refused", "Granted", if may_rest == 48 { "Refused" } else { "Granted" }]
  })
}

test "a later month's longer rest applies when it's awarded first" with scenarios, test_tabs {
  play(() => {
    (planner, ann) = (signed_in("admin"), new_pilot("Ann"))
    open(planner, april, [:j])
    open(planner, may, [:k], rest: 48)
    rank(ann, ["J"])
    rank(ann, ["K"], may)
    for id in [may, april] { close_bidding(planner, id) }
    expect screen(ann, april).texts(css(".reason"))
      == ["Leaves only 47:59 of rest before your May trip K. You need 48:00."]
  })
}
