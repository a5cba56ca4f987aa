import test_tabs { css }
import server/scenarios { TestClient }
import ./fixtures { april, close_bidding, open_april, open_may, rank }
import ./main { play }
import ./people_fixtures { hire }
import ./trips

fn progress_shown(viewer: TestClient) -> List<Text> { viewer.open_tab("/").texts(css(".progress")) }

test "the first screen tells each person where each month stands" with scenarios, test_tabs {
  play(() => {
    (planner, ann, _) = (open_april(), hire("Ann").client, hire("Bo"))
    open_may(planner)
    rank(ann, ["A1", "B2", "D4"])
    expect progress_shown(ann) == ["You haven't ranked any trips yet.", "You've ranked 3 trips."]
    expect progress_shown(planner) == ["2 pilots have yet to bid.", "1 pilot has yet to bid."]

    planner.send(Server.trips.withdraw(april, "E5"))
    close_bidding(planner)
    expect progress_shown(ann)[1] == "You have 2 trips."
    expect progress_shown(planner)[1] == "3 trips are uncovered."
    tab = ann.open_tab("/")
    tab.click(css("small", text: "5 trips from DEN"))
    expect tab.address() == "/months/2027-04"
  })
}
