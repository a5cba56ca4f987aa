import tasks
import test_tabs { css }
import server/scenarios { TestClient, becomes_true }
import ./account { signed_in }
import ./fixtures { move_up }
import ./main { play }
import ./people
import ./people_fixtures { hire, invite }

fn order(viewer: TestClient) -> List<Text> {
  viewer.send(Server.seniority.list()).map(pilot => pilot.name)
}

test "the list has just the pilots, and one who comes back starts at the bottom" with scenarios {
  play(() => {
    admin = signed_in("admin")
    ids = ["Ann", "Bo", "Cy"].map(name => hire(name).id)
    _ = hire("Pat", :planner)
    admin.send(Server.people.set_role(ids[0], :pilot))
    admin.send(Server.seniority.move(ids[0], ids[0]))
    expect order(admin) == ["Ann", "Bo", "Cy"]

    admin.send(Server.people.set_disabled(ids[0], true))
    admin.send(Server.people.set_role(ids[1], :planner))
    expect order(admin) == ["Cy"]
    admin.send(Server.people.set_disabled(ids[0], false))
    di = invite("Di")
    expect order(admin) == ["Cy", "Ann", "Di"]
    admin.send(Server.people.withdraw(di.id))
    expect order(admin) == ["Cy", "Ann"]
  })
}

test "a planner moves a pilot up, and the pilot sees it but can't do it" with scenarios, test_tabs {
  play(() => {
    (ann, bo) = (hire("Ann"), hire("Bo"))
    (office, crew_room) =
      (signed_in("admin").open_tab("/seniority"), bo.client.open_tab("/seniority"))
    expect bo.client.send(Server.seniority.move(bo.id, ann.id)) fails e and e.kind is :forbidden
    expect crew_room.texts(css(".pilot-name")) == ["Ann", "Bo"]

    move_up(office, "Bo")
    expect office.texts(css(".pilot-name")) == ["Bo", "Ann"]
    expect becomes_true(5s, () => crew_room.texts(css(".pilot-name")) == ["Bo", "Ann"])
    expect crew_room.texts(css(".rank")) == ["1", "2"]
  })
}

test "two planners' moves both count, but not one beside a pilot who has left" with scenarios {
  play(() => {
    planners = [signed_in("admin"), hire("Pat", :planner).client]
    ids = ["Ann", "Bo", "Cy", "Di"].map(name => hire(name).id)
    _ = tasks.map_index(
      2,
      i => planners[i].post_call(Server.seniority.move(ids[2 * i + 1], ids[2 * i])),
    )
    expect order(planners[0]) == ["Bo", "Ann", "Di", "Cy"]

    planners[0].send(Server.people.set_disabled(ids[0], true))
    expect planners[1].send(Server.seniority.move(ids[3], ids[0])) fails e
      and e.message == "That pilot is no longer on the seniority list."
  })
}
