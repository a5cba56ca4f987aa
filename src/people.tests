import test_tabs
import server/scenarios { anonymous, checkpoint }
import ./account { mailed_code, signed_in }
import ./main { play }
import ./people_fixtures { hire, id_of }
import ./reset

test "an admin invites a planner, demotes them, and disables them" with scenarios, test_tabs {
  play(() => {
    (office, since) = (signed_in("admin").open_tab("/account"), checkpoint())
    office.click("People")
    office.click("Invite someone")
    office.type("Their name", "ann")
    office.type("Their email", "ann@example.com")
    office.type("Their role", "planner")
    office.click("Send invitation")
    anonymous().send(Server.reset.set_password(mailed_code("ann", since), "a-password"))

    ann = signed_in("ann")
    expect ann.send(Server.people.list()).size == 2
    office.click("Change ann@example.com")
    office.click("Make pilot")
    office.click("Change role")
    expect ann.send(Server.people.list()) fails e and e.kind is :forbidden
    office.click("Change ann@example.com")
    office.click("Disable")
    office.click("Disable account")
    expect ann.send(Server.people.list()) fails e and e.kind is :signed_out
  })
}

test "a planner can't give a role, or change their equals or an admin" with scenarios {
  play(() => {
    (ann, _) = (hire("ann", :planner).client, hire("bo", :planner))
    inviting = Server.people.invite("cy", "cy@example.com", :planner)
    expect ann.send(inviting) fails e and e.kind is :forbidden
    for person in ann.send(Server.people.list()) {
      expect ann.send(Server.people.set_disabled(person.id, true)) fails e and e.kind is :forbidden
    }
  })
}

test "an admin can disable another, even the first, but not themselves" with scenarios {
  play(() => {
    (ann, first) = (hire("ann", :admin), signed_in("admin"))
    ann.client.send(Server.people.set_disabled(id_of(ann.client, "admin"), true))
    expect first.send(Server.people.list()) fails e and e.kind is :signed_out
    expect ann.client.send(Server.people.set_disabled(ann.id, true)) fails e
      and e.kind is :forbidden
  })
}
