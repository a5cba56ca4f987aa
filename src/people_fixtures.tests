// How a test gets people other than the first admin, who invites them all. Each one's address is
// their name at example.com.
import server/scenarios { TestClient, anonymous, checkpoint }
import ./account { mailed_code, signed_in }
import ./history { Place }
import ./people
import ./reset
import ./roles { Role }

// Someone who is only invited, and the code that they were mailed.
pub data Invitee { id: Text, code: Text }

pub fn invite(name: Str, role: Role = :pilot) -> Invitee {
  (admin, since) = (signed_in("admin"), checkpoint())
  admin.send(Server.people.invite(name, "{name}@example.com", role))
  Invitee { code: mailed_code(name, since), id: id_of(admin, name) }
}

pub fn Invitee.accept(self) {
  anonymous().send(Server.reset.set_password(@code, "a-password"))
}

// Someone who has accepted their invitation, and is signed in on `client`.
pub data Person { id: Text, client: TestClient }

pub fn hire(name: Str, role: Role = :pilot) -> Person {
  invitee = invite(name, role)
  invitee.accept()
  Person { id: invitee.id, client: signed_in(name) }
}

pub fn Person.place(self) -> Place { :with_pilot(@id) }

pub fn id_of(staff: TestClient, name: Str) -> Text {
  everyone = staff.send(Server.people.list())
  copy (everyone.first_where(it => it.email == "{name}@example.com") else panic("not listed")).id
}
