import test_tabs { open_tab }
import server/scenarios { TestClient, anonymous, checkpoint }
import ./account { mailed_code, signed_in }
import ./main { play }
import ./people
import ./reset
import ./roles { Role }

// Returns someone whom the technician has invited, and their account's id.
pub fn invited(name: Str, role: Role = :crew) -> (TestClient, Text) {
  (tech, since) = (signed_in("tech"), checkpoint())
  tech.send(Server.people.invite(name, "{name.lower_ascii()}@example.com", role))
  anonymous().send(Server.reset.set_password(mailed_code(name, since), "a-password"))
  (signed_in(name), id_of(tech, name))
}

pub fn id_of(staff: TestClient, name: Str) -> Text {
  everyone = staff.send(Server.people.list())
  copy (everyone.first_where(it => it.email == "{name.lower_ascii()}@example.com")
    else panic("not listed")).id
}

test "a technician invites another, demotes them, and disables them" with scenarios, test_tabs {
  play(() => {
    (office, since) = (signed_in("tech").open_tab("/"), checkpoint())
    office.click("Crew")
    office.type("Their name", "ann")
    office.type("Their email", "ann@example.com")
    office.type("Their role", "technician")
    office.click("Invite")
    anonymous().send(Server.reset.set_password(mailed_code("ann", since), "a-password"))

    ann = signed_in("ann")
    expect ann.send(Server.people.list()).size == 2
    office.click("Manage ann")
    office.click("Make crew")
    expect ann.send(Server.people.list()) fails e and e.kind is :forbidden
    office.click("Manage ann")
    office.click("Disable")
    expect ann.send(Server.people.list()) fails e and e.kind is :signed_out
  })
}

test "the crew can't invite anyone, or change an account" with scenarios {
  play(() => {
    ((ann, ann_id), (_, bo_id)) = (invited("ann"), invited("bo"))
    for call in [
      Server.people.invite("cy", "cy@example.com", :crew),
      Server.people.set_role(ann_id, :technician),
      Server.people.set_disabled(bo_id, true),
      Server.people.withdraw(bo_id),
    ] {
      expect ann.send(call) fails e and e.kind is :forbidden
    }
  })
}

test "a technician can disable another, even the first, but not themselves" with scenarios {
  play(() => {
    ((ann, ann_id), first) = (invited("ann", :technician), signed_in("tech"))
    ann.send(Server.people.set_disabled(id_of(ann, "tech"), true))
    expect first.send(Server.people.list()) fails e and e.kind is :signed_out
    expect ann.send(Server.people.set_disabled(ann_id, true)) fails e and e.kind is :forbidden
  })
}

test "each technician who comes from the settings gets a name of their own" with scenarios {
  play(() => {
    scenarios.start(["ADMIN_EMAIL=second@example.com"])
    _ = signed_in("tech").send(Server.people.invite("technician 3", "ann@example.com", :crew))
    scenarios.start(["ADMIN_EMAIL=third@example.com"])
    expect signed_in("third").send(Server.people.list()).map(person => person.name).sorted()
      == ["Technician", "Technician 2", "Technician 4", "technician 3"]
  })
}
