import test_tabs { css }
import server/scenarios { TestClient, anonymous, checkpoint }
import ./account { mailed_code, signed_in }
import ./main { play }
import ./people
import ./reset
import ./roles { Role }

// Returns someone whom the manager has invited, and their account's id.
pub fn invited(name: Str, role: Role = :worker) -> (TestClient, Text) {
  (manager, since) = (signed_in("manager"), checkpoint())
  manager.send(Server.people.invite(name, "{name}@example.com", role))
  anonymous().send(Server.reset.set_password(mailed_code(name, since), "a-password"))
  (signed_in(name), id_of(manager, name))
}

pub fn id_of(staff: TestClient, name: Str) -> Text {
  everyone = staff.send(Server.people.list())
  copy (everyone.first_where(it => it.email == "{name}@example.com") else panic("not listed")).id
}

test "a manager invites someone as another, demotes them, and disables them"
    with scenarios, test_tabs {
  play(() => {
    (office, since) = (signed_in("manager").open_tab("/"), checkpoint())
    office.click("Accounts")
    office.click("Invite someone")
    office.type("Their name", "ann")
    office.type("Their email", "ann@example.com")
    office.type("Their role", "Manager")
    office.click("Invite")
    anonymous().send(Server.reset.set_password(mailed_code("ann", since), "a-password"))

    ann = signed_in("ann")
    expect ann.send(Server.people.list()).size == 2
    office.click("Change ann@example.com")
    office.click("Make worker")
    expect ann.send(Server.people.list()) fails e and e.kind is :forbidden
    office.click("Change ann@example.com")
    office.click("Disable")
    expect ann.send(Server.people.list()) fails e and e.kind is :signed_out
  })
}

test "a crew leader can't invite anyone, or change an account" with scenarios {
  play(() => {
    ((ann, ann_id), (_, bo_id)) = (invited("ann", :leader), invited("bo"))
    inviting = Server.people.invite("cy", "cy@example.com", :worker)
    expect ann.send(inviting) fails e and e.kind is :forbidden
    expect ann.send(Server.people.set_role(ann_id, :manager)) fails e and e.kind is :forbidden
    expect ann.send(Server.people.set_disabled(bo_id, true)) fails e and e.kind is :forbidden
  })
}

test "a manager can disable another, even the first, but not themselves" with scenarios {
  play(() => {
    ((ann, ann_id), first) = (invited("ann", :manager), signed_in("manager"))
    ann.send(Server.people.set_disabled(id_of(ann, "manager"), true))
    expect first.send(Server.people.list()) fails e and e.kind is :signed_out
    expect ann.send(Server.people.set_disabled(ann_id, true)) fails e and e.kind is :forbidden
  })
}

test "the first manager gives themselves a name, but can't change their own role"
    with scenarios, test_tabs {
  play(() => {
    tab = signed_in("manager").open_tab("/people")
    tab.click("Change manager@example.com")
    expect tab.texts(css("[role=menuitem]")) == ["Rename"]
    tab.click("Rename")
    tab.type("Their name", "Noor Al-Zahrani")
    tab.click("Save")
    expect tab.texts(css("tbody bdi")) == ["Noor Al-Zahrani"]
  })
}
