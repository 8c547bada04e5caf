import test_tabs { open_tab }
import server/scenarios { TestClient, anonymous, checkpoint }
import ./account { mailed_code, signed_in }
import ./booking
import ./lab { booked, march, open_lab, plan, refusal, reserve }
import ./main { play }
import ./people
import ./reset
import ./roles { Role }

// Returns someone whom the admin has invited, and their account's id.
pub fn invited(name: Str, role: Role = :researcher) -> (TestClient, Text) {
  (admin, since) = (signed_in("admin"), checkpoint())
  admin.send(Server.people.invite(name, "{name.lower_ascii()}@example.com", role))
  anonymous().send(Server.reset.set_password(mailed_code(name, since), "a-password"))
  (signed_in(name), id_of(admin, name.lower_ascii()))
}

fn id_of(staff: TestClient, name: Str) -> Text {
  everyone = staff.send(Server.people.list())
  copy (everyone.first_where(it => it.email == "{name}@example.com") else panic("not listed")).id
}

test "an admin invites someone as a manager, demotes them, and disables them"
    with scenarios, test_tabs {
  play(() => {
    (office, since) = (signed_in("admin").open_tab("/account"), checkpoint())
    office.click("People")
    office.type("Their name", "ann")
    office.type("Their email", "ann@example.com")
    office.type("Their role", "manager")
    office.click("Invite")
    anonymous().send(Server.reset.set_password(mailed_code("ann", since), "a-password"))

    ann = signed_in("ann")
    expect ann.send(Server.people.list()).size == 2
    office.click("Make ann@example.com researcher")
    expect ann.send(Server.people.list()) fails e and e.kind is :forbidden
    office.click("Disable ann@example.com")
    expect ann.send(Server.people.list()) fails e and e.kind is :signed_out
  })
}

test "managers can't give a role, or change their equals or an admin" with scenarios {
  play(() => {
    ((ann, _), _) = (invited("ann", :manager), invited("bo", :manager))
    inviting = Server.people.invite("cy", "cy@example.com", :manager)
    expect ann.send(inviting) fails e and e.kind is :forbidden
    for person in ann.send(Server.people.list()) {
      expect ann.send(Server.people.set_disabled(person.id, true)) fails e and e.kind is :forbidden
    }
  })
}

test "an admin can disable another, even the first, but not themselves" with scenarios {
  play(() => {
    ((ann, ann_id), first) = (invited("ann", :admin), signed_in("admin"))
    ann.send(Server.people.set_disabled(id_of(ann, "admin"), true))
    expect first.send(Server.people.list()) fails e and e.kind is :signed_out
    expect ann.send(Server.people.set_disabled(ann_id, true)) fails e and e.kind is :forbidden
  })
}

test "a withdrawn invitation's link is dead, but someone who has joined stays" with scenarios {
  play(() => {
    ((mia, _), (_, ann_id)) = (invited("mia", :manager), invited("ann"))
    since = checkpoint()
    mia.send(Server.people.invite("bo", "bo@example.com", :researcher))
    code = mailed_code("bo", since)
    mia.send(Server.people.withdraw(id_of(mia, "bo")))
    expect anonymous().send(Server.reset.set_password(code, "a-password")) fails e
      and e.kind is :invalid

    expect mia.send(Server.people.withdraw(ann_id)) fails e and e.kind is :invalid
    expect mia.send(Server.people.list()).map(it => copy it.name).sorted()
      == ["Admin", "ann", "mia"]
  })
}

test "someone who is disabled keeps their runs, until a manager cancels them" with scenarios {
  play(() => {
    (lab, (cy, cy_id)) = (open_lab(), invited("Cy"))
    seen = booked(cy, plan(lab.tube, march(3, 9), avoids: [:sodium]))
    lab.mia.send(Server.people.set_disabled(cy_id, true))
    expect cy.send(Server.booking.cancel(seen, "")) fails e and e.kind is :signed_out

    salty = plan(lab.tube, march(2, 9), leaves: [:sodium])
    expect refusal(() => reserve(lab.ann, salty)).contains("would spoil Cy's “Powder”")
    lab.mia.send(Server.booking.cancel(seen, "Cy has left."))
    _ = reserve(lab.ann, salty)
  })
}
