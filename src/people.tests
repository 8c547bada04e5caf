import calls { Edit }
import tasks
import test_tabs { open_tab }
import server/scenarios { TestClient, anonymous, checkpoint, start, wait }
import ./account { mailed_code, signed_in }
import ./booking
import ./lab { accepted, booked, march, open_lab, plan, refusal, reserve }
import ./main { play }
import ./people
import ./reset
import ./roles { Role }

// Returns someone whom the admin has invited, and their account's id.
pub fn invited(name: Str, role: Role = :researcher) -> (TestClient, Text) {
  (admin, since) = (signed_in("admin"), checkpoint())
  admin.send(Server.people.invite(name, "{name.lower_ascii()}@example.com", role))
  anonymous().send(Server.reset.set_password(mailed_code(name, since), "a-password"))
  (signed_in(name), id_of(admin, name.lower_ascii()))
}

fn id_of(staff: TestClient, name: Str) -> Text {
  everyone = staff.send(Server.people.list())
  copy (everyone.first_where(it => it.email == "{name}@example.com") else panic("not listed")).id
}

test "an admin invites someone as a manager, demotes them, and disables them"
    with scenarios, test_tabs {
  play(() => {
    (office, since) = (signed_in("admin").open_tab("/account"), checkpoint())
    office.click("People")
    office.type("Their name", "ann")
    office.type("Their email", "ann@example.com")
    office.type("Their role", "manager")
    office.click("Invite")
    anonymous().send(Server.reset.set_password(mailed_code("ann", since), "a-password"))

    ann = signed_in("ann")
    expect ann.send(Server.people.list()).size == 2
    office.click("Make ann@example.com researcher")
    expect ann.send(Server.people.list()) fails e and e.kind is :forbidden
    office.click("Disable ann@example.com")
    expect ann.send(Server.people.list()) fails e and e.kind is :signed_out
  })
}

test "managers can't give a role, or change their equals or an admin" with scenarios {
  play(() => {
    ((ann, _), _) = (invited("ann", :manager), invited("bo", :manager))
    inviting = Server.people.invite("cy", "cy@example.com", :manager)
    expect ann.send(inviting) fails e and e.kind is :forbidden
    for person in ann.send(Server.people.list()) {
      expect ann.send(Server.people.set_disabled(person.id, true)) fails e and e.kind is :forbidden
    }
  })
}

test "an admin can disable another, even the first, but not themselves" with scenarios {
  play(() => {
    ((ann, ann_id), first) = (invited("ann", :admin), signed_in("admin"))
    ann.send(Server.people.set_disabled(id_of(ann, "admin"), true))
    expect first.send(Server.people.list()) fails e and e.kind is :signed_out
    expect ann.send(Server.people.set_disabled(ann_id, true)) fails e and e.kind is :forbidden
  })
}

test "a withdrawn invitation's link is dead, but someone who has joined stays" with scenarios {
  play(() => {
    ((mia, _), (_, ann_id)) = (invited("mia", :manager), invited("ann"))
    since = checkpoint()
    mia.send(Server.people.invite("bo", "bo@example.com", :researcher))
    code = mailed_code("bo", since)
    mia.send(Server.people.withdraw(id_of(mia, "bo")))
    expect anonymous().send(Server.reset.set_password(code, "a-password")) fails e
      and e.kind is :invalid

    expect mia.send(Server.people.withdraw(ann_id)) fails e and e.kind is :invalid
    expect mia.send(Server.people.list()).map(it => copy it.name).sorted()
      == ["Admin", "ann", "mia"]
  })
}

test "someone who is disabled keeps their runs, until a manager cancels them" with scenarios {
  play(() => {
    (lab, (cy, cy_id)) = (open_lab(), invited("Cy"))
    seen = booked(cy, plan(lab.tube, march(3, 9), avoids: [:sodium]))
    lab.mia.send(Server.people.set_disabled(cy_id, true))
    expect cy.send(Server.booking.cancel(seen, "")) fails e and e.kind is :signed_out

    salty = plan(lab.tube, march(2, 9), leaves: [:sodium])
    expect refusal(() => reserve(lab.ann, salty)).contains("would spoil Cy's “Powder”")
    lab.mia.send(Server.booking.cancel(seen, "Cy has left."))
    _ = reserve(lab.ann, salty)
  })
}

fn rename(who: TestClient, name: UserName) -> Text {
  refusal(() => who.send(Server.account.rename(Edit.of(who.send(Server.account.my_name()), name))))
}

fn invite_cy(manager: TestClient, name: UserName) -> Text {
  refusal(() => manager.send(Server.people.invite(name, "cy@example.com", :researcher)))
}

const taken = "Someone else already has that name."

test "nobody takes another's name, even once they're disabled" with scenarios, test_tabs {
  play(() => {
    lab = open_lab()
    if each(false, true) {
      lab.mia.send(Server.people.set_disabled(id_of(lab.mia, "bo"), true))
    }

    expect rename(lab.ann, " bo ") == taken
    tab = lab.ann.open_tab("/account")
    tab.type("Your name in the book", "Bo")
    tab.click("Change name")
    expect tab.is_visible(taken) and lab.ann.send(Server.account.my_name()) == "Ann"

    expect rename(lab.ann, "ANN") == accepted and invite_cy(lab.mia, "Ann") == taken
    expect rename(lab.ann, "Ann Lee") == accepted and invite_cy(lab.mia, "Ann") == accepted
  })
}

test "an invitation needs a free name, and holds it until it's withdrawn"
    with scenarios, test_tabs {
  play(() => {
    lab = open_lab()
    (tab, since) = (lab.mia.open_tab("/people"), checkpoint())
    tab.type("Their name", "bo")
    tab.type("Their email", "cy@example.com")
    tab.click("Invite")
    expect tab.is_visible(taken)
    wait(1m)
    expect since.outgoing_calls("MAIL").is_empty() and lab.mia.send(Server.people.list()).size == 4

    expect invite_cy(lab.mia, "Cy") == accepted
    expect invite_cy(lab.mia, "Cy") == accepted
    expect rename(lab.ann, "Cy") == taken
    lab.mia.send(Server.people.withdraw(id_of(lab.mia, "cy")))
    expect rename(lab.ann, "Cy") == accepted
  })
}

test "inviting someone again under a taken name leaves their first link working" with scenarios {
  play(() => {
    (lab, since) = (open_lab(), checkpoint())
    expect invite_cy(lab.mia, "Cy") == accepted
    code = mailed_code("cy", since)
    expect invite_cy(lab.mia, "Bo") == taken
    anonymous().send(Server.reset.set_password(code, "a-password"))
    expect signed_in("cy").send(Server.account.my_name()) == "Cy"
  })
}

test "of those who ask for one name at once, just one gets it" with scenarios {
  play(() => {
    lab = open_lab()
    answers = tasks.map(each([0, 1, 2], [2, 1, 0]), who => match who {
      0 => rename(lab.ann, "Dee")
      1 => rename(lab.bo, "DEE")
      else => invite_cy(lab.mia, "dee")
    })

    expect answers.sorted() == [accepted, taken, taken]
    expect lab.mia.send(Server.people.list()).count(it => it.name.lower_ascii() == "dee") == 1
  })
}

test "an admin from the settings gets the first free name" with scenarios {
  play(() => {
    _ = invited("Ann")
    expect rename(signed_in("ann"), "admin 3") == accepted
    for (login, name) in [("second", "Admin 2"), ("third", "Admin 4")] {
      start(["ADMIN_EMAIL={login}@example.com"])
      expect signed_in(login).send(Server.account.my_name()) == name
    }

    expect signed_in("admin").send(Server.account.my_name()) == "Admin"
    expect rename(signed_in("admin"), "Zoe") == accepted
    start(["ADMIN_EMAIL=fourth@example.com"])
    expect signed_in("fourth").send(Server.account.my_name()) == "Admin"
  })
}
