import calls { Edit, Seen }
import server/access_test { Customer }
import server/request_search
import server/scenarios { TestClient, anonymous, wait }
import server/two_worlds
import ./account { joined, signed_in }
import ./booking
import ./lab { booked, march, open_lab, plan, reserve }
import ./main { play }
import ./replacements { Details, Removal }
import ./state { NoteText, TubeName }
import ./tubes { TubeDetails, add_tube }
import ./notes
import ./people { invited }

// This fails if a user can see or change what's another's, or use what's only for managers. It
// finds each export by itself. The book is meant to be shared, so its queries are listed here.
test "each route keeps users apart" with scenarios {
  set_time_limit(5m)
  access_test.run(play, set_up_users, [
    :shared("/_calls/account/join"),
    :shared("/_calls/reset/*"),
    :shared("/_calls/tubes/list"),
    :shared("/_calls/agenda/*"),
    :shared("/_calls/contents/*"),
    :shared("/_calls/history/*"),
    :shared("/_calls/offers/*"),
    :shared("/_calls/schedule/*"),
    :shared("/_calls/runs/details"),
    :shared("/_calls/booking/reserve"),
    :shared_input("/_calls/reports/add", "tube_id"),
  ])
}

// A few rules are only checked as a change is saved, and any route might panic. This sends
// generated requests, moves the clock and restarts the server, and fails on a 500. Each seed takes
// a minute, so only try all 128, as `each(0..128)`, after adding a route.
test "no request breaks a rule" with scenarios {
  set_time_limit(20m)
  seed = request_search.Seed.of(each(0..6)) else panic("that's a seed")

  // The search sends these too, but can't be counted on to make them work. They have scenes.
  seldom_saved: [Str] = [
    "POST /_calls/account/join",
    "POST /_calls/people/set_role",
    "POST /_calls/people/withdraw",
    "POST /_calls/reset/set_password",
  ]

  request_search.run(play, seed, set_up_for_search, except: seldom_saved)
}

// The first test lets a `:shared` route send anything. This one plays a scene twice, changing only
// a secret, and fails if any route then sends an outsider something different.
test "only managers can tell what a researcher's email address is" with scenarios {
  set_time_limit(5m)
  two_worlds.run(play, worlds => {
    (admin, (bo, _)) = (signed_in("admin"), invited("bo"))
    _ = worlds.secretly_either(
      owner: admin,
      outsiders: [bo, anonymous()],
      () => admin.post_call(Server.people.invite("Ann", "ann@example.com", :researcher)),
      () => admin.post_call(Server.people.invite("Ann", "amy@example.com", :researcher)),
    )

    // The test can't make up this call by itself.
    details = Details { start: march(2, 9), hours: 2, remark: "" }
    for outsider in [bo, anonymous()] {
      _ = outsider.post_call(Server.replacements.change("unknown", details, details))
    }
  })
}

test "nobody else can tell what a run's notes say" with scenarios {
  set_time_limit(5m)
  two_worlds.run(play, worlds => {
    lab = open_lab()
    seen = booked(lab.ann, plan(lab.tube, march(2, 9)))
    _ = worlds.secretly_either(
      owner: lab.ann,
      outsiders: [copy lab.bo, copy lab.mia, anonymous()],
      () => lab.ann.post_call(Server.notes.save(seen.value.id, Edit.of("", "Quench it"))),
      () => lab.ann.post_call(Server.notes.save(seen.value.id, Edit.of("", "Let it cool"))),
    )
  })
}

// List what a lower role may use after `except`, so that a route that's added later is refused too.
const only_for_admins = """
  /_calls/people/* except /_calls/people/list /_calls/people/invite /_calls/people/withdraw
  /_calls/people/set_disabled
  """

// This is called for each of two users, on one server. If the test can't make an export work, it
// prints a line to add here, and a release waits for that.
fn set_up_users(name: Str) -> Customer {
  (user, signed_out, admin) = (joined(name), joined("old-{name}"), signed_in("admin"))
  expect signed_out.post("/_calls/sign_out", "").status() == 204
  ((clerk, _), (leaver, leaver_id)) =
    (invited("clerk-{name}", :manager), invited("left-{name}", :manager))
  tube = add_tube(clerk, tube_name("Tube {name}"))
  edit_a_run(user, name, tube)
  clerk.send(Server.booking.cancel(booked(user, plan(tube, march(5, 9))), "Repairs"))
  under_way = plan(add_tube(clerk, tube_name("Busy {name}")), Clock.now() + 5s)
  _ = reserve(user, under_way)
  cracked = reserve(user, plan(add_tube(clerk, tube_name("Cracked {name}")), Clock.now() + 5s))
  wait(6s)
  clerk.send(Server.booking.end_early(cracked, "A crack"))
  _ = reserve(leaver, plan(tube, march(3, 9)))
  _ = clerk.send(Server.replacements.schedule(tube, march(4, 9), 2, ""))
  Customer {
    people: [user],
    staff: [copy admin, copy clerk],  // They may see every user's data.
    staff_only: [
      "/_calls/people/*", "/_calls/replacements/*", "/_calls/tubes/add", "/_calls/tubes/update",
      "/_calls/tubes/set_retired",
    ],
    refused: [(signed_out, "/_calls/account/my_name"), (clerk, only_for_admins)],
    leavers: [(leaver, admin.new_call(Server.people.set_disabled(leaver_id, true)))],
  }
}

// Gives the search a replacement that has begun, to mark, and requests to copy that it seldom gets
// to work. The first test doesn't need them, and with more tubes it no longer finds the notices.
fn set_up_for_search(name: Str) -> Customer {
  admin = signed_in("admin")
  new = TubeDetails { name: tube_name("New {name}"), description: "", max_temperature: 1_100 }
  worn = admin.send(Server.tubes.add(new))
  renaming = Edit.of(new, TubeDetails { ..new, name: tube_name("Worn {name}") })
  _ = admin.send(Server.tubes.update(worn, renaming))
  _ = admin.send(Server.replacements.schedule(worn, Clock.now() + 5s, 2, ""))
  replacement_id = admin.send(Server.replacements.schedule(worn, march(6, 9), 2, ""))
  opened = Details { start: march(6, 9), hours: 2, remark: "" }
  admin.send(Server.replacements.change(replacement_id, opened, Details { ..opened, hours: 3 }))
  removal = Removal { replacement_id, start: opened.start, own_run_ids: [] }
  admin.send(Server.replacements.remove(Seen.of(removal)))
  customer = set_up_users(name)
  split = add_tube(admin, tube_name("Split {name}"))

  // Most of these notices are left for the search to dismiss.
  for round in 0..4 {
    cracked = reserve(customer.people[0], plan(split, Clock.now() + 5s))
    wait(6s)
    admin.send(Server.booking.end_early(cracked, "A crack"))
    if round == 0 {
      customer.people[0].send(Server.booking.dismiss_ending(cracked))
    }
  }

  customer
}

// An Edit that changes something works only once, so the test has the other user try it first.
// Don't list booking/change's tube as a shared input, which would hide a missing check of the
// owner.
fn edit_a_run(user: TestClient, name: Str, tube: Str) {
  wanted = plan(tube, march(2, 9))
  moved = plan(tube, march(2, 10), leaves: [:lithium, :iron], avoids: [:sodium, :sulfur])
  id = reserve(user, wanted)
  _ = user.send(Server.booking.change(id, Edit.of(wanted, moved)))
  _ = user.send(Server.notes.save(id, Edit.of("", note_text("Recipe of {name}"))))
}

fn tube_name(text: Text) -> TubeName { TubeName.of(text) else panic("that's short enough") }
fn note_text(text: Text) -> NoteText { NoteText.of(text) else panic("that's short enough") }
