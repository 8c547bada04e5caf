// An earlier version could save what the rules now refuse, and such a book has to go on working.
import test_tabs { css }
import server/saved_state
import server/scenarios { move_clock }
import ../share/elements
import ./account { signed_in }
import ./lab { Lab, accepted, march, open_lab, plan, refusal, reserve }
import ./main { play, play_on }
import ./state { State, UserName }
import ./tubes
import ./contents

// Returns what the server says to that user, who is one of two Bos, or of two Cys.
fn renaming(user_id: Str, name: UserName) -> Text {
  var before = State {}
  for (id, shared) in [("bo", "Bo"), ("other bo", "Bo"), ("cy", "Cy"), ("other cy", "cy")] {
    before.names.insert(id, shared)
  }

  var after = copy before, tx = saved_state.fake_tx(user_id, march(1, 9))
  answer = refusal(() => account.set_name(edit after, user_id, name))
  saved_state.run_rules(before, after, edit tx)
  expect tx.broken_rule is none
  answer
}

test "two people who share a name can each keep it, or take a free one" {
  expect renaming(each("bo", "other bo"), each("Bo", "Bo Lee")) == accepted
  expect renaming(each("bo", "other cy"), "Cy") == "Someone else already has that name."
}

test "a retired tube with a replacement planned can be edited, brought back or rid of it"
    with scenarios, test_tabs {
  play(() => {
    lab = open_lab()
    _ = reserve(lab.bo, plan(lab.tube, march(1, 10), leaves: [:sodium]))
    _ = lab.replace_tube(march(3, 9))

    // Only setting the clock back can give this version such a tube.
    move_clock(72h)
    lab.mia.send(Server.tubes.set_retired(lab.tube, true))
    move_clock(-48h)

    tab = lab.mia.open_tab("/tubes/{lab.tube}")
    tab.click("Manage")
    tab.click("Edit")
    tab.type("Name", "Old")
    tab.click("Save")
    expect tab.texts(css("h1")) == ["Old Retired"]

    tab.click(css(".replacement button", text: "Change"))
    tab.type("Start", "2027-03-03T11:00")
    tab.click("Save")
    expect tab.texts(css(".replacement small")) == ["Wed, Mar 3, 11:00 AM – 1:00 PM · Mia"]

    is_removed = each(false, true)
    if is_removed {
      tab.click(css(".replacement button", text: "Remove"))
      tab.click("Remove it")
    }

    lab.mia.send(Server.tubes.set_retired(lab.tube, false))
    held = copy lab.ann.send(Server.contents.of_all(march(4, 9)))[0].held
    expect held.has(:sodium) == is_removed
  })
}

// The version before replacements were marked wrote these files, in a scene. Its tube was replaced
// on March 2, 5 and 6, and had runs on March 1, 3 and 7. On March 4 Bo reported lead, and reported
// tin and withdrew that.
const first_file: [u8] = embed "older_book/state.0"
const second_file: [u8] = embed "older_book/state.1"
const end_file: [u8] = embed "older_book/state.end"

// The scene begins on March 9.
fn play_older_book(scene: fn(Lab)) {
  files: [(Str, [u8])] = [
    ("data/state.0", first_file),
    ("data/state.1", second_file),
    ("data/state.end", end_file),
  ]
  play_on(files, () => {
    move_clock(24h * 8)
    mia = signed_in("Mia")
    tube = copy mia.send(Server.tubes.list())[0].id
    scene(Lab { ann: signed_in("Ann"), bo: signed_in("Bo"), mia, tube })
  })
}

test "a book that was saved earlier has the same contents on every date" with scenarios {
  play_older_book(lab => {
    days = List.filled_by(9, day => lab.ann.send(Server.contents.of_all(march(day + 1, 0))))
    expect days.map(cards => elements.in_words(cards[0].held)) == [
      "nothing", "Na", "nothing", "Li and Co", "Li, Co and Pb", "nothing", "nothing", "Fe", "Fe",
    ]
  })
}

test "an earlier book's replacements are unconfirmed, and only the latest has a reminder"
    with scenarios, test_tabs {
  play_older_book(lab => {
    expect lab.found_by("unconfirmed").size == 3
    tab = lab.mia.open_tab("/")
    expect tab.texts(css(".notice p"))
      == ["The replacement of Alumina 1 on Sat, Mar 6, 9:00 AM is unconfirmed."]
    tab.click("Mark done: the replacement of Alumina 1 on Sat, Mar 6, 9:00 AM")
    expect tab.count(css(".notice")) == 0 and lab.found_by("unconfirmed").size == 2
  })
}

test "an earlier book's reports were made when they count from" with scenarios, test_tabs {
  play_older_book(lab => {
    expect lab.ann.open_tab("/tubes/{lab.tube}").texts(css("tbody tr"))[3..5] == [
      "Mar 4, 2027, 9:00 AM Contamination A mistake Withdrawn by Bo on Mar 4, 2027, 9:00 AM Bo Sn",
      "Mar 4, 2027, 9:00 AM Contamination A spill Bo Pb",
    ]
  })
}
