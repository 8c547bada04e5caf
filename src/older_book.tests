// An earlier version could save what the rules now refuse, and such a book has to go on working.
import test_tabs { css }
import server/saved_state
import server/scenarios { move_clock }
import ./account
import ./lab { march, open_lab, plan, refusal, reserve }
import ./main { play }
import ./state { State, UserName }
import ./tubes
import ./contents

// Returns what the server says to that user, who is one of two Bos, or of two Cys.
fn renaming(user_id: Str, name: UserName) -> Text {
  var before = State {}
  for (id, shared) in [("bo", "Bo"), ("other bo", "Bo"), ("cy", "Cy"), ("other cy", "cy")] {
    before.names.insert(id, shared)
  }

  var after = copy before, tx = saved_state.fake_tx(user_id, march(1, 9))
  answer = refusal(() => account.set_name(edit after, user_id, name))
  saved_state.run_rules(before, after, edit tx)
  expect tx.broken_rule is none
  answer
}

test "two people who share a name can each keep it, or take a free one" {
  expect renaming(each("bo", "other bo"), each("Bo", "Bo Lee")) == "It wasn't refused."
  expect renaming(each("bo", "other cy"), "Cy") == "Someone else already has that name."
}

test "a retired tube with a replacement planned can be edited, brought back or rid of it"
    with scenarios, test_tabs {
  play(() => {
    lab = open_lab()
    _ = reserve(lab.bo, plan(lab.tube, march(1, 10), leaves: [:sodium]))
    _ = lab.replace_tube(march(3, 9))

    // Only setting the clock back can give this version such a tube.
    move_clock(72h)
    lab.mia.send(Server.tubes.set_retired(lab.tube, true))
    move_clock(-48h)

    tab = lab.mia.open_tab("/tubes/{lab.tube}")
    tab.click("Manage")
    tab.click("Edit")
    tab.type("Name", "Old")
    tab.click("Save")
    expect tab.texts(css("h1")) == ["Old Retired"]

    is_removed = each(false, true)
    if is_removed {
      tab.click(css(".replacement button"))
      tab.click("Remove it")
    }

    lab.mia.send(Server.tubes.set_retired(lab.tube, false))
    held = copy lab.ann.send(Server.contents.of_all(march(4, 9)))[0].held
    expect held.has(:sodium) == is_removed
  })
}
