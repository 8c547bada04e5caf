// Scenes in which a manager says whether a replacement was made.
import test_tabs { css }
import server/scenarios { wait }
import ./lab { go_to, march, open_lab, refusal }
import ./main { play }
import ./people { invited }
import ./replacements

with scenarios, test_tabs

const mark_done = "Mark done: the replacement on Tue, Mar 2, 9:00 AM"

test "a replacement is unconfirmed from when it begins, until a manager marks it done" {
  play(() => {
    lab = open_lab()
    id = lab.book_usual_week().replacement
    expect refusal(() => lab.mia.send(Server.replacements.confirm(id)))
      == "That replacement hasn't begun yet."
    expect lab.found_by("replacement").is_empty()

    go_to(march(2, 10))
    anns = lab.ann.open_tab("/tubes/{lab.tube}")
    expect anns.texts(css(".mark")) == ["Unconfirmed"] and not anns.is_visible(mark_done)
    expect anns.is_visible("Nothing has left a trace. The tube is clean.")
    expect lab.found_by("unconfirmed") == [copy id] and lab.found_by("done").is_empty()
    expect lab.ann.send(Server.replacements.confirm(id)) fails e and e.kind is :forbidden

    go_to(march(2, 12))
    (max, _) = invited("Max", :manager)
    tab = max.open_tab("/tubes/{lab.tube}")
    tab.click(mark_done)
    expect not tab.is_visible(mark_done)
    expect lab.found_by("done max") == [copy id] and lab.found_by("unconfirmed").is_empty()

    // Saying it again changes nothing.
    go_to(march(2, 13))
    lab.mia.send(Server.replacements.confirm(id))
    wait(3s)
    expect anns.texts(css(".mark")) == ["Done by Max on Mar 2, 2027, 12:00 PM"]
  })
}
