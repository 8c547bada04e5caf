import test_tabs { css }
import server/scenarios { move_clock, stored_rows, wait }
import ./lab { march, open_lab, plan, reserve }
import ./main { play }

with scenarios, test_tabs

const remove = "Remove the replacement on Tue, Mar 2, 9:00 AM"

test "a manager schedules a replacement, and can't remove it while someone else needs it" {
  play(() => {
    lab = open_lab()
    _ = reserve(lab.ann, plan(lab.tube, march(1, 10), "NVP", leaves: [:sodium], hours: 24))
    tab = lab.mia.open_tab("/tubes/{lab.tube}")
    tab.click("Schedule a replacement")
    tab.click("Schedule")
    expect tab.is_visible("The tube is taken then, by Ann's “NVP”.")
    tab.type("Start", "2027-03-02T10:00")
    tab.click("Schedule")
    expect tab.texts(css(".replacement small")) == ["Tue, Mar 2, 10:00 AM – 12:00 PM · Mia"]
    expect tab.texts(css(".replacement button")) == ["Change", "Remove"]

    _ = reserve(lab.bo, plan(lab.tube, march(5, 9), "LLZO", avoids: [:sodium]))
    _ = reserve(lab.bo, plan(lab.tube, march(4, 9), "Hardy"))
    wait(3s)
    expect tab.texts(css(".agenda .entry-title")) == ["NVP", "New tube", "Hardy", "LLZO"]
    expect tab.is_visible("Needed by Bo's “LLZO”")
    expect tab.texts(css(".replacement button")) == ["Change"]
  })
}

test "a replacement that's under way still says who needs it" {
  play(() => {
    lab = open_lab()
    _ = reserve(lab.ann, plan(lab.tube, march(1, 10), leaves: [:sodium]))
    _ = lab.replace_tube(march(2, 9))
    _ = reserve(lab.bo, plan(lab.tube, march(5, 9), "LLZO", avoids: [:sodium]))
    move_clock(25h)
    tab = lab.mia.open_tab("/tubes/{lab.tube}")
    expect tab.texts(css(".agenda .entry-title")) == ["New tube", "LLZO"]
    expect tab.is_visible("Needed by Bo's “LLZO”")
  })
}

test "a removal is refused if someone has come to need the replacement meanwhile" {
  play(() => {
    lab = open_lab()
    _ = reserve(lab.ann, plan(lab.tube, march(1, 10), leaves: [:sodium]))
    _ = lab.replace_tube(march(2, 9))
    tab = lab.mia.open_tab("/tubes/{lab.tube}")
    tab.click(remove)
    tab.set_network(:late_request(5s))
    tab.click("Remove it")
    _ = reserve(lab.bo, plan(lab.tube, march(5, 9), "LLZO", avoids: [:sodium]))
    wait(20s)
    expect tab.has_text(css("body"), "Without it, residue would spoil Bo's “LLZO”.")
    expect stored_rows("replacements").size == 1
  })
}

test "a manager is told which of their own runs go with a replacement" {
  play(() => {
    lab = open_lab()
    _ = reserve(lab.ann, plan(lab.tube, march(1, 10), "NVP", leaves: [:sodium]))
    _ = lab.replace_tube(march(2, 9))
    _ = reserve(lab.mia, plan(lab.tube, march(5, 9), "Test", avoids: [:sodium]))
    tab = lab.mia.open_tab("/tubes/{lab.tube}")
    tab.click(remove)
    expect tab.is_visible(
      "This also cancels Mia's “Test”, which the residue would spoil. Any private notes on a canceled run are deleted."
    )
    tab.click("Remove it")
    expect tab.texts(css(".agenda .entry-title")) == ["NVP"]
  })
}

test "only a manager is offered a removal, and only until the replacement begins" {
  play(() => {
    lab = open_lab()
    _ = lab.replace_tube(march(2, 9))
    anns_tab = lab.ann.open_tab("/tubes/{lab.tube}")
    expect anns_tab.is_visible("New tube") and anns_tab.count(css(".agenda button")) == 0

    move_clock(25h)
    tab = lab.mia.open_tab("/tubes/{lab.tube}")
    expect tab.is_visible("New tube") and not tab.is_visible(remove)
    move_clock(2h)
    wait(3s)
    expect tab.is_visible("Nothing is planned.")
  })
}
