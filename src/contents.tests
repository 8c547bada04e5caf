import test_tabs { css }
import server/scenarios { wait }
import ./lab { march, open_lab, plan, reserve, tab_in_zone }
import ./main { play }
import ./tubes { add_tube }

with scenarios, test_tabs

test "the cards show what each tube holds now, and at the end of any day" {
  play(() => {
    lab = open_lab()
    _ = reserve(lab.bo, plan(add_tube(lab.mia, "Quartz"), march(3, 9), leaves: [:sulfur]))
    _ = reserve(lab.ann, plan(lab.tube, march(1, 10), leaves: [:cobalt, :lithium]))
    _ = reserve(lab.ann, plan(lab.tube, march(2, 23), leaves: [:sodium, :lithium]))
    _ = (lab.replace_tube(march(20, 9)), lab.replace_tube(march(4, 9)))
    _ = reserve(lab.ann, plan(lab.tube, march(4, 12), leaves: [:iron]))

    tab = lab.mia.open_tab("/tubes")
    expect tab.texts(css(".symbols")) == ["Clean", "Clean"]
    wait(90m)
    expect tab.texts(css(".symbol")) == ["Li", "Co"]

    tab.type("Date", "2027-03-02")
    expect tab.texts(css(".symbol")) == ["Li", "Na", "Co"]
    expect tab.texts(css(".cell.lit")) == ["Li", "Na", "Co"]
    expect tab.texts(css(".tube-age span")) == [
      "2 runs so far",
      "Next replacement: Thu, Mar 4",
      "0 runs so far",
      "No replacement planned",
    ]

    tab.type("Days ahead", "3")
    expect tab.is_visible("What each one holds at the end of Thu, Mar 4")
    expect tab.texts(css(".symbols")) == ["Fe", "S"]
    expect tab.is_visible("1 run since it was replaced on Thu, Mar 4")

    tab.type("Date", "2027-02-28")
    expect tab.texts(css(".symbols")) == ["Clean", "Clean"]
    tab.click("Now")
    expect tab.texts(css(".symbol")) == ["Li", "Co"]
  })
}

test "a day ends at the reader's midnight" {
  play(() => {
    lab = open_lab()
    _ = reserve(lab.ann, plan(lab.tube, march(2, 20), leaves: [:sodium]))
    tab = tab_in_zone("Ann", "Asia/Tokyo", "/tubes?day=2027-03-02")
    expect tab.texts(css(".symbols")) == ["Clean"]
    tab.type("Date", "2027-03-03")
    expect tab.texts(css(".symbols")) == ["Na"]
  })
}
