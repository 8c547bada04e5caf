import test_tabs { BrowserTab, css }
import server/scenarios { wait }
import ./account { joined }
import ./lab { march, open_lab, plan, reserve, tab_in_zone }
import ./main { play }
import ./reports
import ./tubes { add_tube }

with scenarios, test_tabs

fn edges(tab: BrowserTab, selector: Str, showing: Str) -> Text {
  tab.attribute(css(selector, showing: showing), "style") else ""
}

test "the week shows each run where it falls, and the residue that follows" {
  play(() => {
    lab = open_lab()
    lab.mia.send(Server.tubes.set_retired(add_tube(lab.mia, "Old"), true))
    _ = reserve(lab.bo, plan(lab.tube, march(7, 3), "Long", leaves: [:iron], hours: 48))
    _ = reserve(
      lab.ann,
      plan(lab.tube, march(2, 18), "LCO", leaves: [:cobalt, :lithium], hours: 21),
    )
    _ = reserve(lab.bo, plan(lab.tube, march(4, 0), "More", leaves: [:lithium]))
    _ = lab.replace_tube(march(4, 12))

    tab = lab.ann.open_tab("/")
    expect tab.is_visible("Mon, Mar 1 to Sun, Mar 7")
    expect tab.texts(css(".lane-name a")) == ["Alumina 1"]
    expect tab.texts(css(".run b")) == ["LCO", "More", "Long"]
      and tab.texts(css(".mine b")) == ["LCO"]
    expect tab.texts(css(".track .phase")) == ["Clean", "Li Co", "Clean", "Fe"]

    // A week has 168 hours. LCO runs from hour 42 to 63, and the tube is replaced at hour 84.
    expect edges(tab, ".run", "LCO") == "left: 25%; right: 62.5%;"
    expect edges(tab, ".phase", "Li Co") == "--count: 2; left: 25%; right: 50%;"
    expect edges(tab, ".new-tube", "Thu, Mar 4").starts_with("left: 50%;")
    expect edges(tab, ".run", "Long") == "left: 87.5%; right: 0%;"
    expect tab.attribute(css(".now"), "style") == "left: 5.36%;"

    tab.click("Later week")
    expect tab.count(css(".now")) == 0
    expect tab.texts(css(".run b")) == ["Long"] and tab.texts(css(".track .phase")) == ["Fe"]
    tab.click("Long, Bo, Sun, Mar 7, 3:00 AM – Tue, Mar 9, 3:00 AM")
    expect tab.is_visible("Bo's run in Alumina 1")
  })
}

test "a report shows at once on other people's schedules" {
  play(() => {
    lab = open_lab()
    _ = reserve(lab.ann, plan(lab.tube, march(3, 9), "Pure", avoids: [:lead]))
    _ = reserve(lab.ann, plan(lab.tube, march(4, 9), "Hardy"))
    tab = lab.mia.open_tab("/")
    _ = lab.bo.send(Server.reports.add(lab.tube, [:lead], ""))
    wait(3s)
    expect tab.texts(css(".at-risk b")) == ["Pure"]
    expect tab.texts(css(".track .phase")) == ["Clean", "Pb"]
  })
}

test "the days are the reader's, even when the clocks change" {
  play(() => {
    lab = open_lab()
    week = lab.ann.send(Server.schedule.week(time.Date.of(2027, 3, 8), "America/New_York"))
    expect week.span.start == march(8, 5) and week.span.end == march(15, 4)
    expect tab_in_zone("Ann", "Pacific/Honolulu", "/").is_visible("Sun, Feb 28 to Sat, Mar 6")
    expect lab.ann.send(Server.schedule.week(time.Date.of(2011, 12, 27), "Pacific/Apia")).days.size
      == 6
    expect lab.ann.send(Server.schedule.week(time.Date.of(9999, 12, 30), "")) fails e
      and e.kind is :not_found
  })
}

test "a new lab's schedule says what it's waiting for" {
  play(() => {
    expect joined("Ann").open_tab("/").is_visible("No tubes yet")
  })
}
