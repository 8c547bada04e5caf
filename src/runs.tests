import calls { Edit }
import test_tabs { BrowserTab, css }
import server/scenarios { move_clock, wait }
import ./lab { go_to, march, open_lab, plan, reserve }
import ./main { play }
import ./replacements
import ./reports
import ./notes
import ./contents

with scenarios, test_tabs

fn buttons(tab: BrowserTab) -> List<Text> {
  tab.texts(css("main > header button, main > header .button"))
}

test "a run's page says what it meets in the tube, and which replacement it needs" {
  play(() => {
    lab = open_lab()
    _ = reserve(lab.bo, plan(lab.tube, march(2, 9), leaves: [:sodium]))
    _ = lab.replace_tube(march(3, 9))
    _ = reserve(lab.bo, plan(lab.tube, march(3, 12), leaves: [:iron]))
    id = reserve(
      lab.ann,
      plan(lab.tube, march(4, 20), "LCO", [:cobalt], [:sodium], hours: 6, temperature: 900),
    )

    tab = lab.bo.open_tab("/runs/{id}")
    expect tab.is_visible("Ann's run in Alumina 1")
    expect tab.texts(css(".facts dd")) == [
      "Thu, Mar 4, 8:00 PM – Fri, Mar 5, 2:00 AM (6h)",
      "900 °C",
      "Co",
      "Na",
      "Fe",
      "The replacement on Wed, Mar 3",
    ]
    expect buttons(tab).is_empty()

    _ = lab.bo.send(Server.reports.add(lab.tube, [:sodium], ""))
    wait(3s)
    expect not tab.is_visible("At risk")
    move_clock(72h)
    _ = lab.bo.send(Server.reports.add(lab.tube, [:sodium, :lead], ""))
    wait(3s)
    expect tab.is_visible("At risk") and tab.has_text(css(".alert"), "can't tolerate Na, which")
  })
}

test "my runs are listed soonest first, and move to the table once they're over" {
  play(() => {
    lab = open_lab()
    tab = lab.ann.open_tab("/runs")
    expect tab.is_visible("You have nothing reserved.")
    _ = reserve(lab.ann, plan(lab.tube, march(3, 9), "Third"))
    _ = reserve(lab.bo, plan(lab.tube, march(2, 9), "Bo's"))
    _ = reserve(lab.ann, plan(lab.tube, march(1, 10), "First", [:iron, :lithium], hours: 1))
    _ = reserve(lab.ann, plan(lab.tube, march(1, 11), "Second", hours: 1, temperature: 650))
    wait(3s)
    expect tab.texts(css(".entry-title")) == ["First", "Second", "Third"]
    expect tab.texts(css(".entry small"))[2] == "Wed, Mar 3, 9:00 AM – 1:00 PM · Alumina 1"

    move_clock(3h)
    wait(3s)
    expect tab.texts(css(".entry-title")) == ["Third"]
    expect tab.texts(css("tbody td")) == [
      "Second", "Mar 1, 2027, 11:00 AM", "Alumina 1", "nothing", "650",
      "First", "Mar 1, 2027, 10:00 AM", "Alumina 1", "Li and Fe", "800",
    ]
  })
}

test "an owner cancels a planned run, and ends one that's under way" {
  play(() => {
    lab = open_lab()
    soon = reserve(lab.ann, plan(lab.tube, march(1, 10), "Soon"))
    tab = lab.ann.open_tab("/runs/{reserve(lab.ann, plan(lab.tube, march(3, 9), "Later"))}")
    tab.click("Cancel run")
    tab.click("Cancel it")
    expect tab.address() == "/runs" and tab.texts(css(".entry-title")) == ["Soon"]

    move_clock(90m)
    tab.visit("/runs/{soon}")
    expect buttons(tab) == ["Run again", "End early", "Report what it left"]
    tab.click("End early")
    tab.click("End it")
    expect buttons(tab) == ["Run again", "Report what it left"]
    expect tab.texts(css(".facts dd"))[0].starts_with("Mon, Mar 1, 10:00 AM – 10:30 AM")
  })
}

test "its owner is told that a run's notes go when it's canceled" {
  play(() => {
    lab = open_lab()
    tab = lab.ann.open_tab("/runs/{reserve(lab.ann, plan(lab.tube, march(3, 9)))}")
    tab.type("Private notes", "Ramp at 2 K/min")
    tab.click("Save notes")
    tab.click("Cancel run")
    expect tab.is_visible("Any private notes on it are deleted too.")
  })
}

test "a manager cancels someone else's run by giving a reason" {
  play(() => {
    lab = open_lab()
    id = reserve(lab.ann, plan(lab.tube, march(3, 9)))
    (tab, anns_tab) = (lab.mia.open_tab("/runs/{id}"), lab.ann.open_tab("/runs/{id}"))
    expect buttons(tab) == ["Cancel run"]
    tab.click("Cancel run")
    tab.type("Tell Ann why", "The furnace is being rewired.")
    tab.click("Cancel it")
    expect tab.address() == "/"
    wait(3s)
    expect anns_tab.is_visible("That run isn't in the book. It may have been canceled.")
  })
}

test "a manager ends someone else's run by giving a reason, and its owner is told" {
  play(() => {
    lab = open_lab()
    id = reserve(lab.ann, plan(lab.tube, march(1, 10), leaves: [:sodium], hours: 336))
    _ = lab.ann.send(Server.notes.save(id, Edit.of("", "Recipe")))
    move_clock(3h)
    expect buttons(lab.bo.open_tab("/runs/{id}")) == ["Report what it left"]
    mias = lab.mia.open_tab("/runs/{id}")
    expect buttons(mias) == ["End early", "Report what it left"]
    mias.click("End early")
    mias.type("Tell Ann why", "The tube cracked")
    mias.click("End it")
    expect mias.texts(css(".facts dd"))[0].starts_with("Mon, Mar 1, 10:00 AM – 12:00 PM")
    expect lab.bo.send(Server.contents.of_all(none))[0].held == [:sodium]
    replacement_id = lab.replace_tube(march(1, 13))

    move_clock(24h)
    lab.mia.send(Server.replacements.confirm(replacement_id))
    anns = lab.ann.open_tab(each("/", "/runs"))
    expect anns.texts(css(".notice p"))
      == ["Mia ended your “Powder” on Mon, Mar 1, 12:00 PM: The tube cracked"]
    expect [lab.bo, lab.mia].all(other => other.open_tab("/").count(css(".notice")) == 0)
    anns.click("Dismiss")
    expect anns.count(css(".notice")) == 0

    anns.visit("/runs/{id}")
    expect anns.is_visible("Ann's run in Alumina 1") and anns.value("Private notes") == "Recipe"
    expect lab.mia.send(Server.notes.of_run(id)) is none
  })
}

test "a reason that's too long is refused, and a manager who backs out changes nothing" {
  play(() => {
    lab = open_lab()
    tab = lab.mia.open_tab("/runs/{reserve(lab.ann, plan(lab.tube, march(2, 9)))}")
    tab.click("Cancel run")
    tab.type("Tell Ann why", "a".repeat(201))
    tab.click("Cancel it")
    expect tab.has_text(css("dialog"), "Keep this to 200 characters.")
    tab.click("Keep it")
    expect tab.count(css("dialog")) == 0

    go_to(march(2, 10))
    wait(3s)
    tab.click("End early")
    tab.type("Tell Ann why", "Cracked")
    tab.click("Let it run")
    expect tab.count(css("dialog")) == 0
    expect tab.texts(css(".facts dd"))[0] == "Tue, Mar 2, 9:00 AM – 1:00 PM (4h)"
    expect lab.ann.open_tab("/").count(css(".notice")) == 0
  })
}
