// Scenes for finished runs that met something which they can't tolerate.
import test_tabs { css }
import server/scenarios { kill, start }
import ./lab { go_to, march, open_lab, plan, reserve }
import ./main { play }
import ./reports

with scenarios, test_tabs

test "everyone sees that a skip exposed a run, to what, and which run left that" {
  play(() => {
    lab = open_lab()
    week = lab.book_usual_week()
    go_to(march(4, 9))
    expect lab.found_by("exposed").is_empty()
    lab.skip(week.replacement)
    if each(false, true) {
      kill()
      start([])
    }

    tab = lab.bo.open_tab("/runs/{week.early}")
    expect tab.texts(css("h1")) == ["Early Exposed"]
    expect tab.texts(css(".alert")) == [
      "This sample can't tolerate Na, which the tube held while it ran. The replacement on Tue, Mar 2, 9:00 AM was skipped. It may have been spoiled.",
    ]
    expect tab.texts(css(".sources li")) == ["Salt Bo · Mon, Mar 1 Na"]

    tab.visit("/runs/{week.late}")
    expect tab.texts(css("h1")) == ["Late At risk"]
    tab.visit("/runs/{week.salt}")
    expect tab.texts(css("h1")) == ["Salt"] and tab.count(css(".alert, .sources")) == 0

    tab.visit("/tubes/{lab.tube}")
    expect tab.texts(css("tbody tr"))[0] == "Mar 3, 2027, 9:00 AM Early Exposed to Na Ann Li"
    expect lab.found_by("exposed") == [copy week.early]
    expect lab.found_by("sodium") == [copy week.early, copy week.salt]
    expect lab.found_by("skipped") == [copy week.replacement]
  })
}

test "an exposed run's page names every source, and only the skips that let one through" {
  play(() => {
    lab = open_lab()
    _ = reserve(lab.bo, plan(lab.tube, march(1, 14), "Iron", leaves: [:iron]))
    _ = reserve(lab.bo, plan(lab.tube, march(1, 18), "Salt", leaves: [:sodium, :cobalt]))
    skips = [
      lab.replace_tube(march(1, 10)), lab.replace_tube(march(2, 9)), lab.replace_tube(march(3, 13)),
    ]
    id = reserve(lab.ann, plan(lab.tube, march(3, 9), avoids: [:sodium, :lead]))
    go_to(march(4, 9))
    for skip in skips { lab.skip(skip) }
    _ = lab.bo.send(Server.reports.add(lab.tube, [:sodium, :lead, :tin], "A spill", march(3, 12)))
    _ = lab.bo.send(Server.reports.add(lab.tube, [:lead], "Too late", march(3, 13)))

    tab = lab.ann.open_tab("/runs/{id}")
    expect tab.is_visible("Where Na and Pb came from")
    expect tab.texts(css(".sources li"))
      == ["Salt Bo · Mon, Mar 1 Na", "Reported contamination A spill Bo · Wed, Mar 3 Na Pb"]
    expect tab.has_text(css(".alert"), "ran. The replacement on Tue, Mar 2, 9:00 AM was skipped.")
  })
}
