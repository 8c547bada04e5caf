// Scenes for finished runs that met something which they can't tolerate.
import test_tabs { BrowserTab, css }
import server/scenarios { kill, start, wait }
import ./forms { begin_report }
import ./lab { go_to, march, open_lab, plan, refusal, reserve }
import ./main { play }
import ./booking
import ./reports
import ./warnings
import ./replacements

with scenarios, test_tabs

test "everyone sees that a skip exposed a run, to what, and which run left that" {
  play(() => {
    lab = open_lab()
    week = lab.book_usual_week()
    go_to(march(4, 9))
    expect lab.found_by("exposed").is_empty()
    lab.skip(week.replacement)
    if each(false, true) {
      kill()
      start([])
    }

    tab = lab.bo.open_tab("/runs/{week.early}")
    expect tab.texts(css("h1")) == ["Early Exposed"]
    expect tab.texts(css(".alert")) == [
      "This sample can't tolerate Na, which the tube held while it ran. It may have been spoiled. The replacement on Tue, Mar 2, 9:00 AM was skipped.",
    ]
    expect tab.texts(css(".sources li")) == ["Salt Bo · Mon, Mar 1 Na"]

    tab.visit("/runs/{week.late}")
    expect tab.texts(css("h1")) == ["Late At risk"]
    tab.visit("/runs/{week.salt}")
    expect tab.texts(css("h1")) == ["Salt"] and tab.count(css(".alert, .sources")) == 0

    tab.visit("/tubes/{lab.tube}")
    expect tab.texts(css("tbody tr"))[0] == "Mar 3, 2027, 9:00 AM Early Exposed to Na Ann Li"
    expect lab.found_by("exposed") == [copy week.early]
    expect lab.found_by("sodium") == [copy week.early, copy week.salt]
    expect lab.found_by("skipped") == [copy week.replacement]
  })
}

test "an exposed run's page names every source, and only the skips that let one through" {
  play(() => {
    lab = open_lab()
    _ = reserve(lab.bo, plan(lab.tube, march(1, 14), "Iron", leaves: [:iron]))
    _ = reserve(lab.bo, plan(lab.tube, march(1, 18), "Salt", leaves: [:sodium, :cobalt]))
    skips = [
      lab.replace_tube(march(1, 10)), lab.replace_tube(march(2, 9)), lab.replace_tube(march(3, 13)),
    ]
    id = reserve(lab.ann, plan(lab.tube, march(3, 9), avoids: [:sodium, :lead]))
    go_to(march(4, 9))
    for skip in skips { lab.skip(skip) }
    _ = lab.bo.send(Server.reports.add(lab.tube, [:sodium, :lead, :tin], "A spill", march(3, 12)))
    _ = lab.bo.send(Server.reports.add(lab.tube, [:lead], "Too late", march(3, 13)))

    tab = each(lab.ann, lab.bo).open_tab("/runs/{id}")
    expect tab.is_visible("Where Na and Pb came from")
    expect tab.texts(css(".sources li"))
      == ["Salt Bo · Mon, Mar 1 Na", "Reported contamination A spill Bo · Wed, Mar 3 Na Pb"]
    expect tab.has_text(
      css(".alert"),
      "spoiled. The replacement on Tue, Mar 2, 9:00 AM was skipped.",
    )
  })
}

fn report_what_it_left(tab: BrowserTab, symbol: Str) {
  begin_report(tab, symbol, button: "Report what it left")
  tab.click("Report")
  wait(3s)
}

test "an owner dismisses the notice, which only comes back for another element" {
  play(() => {
    lab = open_lab()
    salt = reserve(lab.bo, plan(lab.tube, march(1, 10), leaves: [:sodium]))
    id = reserve(lab.ann, plan(lab.tube, march(1, 15), avoids: [:sulfur, :lead]))
    replacement = lab.replace_tube(march(2, 9))
    go_to(march(4, 9))
    (anns, bos) = (lab.ann.open_tab(each("/", "/runs")), lab.bo.open_tab("/runs/{salt}"))
    report_what_it_left(bos, "Pb")
    expect lab.held(march(2, 0)) == "Na and Pb" and lab.held() == "nothing"
    for other in [lab.bo, lab.mia] {
      expect other.send(Server.warnings.mine()).exposed.is_empty()
      expect refusal(() => other.send(Server.booking.dismiss_exposure(id, [:lead])))
        == "That isn't your run."
    }

    wait(3s)
    expect anns.texts(css(".notice p"))
      == ["Your “Powder” on Mon, Mar 1 was exposed to Pb in Alumina 1."]
    anns.click("Dismiss")
    expect anns.count(css(".notice")) == 0 and lab.found_by("exposed") == [copy id]

    report_what_it_left(bos, "Pb")
    expect anns.count(css(".notice")) == 0
    report_what_it_left(bos, "S")
    expect anns.texts(css(".notice p"))
      == ["Your “Powder” on Mon, Mar 1 was exposed to S in Alumina 1."]
    expect lab.harm_to(id) == "S and Pb"

    lab.skip(replacement)
    expect lab.held() == "Na, S and Pb"
  })
}

test "a dismissal covers neither an element that wasn't shown, nor one that's still to come" {
  play(() => {
    lab = open_lab()
    id = reserve(lab.ann, plan(lab.tube, march(1, 10), avoids: [:sulfur, :tin, :lead]))
    _ = lab.bo.send(Server.reports.add(lab.tube, [:lead], ""))
    expect refusal(() => lab.ann.send(Server.booking.dismiss_exposure(id, [:lead])))
      == "That run isn't over yet."

    go_to(march(2, 9))
    tab = lab.ann.open_tab("/")
    tab.set_network(:late_request(5s))
    tab.click("Dismiss")
    _ = lab.bo.send(Server.reports.add(lab.tube, [:sulfur], "", march(1, 10)))
    wait(20s)
    lab.ann.send(Server.booking.dismiss_exposure(id, [:tin]))
    _ = lab.bo.send(Server.reports.add(lab.tube, [:tin], "", march(1, 10)))
    expect lab.ann.send(Server.warnings.mine()).exposed[0].news == [:sulfur, :tin]
  })
}

test "an owner's finished runs show which were exposed, even once the notice is dismissed" {
  play(() => {
    lab = open_lab()
    _ = reserve(lab.bo, plan(lab.tube, march(1, 10), leaves: [:sodium]))
    _ = lab.mia.send(Server.replacements.schedule(lab.tube, march(2, 9), 2, "From stores"))
    first = reserve(lab.ann, plan(lab.tube, march(3, 9), "First", avoids: [:lead]))
    _ = reserve(lab.ann, plan(lab.tube, march(3, 14), "Second"))
    go_to(march(4, 9))
    bos = lab.bo.open_tab("/runs/{first}")
    report_what_it_left(bos, "Pb")

    anns = lab.ann.open_tab("/runs")
    anns.click("Dismiss")
    samples = css("tbody td:first-child")
    expect anns.count(css(".notice")) == 0
    expect anns.texts(samples) == ["Second", "First Exposed to Pb"]
    anns.type(css("input[type=search]"), each("exposed", "Pb"))
    wait(1s)
    expect anns.texts(samples) == ["First Exposed to Pb"]

    bos.visit("/tubes/{lab.tube}")
    bos.click("Withdraw the report on Thu, Mar 4, 9:00 AM")
    bos.click("Withdraw it")
    wait(3s)
    expect anns.count(css("tbody a")) == 0
    anns.type(css("input[type=search]"), "")
    wait(1s)
    expect anns.texts(samples) == ["Second", "First"]
  })
}
