import calls { Seen }
import random
import tasks
import test_tabs { BrowserTab, css }
import time
import extra/data_table { Query }
import server/scenarios { kill, move_clock, start, stored_rows, wait }
import ./booking
import ./forms { begin_report, chips, enter }
import ./lab { go_to, march, open_lab, plan, refusal, reserve, tab_in_zone }
import ./main { play }
import ./replacements { Removal }
import ./state { TubeName }
import ./tubes { add_tube }
import ./warnings
import ./history
import ./contents

with scenarios

test "a report keeps sensitive runs out until it's withdrawn" {
  play(() => {
    lab = open_lab()
    expect refusal(() => lab.bo.send(Server.reports.add(lab.tube, [], "")))
      == "Choose the elements that were found."
    id = lab.bo.send(Server.reports.add(lab.tube, [:sulfur, :lead], "A crucible cracked."))
    picky = plan(lab.tube, march(2, 9), avoids: [:sulfur])
    expect refusal(() => reserve(lab.ann, picky))
      == "Bo reported S in the tube, which your sample can't tolerate."

    expect refusal(() => lab.ann.send(Server.reports.withdraw(id))) == "That isn't your report."
    each(lab.bo, lab.mia).send(Server.reports.withdraw(id, "Wrong furnace"))
    _ = reserve(lab.ann, picky)
  })
}

test "whoever was warned can find out who withdrew the report, and why" with test_tabs {
  play(() => {
    lab = open_lab()
    _ = reserve(lab.ann, plan(lab.tube, march(5, 9), avoids: [:lead]))
    move_clock(1h)
    id = lab.bo.send(Server.reports.add(lab.tube, [:lead], "A crucible cracked"))
    expect lab.ann.send(Server.warnings.mine()).at_risk.size == 1

    move_clock(1h)
    expect refusal(() => lab.ann.send(Server.reports.withdraw(id, "No")))
      == "That isn't your report."
    expect refusal(() => lab.mia.send(Server.reports.withdraw(id, " ")))
      == "Say why it's being withdrawn."
    mias = lab.mia.open_tab("/tubes/{lab.tube}")
    mias.click("Withdraw")
    mias.type("Tell the lab why", "Wrong furnace")
    mias.click("Withdraw it")
    expect mias.count(css("dialog")) == 0
    if each(false, true) {
      kill()
      start([])
    }

    expect lab.ann.send(Server.warnings.mine()).at_risk.is_empty()
    tab = lab.ann.open_tab("/tubes/{lab.tube}?day=2027-03-01")
    expect tab.is_visible("Nothing has left a trace. The tube is clean.")
    row = "Mar 1, 2027, 10:00 AM Contamination A crucible cracked Withdrawn by Mia on Mar 1, 2027, 11:00 AM: Wrong furnace Bo Pb"
    for search in ["", "withdrawn", "Pb", "Bo", "Mia", "furnace", "crucible", "Ann"] {
      tab.type(css("[type=search]"), search)
      wait(1s)
      expect (tab.texts(css("tbody tr")) == [row]) == (search != "Ann")
    }
  })
}

test "withdrawing a report again changes nothing" with test_tabs {
  play(() => {
    lab = open_lab()
    id = lab.bo.send(Server.reports.add(lab.tube, [:sulfur], ""))
    lab.bo.send(Server.reports.withdraw(id))
    move_clock(1h)
    each(lab.mia, lab.bo).send(Server.reports.withdraw(id, "Duplicate"))
    expect lab.ann.open_tab("/tubes/{lab.tube}").texts(css("tbody tr"))
      == ["Mar 1, 2027, 9:00 AM Contamination Withdrawn by Bo on Mar 1, 2027, 9:00 AM Bo S"]
  })
}

test "if two people withdraw a report at once, the history has just one of them" {
  play(() => {
    lab = open_lab()
    id = lab.bo.send(Server.reports.add(lab.tube, [:sulfur], ""))
    _ = tasks.map(each([true, false], [false, true]), is_author => {
      if is_author { return lab.bo.send(Server.reports.withdraw(id)) }
      lab.mia.send(Server.reports.withdraw(id, "Duplicate"))
    })

    rows = lab.ann.send(Server.history.of_tube(lab.tube, Query {})).rows
    expect rows.size == 1
      and rows[0].mark is some(:withdrawn(it))
      and ["Bo: ", "Mia: Duplicate"].has("{it.person}: {it.reason}")
  })
}

test "a replacement that rescues a run from a report has to stay" {
  play(() => {
    lab = open_lab()
    _ = reserve(lab.ann, plan(lab.tube, march(5, 9), avoids: [:sulfur]))
    _ = lab.bo.send(Server.reports.add(lab.tube, [:sulfur], ""))
    removal = Seen.of(Removal {
      replacement_id: lab.replace_tube(march(3, 9)),
      start: march(3, 9),
      own_run_ids: [],
    })

    expect refusal(() => lab.mia.send(Server.replacements.remove(removal)))
      .ends_with("would spoil Ann's “Powder”.")
  })
}

test "a run that a report has put at risk can still be ended early" {
  play(() => {
    lab = open_lab()
    id = reserve(lab.ann, plan(lab.tube, march(1, 10), avoids: [:sulfur]))
    _ = lab.bo.send(Server.reports.add(lab.tube, [:sulfur], ""))
    wait(90m)
    lab.ann.send(Server.booking.end_early(id))
  })
}

test "a report that's dated back counts from then, and stays in the history where it was made"
    with test_tabs {
  play(() => {
    lab = open_lab()
    week = lab.book_usual_week()
    go_to(march(4, 9))
    lab.mia.send(Server.replacements.confirm(week.replacement))
    tab = lab.bo.open_tab("/tubes/{lab.tube}")
    tab.click("Report contamination")
    expect tab.value("There since") == "2027-03-04T09:00"
    enter(tab, "Elements found", "Na")
    tab.type("There since", "2027-03-04T10:00")
    tab.click("Report")
    expect tab.is_visible("That time hasn't come yet.")
    tab.type("There since", "2027-03-03T13:00")
    tab.click("Report")
    expect lab.harm_to(week.late) == "Na" and lab.harm_to(week.early) == "nothing"

    go_to(march(4, 9) + 5m)
    _ = lab.bo.send(Server.reports.add(lab.tube, [:sodium], "", march(3, 13) - 1m))
    expect lab.harm_to(week.early) == "Na" and lab.found_by("exposed") == [copy week.early]
    expect lab.ann.send(Server.warnings.mine()).exposed.size == 1
    expect lab.held(march(4, 0)) == "Li and Na" and lab.held(march(3, 0)) == "nothing"
    expect lab.ann.open_tab("/tubes/{lab.tube}").texts(css("tbody tr"))[..2] == [
      "Mar 4, 2027, 9:05 AM Contamination There since Mar 3, 2027, 12:59 PM Bo Na",
      "Mar 4, 2027, 9:00 AM Contamination There since Mar 3, 2027, 1:00 PM Bo Na",
    ]

    wait(3s)
    tab.click("Withdraw the report on Thu, Mar 4, 9:05 AM")
    tab.click("Withdraw it")
    expect lab.found_by("exposed").is_empty()
    expect lab.ann.open_tab("/").texts(css(".notice p"))
      == ["Your “Late” on Mon, Mar 8 is at risk: Na turned up in Alumina 1."]
    expect lab.harm_to(week.late) == "Na" and lab.harm_to(week.early) == "nothing"
    expect tab.count(css("dialog")) == 0
      and tab.texts(css(".mark"))[..2]
        == ["There since Mar 3, 2027, 12:59 PM", "Withdrawn by Bo on Mar 4, 2027, 9:05 AM"]
  })
}

test "a report goes back up to 366 days, and one at a replacement's start is of the new tube" {
  play(() => {
    lab = open_lab()
    _ = lab.replace_tube(march(2, 9))
    go_to(march(4, 9))
    too_old = Server.reports.add(lab.tube, [:tin], "", march(4 - 366, 9) - 1m)
    expect refusal(() => lab.bo.send(too_old)) == "A report can only go back a year."
    _ = lab.bo.send(Server.reports.add(lab.tube, [:tin], "", march(4 - 366, 9) + 1m))
    _ = lab.bo.send(Server.reports.add(lab.tube, [:sulfur], "", march(2, 9) - 1ms))
    _ = lab.bo.send(Server.reports.add(lab.tube, [:lead], "", march(2, 9)))
    expect lab.held(march(2, 9)) == "S and Sn" and lab.held() == "Pb"
  })
}

test "a manager withdraws a report on a tube that has been thrown away, from the history"
    with test_tabs {
  play(() => {
    lab = open_lab()
    _ = lab.replace_tube(march(2, 9))
    go_to(march(4, 9))
    _ = lab.bo.send(Server.reports.add(lab.tube, [:lead], "", march(1, 12)))
    withdraw = "Withdraw the report on Thu, Mar 4, 9:00 AM"
    expect not lab.ann.open_tab("/tubes/{lab.tube}").is_visible(withdraw)
    tab = lab.mia.open_tab("/tubes/{lab.tube}")
    tab.click(withdraw)
    tab.type("Tell the lab why", "Wrong furnace")
    tab.click("Withdraw it")
    expect lab.held(march(2, 0)) == "nothing" and not tab.is_visible(withdraw)
  })
}

fn form_time(tab: BrowserTab) -> Moment {
  time.parse("{tab.value("There since")}:00Z") else panic("the field shows whole minutes")
}

test "a report whose time is left alone counts from then, though the tube is replaced meanwhile"
    with test_tabs {
  play(() => {
    lab = open_lab()
    first = reserve(lab.ann, plan(lab.tube, march(1, 10), "First", avoids: [:lead]))
    second = reserve(lab.ann, plan(lab.tube, march(1, 17), "Second", avoids: [:lead]))
    _ = lab.replace_tube(march(1, 14))
    go_to(march(1, 13) + 58m)
    tab = lab.bo.open_tab("/tubes/{lab.tube}")
    begin_report(tab, "Pb")
    wait(3m)
    expect tab.value("There since") == "2027-03-01T13:58"
    tab.click("Report")
    expect lab.harm_to(first) == "Pb" and lab.harm_to(second) == "nothing"
    expect lab.held() == "nothing"
    expect lab.ann.open_tab("/").texts(css(".exposure p"))
      == ["Your “First” on Mon, Mar 1 was exposed to Pb in Alumina 1."]

    wait(4m)
    begin_report(tab, "Sn")
    wait(30s)
    tab.click("Report")
    expect tab.texts(css("tbody tr"))[..2] == [
      "Mar 1, 2027, 2:05 PM Contamination Withdraw Bo Sn",
      "Mar 1, 2027, 2:01 PM Contamination There since Mar 1, 2027, 1:58 PM Withdraw Bo Pb",
    ]
  })
}

test "a report that's given up leaves nothing in the next one's form" with test_tabs {
  play(() => {
    lab = open_lab()
    tab = lab.bo.open_tab("/tubes/{lab.tube}")
    begin_report(tab, "Pb")
    tab.type("There since", "2027-02-20T10:00")
    tab.click("Cancel")

    go_to(march(1, 9) + 10m)
    tab.click("Report contamination")
    expect tab.value("There since") == "2027-03-01T09:10" and chips(tab).is_empty()
    enter(tab, "Elements found", "Sn")
    tab.click("Report")
    expect lab.held() == "Sn"
    expect tab.texts(css("tbody tr")) == ["Mar 1, 2027, 9:10 AM Contamination Withdraw Bo Sn"]
  })
}

// A scene has just one clock, so setting it back stands in for a device whose clock is ahead.
test "a report counts from what its form shows, whenever it's opened and sent" with test_tabs {
  set_time_limit(5m)
  lead = each(0s, 150s)
  play(() => {
    lab = open_lab()
    tab = lab.bo.open_tab("/")
    var rng = random.new(4)
    for round in 0..10 {
      tube = add_tube(lab.mia, TubeName.of("Tube {round}") else panic("it's short"))
      tab.visit("/tubes/{tube}")
      wait(1s * rng.below(60))
      begin_report(tab, "Pb")
      is_typed = rng.below(3) == 0
      if is_typed {
        tab.type("There since", "{form_time(tab) + 1m * [-2, 1][rng.below(2)]}"[..16])
      }

      wait(1s * rng.below([20, 200][round % 2]))
      move_clock(-lead)
      shown = form_time(tab)
      tab.click("Report")

      rows = lab.ann.send(Server.history.of_tube(tube, Query {})).rows
      if is_typed and Clock.now() < shown {
        expect rows.is_empty() and tab.is_visible("That time hasn't come yet.")
        continue
      }

      made = rows[0].at
      counts_from = lab.ann.send(Server.contents.of_tube(tube, march(2, 0))).sources[0].at
      expect counts_from == min(shown, made)
      is_same_minute = "{counts_from}"[..16] == "{made}"[..16]
      expect rows[0].since == if is_same_minute { none } else { some(shown) }
    }
  })
}

// New York's clocks show 1:30 twice on November 7, and this run starts at the second of those.
test "what a run left is reported from its very start, once it has begun" with test_tabs {
  play(() => {
    lab = open_lab()
    begins = march(252, 6) + 30m + 20s
    id = reserve(lab.bo, plan(lab.tube, begins))
    expect not lab.ann.open_tab("/runs/{id}").is_visible("Report what it left")
    go_to(begins + 1h)
    tab = tab_in_zone("Ann", "America/New_York", "/runs/{id}")
    tab.click("Report what it left")
    expect tab.value("There since").starts_with("2027-11-07T01:30")
    enter(tab, "Elements found", "Pb")
    tab.click("Report")
    expect tab.count(css("dialog")) == 0
    expect stored_rows("reports")[0].value.contains("{begins.ms()}")
  })
}
