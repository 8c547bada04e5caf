// Scenes for a tube's own page.
import test_tabs { css }
import server/scenarios
import ./forms { enter }
import ./lab { march, open_lab, plan, reserve }
import ./main { play }
import ./reports

with scenarios, test_tabs

test "each element is traced to the first run that brought it into this tube" {
  play(() => {
    lab = open_lab()
    _ = reserve(lab.bo, plan(lab.tube, march(1, 10), "Old", leaves: [:lithium, :sodium]))
    _ = lab.bo.send(Server.reports.add(lab.tube, [:tin], ""))
    _ = lab.replace_tube(march(2, 9))
    _ = reserve(lab.bo, plan(lab.tube, march(4, 9), "LFP", leaves: [:lithium, :iron]))
    _ = reserve(lab.ann, plan(lab.tube, march(3, 9), "LCO", leaves: [:lithium, :cobalt]))
    _ = reserve(lab.ann, plan(lab.tube, march(5, 9), "Again", leaves: [:cobalt]))
    _ = reserve(lab.ann, plan(lab.tube, march(8, 9), "Later", leaves: [:lead]))

    tab = lab.ann.open_tab("/tubes?day=2027-03-05")
    tab.click("Alumina 1")
    expect tab.texts(css(".cell.lit")) == ["Li", "Fe", "Co"]
    expect tab.texts(css(".sources li")) == ["LCO Ann · Wed, Mar 3 Li Co", "LFP Bo · Thu, Mar 4 Fe"]
    tab.type("Date", "2027-03-02")
    expect tab.is_visible("Nothing has left a trace. The tube is clean.")
    tab.click("Now")
    expect tab.texts(css(".sources .symbol")) == ["Sn"]
  })
}

test "a researcher reports contamination, which only they or a manager can withdraw" {
  play(() => {
    lab = open_lab()
    tab = lab.ann.open_tab("/tubes/{lab.tube}")
    tab.click("Report contamination")
    tab.click("Report")
    expect tab.is_visible("Choose the elements that were found.")
    enter(tab, "Elements found", "Pb")
    tab.type("What happened", "A spill")
    tab.click("Report")
    expect tab.texts(css(".cell.lit")) == ["Pb"] and tab.is_visible("A spill")
    expect not lab.bo.open_tab("/tubes/{lab.tube}").is_visible("Withdraw")
    expect lab.mia.open_tab("/tubes/{lab.tube}").is_visible("Withdraw")

    tab.click("Withdraw")
    tab.click("Withdraw it")
    expect tab.texts(css(".cell.lit")).is_empty()
  })
}

test "a report can be withdrawn on its tube's page, but not on a run's, which shows only part" {
  play(() => {
    lab = open_lab()
    id = reserve(lab.ann, plan(lab.tube, march(2, 9), avoids: [:lead]))
    _ = lab.bo.send(Server.reports.add(lab.tube, [:lead, :tin], ""))
    (who, may_withdraw) = each((lab.ann, false), (lab.bo, true), (lab.mia, true))
    tab = who.open_tab("/runs/{id}")
    expect tab.texts(css(".sources li")) == ["Reported contamination Bo · Mon, Mar 1 Pb"]
    tab.click("Alumina 1")
    expect tab.texts(css(".sources .symbol")) == ["Sn", "Pb"]
    expect tab.texts(css(".sources button")) == if may_withdraw { ["Withdraw"] } else { [] }
  })
}

test "a manager renames a tube, retires it and brings it back" {
  play(() => {
    lab = open_lab()
    expect not lab.ann.open_tab("/tubes/{lab.tube}").is_visible("Manage")
    tab = lab.mia.open_tab("/tubes/{lab.tube}")
    tab.click("Manage")
    tab.click("Edit")
    tab.type("Name", "Big Red")
    tab.click("Save")
    tab.click("Manage")
    tab.click("Retire")
    expect tab.texts(css("h1")) == ["Big Red Retired"] and not tab.is_visible("Reserve this tube")
    tab.click("Manage")
    tab.click("Bring back into service")
    expect tab.is_visible("Reserve this tube")
  })
}
