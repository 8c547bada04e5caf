import calls { Seen }
import tasks
import test_tabs { css }
import extra/data_table { Query }
import server/scenarios { kill, move_clock, start, wait }
import ./booking
import ./lab { march, open_lab, plan, refusal, reserve }
import ./main { play }
import ./replacements { Removal }
import ./warnings
import ./history

with scenarios

test "a report keeps sensitive runs out until it's withdrawn" {
  play(() => {
    lab = open_lab()
    expect refusal(() => lab.bo.send(Server.reports.add(lab.tube, [], "")))
      == "Choose the elements that were found."
    id = lab.bo.send(Server.reports.add(lab.tube, [:sulfur, :lead], "A crucible cracked."))
    picky = plan(lab.tube, march(2, 9), avoids: [:sulfur])
    expect refusal(() => reserve(lab.ann, picky))
      == "Bo reported S in the tube, which your sample can't tolerate."

    expect refusal(() => lab.ann.send(Server.reports.withdraw(id))) == "That isn't your report."
    each(lab.bo, lab.mia).send(Server.reports.withdraw(id, "Wrong furnace"))
    _ = reserve(lab.ann, picky)
  })
}

test "whoever was warned can find out who withdrew the report, and why" with test_tabs {
  play(() => {
    lab = open_lab()
    _ = reserve(lab.ann, plan(lab.tube, march(5, 9), avoids: [:lead]))
    move_clock(1h)
    id = lab.bo.send(Server.reports.add(lab.tube, [:lead], "A crucible cracked"))
    expect lab.ann.send(Server.warnings.mine()).at_risk.size == 1

    move_clock(1h)
    expect refusal(() => lab.ann.send(Server.reports.withdraw(id, "No")))
      == "That isn't your report."
    expect refusal(() => lab.mia.send(Server.reports.withdraw(id, " ")))
      == "Say why it's being withdrawn."
    mias = lab.mia.open_tab("/tubes/{lab.tube}")
    mias.click("Withdraw")
    mias.type("Tell the lab why", "Wrong furnace")
    mias.click("Withdraw it")
    expect mias.count(css("dialog")) == 0
    if each(false, true) {
      kill()
      start([])
    }

    expect lab.ann.send(Server.warnings.mine()).at_risk.is_empty()
    tab = lab.ann.open_tab("/tubes/{lab.tube}?day=2027-03-01")
    expect tab.is_visible("Nothing has left a trace. The tube is clean.")
    row = "Mar 1, 2027, 10:00 AM Contamination A crucible cracked Withdrawn by Mia on Mar 1, 2027, 11:00 AM: Wrong furnace Bo Pb"
    for search in ["", "withdrawn", "Pb", "Bo", "Mia", "furnace", "crucible", "Ann"] {
      tab.type(css("[type=search]"), search)
      wait(1s)
      expect (tab.texts(css("tbody tr")) == [row]) == (search != "Ann")
    }
  })
}

test "withdrawing a report again changes nothing" with test_tabs {
  play(() => {
    lab = open_lab()
    id = lab.bo.send(Server.reports.add(lab.tube, [:sulfur], ""))
    lab.bo.send(Server.reports.withdraw(id))
    move_clock(1h)
    each(lab.mia, lab.bo).send(Server.reports.withdraw(id, "Duplicate"))
    expect lab.ann.open_tab("/tubes/{lab.tube}").texts(css("tbody tr"))
      == ["Mar 1, 2027, 9:00 AM Contamination Withdrawn by Bo on Mar 1, 2027, 9:00 AM Bo S"]
  })
}

test "if two people withdraw a report at once, the history has just one of them" {
  play(() => {
    lab = open_lab()
    id = lab.bo.send(Server.reports.add(lab.tube, [:sulfur], ""))
    _ = tasks.map(each([true, false], [false, true]), is_author => {
      if is_author { return lab.bo.send(Server.reports.withdraw(id)) }
      lab.mia.send(Server.reports.withdraw(id, "Duplicate"))
    })

    rows = lab.ann.send(Server.history.of_tube(lab.tube, Query {})).rows
    expect rows.size == 1
      and rows[0].mark is some(:withdrawn(it))
      and ["Bo: ", "Mia: Duplicate"].has("{it.person}: {it.reason}")
  })
}

test "a replacement that rescues a run from a report has to stay" {
  play(() => {
    lab = open_lab()
    _ = reserve(lab.ann, plan(lab.tube, march(5, 9), avoids: [:sulfur]))
    _ = lab.bo.send(Server.reports.add(lab.tube, [:sulfur], ""))
    removal = Seen.of(Removal { replacement_id: lab.replace_tube(march(3, 9)), own_run_ids: [] })
    expect refusal(() => lab.mia.send(Server.replacements.remove(removal)))
      .ends_with("would spoil Ann's “Powder”.")
  })
}

test "a run that a report has put at risk can still be ended early" {
  play(() => {
    lab = open_lab()
    id = reserve(lab.ann, plan(lab.tube, march(1, 10), avoids: [:sulfur]))
    _ = lab.bo.send(Server.reports.add(lab.tube, [:sulfur], ""))
    wait(90m)
    lab.ann.send(Server.booking.end_early(id))
  })
}
