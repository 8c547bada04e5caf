import calls { Seen }
import server/scenarios { wait }
import ./booking
import ./lab { march, open_lab, plan, refusal, reserve }
import ./main { play }
import ./replacements { Removal }

with scenarios

test "a report keeps sensitive runs out until it's withdrawn" {
  play(() => {
    lab = open_lab()
    expect refusal(() => lab.bo.send(Server.reports.add(lab.tube, [], "")))
      == "Choose the elements that were found."
    id = lab.bo.send(Server.reports.add(lab.tube, [:sulfur, :lead], "A crucible cracked."))
    picky = plan(lab.tube, march(2, 9), avoids: [:sulfur])
    expect refusal(() => reserve(lab.ann, picky))
      == "Bo reported S in the tube, which your sample can't tolerate."

    expect refusal(() => lab.ann.send(Server.reports.withdraw(id))) == "That isn't your report."
    each(lab.bo, lab.mia).send(Server.reports.withdraw(id))
    _ = reserve(lab.ann, picky)
  })
}

test "a replacement that rescues a run from a report has to stay" {
  play(() => {
    lab = open_lab()
    _ = reserve(lab.ann, plan(lab.tube, march(5, 9), avoids: [:sulfur]))
    _ = lab.bo.send(Server.reports.add(lab.tube, [:sulfur], ""))
    removal = Seen.of(Removal { replacement_id: lab.replace_tube(march(3, 9)), own_run_ids: [] })
    expect refusal(() => lab.mia.send(Server.replacements.remove(removal)))
      .ends_with("would spoil Ann's “Powder”.")
  })
}

test "a run that a report has put at risk can still be ended early" {
  play(() => {
    lab = open_lab()
    id = reserve(lab.ann, plan(lab.tube, march(1, 10), avoids: [:sulfur]))
    _ = lab.bo.send(Server.reports.add(lab.tube, [:sulfur], ""))
    wait(90m)
    lab.ann.send(Server.booking.end_early(id))
  })
}
