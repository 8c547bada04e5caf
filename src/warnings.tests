import test_tabs { css }
import server/scenarios { move_clock, wait }
import ./lab { booked, march, open_lab, plan, reserve }
import ./main { play }
import ./reports
import ./tubes { add_tube }

with scenarios, test_tabs

test "a run's owner and the manager are warned of a risk, until the tube is replaced first" {
  play(() => {
    lab = open_lab()
    _ = reserve(lab.ann, plan(lab.tube, march(3, 9), "Pure", avoids: [:lead, :iron]))
    _ = lab.bo.send(Server.reports.add(lab.tube, [:lead, :tin], ""))
    (anns, bos, mias) = (lab.ann.open_tab("/"), lab.bo.open_tab("/"), lab.mia.open_tab("/"))
    expect anns.texts(css(".notice p"))
      == ["Your “Pure” on Wed, Mar 3 is at risk: Pb turned up in Alumina 1."]
    expect mias.texts(css(".notice p"))
      == ["Ann's “Pure” on Wed, Mar 3 is at risk: Pb turned up in Alumina 1."]
    expect bos.count(css(".notice")) == 0

    _ = lab.replace_tube(march(2, 9))
    wait(3s)
    expect anns.count(css(".notice")) == 0
  })
}

test "a warning lasts while the run is under way, and then stays only on its own page" {
  play(() => {
    lab = open_lab()
    id = reserve(lab.ann, plan(lab.tube, march(1, 10), avoids: [:lead]))
    move_clock(2h)
    _ = lab.bo.send(Server.reports.add(lab.tube, [:lead], ""))
    expect lab.ann.open_tab("/").count(css(".notice")) == 1
    move_clock(4h)
    expect lab.ann.open_tab("/").count(css(".notice")) == 0
    expect lab.ann.open_tab("/runs/{id}").has_text(css(".alert"), "It may have been spoiled.")
  })
}

test "an owner moves a run that's at risk to a clean tube" {
  play(() => {
    lab = open_lab()
    _ = (add_tube(lab.mia, "Spare"), reserve(lab.ann, plan(lab.tube, march(3, 9), avoids: [:lead])))
    _ = lab.bo.send(Server.reports.add(lab.tube, [:lead], ""))
    tab = lab.ann.open_tab("/runs")
    tab.click("Find another time")
    expect tab.texts(css(".offer h3")) == ["Spare"]
    tab.click("Spare, Wed, Mar 3, 8:00 AM")
    tab.click("Save changes")
    expect tab.is_visible("Ann's run in Spare") and not tab.is_visible("At risk")
  })
}

test "only its owner is told why a run was canceled, until they dismiss that" {
  play(() => {
    lab = open_lab()
    lab.mia.send(Server.booking.cancel(booked(lab.ann, plan(lab.tube, march(3, 9))), "Rewiring."))
    expect lab.bo.open_tab("/").count(css(".notice")) == 0
    tab = lab.ann.open_tab("/")
    expect tab.is_visible("Mia canceled your “Powder” on Wed, Mar 3: Rewiring.")
    tab.click("Dismiss")
    expect tab.count(css(".notice")) == 0
  })
}
