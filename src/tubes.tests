import calls { Edit }
import tasks
import test_tabs { css }
import server/scenarios { TestClient, anonymous, kill, move_clock, start }
import ./account { joined, signed_in }
import ./lab { accepted, booked, march, open_lab, plan, refusal, reserve }
import ./main { play }
import ./state { TubeName }
import ./timeline { Celsius }
import ./booking
import ./runs
import ./agenda

pub fn add_tube(manager: TestClient, name: TubeName, max_temperature: Celsius = 1_200) -> Text {
  manager.send(Server.tubes.add(TubeDetails { name, description: "", max_temperature }))
}

test "only a manager adds a tube, and only the lab's people see it" with scenarios {
  play(() => {
    ann = joined("ann")
    expect add_tube(ann, "Ann's own") fails e and e.kind is :forbidden
    _ = add_tube(signed_in("admin"), "Alumina 1")
    kill()
    start([])
    expect ann.send(Server.tubes.list()).map(tube => Text(tube.details.name)) == ["Alumina 1"]
    expect anonymous().send(Server.tubes.list()) fails e and e.kind is :signed_out
  })
}

test "a tube isn't derated or retired under a run that's booked in it" with scenarios {
  play(() => {
    lab = open_lab()
    seen = booked(lab.ann, plan(lab.tube, march(2, 9), temperature: 900))
    details = copy lab.mia.send(Server.tubes.list())[0].details
    derating = Server.tubes.update(lab.tube, Edit.of(details, TubeDetails {
      ..details,
      max_temperature: 899,
    }))

    retiring = Server.tubes.set_retired(lab.tube, true)
    expect refusal(() => lab.mia.send(derating)) == "Ann's “Powder” is booked at 900 °C."
    expect refusal(() => lab.mia.send(retiring))
      == "This tube can't be retired while Ann's “Powder” is booked in it."

    lab.ann.send(Server.booking.cancel(seen, ""))
    expect lab.mia.send(derating).max_temperature == 899
    lab.mia.send(retiring)
    expect refusal(() => reserve(lab.ann, plan(lab.tube, march(2, 9))))
      == "Alumina 1 has been retired."
    expect refusal(() => lab.replace_tube(march(2, 9))) == "Alumina 1 has been retired."

    lab.mia.send(Server.tubes.set_retired(lab.tube, false))
    _ = reserve(lab.ann, plan(lab.tube, march(2, 9)))
  })
}

test "a tube isn't retired until its planned replacement is removed, so it keeps its residue"
    with scenarios, test_tabs {
  play(() => {
    lab = open_lab()
    _ = reserve(lab.bo, plan(lab.tube, march(1, 10), leaves: [:sodium]))
    _ = lab.replace_tube(march(3, 9))
    move_clock(6h)
    tab = lab.mia.open_tab("/tubes/{lab.tube}")
    tab.click("Manage")
    tab.click("Retire")
    expect tab.texts(css("h1")) == ["Alumina 1"]
    expect tab.is_visible("This tube has a replacement planned. Remove that before you retire it.")

    tab.click(css(".replacement button", text: "Remove"))
    tab.click("Remove it")
    tab.click("Manage")
    tab.click("Retire")
    expect tab.texts(css("h1")) == ["Alumina 1 Retired"]

    move_clock(72h)
    tab.click("Manage")
    tab.click("Bring back into service")
    expect tab.texts(css(".cell.lit")) == ["Na"]
    expect refusal(() => reserve(lab.ann, plan(lab.tube, march(5, 9), avoids: [:sodium])))
      .contains("holds Na")
  })
}

test "a replacement that has begun doesn't keep a tube from being retired" with scenarios {
  play(() => {
    lab = open_lab()
    _ = lab.replace_tube(march(1, 10))
    move_clock(each(90m, 4h))
    lab.mia.send(Server.tubes.set_retired(lab.tube, true))
    expect lab.ann.send(Server.tubes.list())[0].is_retired
  })
}

test "a tube's retirement and a run that's asked for at once can't both succeed" with scenarios {
  play(() => {
    lab = open_lab()
    answers = tasks.map(each([true, false], [false, true]), is_retiring => {
      if is_retiring {
        return refusal(() => lab.mia.send(Server.tubes.set_retired(lab.tube, true)))
      }

      refusal(() => reserve(lab.ann, plan(lab.tube, march(2, 9))))
    })

    expect answers.count(answer => answer == accepted) == 1
    is_retired = lab.ann.send(Server.tubes.list())[0].is_retired
    expect lab.ann.send(Server.runs.mine()).is_empty() == is_retired
  })
}

test "nor can its retirement and a replacement that's scheduled at once" with scenarios {
  play(() => {
    lab = open_lab()
    answers = tasks.map(each([true, false], [false, true]), is_retiring => {
      if not is_retiring { return refusal(() => lab.replace_tube(march(2, 9))) }
      refusal(() => lab.mia.send(Server.tubes.set_retired(lab.tube, true)))
    })

    expect answers.count(answer => answer == accepted) == 1
    is_retired = lab.ann.send(Server.tubes.list())[0].is_retired
    expect lab.ann.send(Server.agenda.of_tube(lab.tube)).is_empty() == is_retired
  })
}

test "a manager adds a tube on the page, but not two with one name" with scenarios, test_tabs {
  play(() => {
    tab = signed_in("admin").open_tab("/tubes")
    expect tab.is_visible("No tubes yet")
    for name in ["Quartz 1", " quartz 1"] {
      tab.click("Add a tube")
      tab.type("Name", name)
      tab.type("Hottest it can stand, in °C", "1100")
      tab.click("Add")
    }

    expect tab.is_visible("Another tube already has that name.")
    tab.click("Cancel")
    expect tab.texts(css(".tube-card h2")) == ["Quartz 1"]
    expect not joined("ann").open_tab("/tubes").is_visible("Add a tube")
  })
}
