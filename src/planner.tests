// Scenes for the screens that reserve a run and change one.
import calls { Edit }
import test_tabs { BrowserTab, css }
import server/scenarios { stored_rows, wait }
import ./booking { Plan }
import ./forms { enter, fill_in_sample }
import ./lab { march, open_lab, plan, reserve, tab_in_zone }
import ./main { play }
import ./runs
import ./tubes { add_tube }

with scenarios, test_tabs

// Takes what it leaves from the guess that its name gives.
fn describe_sample(tab: BrowserTab, name: Str, avoids: Str = "") {
  fill_in_sample(tab, name)
  tab.click("Add to what it leaves")
  if not avoids.is_empty() { enter(tab, "Can't tolerate", avoids) }
}

test "a researcher describes a sample, compares the offers and reserves one" {
  play(() => {
    lab = open_lab()
    (cathodes, salty) = (add_tube(lab.mia, "Cathodes"), add_tube(lab.mia, "Salty"))
    _ = reserve(lab.bo, plan(cathodes, march(2, 9), leaves: [:lithium, :nickel]))
    _ = reserve(lab.bo, plan(cathodes, march(1, 10), leaves: [:nickel], hours: 23))
    _ = reserve(lab.bo, plan(salty, march(1, 10), "NVP", leaves: [:sodium]))

    tab = lab.ann.open_tab("/reserve")
    expect tab.is_disabled("Reserve this time")
    describe_sample(tab, "LiCoO2", avoids: "na")
    expect tab.texts(css(".offer h3")) == ["Cathodes", "Alumina 1"]
    expect tab.texts(css(".offer .badge")) == ["Best match", "Soonest"]
    expect tab.texts(css(".offer .carried .symbol")) == ["Li"]
    expect tab.texts(css(".offer .added .symbol")) == ["Co", "Li", "Co"]
    expect tab.texts(css(".ruled-out small"))
      == ["By then the tube holds Na from Bo's “NVP”, which your sample can't tolerate."]

    tab.click("Cathodes, Tue, Mar 2, 1:00 PM")
    expect tab.is_visible("Free and safe. It ends on Wed, Mar 3, 1:00 AM")
    tab.click("Reserve this time")
    expect tab.is_visible("Ann's run in Cathodes")
    expect tab.texts(css(".facts dd"))[..4]
      == ["Tue, Mar 2, 1:00 PM – Wed, Mar 3, 1:00 AM (12h)", "900 °C", "Li Co", "Na"]
  })
}

test "a suggestion says that it's a guess, and lists nothing until it's accepted" {
  play(() => {
    tab = open_lab().ann.open_tab("/reserve")
    tab.type("Sample", "P2–Na0.67Mn1−yCoyO2 at 800 °C")
    expect tab.texts(css(".suggestion span"))
      == ["That name suggests Na, Mn and Co. This is only a guess from the name, so check it."]

    expect tab.count(css(".chip")) == 0
    tab.click("Add to what it leaves")
    expect tab.count(css(".chip")) == 3 and tab.count(css(".suggestion")) == 0
  })
}

test "a booked run keeps its lists, whatever its name now suggests" {
  play(() => {
    lab = open_lab()
    first = plan(lab.tube, march(2, 9), "LiNi1-xCoxO2 800C", leaves: [:lithium, :carbon, :nickel])
    id = reserve(lab.ann, first)
    tab = lab.ann.open_tab("/runs/{id}/change")
    expect tab.has_text(css(".suggestion"), "That name suggests Co.")
    tab.click("Alumina 1, Tue, Mar 2, 8:00 AM")
    tab.click("Save changes")
    expect lab.ann.send(Server.runs.details(id)).plan == Plan { ..first, start: march(2, 8) }
  })
}

test "the cobalt in a formula with a variable amount keeps a sensitive sample out" {
  play(() => {
    lab = open_lab()
    ann = lab.ann.open_tab("/reserve")
    describe_sample(ann, "LiNi1-xCoxO2")
    ann.click("Alumina 1, Tue, Mar 2, 8:00 AM")
    ann.click("Reserve this time")

    bo = lab.bo.open_tab("/reserve?tube={lab.tube}")
    describe_sample(bo, "LiNiO2", avoids: "Co")
    bo.type("Start", "2027-03-03T09:00")
    expect bo.has_text(css(".decision"), "holds Co from Ann's “LiNi1-xCoxO2”")
    bo.click("Reserve this time")
    expect stored_rows("runs").size == 1
    expect ann.texts(css(".facts dd"))[2] == "Li Co Ni"
  })
}

test "a time that someone has just made unsafe is refused, and says why" {
  play(() => {
    lab = open_lab()
    tab = lab.ann.open_tab("/reserve")
    describe_sample(tab, "LiCoO2")
    tab.click("Alumina 1, Tue, Mar 2, 8:00 AM")
    tab.set_network(:late_request(5s))
    tab.click("Reserve this time")
    _ = reserve(lab.bo, plan(lab.tube, march(9, 9), "LNO", avoids: [:cobalt]))
    wait(10s)
    expect tab.has_text(css(".decision"), "Your Co would spoil Bo's “LNO”")
    expect stored_rows("runs").size == 1 and tab.value("Sample") == "LiCoO2"
  })
}

test "a reservation whose reply is lost is made once" {
  play(() => {
    tab = open_lab().ann.open_tab("/reserve")
    describe_sample(tab, "LiCoO2")
    tab.click("Alumina 1, Tue, Mar 2, 8:00 AM")
    tab.set_network(:lost_reply(1), only: "/_calls/booking/reserve")
    tab.click("Reserve this time")
    wait(1m)
    expect tab.is_visible("Ann's run in Alumina 1") and stored_rows("runs").size == 1
  })
}

test "offers and a typed time are both on the researcher's own clock" {
  play(() => {
    lab = open_lab()
    tab = tab_in_zone("Ann", "America/New_York", "/reserve?tube={lab.tube}")
    describe_sample(tab, "LiCoO2")
    expect tab.is_visible("Alumina 1, Mon, Mar 1, 8:00 AM")
    tab.type("Start", "2027-03-06T22:30")
    tab.click("Reserve this time")
    expect lab.ann.send(Server.runs.mine())[0].booking.span.start == march(7, 3) + 30m
  })
}

test "elements can be picked from the periodic table, and unpicked" {
  play(() => {
    tab = open_lab().ann.open_tab("/reserve")
    tab.click("Leaves behind: periodic table")
    for element in ["Iron", "Sulfur", "Lithium", "Sulfur"] { tab.click(element) }
    expect tab.texts(css(".picker .lit")) == ["Li", "Fe"]
    expect tab.count(css(".chip")) == 2
  })
}

test "elements that are typed count without Enter, and a mistyped one is pointed out" {
  play(() => {
    tab = open_lab().ann.open_tab("/reserve")
    tab.type("Can't tolerate", "s sodium Qq tin")
    tab.click("Sample")
    expect tab.is_visible("There's no element called “Qq”.")
    tab.click("Can't tolerate: periodic table")
    expect tab.texts(css(".picker .lit")) == ["Na", "S", "Sn"]
  })
}

test "a sample lasts through a look at the tubes, but not once it's reserved" {
  play(() => {
    tab = open_lab().ann.open_tab("/reserve")
    describe_sample(tab, "LiCoO2", avoids: "Na")
    tab.click("Tubes")
    tab.click("Reserve")
    expect tab.value("Sample") == "LiCoO2" and tab.count(css(".chip")) == 3

    tab.click("Alumina 1, Tue, Mar 2, 8:00 AM")
    tab.click("Reserve this time")
    tab.click("Reserve")
    expect tab.value("Sample") == "" and tab.count(css(".chip")) == 0
  })
}

test "a reload doesn't bring back half of a sample" {
  play(() => {
    tab = open_lab().ann.open_tab("/reserve")
    describe_sample(tab, "LiCoO2", avoids: "Na")
    tab.reload()
    expect tab.value("Sample") == "" and tab.value("Hours, with cooling") == ""
  })
}

test "a run is moved, but not over a change that was made elsewhere" {
  play(() => {
    lab = open_lab()
    first = plan(lab.tube, march(2, 9), "LCO", leaves: [:cobalt])
    id = reserve(lab.ann, first)
    tab = lab.ann.open_tab("/runs/{id}")
    tab.click("Change")
    tab.click("Alumina 1, Tue, Mar 2, 8:00 AM")
    tab.click("Save changes")
    expect tab.texts(css(".facts dd"))[0] == "Tue, Mar 2, 8:00 AM – 12:00 PM (4h)"

    tab.click("Change")
    moved = Plan { ..first, start: march(2, 8) }
    _ = lab.ann.send(Server.booking.change(id, Edit.of(moved, Plan { ..moved, hours: 9 })))
    wait(3s)
    tab.click("Alumina 1, Wed, Mar 3, 8:00 AM")
    tab.click("Save changes")
    expect tab.has_text(css("main"), "This run has been changed elsewhere.")
    expect lab.ann.send(Server.runs.details(id)).plan.hours == 9
  })
}

test "a run can be repeated" {
  play(() => {
    lab = open_lab()
    id = reserve(lab.ann, plan(lab.tube, march(1, 10), "LCO", leaves: [:cobalt]))
    tab = lab.ann.open_tab("/runs/{id}")
    tab.click("Run again")
    tab.click("Alumina 1, Mon, Mar 1, 2:00 PM")
    tab.click("Reserve this time")
    both = lab.ann.send(Server.runs.mine())
    expect both.size == 2 and both[0].booking.sample == both[1].booking.sample
  })
}
