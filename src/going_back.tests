// Scenes for leaving "Reserve", "Change" or "Run again" and coming back.
import calls { Edit }
import random
import test_tabs { BrowserTab, css }
import server/scenarios { wait }
import ./booking { Plan }
import ./forms { chips, enter, fill_in_sample, plan_a_run }
import ./lab { Lab, march, open_lab, plan, refusal, reserve }
import ./main { play }
import ./runs
import ./tubes { add_tube }

with scenarios, test_tabs

// What a form shows. `tube` is an id.
data Shown {
  name: Text = "",
  avoids: List<Text> = [],
  hours: Text = "",
  tube: Text = "",
  start: Text = "",
}

fn shown(tab: BrowserTab) -> Shown {
  Shown {
    name: tab.value("Sample"),
    avoids: chips(tab),
    hours: tab.value("Hours, with cooling"),
    tube: tab.value("Tube"),
    start: tab.value("Start"),
  }
}

test "a form is as it was left after a look at a tube that's ruled out, and is saved so" {
  form = each("Change", "Run again", "Reserve")
  play(() => {
    lab = open_lab()
    _ = reserve(lab.bo, plan(add_tube(lab.mia, "Salty"), march(1, 10), leaves: [:sodium]))
    id = reserve(lab.ann, plan(lab.tube, march(2, 9)))
    tab = lab.ann.open_tab("/runs/{id}")
    tab.click(form)
    enter(tab, "Can't tolerate", "Na")
    tab.type("Tube", "Alumina 1")
    plan_a_run(tab, "Batch 2", hours: 6)
    tab.click(css(".ruled-out a"))
    expect tab.title() == "Salty"
    tab.back()
    expect shown(tab) == Shown {
      name: "Batch 2",
      avoids: ["Na"],
      hours: "6",
      tube: lab.tube,
      start: "2027-03-03T09:00",
    }

    expect not tab.screen().contains("You had typed")

    tab.click(css(".decision button"))
    saved_id = tab.address().replace("/runs/", "")
    expect (saved_id == id) == (form == "Change")
    expect lab.ann.send(Server.runs.details(saved_id)).plan
      == plan(lab.tube, march(3, 9), "Batch 2", avoids: [:sodium], hours: 6, temperature: 900)
    expect refusal(() => reserve(lab.bo, plan(lab.tube, march(1, 20), leaves: [:sodium])))
      .starts_with("Your Na would spoil Ann's “Batch 2”")
  })
}

fn go_to_run_form(tab: BrowserTab, run_name: Str, form: Str) {
  tab.click("My runs")
  tab.click(run_name)
  tab.click(form)
}

test "what's kept is for one form of one run, and isn't saved over a change made elsewhere" {
  play(() => {
    lab = open_lab()
    id = reserve(lab.ann, plan(lab.tube, march(2, 9), "First"))
    _ = reserve(lab.ann, plan(lab.tube, march(3, 9), "Second"))
    tab = lab.ann.open_tab("/")
    go_to_run_form(tab, "First", "Change")
    enter(tab, "Can't tolerate", "Na")
    for (run_name, form) in [
      ("Second", "Change"),
      ("First", "Run again"),
      ("First", "Reserve"),
      ("First", "Change"),
    ] {
      go_to_run_form(tab, run_name, form)
      expect shown(tab).avoids.is_empty()
    }

    enter(tab, "Can't tolerate", "Na")
    tab.click("Tubes")
    other = lab.ann.open_tab("/runs/{id}/change")
    enter(other, "Can't tolerate", "K")
    other.click("Save changes")
    tab.back()
    wait(3s)
    expect shown(tab).avoids == ["Na"]
    tab.click("Save changes")
    expect tab.has_text(css("main"), "This run has been changed elsewhere.")
    expect lab.ann.send(Server.runs.details(id)).plan.sample.avoids == [:potassium]

    tab.reload()
    expect shown(tab).avoids == ["K"]
  })
}

test "an offer that was picked is kept too, even over a start that was typed first" {
  form = each("Change", "Run again", "Reserve")
  play(() => {
    lab = open_lab()
    tab = lab.ann.open_tab("/runs/{reserve(lab.ann, plan(lab.tube, march(2, 9)))}")
    tab.click(form)
    tab.type("Peak temperature, °C", "900")
    tab.type("Hours, with cooling", "6")
    tab.type("Start", "2027-03-09T09:00")
    tab.click("Alumina 1, Wed, Mar 3, 8:00 AM")
    tab.click("Tubes")
    tab.back()
    expect shown(tab).tube == lab.tube and shown(tab).start == "2027-03-03T08:00"
    expect not tab.screen().contains("You had typed")
  })
}

test "“Reserve this tube” keeps the sample, and Back still finds the earlier tube and start" {
  play(() => {
    lab = open_lab()
    spare = add_tube(lab.mia, "Spare")
    tab = lab.ann.open_tab("/reserve")
    enter(tab, "Can't tolerate", "Na")
    tab.type("Tube", "Alumina 1")
    tab.type("Start", "2027-03-03T09:00")
    for link in ["Tubes", "Spare", "Reserve this tube"] { tab.click(link) }
    expect shown(tab) == Shown { avoids: ["Na"], tube: spare }
    for _ in 0..3 { tab.back() }
    expect shown(tab) == Shown { avoids: ["Na"], tube: lab.tube, start: "2027-03-03T09:00" }
  })
}

test "“Leave it as it is” gives the changes up" {
  play(() => {
    lab = open_lab()
    tab = lab.ann.open_tab("/runs/{reserve(lab.ann, plan(lab.tube, march(2, 9)))}/change")
    enter(tab, "Can't tolerate", "Na")
    tab.click("Leave it as it is")
    tab.back()
    expect shown(tab).avoids.is_empty()
  })
}

test "“Reserve” keeps its sample while another run is repeated, and nothing once it's saved" {
  play(() => {
    lab = open_lab()
    _ = reserve(lab.ann, plan(lab.tube, march(2, 9), "First"))
    tab = lab.ann.open_tab("/reserve")
    tab.type("Sample", "Draft")
    enter(tab, "Can't tolerate", "Na")
    go_to_run_form(tab, "First", "Run again")
    expect shown(tab) == Shown { name: "First", hours: "4" }
    tab.click("Alumina 1, Wed, Mar 3, 8:00 AM")
    tab.click("Reserve this time")

    tab.click("Reserve")
    expect shown(tab) == Shown { name: "Draft", avoids: ["Na"] }
    fill_in_sample(tab, "Draft", hours: 4)
    tab.click("Alumina 1, Thu, Mar 4, 8:00 AM")
    tab.click("Reserve this time")
    tab.back()
    expect shown(tab) == Shown {}
    expect lab.ann.send(Server.runs.mine()).map(it => it.booking.span.start)
      == [march(2, 9), march(3, 8), march(4, 8)]
  })
}

test "“Reserve” has one sample, whichever address it's changed or saved at" {
  play(() => {
    lab = open_lab()
    spare = add_tube(lab.mia, "Spare")
    tab = lab.ann.open_tab("/reserve")
    tab.type("Tube", "Alumina 1")
    plan_a_run(tab, "Draft")
    for link in ["Tubes", "Spare", "Reserve this tube"] { tab.click(link) }
    tab.type("Sample", "Renamed")
    for _ in 0..3 { tab.back() }
    first_slot = Shown { tube: lab.tube, start: "2027-03-03T09:00" }
    expect shown(tab) == Shown { ..first_slot, name: "Renamed", hours: "12" }

    for _ in 0..3 { tab.forward() }
    tab.click("Spare, Tue, Mar 2, 8:00 AM")
    tab.click("Reserve this time")
    tab.back()
    expect shown(tab) == Shown { tube: spare }
    for _ in 0..3 { tab.back() }
    expect shown(tab) == first_slot
  })
}

test "after a change is saved, Back and a reload both start from the saved run" {
  play(() => {
    lab = open_lab()
    id = reserve(lab.ann, plan(lab.tube, march(2, 9)))
    tab = lab.ann.open_tab("/runs/{id}/change")
    enter(tab, "Can't tolerate", "Na")
    tab.click("Save changes")
    tab.back()
    expect shown(tab).avoids == ["Na"]
    tab.type("Hours, with cooling", "6")
    tab.click("Save changes")
    expect tab.address() == "/runs/{id}"

    tab.click("Change")
    enter(tab, "Can't tolerate", "K")
    tab.reload()
    expect shown(tab).avoids == ["Na"] and shown(tab).hours == "6"
  })
}

// ## Drawn walks among the forms

const run_names: [Str] = ["First", "Second"]

// The button that opens a form, and the run whose page it's on. "Reserve" belongs to neither run.
data Form { button: Text, run: Size }

// What a form should show, and the saved run that it was opened on.
data Left { shown: Shown, opened: Plan }

// `history` has the form at each address that Back leads to, and ends with the present one.
data Walk {
  lab: Lab,
  tab: BrowserTab,
  tube_ids: List<Text>,
  run_ids: List<Text>,
  history: List<Form?> = [],
  left: Map<Form, Left> = Map(),
}

fn Walk.form(self) -> Form {
  if @history.last() is some(some(form)) { copy form } else { panic("each step ends on a form") }
}

fn Walk.saved(self) -> Plan {
  @lab.ann.send(Server.runs.details(@run_ids[@form().run])).plan
}

fn as_typed(at: Moment) -> Text { "{at}"[..16] }

fn Walk.start_afresh(edit self) {
  (form, saved) = (@form(), @saved())
  avoids = saved.sample.avoids.map(it => Text(it.symbol))
  sample = Shown { name: saved.sample.name, avoids, hours: "{saved.hours}" }
  @left[form] = Left {
    shown: match form.button {
      "Change" => Shown { ..sample, tube: saved.tube_id, start: as_typed(saved.start) }
      "Run again" => sample

      // A link keeps this one's sample. Whether its tube and start come back is up to Stet.
      else => Shown {
        ..(@left.get(form)?.shown else Shown {}),
        tube: @tab.value("Tube"),
        start: @tab.value("Start"),
      }
    },
    opened: saved,
  }
}

fn Walk.open(edit self, button: Str, run: Size) {
  go_to_run_form(@tab, run_names[run], button)
  @history.append([none, none, Form { button, run: if button == "Reserve" { 0 } else { run } }])
  @start_afresh()
}

fn Walk.go_back_to_a_form(edit self) {
  loop {
    @tab.back()
    _ = @history.pop()
    if @history.last() is some(some(_)) { return }
  }
}

// Each run keeps to a day of its own, so that nothing but a stale form is refused.
fn Walk.enter_something(edit self, edit rng: random.Rng) {
  form = @form()
  edit entered = @left[form].shown
  match rng.below(4) {
    0 => {
      symbol = ["Li", "Na", "K"][min(entered.avoids.size, 2)]
      enter(@tab, "Can't tolerate", symbol)
      if not entered.avoids.has(symbol) { entered.avoids.push(symbol) }
    }
    1 => {
      entered.hours = "{1 + rng.below(8)}"
      @tab.type("Hours, with cooling", entered.hours)
    }
    2 => {
      tube = rng.below(2)
      entered.tube = @tube_ids[tube]
      @tab.type("Tube", ["Alumina 1", "Spare"][tube])
    }
    else => {
      entered.start = as_typed(march(2 + form.run, 8 + rng.below(4)))
      @tab.type("Start", entered.start)
    }
  }
}

fn Walk.change_elsewhere(self) {
  saved = @saved()
  later = Plan { ..saved, start: saved.start + 1m }
  _ = @lab.ann.send(Server.booking.change(@run_ids[@form().run], Edit.of(saved, later)))
}

fn Walk.save_change(edit self) {
  (before, left) = (@saved(), copy @left[@form()])
  @tab.click("Save changes")
  if before != left.opened {
    expect @saved() == before
    return
  }

  @tab.back()
  @start_afresh()
  expect @left[@form()].shown == left.shown
}

test "Back finds each form as it was left, a link starts it afresh, and no save undoes another" {
  set_time_limit(5m)
  seed = each(0..4)
  play(() => {
    lab = open_lab()
    var walk = Walk {
      tab: lab.ann.open_tab("/"),
      tube_ids: [copy lab.tube, add_tube(lab.mia, "Spare")],
      run_ids: [
        reserve(lab.ann, plan(lab.tube, march(2, 9), "First")),
        reserve(lab.ann, plan(lab.tube, march(3, 9), "Second")),
      ],
      lab,
    }

    var rng = random.new(u64(seed))
    walk.open("Change", 0)
    for _ in 0..20 {
      for _ in 0..rng.below(3) { walk.enter_something(edit rng) }
      match rng.below(6) {
        0 | 1 => walk.open(["Change", "Run again", "Reserve"][rng.below(3)], rng.below(2))
        2 if walk.history.count(it => it is not none) > 1 => walk.go_back_to_a_form()
        3 if walk.form().button == "Change" => walk.save_change()
        else => {
          walk.tab.click("Tubes")
          if rng.below(3) == 0 { walk.change_elsewhere() }
          walk.tab.back()
        }
      }

      // A page drops keys for two seconds after it takes away the field that they were going to.
      wait(3s)
      expect shown(walk.tab) == walk.left[walk.form()].shown
    }
  })
}
