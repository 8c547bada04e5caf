// Scenes for leaving "Reserve", "Change" or "Run again" and coming back.
import test_tabs { BrowserTab, css }
import server/scenarios { wait }
import ./lab { march, open_lab, plan, refusal, reserve }
import ./main { play }
import ./runs
import ./tubes { add_tube }

with scenarios, test_tabs

// What a form shows. `tube` is an id.
data Shown {
  name: Text = "",
  avoids: List<Text> = [],
  hours: Text = "",
  tube: Text = "",
  start: Text = "",
}

fn shown(tab: BrowserTab) -> Shown {
  Shown {
    name: tab.value("Sample"),
    avoids: tab.texts(css(".chip")).map(it => it.replace(" ×", "")),
    hours: tab.value("Hours, with cooling"),
    tube: tab.value("Tube"),
    start: tab.value("Start"),
  }
}

fn avoid(tab: BrowserTab, symbol: Str) {
  tab.type("Can't tolerate", symbol)
  tab.press("enter")
}

test "a form is as it was left after a look at a tube that's ruled out, and is saved so" {
  form = each("Change", "Run again", "Reserve")
  play(() => {
    lab = open_lab()
    _ = reserve(lab.bo, plan(add_tube(lab.mia, "Salty"), march(1, 10), leaves: [:sodium]))
    id = reserve(lab.ann, plan(lab.tube, march(2, 9)))
    tab = lab.ann.open_tab("/runs/{id}")
    tab.click(form)
    tab.type("Sample", "Batch 2")
    avoid(tab, "Na")
    tab.type("Peak temperature, °C", "900")
    tab.type("Hours, with cooling", "6")
    tab.type("Tube", "Alumina 1")
    tab.type("Start", "2027-03-03T09:00")
    tab.click(css(".ruled-out a"))
    expect tab.title() == "Salty"
    tab.back()
    expect shown(tab) == Shown {
      name: "Batch 2",
      avoids: ["Na"],
      hours: "6",
      tube: lab.tube,
      start: "2027-03-03T09:00",
    }

    expect not tab.screen().contains("You had typed")

    tab.click(css(".decision button"))
    saved_id = tab.address().replace("/runs/", "")
    expect (saved_id == id) == (form == "Change")
    expect lab.ann.send(Server.runs.details(saved_id)).plan
      == plan(lab.tube, march(3, 9), "Batch 2", avoids: [:sodium], hours: 6, temperature: 900)
    expect refusal(() => reserve(lab.bo, plan(lab.tube, march(1, 20), leaves: [:sodium])))
      .starts_with("Your Na would spoil Ann's “Batch 2”")
  })
}

fn open_form(tab: BrowserTab, run_name: Str, form: Str) {
  tab.click("My runs")
  tab.click(run_name)
  tab.click(form)
}

test "what's kept is for one form of one run, and isn't saved over a change made elsewhere" {
  play(() => {
    lab = open_lab()
    id = reserve(lab.ann, plan(lab.tube, march(2, 9), "First"))
    _ = reserve(lab.ann, plan(lab.tube, march(3, 9), "Second"))
    tab = lab.ann.open_tab("/")
    open_form(tab, "First", "Change")
    avoid(tab, "Na")
    for (run_name, form) in [
      ("Second", "Change"),
      ("First", "Run again"),
      ("First", "Reserve"),
      ("First", "Change"),
    ] {
      open_form(tab, run_name, form)
      expect shown(tab).avoids.is_empty()
    }

    avoid(tab, "Na")
    tab.click("Tubes")
    other = lab.ann.open_tab("/runs/{id}/change")
    avoid(other, "K")
    other.click("Save changes")
    tab.back()
    wait(3s)
    expect shown(tab).avoids == ["Na"]
    tab.click("Save changes")
    expect tab.has_text(css("main"), "This run has been changed elsewhere.")
    expect lab.ann.send(Server.runs.details(id)).plan.sample.avoids == [:potassium]

    tab.reload()
    expect shown(tab).avoids == ["K"]
  })
}
