// Scenes for the fields in which people type elements.
import test_tabs { BrowserTab, css }
import server/scenarios { stored_rows }
import ./lab { march, open_lab, plan, reserve }
import ./main { play }

with scenarios, test_tabs

// Fills in all that a reservation needs, apart from its elements.
fn plan_a_run(tab: BrowserTab) {
  tab.type("Sample", "Powder")
  tab.type("Peak temperature, °C", "900")
  tab.type("Hours, with cooling", "12")
  tab.type("Start", "2027-03-03T09:00")
}

test "a sample that can't tolerate “sulphur” isn't booked into a tube that holds sulfur" {
  play(() => {
    lab = open_lab()
    _ = reserve(lab.bo, plan(lab.tube, march(1, 10), leaves: [:sulfur]))
    tab = lab.ann.open_tab("/reserve?tube={lab.tube}")
    plan_a_run(tab)
    tab.type("Can't tolerate", "sulphur")
    tab.click("Reserve this time")
    expect stored_rows("runs").size == 1
    expect tab.is_visible("There's no element called “sulphur”.")
  })
}

test "a report isn't saved without one of the elements that were typed" {
  play(() => {
    lab = open_lab()
    tab = lab.ann.open_tab("/tubes/{lab.tube}")
    tab.click("Report contamination")
    tab.type("Elements found", "Pb sulphur")
    tab.click("Report")
    expect stored_rows("reports").is_empty()
    expect tab.is_visible("There's no element called “sulphur”.")
  })
}

test "“Ma” isn't taken for magnesium, since it may be manganese" {
  play(() => {
    tab = open_lab().ann.open_tab("/reserve")
    tab.type("Can't tolerate", "Ma")
    tab.click("Sample")
    expect tab.is_visible("There's no element called “Ma”.")
    expect not tab.has_text(css(".chip"), "Mg")
  })
}
