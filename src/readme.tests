// Follows the steps under "Try it" in README.md, so change the two together.
import test_tabs { BrowserTab, css, open_tab }
import server/scenarios
import ./account { sign_in_by_form }
import ./forms { chips, enter, plan_a_run }
import ./main { play }

fn begin_reserving(tab: BrowserTab, name: Str, start: Str) {
  tab.click("Reserve")
  plan_a_run(tab, name, hours: 4, start: start)
  tab.click("Add to what it leaves")
  tab.type("Tube", "Alumina 1")
}

test "the README's example runs as shown" with scenarios, test_tabs {
  play(() => {
    tab = open_tab("/")
    sign_in_by_form(tab, "admin", "a-password")
    for step in ["Tubes", "Add a tube"] { tab.click(step) }
    tab.type("Name", "Alumina 1")
    tab.type("Hottest it can stand, in °C", "1200")
    tab.click("Add")

    begin_reserving(tab, "NaCrO2", "2027-03-02T09:00")
    expect chips(tab) == ["Na", "Cr"]
    tab.click("Reserve this time")

    begin_reserving(tab, "LiCoO2", "2027-03-02T17:00")
    enter(tab, "Can't tolerate", "Na")
    expect tab.texts(css(".decision p"))
      == ["By then the tube holds Na from Admin's “NaCrO2”, which your sample can't tolerate."]

    for step in ["Tubes", "Alumina 1", "Schedule a replacement"] { tab.click(step) }
    tab.type("Start", "2027-03-02T14:00")
    tab.click("Schedule")

    tab.click("Reserve this tube")
    tab.type("Start", "2027-03-02T17:00")
    expect tab.is_visible("Free and safe. It ends on Tue, Mar 2, 9:00 PM")
    tab.click("Reserve this time")
    expect tab.texts(css("h1")) == ["LiCoO2"] and tab.is_visible("The replacement on Tue, Mar 2")
  })
}
