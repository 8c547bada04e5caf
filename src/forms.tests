// How the scenes fill in the page's forms.
import test_tabs { BrowserTab, css }

// Types into a field for elements, and presses Enter.
pub fn enter(tab: BrowserTab, label: Str, typed: Str) {
  tab.type(label, typed)
  tab.press("enter")
}

// What the fields for elements list. Each has its elements, and then the words that aren't any.
pub fn chips(tab: BrowserTab) -> List<Text> {
  tab.texts(css(".chip")).map(it => it.replace(" ×", ""))
}

// Fills in enough to be offered times.
pub fn fill_in_sample(tab: BrowserTab, name: Str = "Powder", hours: Int = 12) {
  tab.type("Sample", name)
  tab.type("Peak temperature, °C", "900")
  tab.type("Hours, with cooling", "{hours}")
}

// Fills in all that a reservation needs, apart from its tube and its elements.
pub fn plan_a_run(
  tab: BrowserTab,
  name: Str = "Powder",
  hours: Int = 12,
  start: Str = "2027-03-03T09:00",
) {
  fill_in_sample(tab, name, hours)
  tab.type("Start", start)
}

// Opens the form for a report by that button, and enters an element.
pub fn begin_report(tab: BrowserTab, symbol: Str, button: Str = "Report contamination") {
  tab.click(button)
  enter(tab, "Elements found", symbol)
}
