// Scenes for the fields in which people type elements.
import random
import test_tabs { BrowserTab, css }
import server/scenarios { stored_rows }
import ../share/elements { Element }
import ./contents
import ./forms { chips, enter, plan_a_run }
import ./lab { Lab, march, open_lab, plan, reserve }
import ./main { play }
import ./runs
import ./state { TubeName }
import ./tubes { add_tube }

with scenarios, test_tabs

test "a sample that can't tolerate “sulphur” isn't booked into a tube that holds sulfur" {
  play(() => {
    lab = open_lab()
    _ = reserve(lab.bo, plan(lab.tube, march(1, 10), leaves: [:sulfur]))
    tab = lab.ann.open_tab("/reserve?tube={lab.tube}")
    plan_a_run(tab)
    tab.type("Can't tolerate", "sulphur")
    tab.click("Reserve this time")
    expect stored_rows("runs").size == 1
    expect tab.is_visible("There's no element called “sulphur”.")

    // The word is still in the way after a look at the tubes, and can then be corrected.
    tab.click("Tubes")
    tab.back()
    expect tab.is_visible("Correct or remove the word that isn't an element.")
    tab.click("sulphur")
    tab.type("Can't tolerate", "sulfur")
    tab.type("Start", "2027-03-03T09:00")
    expect tab.has_text(css(".decision"), "holds S from Bo's “Powder”")
  })
}

test "a report isn't saved without one of the elements that were typed" {
  play(() => {
    lab = open_lab()
    tab = lab.ann.open_tab("/tubes/{lab.tube}")
    tab.click("Report contamination")
    tab.type("Elements found", "Pb sulphur")
    tab.click("Report")
    expect stored_rows("reports").is_empty()
    expect tab.is_visible("There's no element called “sulphur”.")
  })
}

test "“Ma” isn't taken for magnesium, since it may be manganese" {
  play(() => {
    tab = open_lab().ann.open_tab("/reserve")
    tab.type("Can't tolerate", "Ma")
    tab.click("Sample")
    expect tab.is_visible("There's no element called “Ma”.")
    expect not tab.has_text(css(".chip"), "Mg")
  })
}

test "entering an element that's already listed changes nothing" {
  play(() => {
    lab = open_lab()
    ann = lab.ann.open_tab("/reserve?tube={lab.tube}")
    plan_a_run(ann)
    ann.type("Sample", "NMC811")
    ann.click("Add to what it leaves")
    for symbol in ["Co", "Ni"] { enter(ann, "Leaves behind", symbol) }
    expect chips(ann) == ["Li", "Mn", "Co", "Ni"]
    ann.type("Start", "2027-03-02T09:00")
    ann.click("Reserve this time")
    expect lab.held(march(3, 0)) == "Li, Mn, Co and Ni"
    _ = reserve(lab.bo, plan(lab.tube, march(4, 9), avoids: [:copper, :nitrogen]))

    bo = lab.bo.open_tab("/tubes/{lab.tube}")
    bo.click("Report contamination")
    for symbol in ["S", "S"] { enter(bo, "Elements found", symbol) }
    bo.click("Report")
    expect lab.held(march(2, 0)) == "S"
  })
}

test "Enter doesn't settle a word that isn't one element" {
  play(() => {
    lab = open_lab()
    tab = lab.ann.open_tab("/reserve?tube={lab.tube}")
    plan_a_run(tab)
    for word in ["Ma", "sil", "Th"] {
      enter(tab, "Can't tolerate", word)
      expect chips(tab) == [word] and tab.texts(css(".chip .danger")) == [word]
      expect tab.is_disabled("Reserve this time")
      tab.click("Remove: {word}")
      expect tab.is_enabled("Reserve this time")
    }
  })
}

test "Enter in an empty field adds nothing" {
  play(() => {
    tab = open_lab().ann.open_tab("/reserve")
    tab.click("Can't tolerate")
    tab.press("enter")
    expect chips(tab).is_empty()
    enter(tab, "Can't tolerate", "S,")
    expect chips(tab) == ["S"]
  })
}

test "a suggestion is added by a click or by the arrow keys, and a clear word by Enter" {
  play(() => {
    tab = open_lab().ann.open_tab("/reserve")
    tab.type("Can't tolerate", "Ma")
    tab.click("Mn manganese")
    expect chips(tab) == ["Mn"]

    tab.click("Remove: Mn")
    tab.type("Can't tolerate", "Ma")
    for key in ["down", "down", "enter"] { tab.press(key) }
    expect chips(tab) == ["Mn"]

    tab.click("Remove: Mn")
    enter(tab, "Can't tolerate", "mang")
    expect chips(tab) == ["Mn"]
  })
}

// ## Drawn elements, in every field

table Field | label: Str {
  leaves    | "Leaves behind"
  avoids    | "Can't tolerate"
  found     | "Elements found"
}

type Spelling = symbol | full_name | shortened | misspelled | bracketed

fn Spelling.of(self, element: Element) -> Text {
  match self {
    :symbol => Text(element.symbol)
    :full_name => Text(element.name)
    :shortened => Text(element.name[..3])
    :misspelled => "{element.name}q"
    :bracketed => "({element.symbol})"
  }
}

// Types into the field and saves, in a new tube. Returns what the book then has, if anything.
fn saved_from(lab: Lab, tab: BrowserTab, field: Field, typed: Str) -> List<Element>? {
  tube = add_tube(lab.mia, TubeName.of("Tube {stored_rows("tubes").size}") else panic("it's short"))
  if field is :found {
    tab.visit("/tubes/{tube}")
    tab.click("Report contamination")
    tab.type(field.label, typed)
    tab.click("Report")
    sources = lab.ann.send(Server.contents.of_tube(tube, march(2, 0))).sources
    return sources.first().map(it => copy it.brought)
  }

  tab.visit("/reserve?tube={tube}")
  plan_a_run(tab)
  tab.type(field.label, typed)
  if not tab.is_disabled("Reserve this time") { tab.click("Reserve this time") }
  mine = lab.ann.send(Server.runs.mine())
  sample = (try mine.first_where(it => it.booking.tube_id == tube)).booking.sample
  if field is :leaves { sample.leaves } else { sample.avoids }
}

test "what's saved is every element that was typed and no other, or else nothing is" {
  set_time_limit(5m)
  field = each(Field.all)
  play(() => {
    lab = open_lab()
    tab = lab.ann.open_tab("/")
    var rng = random.new(u64(Int(field)))
    for spelling in Spelling.all {
      var meant = Element.all.map(it => it)
      rng.shuffle(edit meant)
      typed = "{meant[0].symbol} {spelling.of(meant[1])}, {meant[2].name}"
      saved = saved_from(lab, tab, field, typed)
      may_be_refused = spelling is not :symbol | :full_name
      expect saved == elements.tidy(meant[..3]) or (saved is none and may_be_refused)
    }
  })
}

fn open_field(lab: Lab, field: Field) -> BrowserTab {
  if field is not :found { return lab.ann.open_tab("/reserve") }
  tab = lab.ann.open_tab("/tubes/{lab.tube}")
  tab.click("Report contamination")
  tab
}

test "a formula stays to be corrected, with or without Enter" {
  set_time_limit(5m)
  field = each(Field.all)
  play(() => {
    lab = open_lab()
    tab = open_field(lab, field)
    if field is not :found {
      plan_a_run(tab)
      tab.type("Tube", "Alumina 1")
    }

    for word in ["NiO", "TiN", "CoP", "HF", "NI"] {
      for presses_enter in [false, true] {
        tab.type(field.label, word)
        if presses_enter { tab.press("enter") }
        save = if field is :found { "Report" } else { "Reserve this time" }
        if tab.is_enabled(save) { tab.click(save) }
        expect stored_rows("reports").is_empty() and stored_rows("runs").is_empty()
        expect chips(tab) == [word] and tab.texts(css(".chip .danger")) == [word]
        tab.click("Remove: {word}")
      }
    }

    for word in ["nio", "Tin", "cop", "hf", "FE"] { enter(tab, field.label, word) }
    expect chips(tab) == ["Fe", "Cu", "Nb", "Sn", "Hf"]
  })
}

// Each of these begins as some other element does, and they're few, so that words come up again.
const confusable: [Element] = [:cobalt, :sulfur, :nickel, :manganese, :phosphorus, :silicon]

fn drawn_word(edit rng: random.Rng) -> Text {
  element = confusable[rng.below(confusable.size)]
  word = if rng.below(3) == 0 { element.symbol } else { element.name[..rng.below(5)] }
  ending = ["", "", " ", ","][rng.below(4)]

  // With nothing typed at all, Enter sends a report, as it does any form.
  if word.is_empty() { " {ending}" } else { "{word}{ending}" }
}

test "Enter gives just what leaving the field gives, whatever is listed already" {
  set_time_limit(5m)
  field = each(Field.all)
  play(() => {
    lab = open_lab()
    (entering, leaving) = (open_field(lab, field), open_field(lab, field))
    var rng = random.new(u64(Int(field)))
    for _ in 0..25 {
      word = drawn_word(edit rng)
      enter(entering, field.label, word)
      leaving.type(field.label, word)
      leaving.press("tab")
      expect (word, chips(entering)) == (word, chips(leaving))
    }
  })
}
