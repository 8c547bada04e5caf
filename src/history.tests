import test_tabs { css, role }
import server/scenarios { move_clock, wait }
import ./lab { march, open_lab, plan, reserve }
import ./main { play }
import ./reports

with scenarios, test_tabs

test "the history has what's over, newest first, and can be searched by element or by word" {
  play(() => {
    lab = open_lab()
    _ = reserve(lab.bo, plan(lab.tube, march(3, 9), "Sulfide", leaves: [:sulfur]))
    _ = reserve(lab.ann, plan(lab.tube, march(1, 10), "Salts", leaves: [:sodium, :lithium]))
    _ = reserve(lab.ann, plan(lab.tube, march(9, 9), "Planned"))
    _ = (lab.replace_tube(march(2, 9)), lab.replace_tube(march(10, 9)))
    tab = lab.ann.open_tab("/tubes/{lab.tube}")
    expect tab.is_visible("Nothing has happened in this tube yet.")

    move_clock(72h)
    _ = lab.bo.send(Server.reports.add(lab.tube, [:lead], "A spill"))
    wait(3s)
    expect tab.texts(css("tbody tr")) == [
      "Mar 4, 2027, 9:00 AM Contamination A spill Bo Pb",
      "Mar 3, 2027, 9:00 AM Sulfide Bo S",
      "Mar 2, 2027, 9:00 AM New tube Unconfirmed Mia",
      "Mar 1, 2027, 10:00 AM Salts Ann Li Na",
    ]

    for (search, found) in [("s", "Sulfide"), ("ann salt", "Salts")] {
      tab.type(css("[type=search]"), search)
      wait(1s)
      expect tab.texts(css("tbody a")) == [found] and tab.count(css("tbody tr")) == 1
    }
  })
}

test "the second page starts where the first one ends" {
  play(() => {
    lab = open_lab()
    for slot in 2..=13 {
      _ = reserve(lab.ann, plan(lab.tube, march(2, 0) + 4h * slot))
    }

    move_clock(24h * 5)
    page = lab.ann.send(Server.history.of_tube(lab.tube, Query { page: 2, page_size: 10 }))
    expect page.total == 12 and page.rows.map(it => it.at) == [march(2, 12), march(2, 8)]
  })
}

test "a run is found by its name, even if a word in that is an element's symbol" {
  play(() => {
    lab = open_lab()
    _ = reserve(lab.ann, plan(lab.tube, march(1, 10), "NMC811 in Ar", leaves: [:lithium]))
    _ = reserve(lab.ann, plan(lab.tube, march(2, 10), "LFP batch B", leaves: [:lithium]))
    move_clock(48h)
    _ = lab.bo.send(Server.reports.add(lab.tube, [:lead], "A spill"))
    tab = lab.ann.open_tab("/tubes/{lab.tube}")
    for search in ["NMC811 in Ar", "LFP batch B", "Contamination"] {
      tab.type(css("[type=search]"), search)
      wait(1s)
      expect tab.count(css("tbody tr")) == 1 and tab.has_text(css("tbody"), search)
    }
  })
}

test "a report that its author withdraws stays in the history, even once the tube is replaced" {
  play(() => {
    lab = open_lab()
    id = lab.bo.send(Server.reports.add(lab.tube, [:lead], "A spill"))
    _ = lab.replace_tube(march(2, 9))
    move_clock(48h)
    lab.bo.send(Server.reports.withdraw(id))
    expect lab.ann.open_tab("/tubes/{lab.tube}").texts(css("tbody tr")) == [
      "Mar 2, 2027, 9:00 AM New tube Unconfirmed Mia",
      "Mar 1, 2027, 9:00 AM Contamination A spill Withdrawn by Bo on Mar 3, 2027, 9:00 AM Bo Pb",
    ]
  })
}

test "a withdrawn report is found by an element that its reason names in a sentence" {
  play(() => {
    lab = open_lab()
    id = lab.bo.send(Server.reports.add(lab.tube, [:lead], ""))
    lab.mia.send(Server.reports.withdraw(id, "It was tin, not lead."))
    expect lab.ann.send(Server.history.of_tube(lab.tube, Query { search: "tin" })).total == 1
  })
}

type Word = symbol(Element) | name(Element) | other(Text)

fn Word.written(self) -> Text {
  match self {
    :symbol(element) => Text(element.symbol)
    :name(element) => Text(element.name)
    :other(text) => text
  }
}

fn sentence(words: [Word]) -> Text { words.map(word => word.written()).join(" ") }

type MarkName = exposed | unconfirmed | done | skipped | withdrawn

// A mark, and the words that the page gives it.
fn as_shown(name: MarkName, person: Text, why: [Word]) -> (Mark, Text) {
  signature = Signature { person, at: march(1, 10), reason: sentence(why) }
  match name {
    :exposed => (:exposed([:sodium, :lead]), "Exposed to Na and Pb")
    :unconfirmed => (:unconfirmed, "Unconfirmed")
    :done => (:done(signature), "Done by {person}")
    :skipped => (:skipped(signature), "Skipped by {person} {sentence(why)}")
    :withdrawn => (:withdrawn(signature), "Withdrawn by {person} {sentence(why)}")
  }
}

test "a row is found by all that it shows" (
  kind: Kind,
  words: List<Word>,
  person: Text,
  marked: (MarkName, Text, List<Word>)?,
) {
  text = sentence(words)
  mark = marked.map(((name, by_whom, why)) => as_shown(name, by_whom, why))
  event = Event {
    id: "",
    kind,
    at: march(1, 9),
    text,
    person,
    left: [:lithium],
    mark: mark.map(it => copy it.0),
  }

  badge = match kind {
    :run => ""
    :replacement => "New tube"
    :report => "Contamination"
  }

  // The table cuts a long search short, so this asks for a word at a time.
  shown = "{badge} {text} {mark.map(it => copy it.1) else ""} {person} Li"
  for search in shown.words() {
    expect Query { search }.search_words().all(word => event.mentions(word))
  }
}

test "an element's word is found whatever marks are around it" (element: Element) {
  word = each(Text(element.symbol), Text(element.name))
  (open, close) = each(("", ","), ("", "."), ("", "?!"), ("(", ");"), ("“", "”"), ("'", "':"))
  text = "Xx {open}{word}{close} yy"
  event = Event { id: "", kind: :run, at: march(1, 9), text, person: "", left: [] }
  for other in Element.all {
    is_named = word == other.symbol
    expect event.mentions(other.symbol.lower_ascii()) == is_named
  }

  expect event.mentions(word.lower_ascii())
}
