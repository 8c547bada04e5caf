test "the table is in order of atomic number, and no two elements share a place or a symbol" {
  expect Element.all.size == 86
  expect Int(Element.lithium) + 1 == 3 and Int(Element.cobalt) + 1 == 27
  expect (Element.iron.row, Element.iron.column) == (4, 8)
  expect Set.of(Element.all.map(it => (it.row, it.column))).size == 86
  expect Element.all.all(it => with_symbol(it.symbol) == it)
}

expect shared([:nickel, :lithium, :nickel, :iron], [:lithium, :nickel]) == [:lithium, :nickel]
expect without([:nickel, :lithium, :iron], [:lithium]) == [:iron, :nickel]

expect in_words([]) == "nothing"
expect in_words([:sodium]) == "Na"
expect in_words([:nickel, :cobalt, :lithium]) == "Li, Co and Ni"

expect matching("s")[0] == :sulfur
expect matching(" Co") == [:cobalt, :copper]
expect matching("xyz").is_empty()

test "an element's own name and symbol find it first" {
  element = each(Element.all)
  expect matching(element.name)[0] == element and matching(element.symbol)[0] == element
}

expect meant_by(each("sod", "Sodium", "NA")) == :sodium
expect meant_by(each("", "Ma", "Ra", "Th", "sil", "sulphur")) is none

test "a word is never taken for one element if it could be another" {
  for element in Element.all {
    expect meant_by(element.name) == element and meant_by(element.symbol) == element
    for size in 3..element.name.size {
      expect (meant_by(element.name[..size]) else element) == element
    }
  }
}

// Every way to write the word in capitals and small letters.
fn spellings(word: Str) -> List<Text> {
  if word.is_empty() { return [""] }
  (small, capital) = (word[..1].lower_ascii(), word[..1].upper_ascii())
  spellings(word[1..]).flat_map(rest => ["{small}{rest}", "{capital}{rest}"])
}

// Whether the word can be made by writing at least this many symbols in a row.
fn joins_symbols(word: Str, count: Int) -> Bool {
  if word.is_empty() { return count <= 0 }
  Element.all.any(
    it => word.strip_prefix(it.symbol) is some(rest) and joins_symbols(rest, count - 1)
  )
}

test "capitals make no difference to a word, unless they make it a formula" {
  element = each(Element.all)
  var words = spellings(element.symbol)
  for size in 1..=element.name.size { words.append(spellings(element.name[..size])) }
  for word in words {
    expected = if joins_symbols(word, 2) { none } else { meant_by(word.lower_ascii()) }
    expect (word, meant_by(word)) == (word, expected)
  }
}
