// Guesses a sample's residue from its name, which is often a formula. It's only a suggestion, which
// the researcher can take or leave.
import ./elements { Element }

// Shorthand that battery labs use in place of a formula. A number may follow, as in NMC811.
// README.md lists these for the lab.
table shorthand(word: Str) -> Str {
  "NMC" or "NCM" => "LiNiMnCoO"
  "NCA"          => "LiNiCoAlO"
  "LCO"          => "LiCoO"
  "LNO"          => "LiNiO"
  "LMO"          => "LiMnO"
  "LNMO"         => "LiNiMnO"
  "LFP"          => "LiFePO"
  "LMFP"         => "LiMnFePO"
  "LTO"          => "LiTiO"
  "LLZO"         => "LiLaZrO"
  "LATP"         => "LiAlTiPO"
  "NVP"          => "NaVPO"
  else           => ""
}

const separators = ascii_set(" \t\r\n-/@+,;:")
const variables = ascii_set("xyz")
const digits = ascii_set("0123456789.")
const amounts = ascii_set("0123456789xyz.()[]")
const openers = ascii_set("([")
const closers = ascii_set(")].")

// A sign ends a word even inside an amount, so LiNi1-xCoxO2 is read as LiNi1 and xCoxO2.
// `gap` is the separators that come before the word.
data Word { gap: Str, text: Str }

// The elements in each word of `name` that reads as a formula, less those that leave as a gas.
pub fn likely_residue(name: Str) -> List<Element> {
  text = plain(name)
  all_words = words(text)

  // The latest formula is held back, in case it's what the sample is free of.
  var found = List<Element>(), latest = List<Element>()
  for i, word in all_words {
    if word.is_free() { latest.clear() }
    is_same_formula = not latest.is_empty() and word.can_continue_a_formula()
    if not is_same_formula {
      found.append(replace(edit latest, []))
      if word.temperature() is not none or word.is_structure(all_words.get(i + 1)) { continue }
    }

    latest.append(word.spells() else [])
  }

  elements.tidy(found + latest).filter(it => not is_gas(it))
}

// The word's elements, or none if it's neither shorthand nor a formula.
fn Word.spells(self) -> List<Element>? {
  spelled_out = shorthand(letters(@text).trim_chars(variables))
  parse(if spelled_out.is_empty() { @text } else { spelled_out })
}

fn Word.is_free(self) -> Bool { @text.trim_end_chars(closers).equals_no_case_ascii("free") }

// The number in a word such as 800C or 1073K.
fn Word.temperature(self) -> F64? {
  bare = @text.trim_start_chars(openers).trim_end_chars(closers)
  number = bare.strip_suffix("C") else (try bare.strip_suffix("K"))
  if number.bytes.all(c => digits.has(c)) { number.to_float() } else { none }
}

// The 3C of Mo4/3C and the 20C of 80Si-20C are carbon, but the 800C of LiNiO2-800C isn't.
fn Word.can_continue_a_formula(self) -> Bool {
  if @gap is not "-" | "+" | "/" | "," or @spells() is none { return false }
  if @temperature() is some(degrees) { return degrees < 100.0 }
  not @amount().trim_start_chars(openers).is_empty()
}

// P2 names a structure in P2-NaMnO2, but in P2-xS5 it's phosphorus with a variable amount.
fn Word.is_structure(self, next: read Word?) -> Bool {
  after = next else return false
  is_variable = after.can_continue_a_formula() and after.amount().find_in(variables) is not none
  is_label = @text.trim_start_chars(openers) is "P2" | "P3" | "O2" | "O3"
  is_label and after.gap.starts_with("-") and not is_variable
}

// The amount that the word begins with.
fn Word.amount(self) -> Str { @text[..@text.bytes.skip(0, amounts)] }

fn is_gas(element: Element) -> Bool {
  element is :hydrogen | :nitrogen | :oxygen or element.family is :noble_gas
}

// Spells a name in ASCII. Characters that mean nothing in a formula are left out.
fn plain(name: Str) -> Text {
  // Without its degree sign, or one of the lookalikes that people type, °C would read as carbon.
  var spelled_out = Text(name)
  for unit in ["°C", "ºC", "˚C"] { spelled_out = spelled_out.replace(unit, " celsius ") }

  // The n of FeS·nH2O is an amount. Without its dot, it would turn the sulfur into tin.
  for dot in ["·", "•", "∙", "⋅", ".", "*"] { spelled_out = spelled_out.replace("{dot}n", "x") }

  var text = ""
  for c in spelled_out.chars {
    match c {
      'δ' | 'ₓ' | 'ᵧ' => text.push('x')
      '₀'..='₉' => text.add("{u32(c) - u32('₀')}")
      '\u{2010}'..='\u{2015}' | '\u{2212}' => text.push('-')  // hyphens, dashes and the true minus
      '\u{a0}' | '\u{2000}'..='\u{200a}' | '\u{202f}' | '\u{3000}' => text.push(' ')  // spaces
      '±' | '₊' | '₋' => text.push('+')  // These are only ever part of an amount.
      '*' => continue  // It stands for a hydrate's dot.
      '=' if text.bytes.last() is some('x'..='z') => text.push(' ')  // as in LixCoO2(x=0.5)
      else => if c.utf8_size() == 1 { text.push_char(c) }
    }
  }

  text
}

// The last word is empty if `text` ends in a gap.
fn words(text: Str) -> List<Word> {
  var found = List<Word>(), at = 0
  while at < text.size {
    start = text.bytes.skip(at, separators)
    (word, _) = text[start..].cut_in(separators)
    found.push(Word { gap: text[at..start], text: word })
    at = start + word.size
  }

  found
}

fn letters(word: Str) -> Text {
  var kept = ""
  for c in word.chars {
    if not c.is_digit() { kept.push_char(c) }
  }

  kept
}

// Returns none unless the whole word is symbols and amounts, so "Sintering" doesn't give silicon.
fn parse(word: Str) -> List<Element>? {
  // "Lazy" is English, and not lanthanum with two variables.
  if word.size > 3 and word.bytes[1..].all(c => c is 'a'..='z') { return none }

  var found = List<Element>(), at = word.bytes.skip(0, amounts)
  while at < word.size {
    // Dy is the only symbol that ends in a variable's letter.
    is_pair = word.bytes.get(at + 1) is some('a'..='w') or word[at..].starts_with("Dy")
    size = if is_pair { 2 } else { 1 }
    found.push(try elements.with_symbol(word[at..at + size]))
    at = word.bytes.skip(at + size, amounts)
  }

  found
}
