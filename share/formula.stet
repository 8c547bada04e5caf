// Guesses a sample's residue from its name, which is often a formula. It's only a suggestion, which
// the researcher can take or leave.
import ./elements { Element }

// Shorthand that battery labs use in place of a formula. A number may follow, as in NMC811.
table shorthand(word: Str) -> Str {
  "NMC" or "NCM" => "LiNiMnCoO"
  "NCA"          => "LiNiCoAlO"
  "LCO"          => "LiCoO"
  "LNO"          => "LiNiO"
  "LMO"          => "LiMnO"
  "LNMO"         => "LiNiMnO"
  "LFP"          => "LiFePO"
  "LMFP"         => "LiMnFePO"
  "LTO"          => "LiTiO"
  "LLZO"         => "LiLaZrO"
  "LATP"         => "LiAlTiPO"
  "NVP"          => "NaVPO"
  else           => ""
}

const separators = ascii_set(" \t\r\n-/@+,;:")
const variables = ascii_set("xyz")
const amounts = ascii_set("0123456789xyz.()[]")

// The elements in each word of `name` that reads as a formula, less those that leave as a gas.
pub fn likely_residue(name: Str) -> List<Element> {
  var found = List<Element>()
  all_words = words(name)
  for i, word in all_words {
    if all_words.get(i + 1) is some("free") { continue }  // "Co-free" names what isn't there.
    spelled_out = shorthand(letters(word).trim_chars(variables))
    found.append(parse(if spelled_out.is_empty() { word[..] } else { spelled_out }) else [])
  }

  elements.tidy(found).filter(it => not is_gas(it))
}

fn is_gas(element: Element) -> Bool {
  element is :hydrogen | :nitrogen | :oxygen or element.family is :noble_gas
}

// Spells a name in ASCII. Characters that mean nothing in a formula are left out.
fn plain(name: Str) -> Text {
  var text = ""
  for c in name.chars {
    match c {
      'δ' | 'ₓ' | 'ᵧ' => text.push('x')
      '₀'..='₉' => text.add("{u32(c) - u32('₀')}")
      '\u{2010}'..='\u{2015}' | '\u{2212}' => text.push('-')  // hyphens, dashes and the true minus
      '±' | '₊' | '₋' => text.push('+')  // These are only ever part of an amount.
      '=' if text.bytes.last() is some('x'..='z') => text.push(' ')  // as in LixCoO2(x=0.5)
      else => if c.utf8_size() == 1 { text.push_char(c) }
    }
  }

  text
}

// A sign ends a word even inside an amount, so LiNi1-xCoxO2 is read as LiNi1 and xCoxO2.
fn words(name: Str) -> List<Text> {
  plain(name).split_in(separators).filter(word => not word.is_empty()).map(word => Text(word))
}

fn letters(word: Str) -> Text {
  var kept = ""
  for c in word.chars {
    if not c.is_digit() { kept.push_char(c) }
  }

  kept
}

// Returns none unless the whole word is symbols and amounts, so "Sintering" doesn't give silicon.
fn parse(word: Str) -> List<Element>? {
  // "Lazy" is English, and not lanthanum with two variables.
  if word.size > 3 and word.bytes[1..].all(c => c is 'a'..='z') { return none }

  var found = List<Element>(), at = word.bytes.skip(0, amounts)
  while at < word.size {
    // Dy is the only symbol that ends in a variable's letter.
    is_pair = word.bytes.get(at + 1) is some('a'..='w') or word[at..].starts_with("Dy")
    size = if is_pair { 2 } else { 1 }
    found.push(try elements.with_symbol(word[at..at + size]))
    at = word.bytes.skip(at + size, amounts)
  }

  found
}
