// Guesses a sample's residue from its name, which is often a formula. It's only a suggestion, which
// the researcher can take or leave.
import ./elements { Element }

// Shorthand that battery labs use in place of a formula. A number may follow, as in NMC811.
table shorthand(word: Str) -> Str {
  "NMC" or "NCM" => "LiNiMnCoO"
  "NCA"          => "LiNiCoAlO"
  "LCO"          => "LiCoO"
  "LNO"          => "LiNiO"
  "LMO"          => "LiMnO"
  "LNMO"         => "LiNiMnO"
  "LFP"          => "LiFePO"
  "LMFP"         => "LiMnFePO"
  "LTO"          => "LiTiO"
  "LLZO"         => "LiLaZrO"
  "LATP"         => "LiAlTiPO"
  "NVP"          => "NaVPO"
  else           => ""
}

const separators = ascii_set(" -/@+,;:")
const amounts = ascii_set("0123456789.()[]")

// The elements in each word of `name` that reads as a formula, less those that leave as a gas.
pub fn likely_residue(name: Str) -> List<Element> {
  var found = List<Element>()
  all_words = words(name)
  for i, word in all_words {
    if all_words.get(i + 1) is some("free") { continue }  // "Co-free" names what isn't there.
    spelled_out = shorthand(letters(word))
    found.append(parse(if spelled_out.is_empty() { word[..] } else { spelled_out }) else [])
  }

  elements.tidy(found).filter(it => not is_gas(it))
}

fn is_gas(element: Element) -> Bool {
  element is :hydrogen | :nitrogen | :oxygen or element.family is :noble_gas
}

// Characters outside ASCII, such as subscript digits, are left out.
fn words(name: Str) -> List<Text> {
  var plain = ""
  for byte in name.bytes {
    if separators.has(byte) { plain.push(' ') } else if byte < 128 { plain.push(byte) }
  }

  plain.words().list().map(word => Text(word))
}

fn letters(word: Str) -> Text {
  var kept = ""
  for c in word.chars {
    if not c.is_digit() { kept.push_char(c) }
  }

  kept
}

// Returns none unless the whole word is symbols and amounts, so "Sintering" doesn't give silicon.
fn parse(word: Str) -> List<Element>? {
  var found = List<Element>(), at = word.bytes.skip(0, amounts)
  while at < word.size {
    // The x of an amount such as LixCoO2 is never a symbol's second letter.
    size = if word.bytes.get(at + 1) is some('a'..='w' | 'y') { 2 } else { 1 }
    found.push(try elements.with_symbol(word[at..at + size]))
    at += size
    if word.bytes.get(at) == some('x') { at += 1 }
    at = word.bytes.skip(at, amounts)
  }

  found
}
