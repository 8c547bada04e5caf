// The elements that the book can track, in order of atomic number.

pub type Family =
  | alkali
  | alkaline_earth
  | transition
  | lanthanide
  | metal
  | metalloid
  | nonmetal
  | halogen
  | noble_gas

// `row` and `column` place an element in the periodic table, where row 7 is for the lanthanides.
pub table Element | symbol: Str | row: Int | column: Int | family: Family {
  hydrogen        | "H"         | 1        | 1           | :nonmetal
  helium          | "He"        | 1        | 18          | :noble_gas
  lithium         | "Li"        | 2        | 1           | :alkali
  beryllium       | "Be"        | 2        | 2           | :alkaline_earth
  boron           | "B"         | 2        | 13          | :metalloid
  carbon          | "C"         | 2        | 14          | :nonmetal
  nitrogen        | "N"         | 2        | 15          | :nonmetal
  oxygen          | "O"         | 2        | 16          | :nonmetal
  fluorine        | "F"         | 2        | 17          | :halogen
  neon            | "Ne"        | 2        | 18          | :noble_gas
  sodium          | "Na"        | 3        | 1           | :alkali
  magnesium       | "Mg"        | 3        | 2           | :alkaline_earth
  aluminum        | "Al"        | 3        | 13          | :metal
  silicon         | "Si"        | 3        | 14          | :metalloid
  phosphorus      | "P"         | 3        | 15          | :nonmetal
  sulfur          | "S"         | 3        | 16          | :nonmetal
  chlorine        | "Cl"        | 3        | 17          | :halogen
  argon           | "Ar"        | 3        | 18          | :noble_gas
  potassium       | "K"         | 4        | 1           | :alkali
  calcium         | "Ca"        | 4        | 2           | :alkaline_earth
  scandium        | "Sc"        | 4        | 3           | :transition
  titanium        | "Ti"        | 4        | 4           | :transition
  vanadium        | "V"         | 4        | 5           | :transition
  chromium        | "Cr"        | 4        | 6           | :transition
  manganese       | "Mn"        | 4        | 7           | :transition
  iron            | "Fe"        | 4        | 8           | :transition
  cobalt          | "Co"        | 4        | 9           | :transition
  nickel          | "Ni"        | 4        | 10          | :transition
  copper          | "Cu"        | 4        | 11          | :transition
  zinc            | "Zn"        | 4        | 12          | :transition
  gallium         | "Ga"        | 4        | 13          | :metal
  germanium       | "Ge"        | 4        | 14          | :metalloid
  arsenic         | "As"        | 4        | 15          | :metalloid
  selenium        | "Se"        | 4        | 16          | :nonmetal
  bromine         | "Br"        | 4        | 17          | :halogen
  krypton         | "Kr"        | 4        | 18          | :noble_gas
  rubidium        | "Rb"        | 5        | 1           | :alkali
  strontium       | "Sr"        | 5        | 2           | :alkaline_earth
  yttrium         | "Y"         | 5        | 3           | :transition
  zirconium       | "Zr"        | 5        | 4           | :transition
  niobium         | "Nb"        | 5        | 5           | :transition
  molybdenum      | "Mo"        | 5        | 6           | :transition
  technetium      | "Tc"        | 5        | 7           | :transition
  ruthenium       | "Ru"        | 5        | 8           | :transition
  rhodium         | "Rh"        | 5        | 9           | :transition
  palladium       | "Pd"        | 5        | 10          | :transition
  silver          | "Ag"        | 5        | 11          | :transition
  cadmium         | "Cd"        | 5        | 12          | :transition
  indium          | "In"        | 5        | 13          | :metal
  tin             | "Sn"        | 5        | 14          | :metal
  antimony        | "Sb"        | 5        | 15          | :metalloid
  tellurium       | "Te"        | 5        | 16          | :metalloid
  iodine          | "I"         | 5        | 17          | :halogen
  xenon           | "Xe"        | 5        | 18          | :noble_gas
  cesium          | "Cs"        | 6        | 1           | :alkali
  barium          | "Ba"        | 6        | 2           | :alkaline_earth
  lanthanum       | "La"        | 7        | 3           | :lanthanide
  cerium          | "Ce"        | 7        | 4           | :lanthanide
  praseodymium    | "Pr"        | 7        | 5           | :lanthanide
  neodymium       | "Nd"        | 7        | 6           | :lanthanide
  promethium      | "Pm"        | 7        | 7           | :lanthanide
  samarium        | "Sm"        | 7        | 8           | :lanthanide
  europium        | "Eu"        | 7        | 9           | :lanthanide
  gadolinium      | "Gd"        | 7        | 10          | :lanthanide
  terbium         | "Tb"        | 7        | 11          | :lanthanide
  dysprosium      | "Dy"        | 7        | 12          | :lanthanide
  holmium         | "Ho"        | 7        | 13          | :lanthanide
  erbium          | "Er"        | 7        | 14          | :lanthanide
  thulium         | "Tm"        | 7        | 15          | :lanthanide
  ytterbium       | "Yb"        | 7        | 16          | :lanthanide
  lutetium        | "Lu"        | 6        | 3           | :lanthanide
  hafnium         | "Hf"        | 6        | 4           | :transition
  tantalum        | "Ta"        | 6        | 5           | :transition
  tungsten        | "W"         | 6        | 6           | :transition
  rhenium         | "Re"        | 6        | 7           | :transition
  osmium          | "Os"        | 6        | 8           | :transition
  iridium         | "Ir"        | 6        | 9           | :transition
  platinum        | "Pt"        | 6        | 10          | :transition
  gold            | "Au"        | 6        | 11          | :transition
  mercury         | "Hg"        | 6        | 12          | :transition
  thallium        | "Tl"        | 6        | 13          | :metal
  lead            | "Pb"        | 6        | 14          | :metal
  bismuth         | "Bi"        | 6        | 15          | :metal
  polonium        | "Po"        | 6        | 16          | :metal
  astatine        | "At"        | 6        | 17          | :halogen
  radon           | "Rn"        | 6        | 18          | :noble_gas
}

pub proof fn all_are_listed() {
  claim every it: Element { Element.all.has(it) }
}

pub fn with_symbol(symbol: Str) -> Element? { Element.all.first_where(it => it.symbol == symbol) }

// Puts elements in order of atomic number, with each one once.
pub fn tidy(elements: [Element]) -> List<Element> {
  claim every it: Element { result.has(it) == elements.has(it) }

  proof all_are_listed()
  Element.all.filter(it => elements.has(it))
}

// The elements that are in both lists.
pub fn shared(first: [Element], second: [Element]) -> List<Element> {
  claim every it: Element { result.has(it) == (first.has(it) and second.has(it)) }

  tidy(first).filter(it => second.has(it))
}

// The elements of the first list that aren't in the second.
pub fn without(first: [Element], second: [Element]) -> List<Element> {
  claim every it: Element { result.has(it) == (first.has(it) and not second.has(it)) }
  claim result.size == Element.all.count(it => first.has(it) and not second.has(it))

  proof all_are_listed()
  Element.all.filter(it => first.has(it) and not second.has(it))
}

// Words a list for a sentence, as in "Li, Co and Ni".
pub fn in_words(elements: [Element]) -> Text {
  var symbols = tidy(elements).map(it => Text(it.symbol))
  last = symbols.pop() else return "nothing"
  if symbols.is_empty() { last } else { "{symbols.join(", ")} and {last}" }
}

// The element that a word stands for, by its symbol or by a start that no other's name has. One or
// two letters can only be a symbol, or radium's "Ra" would give radon.
pub fn meant_by(word: Str) -> Element? {
  if is_formula(word) { return none }
  typed = word.lower_ascii()
  found = Element.all.filter(it => {
    if typed.size <= 2 { it.symbol.lower_ascii() == typed } else { it.name.starts_with(typed) }
  })

  if found.size == 1 { found[0] } else { none }
}

// Whether the word's capitals split it into two or more symbols. NiO isn't the start of "niobium".
fn is_formula(word: Str) -> Bool {
  var spaced = ""
  for c in word.chars {
    if c is 'A'..='Z' { spaced.push(' ') }
    spaced.push_char(c)
  }

  parts = spaced.words().list()
  parts.size >= 2 and parts.all(part => with_symbol(part) is not none)
}

// The elements to suggest for what someone has typed so far. An exact symbol comes first.
pub fn matching(typed: Str) -> List<Element> {
  start = typed.trim().lower_ascii()
  var found = Element.all.filter(it => {
    it.symbol.lower_ascii().starts_with(start) or it.name.starts_with(start)
  })

  found.sort_by(it => it.symbol.lower_ascii() != start)
  found
}
