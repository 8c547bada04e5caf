fn residue(name: Str) -> Text { elements.in_words(likely_residue(name)) }

test "a formula gives its elements, less the gases" {
  expect residue("LiNi0.8Mn0.1Co0.1O2") == "Li, Mn, Co and Ni"
  expect residue("Na3V2(PO4)3") == "Na, P and V"
  expect residue("Li₆PS₅Cl") == "Li, P, S and Cl"
  expect residue("LixCoO2") == "Li and Co"
  expect residue("SiOx") == "Si"
}

test "a variable amount loses no element" {
  expect residue("LiNi1-xCoxO2") == "Li, Co and Ni"
  expect residue("Li1+xAlxTi2-x(PO4)3") == "Li, Al, P and Ti"
  expect residue("Li7-xLa3Zr2-xTaxO12") == "Li, Zr, La and Ta"
  expect residue("LiNi1-x-yMnxCoyO2") == "Li, Mn, Co and Ni"
  expect residue("LiNi1−x−yMnxCoyO2") == "Li, Mn, Co and Ni"
  expect residue("LiNixMnyCozO2") == "Li, Mn, Co and Ni"
  expect residue("LiNi1/3Mn1/3Co1/3O2") == "Li, Mn, Co and Ni"
  expect residue("Dy2O3") == "Dy"
  expect residue("LiNiO2-δ") == "Li and Ni"
  expect residue("xLi2MnO3·(1-x)LiCoO2") == "Li, Mn and Co"
  expect residue("LiNi1-xCoxO2(x=0.1)") == "Li, Co and Ni"
  expect residue("LiMn2-y Cry O4") == "Li, Cr and Mn"
}

test "a hydrate's n is an amount" {
  expect residue(each("V2O5·nH2O", "V2O5.nH2O", "V2O5*nH2O")) == "V"
  expect residue("FeS·nH2O") == "S and Fe"
  expect residue("CuSO4*5H2O") == "S and Cu"
}

test "a lab's shorthand is spelled out" {
  expect residue(each("NMC811", "NMC₈₁₁", "NMCδ")) == "Li, Mn, Co and Ni"
  expect residue("Ta-doped LLZO, batch 3") == "Li, Zr, La and Ta"
  expect residue("Co-free LiNiO2") == "Li and Ni"
  expect residue("LFP/C") == "Li, C, P and Fe"
}

test "a structure's name gives nothing" {
  expect residue(each("P2-Na0.67MnO2", "P₂–Na0.67MnO2", "O3/P2-NaMnO2")) == "Na and Mn"
  expect residue(each("P3-type NaMnO2", "P2-0.67NaMnO2", "NaMnO2 (P2-type)")) == "Na and Mn"
  expect residue(each("Li2S-P2S5", "75Li2S–25P2S5", "Li7P3-xS11")) == "Li, P and S"
  expect residue("P2-xSixS5") == "Si, P and S"
}

test "a temperature gives nothing" {
  expect residue(each("LiNiO2 800C", "LiNiO2 at 800 °C", "LiNiO2 1073K")) == "Li and Ni"
  expect residue(each("LiNiO2 80C", "LiNiO2-100C", "LiNiO2 700-800C, 5K/min")) == "Li and Ni"
  expect residue("LFP/C 700°C") == "Li, C, P and Fe"
}

test "carbon or potassium after an amount isn't a temperature" {
  expect residue(each("Fe3C", "Fe3-xC", "Fe3-2δC", "Fe-0.8C")) == "C and Fe"
  expect residue(each("Mo4/3C", "Mo1,33C", "Mo(4/3)C", "80Mo-20C")) == "C and Mo"
  expect residue("Na1/2K") == "Na and K"
}

test "what a sample is free of gives nothing" {
  expect residue(each("Co-Free LiNiO2", "Co FREE LiNiO2", "LiNiO2 (Co-free)")) == "Li and Ni"
  expect residue(each("Co3-xO4-free LiNiO2", "LiNiO2-Co-free", "LiNiO2-zinc-free")) == "Li and Ni"
  expect residue(each("LiNiO2-800C free-standing", "LiNiO2 (free-standing)")) == "Li and Ni"
}

test "a name that can't be settled is read as the formula that it spells" {
  expect residue("NFPP") == "F and P"
  expect residue("batch B") == "B"
  expect residue("800 C") == "C"
  expect residue("P2/O3-NaMnO2") == "Na, P and Mn"
}

test "ordinary words give nothing" {
  expect residue(each("", "Sintering test", "batch 12", "Ar purge", "粉")) == "nothing"
  expect residue(each("Lazy", "Cozy", "Dry run", "xyz", "zinc")) == "nothing"
}

test "any name can be read" (name: Text) {
  expect likely_residue(name) == elements.tidy(likely_residue(name))
}

// The rest writes out formulas whose elements are known, and expects to read those back.

table Variable | text: Str {
  x            | "x"
  y            | "y"
  z            | "z"
  delta        | "δ"
}

table Sign   | text: Str | is_minus: Bool {
  hyphen     | "-"       | true
  en_dash    | "–"       | true
  true_minus | "−"       | true
  plus       | "+"       | false
  plus_minus | "±"       | false
  slash      | "/"       | false
}

type Number = Int where 1 <= it <= 99
type Term = whole(Number) | decimal(Number) | variable(Variable) | multiple(Number, Variable)
type Terms = List<(Sign, Term)> where it.size <= 3
data Amount { first: Term, rest: Terms, is_bracketed: Bool }
data Part { element: Element, amount: Amount? }
type Parts = List<Part> where it.size <= 4

// `share` is how much of it a mixture has, as in 75Li2S.
data Formula { share: Amount?, first: Part, second: Part, rest: Parts, has_subscripts: Bool }

fn Term.written(self) -> Text {
  match self {
    :whole(n) => "{n}"
    :decimal(n) => "0.{n}"
    :variable(variable) => Text(variable.text)
    :multiple(n, variable) => "{n}{variable.text}"
  }
}

fn written(maybe_amount: Amount?) -> Text {
  amount = maybe_amount else return ""
  var text = amount.first.written()
  for (sign, term) in amount.rest { text.add("{sign.text}{term.written()}") }
  if amount.is_bracketed { "({text})" } else { text }
}

fn Formula.parts(self) -> List<Part> { [copy @first, copy @second] + @rest }

fn Formula.written(self) -> Text {
  var text = @parts().map(part => "{part.element.symbol}{written(part.amount)}").join("")
  if @has_subscripts {
    for i, small in "₀₁₂₃₄₅₆₇₈₉ₓ₊".char_list() {
      text = text.replace("0123456789x+"[i..i + 1], "{small}")
    }
  }

  written(@share) + text
}

const gases = ["H", "N", "O", "He", "Ne", "Ar", "Kr", "Xe", "Rn"]

fn less_gases(parts: [Part]) -> Text {
  elements.in_words(parts.map(part => part.element).filter(it => not gases.has(it.symbol)))
}

// P2-0.67NaMnO2 is a structure's name and then a formula, so a formula can't begin like that.
fn Formula.begins_like_a_structure(self) -> Bool {
  amount = @first.amount else return false
  (sign, term) = amount.rest.first() else return false
  is_label = @first.element is :phosphorus and amount.first is :whole(2 | 3) and sign.is_minus
  is_label and term is :whole(_) | :decimal(_) and @share is none and not amount.is_bracketed
}

test "however its amounts are written, a formula gives its elements and no other" (drawn: Formula) {
  if drawn.begins_like_a_structure() { return }
  expect residue(drawn.written()) == less_gases(drawn.parts())
}

test "every element is read on either side of an amount" (amount: Amount) {
  for element in Element.all {
    expected = less_gases([Part { element: :iron, amount }, Part { element, amount }])
    expect residue("Fe{element.symbol}{written(amount)}") == expected
    expect residue("Fe{written(amount)}{element.symbol}") == expected
  }
}

test "two formulas with a dot between them give the elements of both" (
  first: Formula,
  second: Formula,
  has_n: Bool,
) {
  if first.begins_like_a_structure() { return }
  for dot in ["·", "•", "∙", "⋅", ".", "*"] {
    added = if has_n { "n{Formula { ..second, share: none }.written()}" } else { second.written() }
    expect residue("{first.written()}{dot}{added}") == less_gases(first.parts() + second.parts())
  }
}

type Structure = p2 | p3 | o2 | o3
type Dash = Sign where it.is_minus
type Degrees = Int where 1 <= it <= 3_300

table Unit       | text: Str {
  bare_celsius   | "C"
  celsius        | "°C"
  spaced_celsius | " °C"
  kelvin         | "K"
}

table Gap        | text: Str {
  space          | " "
  unbroken_space | "\u{a0}"
  comma          | ", "
  spaced_dash    | " – "
}

// Something that a name says about its sample, and that isn't in the sample.
type Remark =
  | structure(Structure, Dash)
  | temperature(Degrees, Unit)
  | free_of(Formula, Dash, capitals: (Bool, Bool, Bool, Bool))

fn Remark.written(self) -> Text {
  match self {
    :structure(structure, dash) => "{structure.name.upper_ascii()}{dash.text}type"
    :temperature(degrees, unit) => "{degrees}{unit.text}"
    :free_of(absent, dash, (f, r, e, last_e)) => {
      letters = [('f', f), ('r', r), ('e', e), ('e', last_e)]
      free = letters.map(((c, is_capital)) => "{if is_capital { c.upper_ascii() } else { c }}")
      "{absent.written()}{dash.text}{free.join("")}"
    }
  }
}

test "remarks around a formula add no element, and hide none" (
  drawn: Formula,
  before: List<(Remark, Gap)>,
  after: List<(Gap, Remark, Bool)>,
) {
  if drawn.begins_like_a_structure() { return }
  var name = ""
  for (remark, gap) in before { name.add("{remark.written()}{gap.text}") }
  name.add(drawn.written())
  for (gap, remark, is_bracketed) in after {
    name.add(gap.text)
    name.add(if is_bracketed { "({remark.written()})" } else { remark.written() })
  }

  expect residue(name) == less_gases(drawn.parts())
}

test "nor do a structure and a temperature that are joined to it" (
  drawn: Formula,
  structure: Structure,
  dash: Dash,
  degrees: Degrees,
  unit: Unit,
) {
  // After a dash, a share could be the rest of P2's amount, and a small number an amount of carbon.
  alone = Formula { ..drawn, share: none }
  if alone.begins_like_a_structure() { return }
  parts = [structure.name.upper_ascii(), alone.written(), "{99 + degrees}{unit.text}"]
  expect residue(parts.join(dash.text)) == less_gases(alone.parts())
}
