fn residue(name: Str) -> Text { elements.in_words(likely_residue(name)) }

test "a formula gives its elements, less the gases" {
  expect residue("LiNi0.8Mn0.1Co0.1O2") == "Li, Mn, Co and Ni"
  expect residue("Na3V2(PO4)3") == "Na, P and V"
  expect residue("Li₆PS₅Cl") == "Li, P, S and Cl"
  expect residue("LixCoO2") == "Li and Co"
  expect residue("SiOx") == "Si"
}

test "a lab's shorthand is spelled out" {
  expect residue("NMC811") == "Li, Mn, Co and Ni"
  expect residue("Ta-doped LLZO, batch 3") == "Li, Zr, La and Ta"
  expect residue("Co-free LiNiO2") == "Li and Ni"
  expect residue("LFP/C") == "Li, C, P and Fe"
}

test "ordinary words give nothing" {
  expect residue(each("", "Sintering test", "batch 12", "Ar purge", "粉")) == "nothing"
}

test "any name can be read" (name: Text) {
  expect likely_residue(name) == elements.tidy(likely_residue(name))
}
