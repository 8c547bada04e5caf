fn residue(name: Str) -> Text { elements.in_words(likely_residue(name)) }

test "a formula gives its elements, less the gases" {
  expect residue("LiNi0.8Mn0.1Co0.1O2") == "Li, Mn, Co and Ni"
  expect residue("Na3V2(PO4)3") == "Na, P and V"
  expect residue("Li₆PS₅Cl") == "Li, P, S and Cl"
  expect residue("LixCoO2") == "Li and Co"
  expect residue("SiOx") == "Si"
}

test "a variable amount loses no element" {
  expect residue("LiNi1-xCoxO2") == "Li, Co and Ni"
  expect residue("Li1+xAlxTi2-x(PO4)3") == "Li, Al, P and Ti"
  expect residue("Li7-xLa3Zr2-xTaxO12") == "Li, Zr, La and Ta"
  expect residue("LiNi1-x-yMnxCoyO2") == "Li, Mn, Co and Ni"
  expect residue("LiNi1−x−yMnxCoyO2") == "Li, Mn, Co and Ni"
  expect residue("LiNixMnyCozO2") == "Li, Mn, Co and Ni"
  expect residue("LiNi1/3Mn1/3Co1/3O2") == "Li, Mn, Co and Ni"
  expect residue("Dy2O3") == "Dy"
  expect residue("LiNiO2-δ") == "Li and Ni"
  expect residue("xLi2MnO3·(1-x)LiCoO2") == "Li, Mn and Co"
  expect residue("LiNi1-xCoxO2(x=0.1)") == "Li, Co and Ni"
  expect residue("LiMn2-y Cry O4") == "Li, Cr and Mn"
}

test "a lab's shorthand is spelled out" {
  expect residue(each("NMC811", "NMC₈₁₁", "NMCδ")) == "Li, Mn, Co and Ni"
  expect residue("Ta-doped LLZO, batch 3") == "Li, Zr, La and Ta"
  expect residue("Co-free LiNiO2") == "Li and Ni"
  expect residue("LFP/C") == "Li, C, P and Fe"
}

test "ordinary words give nothing" {
  expect residue(each("", "Sintering test", "batch 12", "Ar purge", "粉")) == "nothing"
  expect residue(each("Lazy", "Cozy", "Dry run", "xyz", "zinc")) == "nothing"
}

test "any name can be read" (name: Text) {
  expect likely_residue(name) == elements.tidy(likely_residue(name))
}
