// A lab with a week of history and two of plans, for looking at the screens:
//
//     echo 'busy_lab().ann.open_tab("/").screenshot("schedule")' | stet eval src/main.stet
import server/scenarios { TestClient, move_clock }
import ../share/formula
import ./account { joined }
import ./lab { Lab, march, plan, reserve }
import ./people { invited }
import ./reports
import ./timeline { Celsius, Elements, SampleName }
import ./booking { Hours }
import ./tubes { TubeDetails }
import ./replacements

// It's Tuesday, March 9, at about 11:00.
pub fn busy_lab() -> Lab {
  (mia, _) = invited("Mia", :manager)
  (ann, bo, ravi) = (joined("Ann"), joined("Bo"), joined("Ravi"))
  ids = tube_details.map(details => mia.send(Server.tubes.add(details)))
  (cathodes, sodium, garnet, sulfides) = (copy ids[0], copy ids[1], copy ids[2], copy ids[3])

  for (tube, day) in [(copy cathodes, 11), (copy garnet, 3), (copy sulfides, 16)] {
    _ = mia.send(Server.replacements.schedule(tube, march(day, 9), 3, "New tube from stores"))
  }

  bake(ann, cathodes, march(2, 9), 20, "NMC811, batch 4", 780, [:sodium])
  bake(bo, cathodes, march(4, 10), 14, "LiCoO2 reference", 900, [:sodium, :sulfur])
  bake(ann, cathodes, march(8, 9), 30, "Al-doped NMC622", 850, [:sodium, :iron])
  bake(ravi, cathodes, march(10, 9), 12, "LFP/C", 700, [])
  bake(ann, cathodes, march(11, 14), 24, "Co-free LiNiO2", 700, [:cobalt, :iron])
  bake(bo, sodium, march(3, 9), 12, "Na3V2(PO4)3", 800, [:lithium])
  bake(bo, sodium, march(9, 14), 16, "Na0.67Fe0.5Mn0.5O2", 900, [:lithium])
  bake(ravi, sodium, march(12, 8), 8, "NaCrO2", 900, [:lithium])
  bake(ravi, garnet, march(5, 9), 18, "Ta-doped LLZO", 1_200, [:aluminum, :silicon])
  bake(ann, garnet, march(12, 9), 36, "Ga-doped LLZO pellets", 1_230, [:aluminum, :silicon])
  bake(ravi, sulfides, march(8, 13), 10, "Li6PS5Cl", 550, [])
  bake(bo, sulfides, march(10, 10), 26, "Li10GeP2S12", 550, [:sodium])

  move_clock(24h * 8 + 2h)
  _ = ravi.send(Server.reports.add(garnet, [:aluminum], "An alumina boat fused to the wall."))
  Lab { ann, bo, mia, tube: cathodes }
}

const tube_details: List<TubeDetails> = [
  TubeDetails {
    name: "Lindberg A",
    description: "Alumina, on the oxygen line",
    max_temperature: 1_500,
  },
  TubeDetails { name: "Lindberg B", description: "Alumina, on argon", max_temperature: 1_500 },
  TubeDetails { name: "Carbolite", description: "Mullite, in room 214", max_temperature: 1_400 },
  TubeDetails { name: "Glovebox", description: "Quartz, kept dry", max_temperature: 1_100 },
  TubeDetails { name: "MTI mini", description: "Quartz, 25 mm bore", max_temperature: 1_100 },
]

fn bake(
  who: TestClient,
  tube: Str,
  start: Moment,
  hours: Hours,
  name: SampleName,
  temperature: Celsius,
  avoids: Elements,
) {
  leaves = formula.likely_residue(name)
  _ = reserve(who, plan(tube, start, name, leaves, avoids, hours, temperature))
}
