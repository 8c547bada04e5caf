// The fields that describe a sample.
import ../../share/elements
import ../../share/formula
import ../../src/booking { Hours, Plan }
import ../../src/timeline { Celsius, Sample, SampleName }
import ./element_field { ElementField, Picked }
import ./layout { Field }

// What has been entered so far.
pub data Entry {
  name: Text = "",
  leaves: Picked = Picked(),
  avoids: Picked = Picked(),
  temperature: Celsius? = none,
  hours: Hours? = none,
}

pub fn Entry.of(plan: Plan) -> Entry {
  Sample { name, temperature, leaves, avoids } = copy plan.sample
  Entry { name, leaves: Picked(leaves), avoids: Picked(avoids), temperature, hours: plan.hours }
}

pub fn Entry.has_unknown_words(self) -> Bool { @leaves.list() is none or @avoids.list() is none }

// Returns none until the entry says enough.
pub fn Entry.sample_named(self, name: Str) -> Sample? {
  Sample {
    name: try SampleName.of(name.trim()),
    temperature: try @temperature,
    leaves: try @leaves.list(),
    avoids: try @avoids.list(),
  }
}

pub view SampleFields(edit entry: Entry) {
  live unlisted = formula.likely_residue(@entry.name).filter(it => not @entry.leaves.has(it))

  <Field label="Sample" value={edit @entry.name} placeholder="NMC811, or LiFePO4" maxlength="80"/>
  if not @unlisted.is_empty() {
    <p class="alert row suggestion">
      <span>
        "That name suggests {elements.in_words(@unlisted)}. "
        "This is only a guess from the name, so check it."
      </span>
      <button class="small end" on.click={@entry.leaves.add(@unlisted)}>
        "Add to what it leaves"
      </button>
    </p>
  }
  <ElementField
    id="leaves"
    label="Leaves behind"
    hint="Include dopants, and whatever the crucible sheds."
    picked={edit @entry.leaves}
  />
  <ElementField
    id="avoids"
    label="Can't tolerate"
    hint="Nobody can put these in the tube ahead of you."
    picked={edit @entry.avoids}
  />
  <div class="pair">
    <Field label="Peak temperature, °C" value={edit @entry.temperature} inputmode="numeric"/>
    <Field label="Hours, with cooling" value={edit @entry.hours} inputmode="numeric"/>
  </div>
}
