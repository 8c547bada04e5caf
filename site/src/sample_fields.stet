// The fields that describe a sample.
import ../../share/elements { Element }
import ../../share/formula
import ../../src/booking { Hours, Plan }
import ../../src/timeline { Celsius, Sample, SampleName }
import ./element_field { ElementField }
import ./layout { Field }

// What has been entered so far.
pub data Entry {
  name: Text = "",
  leaves: List<Element> = [],
  avoids: List<Element> = [],
  temperature: Celsius? = none,
  hours: Hours? = none,
}

pub fn Entry.of(plan: Plan) -> Entry {
  Sample { name, temperature, leaves, avoids } = copy plan.sample
  Entry { name, leaves, avoids, temperature, hours: plan.hours }
}

// Returns none until the entry says enough.
pub fn Entry.sample_named(self, name: Str) -> Sample? {
  Sample {
    name: try SampleName.of(name.trim()),
    temperature: try @temperature,
    leaves: elements.tidy(@leaves),
    avoids: elements.tidy(@avoids),
  }
}

pub view SampleFields(edit entry: Entry) {
  live unlisted = elements.without(formula.likely_residue(@entry.name), @entry.leaves)

  <Field label="Sample" value={edit @entry.name} placeholder="NMC811, or LiFePO4" maxlength="80"/>
  if not @unlisted.is_empty() {
    <p class="alert row suggestion">
      <span>
        "That name suggests {elements.in_words(@unlisted)}. "
        "This is only a guess from the name, so check it."
      </span>
      <button class="small end" on.click={@entry.leaves = elements.tidy(@entry.leaves + @unlisted)}>
        "Add to what it leaves"
      </button>
    </p>
  }
  <ElementField
    id="leaves"
    label="Leaves behind"
    hint="Include dopants, and whatever the crucible sheds."
    list={edit @entry.leaves}
  />
  <ElementField
    id="avoids"
    label="Can't tolerate"
    hint="Nobody can put these in the tube ahead of you."
    list={edit @entry.avoids}
  />
  <div class="pair">
    <Field label="Peak temperature, °C" value={edit @entry.temperature} inputmode="numeric"/>
    <Field label="Hours, with cooling" value={edit @entry.hours} inputmode="numeric"/>
  </div>
}
