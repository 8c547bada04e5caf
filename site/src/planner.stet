// Describes a sample, and finds it a tube and a time. It serves a new run and a changed one.
import icons { Icon }
import locale
import time
import ../../src/booking { Plan }
import ../../src/offers { Match, Search }
import ../../src/tubes { ListedTube }
import ./layout { Field }
import ./offer_list { MatchLine, OfferList, Slot }
import ./plan_drafts { PlanDraft, Screen }
import ./sample_fields { Entry, SampleFields }
import ./when

pub view Planner(tube_list: [ListedTube], screen: Screen, edit draft: PlanDraft) {
  live moving = if @draft.goal is :change(id, _) { some(copy id) } else { none }
  live slot = @draft.start.map(at => Slot { tube_id: @draft.tube_id, start: at })
  live plan = plan_for(@draft.entry, @slot)

  task keep_draft {
    restart on @draft, screen

    plan_drafts.keep(screen, @draft)
  }

  // On a phone the last step is out of sight, until it gets the focus.
  fn choose(chosen: Slot) {
    (@draft.tube_id, @draft.start) = (copy chosen.tube_id, chosen.start)
    Window.focus("decision")
  }

  <div class="planner">
    // A reload would bring back the typed fields and not the elements, which is easy to overlook.
    <section class="stack" data-never-store="">
      <h2>"What are you baking?"</h2>
      <SampleFields entry={edit @draft.entry}/>
    </section>
    <section class="stack">
      <h2>"Suitable times"</h2>
      <Finder entry={@draft.entry} moving={@moving} chosen={@slot} on.choose={choose(value)}/>
    </section>
  </div>
  <form
    id="decision"
    key={@draft.form_key}
    tabindex="-1"
    class="card decision"
    on.submit={await plan_drafts.save(screen, @draft.goal, @plan else return)}
  >
    <label>
      "Tube"
      <select value={edit @draft.tube_id}>
        <option value="">"Choose…"</option>
        for tube in tube_list if not tube.is_retired {
          <option value={tube.id}>{tube.details.name}</option>
        }
      </select>
    </label>
    <Field label="Start" type="datetime-local" value={edit @draft.start}/>
    <div role="status">
      if @plan is some(plan) {
        <Verdict plan={plan} moving={@moving}/>
      } else {
        <p class="muted">{next_step(@draft.entry)}</p>
      }
    </div>
    <button class="primary" disabled={@plan is none}>
      if @moving is none { "Reserve this time" } else { "Save changes" }
    </button>
  </form>
}

fn plan_for(entry: Entry, slot: Slot?) -> Plan? {
  Slot { tube_id, start } = copy (try slot)
  if tube_id.is_empty() { return none }
  Plan { tube_id, start, hours: try entry.hours, sample: try entry.sample_named(entry.name) }
}

const correct_words = "Correct or remove the word that isn't an element."

fn next_step(entry: Entry) -> Str {
  if entry.has_unknown_words() { return correct_words }
  if entry.name.is_blank() { return "Begin by naming your sample." }
  if entry.temperature is none { return "Enter a temperature from 20 to 3,000 °C." }
  if entry.hours is none { return "Enter a whole number of hours, from 1 to 336." }
  "Pick one of the suitable times, or enter any other here."
}

view Finder(entry: Entry, moving: Text?, chosen: Slot?, on.choose: Slot) {
  var first_day: time.Date? = when.today
  var with_weekends = false

  <div class="row finder">
    <label>"From" <input type="date" value={edit @first_day}/></label>
    <label><input type="checkbox" checked={edit @with_weekends}/>"Include weekends"</label>
  </div>

  // The name makes no difference to the offers, so typing it doesn't ask for them again.
  if entry.sample_named("Any") is some(sample) and entry.hours is some(hours) {
    search = Search {
      sample,
      hours,
      first_day: @first_day else when.today,
      with_weekends: @with_weekends,
      zone: locale.zone_name() else "UTC",
      moving,
    }
    <OfferList search={search} chosen={chosen} on.choose={on.choose(value)}/>
  } else if entry.has_unknown_words() {
    <p class="empty">{correct_words}</p>
  } else {
    <div class="empty">
      <Icon name={icons.calendar_search}/>
      <p>"Say how hot and how long, and the times that suit your sample will appear here."</p>
    </div>
  }
}

view Verdict(plan: Plan, moving: Text?) {
  live verdict = Server.offers.check(plan, moving)
  live end = when.day_and_time(plan.start + 1h * plan.hours)

  match @verdict {
    none => <p class="muted">"Checking…"</p>
    some(:refused(reason)) => <p class="danger">{reason}</p>
    some(:fits(fit)) => {
      <p class="success">"Free and safe. It ends on {@end}"</p>
      <Residue plan={plan} fit={fit}/>
    }
    some(:fits_if_replaced(fit)) => {
      <p class="warning">
        <strong>"Check that the tube was replaced."</strong>
        " This run needs that, and nobody has confirmed it. The run ends on {@end}"
      </p>
      <Residue plan={plan} fit={fit}/>
    }
  }
}

view Residue(plan: Plan, fit: Match) {
  if plan.sample.leaves.is_empty() {
    <p class="warning">"You've listed no residue. Is that right?"</p>
  } else {
    <MatchLine fit={fit}/>
  }
}
