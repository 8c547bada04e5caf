// What has been entered on "Reserve", "Change" and "Run again". It outlives their screens, so that
// someone can go and look at a tube before they decide.
// - Back and Forward find each form as it was left.
// - A link starts its form afresh, except that "Reserve" keeps its sample.
// - A save clears its form, as "Leave it as it is" does. A reload clears them all.
import calls { Edit }
import page
import router
import widgets/toasts
import ../../src/booking { Plan }
import ./sample_fields { Entry }

// Each of these has an address of its own. `tube_id` is blank unless a tube's page led there.
pub type Screen = reserve(tube_id: Text) | repeat(run_id: Text) | change(run_id: Text)

// What a save does. The server refuses to save a change over any run but the `original`.
pub type Goal = new_run | change(run_id: Text, original: Plan)

pub data PlanDraft {
  entry: Entry,
  goal: Goal = :new_run,
  tube_id: Text = "",
  start: Moment? = none,

  // Stet puts earlier typing back into a form that has the same key, even after a link. So a draft
  // that has to start afresh gets a new one.
  form_key: Text = "",
}

var kept = Map<Screen, PlanDraft>()

// ## Opening a form

pub fn to_reserve(tube_id: Text) -> PlanDraft {
  resumed(:reserve(tube_id)) else PlanDraft { entry: shared_sample(), tube_id }
}

pub fn to_repeat(run_id: Text, earlier: Plan) -> PlanDraft {
  resumed(:repeat(run_id)) else PlanDraft { entry: Entry.of(earlier), form_key: page.uuid() }
}

pub fn to_change(run_id: Text, saved: Plan) -> PlanDraft {
  resumed(:change(run_id)) else PlanDraft {
    entry: Entry.of(saved),
    goal: :change(run_id, saved),
    tube_id: saved.tube_id,
    start: saved.start,
    form_key: page.uuid(),
  }
}

fn resumed(screen: Screen) -> PlanDraft? {
  if router.arrival is :back_forward { @kept.get(screen) } else { none }
}

// ## Keeping it, and being done with it

pub fn keep(screen: Screen, draft: PlanDraft) {
  @kept[screen] = draft
  if screen is :reserve(_) { share_sample(draft.entry) }
}

pub fn forget(screen: Screen) {
  @kept.swap_remove(screen)
  if screen is :reserve(_) { share_sample(Entry {}) }
}

// Goes on to the run's page, unless the server refuses.
pub fn save(screen: Screen, goal: Goal, plan: Plan) {
  match goal {
    :new_run => {
      id = await Server.booking.reserve(plan)
      toasts.show("The tube is yours.", kind: :success)
      router.push("/runs/{id}")
    }
    :change(id, original) => {
      _ = await Server.booking.change(id, Edit.of(original, plan))
      router.push("/runs/{id}")
    }
  }

  forget(screen)
}

// "Reserve" has a tube and a start for each of its addresses, but one sample for them all.
fn share_sample(entry: Entry) {
  for screen, edit draft in @kept {
    if screen is :reserve(_) { draft.entry = entry }
  }
}

fn shared_sample() -> Entry {
  for screen, draft in @kept {
    if screen is :reserve(_) { return draft.entry }
  }

  Entry {}
}
