// What has been entered on "Reserve", "Change" and "Run again". It outlives their screens, so that
// someone can go and look at a tube before they decide. A reload clears it.
import router
import ../../src/booking { Plan }
import ./sample_fields { Entry }

// Each of these has an address of its own. `tube_id` is blank unless a tube's page led there.
pub type Purpose = reserve(tube_id: Text) | repeat(run_id: Text) | change(run_id: Text)

pub data PlanDraft {
  entry: Entry = Entry {},
  tube_id: Text = "",
  start: Moment? = none,

  // The saved run that a change began from. The server refuses to save over any other.
  original: Plan? = none,

  // Stet puts earlier typing back into a form that has the same key, even after a link. So a draft
  // that has to start afresh gets a new one.
  form_key: Text = "",
}

var kept = Map<Purpose, PlanDraft>()

pub fn keep(purpose: Purpose, draft: PlanDraft) { @kept[purpose] = draft }
pub fn forget(purpose: Purpose) { @kept.swap_remove(purpose) }

// The draft as it was left, if the person has come to its form by Back or Forward.
pub fn resumed(purpose: Purpose) -> PlanDraft? {
  if router.arrival is :back_forward { @kept.get(purpose) } else { none }
}
