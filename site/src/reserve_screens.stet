// The screens that reserve a run and change one.
import calls { Edit }
import page
import router
import widgets/toasts
import ../../src/booking { Plan }
import ../../src/runs
import ../../src/tubes
import ./layout { Shell }
import ./plan_drafts { PlanDraft }
import ./planner { Planner }
import ./sample_fields { Entry }
import ./tubes_screen { NoTubes }

// A new run's sample is kept even if they come back by a link, as from a tube's page.
var new_entry = Entry {}

fn reserve(plan: Plan) {
  id = await Server.booking.reserve(plan)
  toasts.show("The tube is yours.", kind: :success)
  router.push("/runs/{id}")
}

view ReserveScreen(tube: Text = "") at "/reserve" in Shell {
  live tube_list = await Server.tubes.list()
  var draft = PlanDraft {
    ..(plan_drafts.resumed(:reserve(tube)) else PlanDraft { tube_id: tube }),
    entry: @new_entry,
  }

  task keep_entry {
    restart on @draft.entry

    @new_entry = @draft.entry
  }

  <title>"Reserve a furnace"</title>
  <h1>"Reserve a furnace"</h1>
  if @tube_list.is_empty() {
    <NoTubes/>
  } else {
    <Planner
      tube_list={@tube_list}
      purpose={:reserve(tube)}
      draft={edit @draft}
      on.save={
        await reserve(value)
        @new_entry = Entry {}
      }
    />
  }
}

// A new run with an earlier one's sample.
view RepeatScreen(id: Text) at "/runs/{id}/repeat" in Shell {
  live tube_list = await Server.tubes.list()
  live earlier = await Server.runs.details(id)
  var draft = plan_drafts.resumed(:repeat(id))
    else PlanDraft { entry: Entry.of(@earlier.plan), form_key: page.uuid() }

  <title>"Run it again"</title>
  <h1>"Run it again"</h1>
  <Planner
    tube_list={@tube_list}
    purpose={:repeat(id)}
    draft={edit @draft}
    on.save={await reserve(value)}
  />
}

view ChangeScreen(id: Text) at "/runs/{id}/change" in Shell {
  live tube_list = await Server.tubes.list()
  live details = await Server.runs.details(id)
  var draft = plan_drafts.resumed(:change(id)) else PlanDraft {
    entry: Entry.of(@details.plan),
    tube_id: @details.plan.tube_id,
    start: @details.plan.start,
    original: @details.plan,
    form_key: page.uuid(),
  }

  fn give_up() {
    plan_drafts.forget(:change(id))
    router.push("/runs/{id}")
  }

  <title>"Change your run"</title>
  <header>
    <h1>"Change your run"</h1>
    <button on.click={give_up()}>"Leave it as it is"</button>
  </header>
  if not @details.allowed.has(:change) {
    <p class="alert warning">"Only its owner can change a run, and only before it begins."</p>
  } else {
    <Planner
      tube_list={@tube_list}
      purpose={:change(id)}
      draft={edit @draft}
      on.save={
        original = @draft.original else panic("a change begins from a saved run")
        _ = await Server.booking.change(id, Edit.of(original, value))
        router.push("/runs/{id}")
      }
    />
  }
}
