// The screens that reserve a run and change one.
import calls { Edit }
import router
import widgets/toasts
import ../../src/booking { Plan }
import ../../src/runs
import ../../src/tubes
import ./layout { Shell }
import ./planner { Planner }
import ./sample_fields { Entry }
import ./tubes_screen { NoTubes }

// This outlives the screen, so that someone can go and look at a tube before they decide.
var new_entry = Entry {}

fn reserve(plan: Plan) {
  id = await Server.booking.reserve(plan)
  toasts.show("The tube is yours.", kind: :success)
  router.push("/runs/{id}")
}

view ReserveScreen(tube: Text = "") at "/reserve" in Shell {
  live tube_list = await Server.tubes.list()

  <title>"Reserve a furnace"</title>
  <h1>"Reserve a furnace"</h1>
  if @tube_list.is_empty() {
    <NoTubes/>
  } else {
    <Planner
      tube_list={@tube_list}
      entry={edit @new_entry}
      first_tube={tube}
      first_start={none}
      moving={none}
      on.save={
        await reserve(value)
        @new_entry = Entry {}
      }
    />
  }
}

// A new run with an earlier one's sample.
view RepeatScreen(id: Text) at "/runs/{id}/repeat" in Shell {
  live tube_list = await Server.tubes.list()
  live earlier = await Server.runs.details(id)
  var entry = Entry.of(@earlier.plan)

  <title>"Run it again"</title>
  <h1>"Run it again"</h1>
  <Planner
    tube_list={@tube_list}
    entry={edit @entry}
    first_tube=""
    first_start={none}
    moving={none}
    on.save={await reserve(value)}
  />
}

view ChangeScreen(id: Text) at "/runs/{id}/change" in Shell {
  live tube_list = await Server.tubes.list()
  live details = await Server.runs.details(id)

  // If the run is changed in another tab meanwhile, the server refuses to save over that.
  var original = copy @details.plan
  var entry = Entry.of(@details.plan)

  <title>"Change your run"</title>
  <header>
    <h1>"Change your run"</h1>
    <button on.click={router.push("/runs/{id}")}>"Leave it as it is"</button>
  </header>
  if not @details.allowed.has(:change) {
    <p class="alert warning">"Only its owner can change a run, and only before it begins."</p>
  } else {
    <Planner
      tube_list={@tube_list}
      entry={edit @entry}
      first_tube={@original.tube_id}
      first_start={@original.start}
      moving={id}
      on.save={
        _ = await Server.booking.change(id, Edit.of(@original, value))
        router.push("/runs/{id}")
      }
    />
  }
}
