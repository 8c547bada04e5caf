// The screens that reserve a run and change one.
import router
import ../../src/runs
import ../../src/tubes
import ./layout { Shell }
import ./plan_drafts
import ./planner { Planner }
import ./tube_views { NoTubes }

view ReserveScreen(tube: Text = "") at "/reserve" in Shell {
  live tube_list = await Server.tubes.list()
  var draft = plan_drafts.to_reserve(tube)

  <title>"Reserve a furnace"</title>
  <h1>"Reserve a furnace"</h1>
  if @tube_list.is_empty() {
    <NoTubes/>
  } else {
    <Planner tube_list={@tube_list} screen={:reserve(tube)} draft={edit @draft}/>
  }
}

// A new run with an earlier one's sample.
view RepeatScreen(id: Text) at "/runs/{id}/repeat" in Shell {
  live tube_list = await Server.tubes.list()
  live earlier = await Server.runs.details(id)
  var draft = plan_drafts.to_repeat(id, @earlier.plan)

  <title>"Run it again"</title>
  <h1>"Run it again"</h1>
  <Planner tube_list={@tube_list} screen={:repeat(id)} draft={edit @draft}/>
}

view ChangeScreen(id: Text) at "/runs/{id}/change" in Shell {
  live tube_list = await Server.tubes.list()
  live details = await Server.runs.details(id)
  var draft = plan_drafts.to_change(id, @details.plan)

  fn give_up() {
    plan_drafts.forget(:change(id))
    router.push("/runs/{id}")
  }

  <title>"Change your run"</title>
  <header>
    <h1>"Change your run"</h1>
    <button on.click={give_up()}>"Leave it as it is"</button>
  </header>
  if not @details.allowed.has(:change) {
    <p class="alert warning">"Only its owner can change a run, and only before it begins."</p>
  } else {
    <Planner tube_list={@tube_list} screen={:change(id)} draft={edit @draft}/>
  }
}
