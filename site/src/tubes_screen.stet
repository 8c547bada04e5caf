// What each of the lab's tubes holds, now or on any date.
import icons { Icon }
import time
import ../../src/account
import ../../src/contents { Contents }
import ./day_picker { DayPicker }
import ./element_views { PeriodicTable, Symbols }
import ./layout { Shell }
import ./tube_forms { NewTubeDialog }
import ./tube_views { NoTubes, TubeAge }

view TubesScreen(edit day: time.Date? = none) at "/tubes" in Shell {
  live all_tubes = await Server.contents.of_all(day_picker.moment_for(@day))
  live is_manager = await Server.account.is_manager()
  var is_adding = false

  <title>"Tubes"</title>
  <header>
    <hgroup>
      <h1>"Tubes"</h1>
      <p>"What each one holds {day_picker.describe(@day)}"</p>
    </hgroup>
    if @is_manager {
      <button on.click={@is_adding = true}><Icon name={icons.plus}/>"Add a tube"</button>
    }
  </header>
  if @all_tubes.is_empty() { <NoTubes/> } else { <DayPicker day={edit @day}/> }
  <div class="tube-cards">
    for shown in @all_tubes key shown.tube.id { <TubeCard shown={shown} day={@day}/> }
  </div>
  if @is_adding { <NewTubeDialog on.close={@is_adding = false}/> }
}

view TubeCard(shown: Contents, day: time.Date?) {
  live details = shown.tube.details
  live address: Href = if day is some(chosen) {
    "/tubes/{shown.tube.id}?day={chosen}"
  } else {
    "/tubes/{shown.tube.id}"
  }

  <article class="card stack tube-card" class.retired={shown.tube.is_retired}>
    <div>
      <div class="row">
        <h2><a href={@address}>{@details.name}</a></h2>
        <span class="badge end">
          if shown.tube.is_retired { "Retired" } else { "{@details.max_temperature} °C" }
        </span>
      </div>
      <small class="muted">{@details.description}</small>
    </div>
    <PeriodicTable lit={shown.held}/>
    <Symbols list={shown.held} if_none="Clean"/>
    <TubeAge shown={shown}/>
  </article>
}
