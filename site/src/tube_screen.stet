// One tube: what it holds and why, what's planned for it, and its history.
import icons { Icon }
import time
import ../../src/account
import ../../src/agenda
import ../../src/contents
import ../../src/tubes { ListedTube }
import ./day_picker { DayPicker }
import ./element_views { PeriodicTable }
import ./layout { Shell }
import ./report_form { ReportDialog }
import ./tube_agenda { Agenda }
import ./tube_forms { TubeMenu }
import ./tube_history { History }
import ./tube_views { SourceItem, TubeAge }

view TubeScreen(id: Text, edit day: time.Date? = none) at "/tubes/{id}" in Shell {
  live traced = await Server.contents.of_tube(id, day_picker.moment_for(@day))
  live items = await Server.agenda.of_tube(id)
  live is_manager = await Server.account.is_manager()
  live tube = @traced.contents.tube

  <title>{@tube.details.name}</title>
  <TubeHeader tube={@tube} is_manager={@is_manager}/>
  <div class="tube-contents">
    <div class="stack">
      <h2>"What it holds {day_picker.describe(@day)}"</h2>
      <DayPicker day={edit @day}/>
      <PeriodicTable lit={@traced.contents.held}/>
      <TubeAge shown={@traced.contents}/>
    </div>
    <div class="stack">
      <h2>"Where it came from"</h2>
      if @traced.sources.is_empty() {
        <p class="muted">"Nothing has left a trace. The tube is clean."</p>
      }
      <ul class="list sources">
        for source in @traced.sources key source.origin { <SourceItem source={source}/> }
      </ul>
    </div>
  </div>
  <Agenda tube_id={id} items={@items} may_schedule={@is_manager and not @tube.is_retired}/>
  <History tube_id={id}/>
}

view TubeHeader(tube: ListedTube, is_manager: Bool) {
  var is_reporting = false

  <header>
    <hgroup>
      <h1 class="row">
        {tube.details.name}
        if tube.is_retired { <span class="badge">"Retired"</span> }
      </h1>
      <p>
        if not tube.details.description.is_blank() { "{tube.details.description} · " }
        "Up to {tube.details.max_temperature} °C"
      </p>
    </hgroup>
    <button on.click={@is_reporting = true}>
      <Icon name={icons.triangle_alert}/>"Report contamination"
    </button>
    if is_manager { <TubeMenu tube={tube}/> }
    if not tube.is_retired {
      <a class="button primary" href="/reserve?tube={tube.id}">"Reserve this tube"</a>
    }
  </header>
  if @is_reporting {
    <ReportDialog tube_id={tube.id} on.close={@is_reporting = false}/>
  }
}
