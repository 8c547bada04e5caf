// Draws a week as a lane for each tube. Everything is placed by its share of the week's real
// length, so a day on which the clocks change is a little narrower or wider.
import icons { Icon }
import locale
import ../../share/elements
import ../../src/runs { ShownRun }
import ../../src/schedule { Day, Lane, Phase, Week }
import ../../src/timeline { Span }
import ./run_views
import ./when

// How far through the week a moment is, from 0 to 100.
fn percent(at: Moment, week: Span) -> F64 {
  share = F64((at - week.start).ms()) / F64((week.end - week.start).ms())
  (share.clamp(0.0, 1.0) * 100.0).round_to(2)
}

view Placed(span: Span, week: Span, children: view(), ...div) {
  <div
    style.left="{percent(span.start, week)}%"
    style.right="{(100.0 - percent(span.end, week)).round_to(2)}%"
    ...
  >
    children()
  </div>
}

pub view WeekChart(week: Week) {
  <div class="card chart">
    <div class="lane heading">
      <div class="lane-name"></div>
      <div class="track">
        for day in week.days key day.date {
          <Placed span={day.span} week={week.span} class="day" class.today={day.date == when.today}>
            {locale.date(day.date, :short_weekday)}
            <b>"{day.date.day}"</b>
          </Placed>
        }
      </div>
    </div>
    for lane in week.lanes key lane.tube.id {
      <TubeLane lane={lane} days={week.days} week={week.span}/>
    }
  </div>
}

view TubeLane(lane: Lane, days: [Day], week: Span) {
  live details = lane.tube.details

  <div class="lane" role="group" aria-label={@details.name}>
    <div class="lane-name">
      <a class="entry-title" href="/tubes/{lane.tube.id}">{@details.name}</a>
      <small class="muted">{@details.description}</small>
    </div>
    <div class="track">
      for day in days key day.date {
        <Placed span={day.span} week={week} class="day" class.weekend={day.date.weekday() > 5}/>
      }
      if week.start <= when.now and when.now < week.end {
        <div class="now" style.left="{percent(when.now, week)}%"></div>
      }
      for phase in lane.phases key phase.span.start { <PhaseBand phase={phase} week={week}/> }
      for span in lane.replacements key span.start {
        <Placed
          span={span}
          week={week}
          class="bar new-tube"
          data-tip="Tube replaced, {when.between(span.start, span.end)}"
        >
          <Icon name={icons.refresh_cw}/>
          <span class="sr-only">"Tube replaced, {when.day_and_time(span.start)}"</span>
        </Placed>
      }
      for run in lane.runs key run.booking.id { <RunBar run={run} week={week}/> }
    </div>
  </div>
}

view RunBar(run: ShownRun, week: Span) {
  live span = run.booking.span
  live summary = "{run.booking.sample.name}, {run.owner}, {when.between(@span.start, @span.end)}"

  <Placed
    span={@span}
    week={week}
    class="bar run"
    class.mine={run.is_mine}
    class.at-risk={run_views.is_at_risk(run)}
    class.finished={run.stage is :finished}
  >
    <a href="/runs/{run.booking.id}" aria-label={@summary} data-tip={@summary}>
      <b>{run.booking.sample.name}</b>
      <small>{run.owner}</small>
    </a>
  </Placed>
}

// The band darkens as the tube gathers more elements.
view PhaseBand(phase: Phase, week: Span) {
  <Placed
    span={phase.span}
    week={week}
    class="phase"
    class.clean={phase.held.is_empty()}
    style.--count="{min(phase.held.size, 10)}"
    data-tip="Holds {elements.in_words(phase.held)}"
  >
    <span>
      if phase.held.is_empty() {
        "Clean"
      } else {
        {phase.held.map(it => Text(it.symbol)).join(" ")}
      }
    </span>
  </Placed>
}
