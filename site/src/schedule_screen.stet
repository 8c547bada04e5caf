// The first screen: a week of every tube, with its residue drawn under its runs.
import icons { Icon }
import locale
import time
import ../../src/schedule
import ../../src/warnings
import ./layout { Shell }
import ./tube_views { NoTubes }
import ./warning_list { WarningList }
import ./week_chart { WeekChart }
import ./when

view ScheduleScreen(from: time.Date? = none) at "/" in Shell {
  live week = await Server.schedule.week(from, locale.zone_name() else "UTC")
  live my_warnings = await Server.warnings.mine()
  live first = when.date_of(@week.span.start)

  <title>"Schedule"</title>
  <header>
    <hgroup>
      <h1>"Schedule"</h1>
      <p>"{when.day_label(@first)} to {when.day_label(when.days_after(@first, 6))}"</p>
    </hgroup>
    <nav class="row" aria-label="Weeks">
      <a
        class="button icon ghost"
        href="/?from={when.days_after(@first, -7)}"
        aria-label="Earlier week"
      >
        <Icon name={icons.chevron_left}/>
      </a>
      <a class="button ghost" href="/">"Today"</a>
      <a
        class="button icon ghost"
        href="/?from={when.days_after(@first, 7)}"
        aria-label="Later week"
      >
        <Icon name={icons.chevron_right}/>
      </a>
    </nav>
    <a class="button primary wide-only" href="/reserve">"Reserve a furnace"</a>
  </header>
  <WarningList list={@my_warnings}/>
  if @week.lanes.is_empty() {
    <NoTubes/>
    <p class="centered"><a href="/tubes">"Go to the tubes"</a></p>
  } else {
    <WeekChart week={@week}/>
    <Legend/>
  }
}

view Legend() {
  <ul class="row legend">
    <li><span class="bar mine"></span>"Yours"</li>
    <li><span class="bar"></span>"Someone else's"</li>
    <li><span class="bar at-risk"></span>"At risk"</li>
    <li><span class="bar new-tube"></span>"Tube replaced"</li>
    <li><span class="phase"></span>"What the tube holds"</li>
  </ul>
}
