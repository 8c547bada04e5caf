// Chooses the date for which tubes' contents are shown. With no date, they're the present ones.
import time
import ./when

const days_on_slider = 60

pub fn moment_for(day: time.Date?) -> Moment? { day.map(it => when.end_of(it)) }

pub fn describe(day: time.Date?) -> Text {
  if day is some(chosen) { "at the end of {when.day_label(chosen)}" } else { "right now" }
}

pub view DayPicker(edit day: time.Date?) {
  live days_ahead = time.days_between(when.today, @day else when.today)

  <div class="row day-picker">
    <button aria-pressed={@day is none} on.click={@day = none}>"Now"</button>
    <input type="date" aria-label="Date" value={@day else when.today} on.change={@day = value}/>
    <input
      type="range"
      aria-label="Days ahead"
      min="0"
      max={days_on_slider}
      value={@days_ahead.clamp(0, days_on_slider)}
      on.input={@day = when.days_after(when.today, value)}
    />
  </div>
}
