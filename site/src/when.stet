// Dates and times, in the zone of the person's device.
import locale
import time

pub var now = Clock.now()

task keep_time {
  loop {
    await sleep(30s)
    @now = Clock.now()
  }
}

pub live today = date_of(@now)

pub fn date_of(at: Moment) -> time.Date { locale.local_date(at) else time.date(at) }

pub fn start_of(day: time.Date) -> Moment {
  locale.moment_at(day, time.TimeOfDay.from_ms_since_midnight(0)) else day.start_of_day()
}

pub fn end_of(day: time.Date) -> Moment { start_of(days_after(day, 1)) }

// An address can hold any date, so this stays put at the ends of the calendar.
pub fn days_after(day: time.Date, count: Int) -> time.Date { day.plus_days(count) else day }

// As in "Tue, Mar 2". The year is only given if it isn't this one.
pub fn day_label(day: time.Date) -> Text {
  date = locale.date(day, if day.year == @today.year { :month_and_day } else { :medium })
  "{locale.date(day, :short_weekday)}, {date}"
}

pub fn day_of(at: Moment) -> Text { day_label(date_of(at)) }

pub fn day_and_time(at: Moment) -> Text { "{day_of(at)}, {locale.moment_time(at)}" }

// The end's day is only given if it isn't the start's.
pub fn between(start: Moment, end: Moment) -> Text {
  until = if date_of(start) == date_of(end) { locale.moment_time(end) } else { day_and_time(end) }
  "{day_and_time(start)} – {until}"
}
