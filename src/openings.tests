import tzdata
import ./timeline { Step, built_from, hour, run_at }

test "working hours follow the lab's clocks, and leave out what has passed" {
  berlin = tzdata.load("Europe/Berlin") else panic("that's a zone")
  friday = time.Date.of(2027, 3, 26) else panic("that's a date")
  days = friday.through(friday.plus_days(2) else panic("that's a date"))
  windows = working_hours(days, berlin, friday.start_of_day() + 24h + 12h)

  // The clocks go forward on the Sunday.
  expect windows.map(
    it => "{Zone.new_utc().format("%b %d %H:%M", it.earliest)} {Zone.new_utc().format("%b %d %H:%M", it.latest)}"
  ) == ["Mar 27 12:00 Mar 27 17:00", "Mar 28 06:00 Mar 28 16:00"]
}

test "the first opening is the one that trying every start would find" (
  steps: List<Step>,
  wanted: Step,
  hours_open: u8,
) {
  var tube = built_from(steps)
  window = Window {
    earliest: hour(wanted.start),
    latest: hour(wanted.start + Int(hours_open) % 20),
  }

  tube.reports.retain((_, report) => report.since < window.earliest)  // Nobody reports the future.

  run = wanted.run()
  found = that_fit(tube, candidates(tube, window, run.sample, 1h * wanted.length))
  every_start = List.filled_by(80, i => window.earliest + 15m * i).filter(at => at <= window.latest)
  expected = every_start.first_where(start => {
    tube.conflict(Run { ..run, span: Span { start, end: start + 1h * wanted.length } }) is none
  })

  expect found.first()?.span.start == expected
}
