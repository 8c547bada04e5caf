// Finds the times at which a run could start in one tube.
import time
import zone { Zone }
import ./timeline { Run, Sample, Span, Timeline }

const first_hour = 8
const last_hour = 18
const step = 15m

// The times at which a run may start, from `earliest` through `latest`.
pub data Window { earliest: Moment, latest: Moment }

// A window for the working hours of each of these days, less what has passed.
pub fn working_hours(days: [time.Date], local: Zone, now: Moment) -> List<Window> {
  claim every window in result { now <= window.earliest }

  days
    .map(day => Window {
      earliest: max(now, on_clock(day, first_hour, local)),
      latest: on_clock(day, last_hour, local),
    })
    .filter(window => window.earliest <= window.latest)
}

fn on_clock(day: time.Date, hour: time.Hour, local: Zone) -> Moment {
  of_day = time.TimeOfDay { hour, minute: 0, second: 0, ms: 0 }
  match local.to_moment(zone.LocalTime { date: day, time: of_day }) {
    :unique(at) | :ambiguous(at, _) | :skipped(_, at) => at
  }
}

// The runs worth trying in a window, earliest first. Between one booking and the next, the tube's
// past and future stay the same, so if any start in that gap fits, then its first one does.
pub fn candidates(tube: Timeline, window: Window, sample: Sample, length: Duration) -> List<Run> {
  claim every run in result {
    window.earliest <= run.span.start <= window.latest
      and run.span.end == run.span.start + length
      and run.sample == sample
  }

  ends = tube.runs.map((_, it) => it.span.end) + tube.replacements.map((_, it) => it.span.end)
  starts = [window.earliest] + ends.filter(end => window.earliest < end)
  starts
    .map(start => start.round_up(step))
    .filter(start => start <= window.latest)
    .sorted()
    .map(start => Run {
      tube_id: "",
      owner_id: "",
      span: Span { start, end: start + length },
      sample,
    })
}

pub fn that_fit(tube: Timeline, tries: [Run]) -> List<Run> {
  claim every run in result { tries.has(run) and tube.fits(run) }

  tries.filter(run => tube.conflict(run) is none)
}
