// Offers suitable times for a sample, favoring tubes that already carry its elements.
part offers_lemmas
part offers_meaning

import time
import server/backend { Now, User }
import ../share/elements { Element }
import ./booking { Hours, Plan }
import ./openings { Window }
import ./refusals
import ./state { State }
import ./timeline { Run, Sample, Timeline }
import ./tubes { ListedTube }
import ./zones

const days_searched = 28
const starts_offered = 4

// `zone` is the name of the searcher's time zone. `moving` is the id of a run that they're
// changing, which mustn't stand in its own way.
pub data Search {
  sample: Sample,
  hours: Hours,
  first_day: time.Date,
  with_weekends: Bool,
  zone: Text,
  moving: Text?,
}

// Of the elements that a sample leaves, those that the tube will hold anyway, and those it won't.
pub data Match { carried: List<Element>, added: List<Element> }

pub data Offer { tube: ListedTube, fit: Match, starts: List<Moment> }
pub data RuledOut { tube: ListedTube, reason: Text }

// The best offer is first.
pub data Results { offers: List<Offer> = [], ruled_out: List<RuledOut> = [] }

export query find(_user: User, db: State, now: Now, search: Search) -> Results {
  claim succeeds and every offer in result.offers { offer.is_true_to(db, now, search) }
  claim succeeds and are_ranked(result.offers, db, search)
  claim succeeds and none_is_passed_over(result.offers)

  windows = windows_for(search, now)
  var results = Results {}
  for tube in tubes.in_order(db) {
    if not tube.is_retired { results.search_tube(db, tube, now, search, windows) }
  }

  // The fewer elements a run adds to a tube, the more samples that tube stays fit for.
  results.offers.sort_by(offer => (offer.fit.added.size, offer.starts[0]))
  proof ranking_favors_carriers(results.offers, db, now, search)
  results
}

fn windows_for(search: Search, now: Now) -> List<Window> {
  claim every window in result { is_in_coming_year(window, now) }

  local = zones.named(search.zone)
  first = max(search.first_day, local.to_local(now).date)
  last = first.plus_days(days_searched - 1) else return []
  days = first.through(last).filter(day => search.with_weekends or day.weekday() <= 5)
  openings.working_hours(days, local, now).filter(it => refusals.for_start(it.latest, now) is none)
}

fn Results.search_tube(
  edit self,
  db: State,
  tube: ListedTube,
  now: Now,
  search: Search,
  windows: [Window],
) {
  proved require db.tubes.row(tube.id) is some(saved)
    and saved.details == tube.details
    and not saved.is_retired
  proved require every window in windows { is_in_coming_year(window, now) }
  claim every offer in @offers {
    (old @offers).has(offer) or offer.is_true_to(db, now, search)
  }

  limit = tube.details.max_temperature
  if search.sample.temperature > limit {
    return @ruled_out.push(RuledOut { tube, reason: "It can't go above {limit} °C." })
  }

  others = db.timeline_since(tube.id, now, left_out: search.moving)
  tries_by_day =
    windows.map(it => openings.candidates(others, it, search.sample, 1h * search.hours))
  offers = offers_in(tube, others, tries_by_day)
  if offers.is_empty() {
    @ruled_out.push(RuledOut { tube, reason: why_none_fit(db, others, tries_by_day) })
  }

  @offers.append(offers)
}

// What a tube carries changes with time, so it has an offer for each way that it matches the
// sample. An offer has at most one start a day.
fn offers_in(tube: ListedTube, others: Timeline, tries_by_day: [List<Run>]) -> List<Offer> {
  claim every offer in result {
    offer.tube == tube and are_open(others, tries_by_day, offer.fit, offer.starts)
  }

  var starts = Map<Match, List<Moment>>()
  for tries in tries_by_day {
    var seen_today = Set<Match>()
    for run in openings.that_fit(others, tries) {
      invariant every known, times in starts { are_open(others, tries_by_day, known, times) }

      fit = match_with(others, run.span.start, run.sample)
      if seen_today.add(fit) { starts.get_or_insert(fit, []).push(run.span.start) }
    }
  }

  starts.map((fit, times) => Offer { tube, fit, starts: times[..min(times.size, starts_offered)] })
}

fn match_with(others: Timeline, start: Moment, sample: Sample) -> Match {
  claim result.is_true_of(others, start, sample)

  held = others.contents(start)
  Match {
    carried: elements.shared(sample.leaves, held),
    added: elements.without(sample.leaves, held),
  }
}

// Residue says more than a clash of times does, so that's the reason if there's any.
fn why_none_fit(db: State, others: Timeline, tries_by_day: [List<Run>]) -> Text {
  for tries in tries_by_day {
    for run in tries {
      if others.conflict(run) is some(conflict) and conflict is not :overlaps(_) {
        return refusals.for_conflict(db, others, conflict, run.sample)
      }
    }
  }

  "It has no gap that's long enough on those days."
}

// A run that `fits_if_replaced` can be reserved, but needs a replacement that's unconfirmed.
pub type Verdict = fits(Match) | fits_if_replaced(Match) | refused(Text)

// Says what would happen if this were reserved now.
export query check(user: User, db: State, now: Now, plan: Plan, moving: Text?) -> Verdict {
  claim succeeds and (result is not :refused(_)) == plan.is_bookable(db, now, moving)
  claim succeeds
    and if result is :fits(fit) | :fits_if_replaced(fit) { fit.is_true_to(db, plan, moving) }

  // Nobody is told "Free and safe" for a run that would be warned to check its tube, and nobody
  // else is told to check.
  claim succeeds
    and if result is not :refused(_) {
      every run: Run {
        if plan.describes(run) {
          (result is :fits(_)) == not db.needs_a_check(run, moving, now)
        }
      }
    }

  run = {
    planned = booking.planned_run(db, user.id, now, plan)
    booking.check_fits(db, moving, planned)
    planned
  } catch refusal {
    return :refused(copy refusal.message)
  }

  fit = match_with(db.timeline_since(plan.tube_id, now, left_out: moving), plan.start, plan.sample)
  should_check = db.should_check(db.timeline(plan.tube_id), moving, run, now)
  if should_check { :fits_if_replaced(fit) } else { :fits(fit) }
}
