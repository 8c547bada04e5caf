// What offers.stet's claims mean.
part of offers

// Each of the offer's times can be reserved, and the tube will then carry just what the offer says.
spec fn Offer.is_true_to(self, db: State, now: Moment, search: Search) -> Bool {
  not @starts.is_empty()
    and (every start in @starts {
      search.plan(@tube.id, start).is_bookable(db, now, search.moving)
        and @fit.is_true_to(db, search.plan(@tube.id, start), search.moving)
    })
}

spec fn Search.plan(self, tube_id: Text, start: Moment) -> Plan {
  Plan { tube_id, start, hours: @hours, sample: @sample }
}

spec fn Match.is_true_to(self, db: State, plan: Plan, moving: Text?) -> Bool {
  every element: Element {
    is_left = plan.sample.leaves.has(element)
    is_held = db.holds(plan.tube_id, element, plan.start, moving)
    @carried.has(element) == (is_left and is_held)
      and @added.has(element) == (is_left and not is_held)
  }
}

// ## Steps on the way

spec fn Match.is_true_of(self, tube: Timeline, start: Moment, sample: Sample) -> Bool {
  every element: Element {
    (is_left, is_held) = (sample.leaves.has(element), tube.holds(element, start))
    @carried.has(element) == (is_left and is_held)
      and @added.has(element) == (is_left and not is_held)
  }
}

spec fn are_open(tube: Timeline, tries_by_day: [List<Run>], fit: Match, starts: [Moment]) -> Bool {
  not starts.is_empty()
    and (every start in starts {
      any tries in tries_by_day {
        any run in tries {
          run.span.start == start and tube.fits(run) and fit.is_true_of(tube, start, run.sample)
        }
      }
    })
}

spec fn is_in_coming_year(window: Window, now: Moment) -> Bool {
  now <= window.earliest and window.latest <= now + 24h * 366
}
