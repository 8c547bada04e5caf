// What offers.stet's claims mean.
part of offers

// Each of the offer's times can be reserved, and the tube will then carry just what the offer says.
spec fn Offer.is_true_to(self, db: State, now: Moment, search: Search) -> Bool {
  not @starts.is_empty()
    and (every start in @starts {
      search.plan(@tube.id, start).is_bookable(db, now, search.moving)
        and @fit.is_true_to(db, search.plan(@tube.id, start), search.moving)
    })
}

// The offer that adds the fewest new elements to its tube is first, and the sooner one wins a tie.
spec fn are_ranked(offers: [Offer], db: State, search: Search) -> Bool {
  every i, first in offers {
    every j, second in offers {
      if i < j and first.starts.first() is some(start) and second.starts.first() is some(other) {
        new = count_new(db, search.plan(first.tube.id, start), search.moving)
        other_new = count_new(db, search.plan(second.tube.id, other), search.moving)
        new < other_new or (new == other_new and start <= other)
      }
    }
  }
}

// The harm, said without any counting: a tube is recommended over one that already carries all of
// the sample's elements that it does, and more besides.
spec fn none_is_passed_over(offers: [Offer]) -> Bool {
  every i, first in offers {
    every j, second in offers {
      if i < j { not second.fit.carries_more_than(first.fit) }
    }
  }
}

spec fn Match.carries_more_than(self, other: Match) -> Bool {
  (every element in other.carried { @carried.has(element) })
    and (any element in @carried { not other.carried.has(element) })
}

spec fn count_new(db: State, plan: Plan, left_out: Text?) -> Int {
  Element.all.count(
    it => plan.sample.leaves.has(it) and not db.holds(plan.tube_id, it, plan.start, left_out)
  )
}

spec fn Search.plan(self, tube_id: Text, start: Moment) -> Plan {
  Plan { tube_id, start, hours: @hours, sample: @sample }
}

spec fn Match.is_true_to(self, db: State, plan: Plan, left_out: Text?) -> Bool {
  @has_no_repeats() and every element: Element {
    is_left = plan.sample.leaves.has(element)
    is_held = db.holds(plan.tube_id, element, plan.start, left_out)
    @carried.has(element) == (is_left and is_held)
      and @added.has(element) == (is_left and not is_held)
  }
}

spec fn Match.has_no_repeats(self) -> Bool {
  @added.size == Element.all.count(it => @added.has(it))
}

// ## What the helpers know, which only have a Timeline

spec fn Match.is_true_of(self, tube: Timeline, start: Moment, sample: Sample) -> Bool {
  @has_no_repeats() and every element: Element {
    (is_left, is_held) = (sample.leaves.has(element), tube.holds(element, start))
    @carried.has(element) == (is_left and is_held)
      and @added.has(element) == (is_left and not is_held)
  }
}

spec fn are_open(tube: Timeline, tries_by_day: [List<Run>], fit: Match, starts: [Moment]) -> Bool {
  not starts.is_empty()
    and (every start in starts {
      any tries in tries_by_day {
        any run in tries {
          run.span.start == start and tube.fits(run) and fit.is_true_of(tube, start, run.sample)
        }
      }
    })
}

spec fn is_in_coming_year(window: Window, now: Moment) -> Bool {
  now <= window.earliest and window.latest <= now + 24h * 366
}
