// Sorting the offers by the size of `added` ranks them as the spec asks.
part of offers

proof fn ranking_favors_carriers(offers: [Offer], db: State, now: Moment, search: Search) {
  require every offer in offers { offer.is_true_to(db, now, search) }
  require every i, first in offers {
    every j, second in offers {
      if i < j and first.starts.first() is some(start) and second.starts.first() is some(other) {
        first.fit.added.size < second.fit.added.size
          or (first.fit.added.size == second.fit.added.size and start <= other)
      }
    }
  }

  claim are_ranked(offers, db, search)
  claim none_is_passed_over(offers)

  prove every offer in offers {
    offer.fit.added.size
      == count_new(db, search.plan(offer.tube.id, offer.starts[0]), search.moving)
  }

  prove every first in offers {
    every second in offers {
      if second.fit.carries_more_than(first.fit) { second.fit.added.size < first.fit.added.size }
    }
  } by {
    elements.all_are_listed()
    if second.fit.carries_more_than(first.fit) {
      subset_counts_less(Element.all, second.fit.added, first.fit.added)
    }
  }
}

proof fn subset_counts_less(all: [Element], few: [Element], many: [Element]) {
  require every it in few { many.has(it) }
  claim all.count(it => few.has(it)) <= all.count(it => many.has(it))
  claim if (any it in all { many.has(it) and not few.has(it) }) {
    all.count(it => few.has(it)) < all.count(it => many.has(it))
  }

  if not all.is_empty() { subset_counts_less(all[1..], few, many) }
}
