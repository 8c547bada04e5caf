// The proofs say that each offer is true and in its place, but not that the best one was found.
// This compares the offers with what trying every quarter hour in every tube gives.
import time
import server/backend { Now }
import ../share/elements { Element }
import ./booking { Hours }
import ./lab { march }
import ./offers { Search }
import ./plain_book { Book, Choice, Entry, Kind, chosen }
import ./state { State, Tube, TubeDetails }
import ./timeline { Celsius, Replacement, Report, Run, Sample, Span }

table TubeId | max_temperature: Celsius {
  alumina    | 1_200
  zirconia   | 1_200
  quartz     | 900
}

// A time in or near the working hours of Thursday to Saturday, which may miss the quarter hours.
type Day = Int where 0 <= it <= 2
type Hour = Int where 0 <= it <= 12
type Tens = Int where 0 <= it <= 5
data When { day: Day, hour: Hour, tens: Tens }

fn When.moment(self) -> Moment { march(4 + @day, 7 + @hour) + 10m * @tens }

table Length | hours: Hours {
  one        | 1
  two        | 2
  three      | 3
  overnight  | 20
}

data Row { kind: Kind, tube: TubeId, start: When, length: Length, leaves: Choice, avoids: Choice }

table Place | zone: Str      | offset: Duration {
  london    | "UTC"          | 0m
  delhi     | "Asia/Kolkata" | 330m
}

type DaysAhead = Int where -1 <= it <= 3

data Wish {
  leaves: Choice,
  avoids: Choice,
  length: Length,
  is_hot: Bool,
  days_ahead: DaysAhead,
  with_weekends: Bool,
  place: Place,
  is_moving_a_run: Bool,
}

// Takes each row that the book would have accepted. Nobody reports the future.
fn book_of(rows: [Row], now: Moment) -> Book {
  var book = Book {}
  for i, row in rows {
    start = row.start.moment()
    entry = Entry {
      id: "{i}",
      kind: row.kind,
      tube: row.tube.name,
      start,
      end: start + 1h * row.length.hours,
    }

    match row.kind {
      :run => {
        run = Entry { ..entry, leaves: chosen(row.leaves), avoids: chosen(row.avoids) }
        if book.accepts(run) { book.entries.push(run) }
      }
      :replacement => if book.has_time_for(entry) { book.entries.push(entry) }
      :report => if start < now {
        book.entries.push(Entry { ..entry, end: start, leaves: chosen(row.leaves) })
      }
    }
  }

  book
}

fn saved(book: Book) -> State {
  var db = State {}
  for tube in TubeId.all {
    details = TubeDetails { name: "Tube", description: "", max_temperature: tube.max_temperature }
    db.tubes.insert(tube.name, Tube { details })
  }

  for it in book.entries {
    (tube_id, start, end) = (it.tube, it.start, it.end)
    sample = Sample { name: "Powder", temperature: 800, leaves: it.leaves, avoids: it.avoids }
    match it.kind {
      :run =>
        db.runs.insert(it.id, Run { tube_id, owner_id: "ann", span: Span { start, end }, sample })
      :replacement => db.replacements.insert(it.id, Replacement {
        tube_id,
        manager_id: "mia",
        span: Span { start, end },
        remark: "",
      })
      :report => db.reports.insert(it.id, Report {
        tube_id,
        reporter_id: "bo",
        since: start,
        found: it.leaves,
        remark: "",
      })
    }
  }

  db
}

data PlainOffer { tube: Text, added: List<Element>, starts: List<Moment> }

// Each day's quarter hours from 08:00 to 18:00, for four weeks.
fn starts_by_day(search: Search, place: Place, now: Moment) -> List<List<Moment>> {
  first = max(search.first_day, time.date(now + place.offset)).start_of_day()
  List
    .filled_by(28, day => first + 24h * day)
    .filter(midnight => search.with_weekends or time.date(midnight).weekday() <= 5)
    .map(midnight => List.filled_by(41, i => midnight - place.offset + 8h + 15m * i))
    .map(starts => starts.filter(start => start >= now))
}

// A tube has an offer for each set of elements that the sample might add to it. That has the first
// time on each of its first four days.
fn plain_offers(book: Book, tube: Str, search: Search, days: [List<Moment>]) -> List<PlainOffer> {
  (leaves, avoids) = (search.sample.leaves, search.sample.avoids)
  var found = Map<List<Element>, List<Moment>>()
  for starts in days {
    var firsts = Map<List<Element>, Moment>()
    for start in starts {
      end = start + 1h * search.hours
      if not book.accepts(Entry { kind: :run, tube, start, end, leaves, avoids }) { continue }
      held = book.held(tube, start)
      _ = firsts.get_or_insert(leaves.filter(it => not held.has(it)), start)
    }

    for added, start in firsts { found.get_or_insert(added, []).push(start) }
  }

  found.map((added, starts) => PlainOffer { tube, added, starts: starts[..min(starts.size, 4)] })
}

test "the offers are the ones that trying every quarter hour would give" (
  rows: [Row; 18],
  wish: Wish,
  today: When,
) {
  now = Now.of(today.moment() - 24h) else panic("that's in 2027")
  book = book_of(rows, now)
  moving =
    book.entries.first_where(it => wish.is_moving_a_run and it.kind is :run and it.start >= now)?.id
  search = Search {
    sample: Sample {
      name: "Powder",
      temperature: if wish.is_hot { 901 } else { 900 },
      leaves: chosen(wish.leaves),
      avoids: chosen(wish.avoids),
    },
    hours: wish.length.hours,
    first_day: time.date(now + 24h * wish.days_ahead),
    with_weekends: wish.with_weekends,
    zone: wish.place.zone,
    moving,
  }

  (others, days) = (book.without(search.moving else ""), starts_by_day(search, wish.place, now))
  expected = TubeId.all
    .filter(tube => search.sample.temperature <= tube.max_temperature)
    .flat_map(tube => plain_offers(others, tube.name, search, days))
    .sorted_by(offer => (offer.added.size, offer.starts[0], offer.tube[..]))

  results = offers.find(backend.fake_user("ann"), saved(book), now, search)
  expect results.offers.map(it => PlainOffer {
    tube: it.tube.id,
    added: it.fit.added,
    starts: it.starts,
  }) == expected

  expect results.ruled_out.size
    == TubeId.all.count(tube => expected.all(it => it.tube != tube.name))
}
