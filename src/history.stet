// Everything that a tube has been through, a page at a time.
import fields
import text_search
import unicode
import extra/data_table { Query, ServerPage }
import server/backend { Now, User }
import ../share/elements { Element }
import ./access
import ./account { name_of }
import ./state { Skip, State, Withdrawal }
import ./timeline { Replacement, Report, Run, Timeline }

pub type Kind = run | replacement | report

pub data Signature { person: Text, at: Moment, reason: Text = "" }

// What has become of a run, a replacement or a report.
pub type Mark =
  | exposed(List<Element>)
  | unconfirmed
  | done(Signature)
  | skipped(Signature)
  | withdrawn(Signature)

pub type Action = confirm | skip | withdraw(is_mine: Bool)

// `text` is a run's sample, or else the remark. `left` is what went into the tube, or what a report
// said had, if that has been withdrawn. `since` is only for a report that's dated to an earlier
// minute, and `allowed` is what the user may do to the row.
pub data Event {
  id: Text,
  kind: Kind,
  at: Moment,
  text: Text,
  person: Text,
  left: List<Element>,
  since: Moment? = none,
  mark: Mark? = none,
  allowed: List<Action> = [],
}

pub Event is fields.Fields

export query of_tube(user: User, db: State, now: Now, id: Text, query: Query) -> ServerPage<Event> {
  words = query.search_words()
  var found = events(db, user, id, now).filter(event => words.all(word => event.mentions(word)))
  found.sort_by(event => event.at)
  if query.order("-at").is_descending { found.reverse() }
  query.page_of(found)
}

// A symbol means that element or that whole word, or a search for "S" would find nearly every row.
fn Event.mentions(self, word: Str) -> Bool {
  mark = @mark.map(it => it.words()) else ""
  shown = "{@kind.words()} {@text} {@person} {mark}"
  if Element.all.first_where(it => it.symbol.lower_ascii() == word or it.name == word)
      is some(element) {
    was_met = @mark is some(:exposed(met)) and met.has(element)
    return @left.has(element) or was_met or has_whole_word(shown, word)
  }

  text_search.contains(shown, word)
}

fn has_whole_word(text: Str, word: Str) -> Bool {
  text_search.fold(text).words().list().any(it => {
    unicode.trim_where(it, unicode.is_punctuation_or_symbol) == word
  })
}

// These include the badge that the page gives each kind.
table Kind.words(self) -> Str {
  :run         => "run"
  :replacement => "replacement, new tube"
  :report      => "report, contamination"
}

fn Mark.words(self) -> Text {
  match self {
    :exposed(met) => "exposed to {elements.in_words(met)}"
    :unconfirmed => "unconfirmed"
    :done(it) => "done by {it.person}"
    :skipped(it) => "skipped by {it.person} {it.reason}"
    :withdrawn(it) => "withdrawn by {it.person} {it.reason}"
  }
}

// ## The rows

fn events(db: State, user: User, tube_id: Str, now: Moment) -> List<Event> {
  tube = db.timeline(tube_id)
  runs = tube.runs
    .filter((_, run) => run.span.end <= now)
    .map((id, run) => finished_run(db, tube, id, run))
  replacements = tube.replacements
    .filter((_, it) => it.span.has_begun(now))
    .map((id, it) => begun_replacement(db, user, now, id, it))
  skips = db.skips.all_with_key(it => it.tube, tube_id).to_map()
  withdrawals = db.withdrawals.all_with_key(it => it.tube, tube_id).to_map()

  runs
    + replacements
    + skips.map((id, it) => skipped_replacement(db, id, it))
    + tube.reports.map((id, it) => standing_report(db, user, id, it))
    + withdrawals.map((id, it) => withdrawn_report(db, id, it))
}

fn finished_run(db: State, tube: Timeline, id: Str, run: Run) -> Event {
  Event {
    id,
    kind: :run,
    at: run.span.start,
    text: run.sample.name,
    person: name_of(db, run.owner_id),
    left: run.sample.leaves,
    mark: if tube.is_harmed(id, run) { Mark.exposed(tube.harmful_to(id, run)) } else { none },
  }
}

fn begun_replacement(db: State, user: User, now: Moment, id: Str, it: Replacement) -> Event {
  is_unconfirmed = db.is_unconfirmed(id, it, now)
  actions: List<Action> = if is_unconfirmed { [:confirm, :skip] } else { [:skip] }
  Event {
    ..replacement_event(db, id, it),
    mark: if is_unconfirmed { Mark.unconfirmed } else { done_mark(db, id) },
    allowed: if access.is_manager(user) { actions } else { [] },
  }
}

fn done_mark(db: State, replacement_id: Str) -> Mark? {
  said = try db.confirmations.get(replacement_id)
  Mark.done(signed(db, said.manager_id, said.at))
}

fn skipped_replacement(db: State, id: Str, skip: Skip) -> Event {
  Event {
    ..replacement_event(db, id, skip.replacement),
    mark: Mark.skipped(signed(db, skip.manager_id, skip.at, skip.reason)),
  }
}

fn standing_report(db: State, user: User, id: Str, report: Report) -> Event {
  withdraw = Action.withdraw(access.is_author(user, report))
  Event {
    ..report_event(db, id, report),
    allowed: if access.may_withdraw(user, report) { [withdraw] } else { [] },
  }
}

fn withdrawn_report(db: State, id: Str, it: Withdrawal) -> Event {
  Event {
    ..report_event(db, id, it.report),
    mark: Mark.withdrawn(signed(db, it.withdrawer_id, it.at, it.reason)),
  }
}

fn signed(db: State, person_id: Str, at: Moment, reason: Str = "") -> Signature {
  Signature { person: name_of(db, person_id), at, reason }
}

fn replacement_event(db: State, id: Str, replacement: Replacement) -> Event {
  Event {
    id,
    kind: :replacement,
    at: replacement.span.start,
    text: replacement.remark,
    person: name_of(db, replacement.manager_id),
    left: [],
  }
}

fn report_event(db: State, id: Str, report: Report) -> Event {
  is_same_minute = report.since.round_down(1m) == report.made().round_down(1m)
  Event {
    id,
    kind: :report,
    at: report.made(),
    text: report.remark,
    person: name_of(db, report.reporter_id),
    left: report.found,
    since: if is_same_minute { none } else { report.since },
  }
}
