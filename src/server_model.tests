// Takes generated steps on both the real server and a plain book. They have to accept and refuse
// the same ones, and agree afterward on what each screen is told.
import calls { CallError, Edit, Seen }
import extra/data_table { Query }
import server/scenarios { TestClient, kill, move_clock, start }
import ../share/elements
import ./booking
import ./lab { Lab, march, open_lab, plan, reserve }
import ./main { play }
import ./plain_book { Book, Choice, Entry, Kind, chosen, few }
import ./replacements { Details, Removal }
import ./timeline { Elements, Remark }
import ./tubes { add_tube }
import ./reports
import ./runs
import ./runs
import ./contents { Origin }
import ./agenda
import ./warnings
import ./history
import ./offers

type Person = ann | mia
type Caller = ann | bo | mia
type Hour = Int where 0 <= it <= 12  // from the last whole hour, so 0 has just passed
type Nth = Int where 0 <= it <= 5
data Request { in_spare_tube: Bool, hour: Hour, is_long: Bool, leaves: Choice, avoids: Choice }

// A step that names the nth run, replacement or report does nothing if there isn't any.
type Step =
  | reserve(Person, Request)
  | change(Nth, Request)
  | cancel(Nth)
  | end_early(Nth, Caller, has_reason: Bool)
  | replace(Hour)
  | replace_spare(Hour)
  | set_spare_retired(Bool)
  | move(Nth, Caller, Hour, is_long: Bool)
  | remove(Nth)
  | confirm(Nth, Caller)
  | skip(Nth, Caller, has_reason: Bool)
  | report(Choice)
  | report_earlier(Choice, Hour)
  | dismiss(Nth, Caller)
  | withdraw(Nth, Caller, has_reason: Bool)
  | wait_an_hour
  | restart

data Trial { lab: Lab, spare: Text, book: Book = Book {} }

fn Trial.client(self, name: Str) -> TestClient {
  if name == "Ann" { @lab.ann } else if name == "Bo" { @lab.bo } else { @lab.mia }
}

table Caller.shown(self) -> Str {
  :ann => "Ann"
  :bo  => "Bo"
  :mia => "Mia"
}

fn reason_if(has_reason: Bool) -> Remark {
  if has_reason { "A crack" } else { " " }
}

fn Trial.nth(self, kind: Kind, nth: Nth) -> Entry? {
  all = @book.entries.filter(it => it.kind == kind)
  if all.is_empty() { none } else { copy all[nth % all.size] }
}

fn Trial.nth_to_mark(self, nth: Nth) -> Entry? {
  all = @book.entries.filter(it => it.kind is :replacement) + @book.skipped
  if all.is_empty() { none } else { copy all[nth % all.size] }
}

// Few runs are under way at once, so half of the steps look for one.
fn Trial.under_way_or_nth(self, nth: Nth) -> Entry? {
  under_way = @book.entries.first_where(it => it.kind is :run and it.start < Clock.now() < it.end)
  if nth % 2 == 0 and under_way is some(run) { copy run } else { @nth(:run, nth) }
}

fn hours_on(hour: Int) -> Moment { Clock.now().round_down(1h) + 1h * hour }

fn Trial.run_for(self, person: Str, request: Request) -> Entry {
  Entry {
    kind: :run,
    tube: if request.in_spare_tube and request.is_long { @spare } else { @lab.tube },
    start: hours_on(request.hour),
    end: hours_on(request.hour + if request.is_long { 2 } else { 1 }),
    leaves: chosen(request.leaves),
    avoids: chosen(request.avoids),
    person,
  }
}

fn as_plan(run: Entry) -> booking.Plan {
  hours: booking.Hours = if run.end - run.start > 1h { 2 } else { 1 }
  plan(run.tube, run.start, leaves: run.leaves, avoids: run.avoids, hours: hours)
}

// A refusal gives none. Anything else that goes wrong, such as a broken rule, fails the test.
fn reply_to<T>(call: fn() -> T fails CallError) -> T? {
  some(call() catch error {
    expect error.kind is :invalid | :forbidden
    return none
  })
}

fn Trial.take_step(edit self, step: Step) {
  match step {
    :reserve(person, request) =>
      @reserve(@run_for(if person is :ann { "Ann" } else { "Mia" }, request))
    :change(nth, request) => if @nth(:run, nth) is some(run) { @change(run, request) }
    :cancel(nth) => if @nth(:run, nth) is some(run) { @cancel(run) }
    :end_early(nth, caller, has_reason) => if @under_way_or_nth(nth) is some(run) {
      @end_early(run, caller.shown(), reason_if(has_reason))
    }
    :replace(hour) => @replace(copy @lab.tube, hours_on(hour))
    :replace_spare(hour) => @replace(copy @spare, hours_on(hour))
    :set_spare_retired(is_retired) => @set_retired(copy @spare, is_retired)
    :move(nth, caller, hour, is_long) => if @nth(:replacement, nth) is some(it) {
      end = hours_on(hour + if is_long { 2 } else { 1 })
      @move(it, Entry { ..it, start: hours_on(hour), end }, caller.shown())
    }
    :remove(nth) => if @nth(:replacement, nth) is some(replacement) { @remove(replacement) }
    :confirm(nth, caller) => if @nth_to_mark(nth) is some(it) { @confirm(it, caller.shown()) }
    :skip(nth, caller, has_reason) => if @nth_to_mark(nth) is some(replacement) {
      @skip(replacement, caller.shown(), reason_if(has_reason))
    }
    :report(found) => @report(found, none)
    :report_earlier(found, hour) => @report(found, hours_on(1 - hour))
    :dismiss(nth, caller) => if @nth(:run, nth) is some(run) { @dismiss(run, caller.shown()) }
    :withdraw(nth, caller, has_reason) => if @nth(:report, nth) is some(report) {
      @withdraw(report, caller.shown(), reason_if(has_reason))
    }
    :wait_an_hour => move_clock(1h)
    :restart => {
      kill()
      start([])
    }
  }
}

fn Trial.reserve(edit self, run: Entry) {
  answer = reply_to(() => reserve(@client(run.person), as_plan(run)))
  expect (answer is not none) == (Clock.now() < run.start and @book.accepts(run))
  if answer is some(id) { @book.entries.push(Entry { ..run, id }) }
}

fn Trial.change(edit self, run: Entry, request: Request) {
  (moved, rest) = (Entry { ..@run_for(run.person, request), id: run.id }, @book.without(run.id))
  changing = Server.booking.change(run.id, Edit.of(as_plan(run), as_plan(moved)))
  is_accepted = reply_to(() => @client(run.person).send(changing)) is not none
  expect is_accepted == (Clock.now() < min(run.start, moved.start) and rest.accepts(moved))
  if is_accepted { @book.entries = rest.entries + [moved] }
}

fn Trial.cancel(edit self, run: Entry) {
  seen = Seen.of(@lab.bo.send(Server.runs.details(run.id)).run.booking)
  is_accepted = reply_to(() => @lab.mia.send(Server.booking.cancel(seen, "Repairs"))) is not none
  expect is_accepted == (Clock.now() < run.start)
  if is_accepted { @book = @book.without(run.id) }
}

fn Trial.end_early(edit self, run: Entry, name: Str, reason: Remark) {
  ending = Server.booking.end_early(run.id, reason)
  is_accepted = reply_to(() => @client(name).send(ending)) is not none
  may_end = name == run.person or (name == "Mia" and not reason.is_blank())
  expect is_accepted == (may_end and run.start < Clock.now() < run.end)
  if is_accepted and name != run.person { @book.stopped.push(run) }
  if is_accepted {
    @book.entries = @book.without(run.id).entries + [Entry { ..run, end: Clock.now() }]
  }
}

fn Trial.replace(edit self, tube: Text, at: Moment) {
  replacement = Entry { kind: :replacement, tube, start: at, end: at + 1h }
  answer = reply_to(() => @lab.mia.send(Server.replacements.schedule(tube, at, 1, "")))
  expect (answer is not none) == (Clock.now() < at and @book.has_time_for(replacement))
  if answer is some(id) { @book.entries.push(Entry { ..replacement, id }) }
}

fn as_details(replacement: Entry) -> Details {
  is_long = replacement.end - replacement.start > 1h
  Details { start: replacement.start, hours: if is_long { 2 } else { 1 }, remark: "" }
}

fn Trial.move(edit self, replacement: Entry, moved: Entry, name: Str) {
  moving = Server.replacements.change(moved.id, as_details(replacement), as_details(moved))
  is_accepted = reply_to(() => @client(name).send(moving)) is not none
  may_change = name == "Mia" and Clock.now() < replacement.start
  expect is_accepted == (may_change and Clock.now() < moved.start and @book.accepts_change(moved))
  if is_accepted {
    @book.entries = @book.without(moved.id).entries + [copy moved]
  }
}

fn Trial.set_retired(edit self, tube: Text, is_retired: Bool) {
  setting = Server.tubes.set_retired(tube, is_retired)
  is_accepted = reply_to(() => @lab.mia.send(setting)) is not none
  expect is_accepted == (not is_retired or @book.may_retire(tube, Clock.now()))
  if not is_accepted { return }
  @book.retired.retain(it => it != tube)
  if is_retired { @book.retired.push(tube) }
}

// What the manager would agree to by removing it, or none if they can't.
fn Trial.removal(self, replacement: Entry) -> Removal? {
  dependents = @book.dependents(replacement.id)
  if replacement.start < Clock.now() or dependents.any(it => it.person != "Mia") { return none }
  Removal { replacement_id: replacement.id, start: replacement.start, own_run_ids: ids(dependents) }
}

fn Trial.remove(edit self, replacement: Entry) {
  own_run_ids = ids(@book.dependents(replacement.id))
  seen = Seen.of(Removal { replacement_id: replacement.id, start: replacement.start, own_run_ids })
  is_accepted = reply_to(() => @lab.mia.send(Server.replacements.remove(seen))) is not none
  expect is_accepted == (@removal(replacement) is not none)
  if is_accepted {
    @book.entries.retain(it => it.id != replacement.id and not seen.value.own_run_ids.has(it.id))
  }
}

fn Trial.confirm(edit self, replacement: Entry, name: Str) {
  confirming = Server.replacements.confirm(replacement.id)
  is_accepted = reply_to(() => @client(name).send(confirming)) is not none
  may_mark = name == "Mia" and replacement.start < Clock.now()
  expect is_accepted == (may_mark and not @book.skipped.has(replacement))
  if is_accepted { @book.done.push(replacement.id) }
}

fn Trial.skip(edit self, replacement: Entry, name: Str, reason: Remark) {
  skipping = Server.replacements.skip(replacement.id, reason)
  is_accepted = reply_to(() => @client(name).send(skipping)) is not none
  is_repeat = @book.skipped.has(replacement)
  may_mark = name == "Mia" and replacement.start < Clock.now()
  expect is_accepted == (may_mark and (is_repeat or not reason.is_blank()))
  if is_accepted and not is_repeat {
    @book = @book.without(replacement.id)
    @book.skipped.push(replacement)
  }
}

fn Trial.report(edit self, found: Choice, dated: Moment?) {
  answer = reply_to(() => @lab.bo.send(Server.reports.add(@lab.tube, chosen(found), "", dated)))
  (tube, start) = (@lab.tube, dated else Clock.now())
  expect (answer is not none) == (found.has(true) and start <= Clock.now())
  id = answer else return
  @book.entries.push(Entry { id, kind: :report, tube, start, end: start, leaves: chosen(found) })
}

fn Trial.dismiss(edit self, run: Entry, name: Str) {
  news = @book.news_of(run, Clock.now())
  dismissing = Server.booking.dismiss_exposure(run.id, Elements.of(copy news) else panic("few"))
  is_accepted = reply_to(() => @client(name).send(dismissing)) is not none
  expect is_accepted == (name == run.person and run.end <= Clock.now())
  if is_accepted {
    @book.dismissed.append(news.map(element => (copy run.id, element)))
  }
}

// Bo made every report.
fn Trial.withdraw(edit self, report: Entry, name: Str, reason: Remark) {
  withdrawing = Server.reports.withdraw(report.id, reason)
  is_accepted = reply_to(() => @client(name).send(withdrawing)) is not none
  expect is_accepted == (name == "Bo" or (name == "Mia" and not reason.is_blank()))
  if is_accepted {
    @book = @book.without(report.id)
    @book.withdrawn.push(Entry { ..report, person: name })
  }
}

fn ids(entries: [Entry]) -> List<Text> { entries.map(it => copy it.id).sorted() }

fn id_of(origin: Origin) -> Text {
  match origin {
    :run(id) | :report(id, _, _) => copy id
  }
}

fn Trial.check_contents(self, at: Moment) {
  cards = @lab.ann.send(Server.contents.of_all(at))
  expect cards.map(it => copy it.tube.id) == [copy @lab.tube, copy @spare]
  for card in cards {
    expect card.held == @book.held(card.tube.id, at)
    expect card.run_count == @book.sources(card.tube.id, at).count(it => it.kind is :run)
  }

  // Each element is traced to the first run or report that brought it.
  traced = @lab.ann.send(Server.contents.of_tube(@lab.tube, at))
  sources = @book.sources(@lab.tube, at).sorted_by(it => (it.start, it.kind is :report))
  expect elements.tidy(traced.sources.flat_map(it => copy it.brought)) == traced.contents.held
  for element in traced.contents.held {
    shown = traced.sources.first_where(it => it.brought.has(element))?.origin
    expect shown.map(origin => id_of(origin))
      == sources.first_where(it => it.leaves.has(element))?.id
  }
}

fn Trial.check_agenda(self) {
  items = @lab.mia.send(Server.agenda.of_tube(@lab.tube))
  expected = @book.entries
    .filter(it => it.tube == @lab.tube and it.kind is not :report and Clock.now() < it.end)
    .sorted_by(it => it.start)

  expect items.size == expected.size
  for i, entry in expected {
    match items[i] {
      :run(shown) => {
        expect shown.booking.id == entry.id and shown.owner == entry.person
        needed = @book.entries.first_where(
          it => it.kind is :replacement and @book.dependents(it.id).has(entry)
        )
        expect @lab.ann.send(Server.runs.details(entry.id)).relies_on == needed?.start
      }
      :replacement(shown) => {
        expect shown.id == entry.id and shown.removal == @removal(entry)
        expect shown.details == as_details(entry)
          and shown.may_change == (Clock.now() < entry.start)
        needing = @book.dependents(entry.id).sorted_by(it => it.start)
        expect shown.needed_by == needing.map(it => "{it.person}'s “Powder”")
      }
    }
  }
}

fn Trial.check_warnings(self) {
  at_risk = @book.entries.filter(it => {
    it.kind is :run and Clock.now() < it.end and not @book.threats_to(it).is_empty()
  })

  for (name, expected) in [
    ("Mia", copy at_risk),
    ("Ann", at_risk.filter(it => it.person == "Ann")),
  ] {
    shown = @client(name).send(Server.warnings.mine())
    expect shown.at_risk.map(it => copy it.booking.id).sorted() == ids(expected)
    expect shown.ended.map(it => copy it.booking.id).sorted()
      == ids(@book.stopped.filter(it => it.person == name))

    (own, now) = (@book.entries.filter(it => it.kind is :run and it.person == name), Clock.now())
    expect shown.to_check.map(it => copy it.booking.id).sorted()
      == ids(own.filter(it => @book.needs_a_check(it, now)))
    expect shown.exposed.map(it => (copy it.run.booking.id, copy it.news)).sorted_by(it => it.0[..])
      == own
        .map(it => (copy it.id, @book.news_of(it, now)))
        .filter(it => not it.1.is_empty())
        .sorted_by(it => it.0[..])
    expect shown.reminders.map(it => copy it.replacement_id).sorted()
      == ids(@book.reminders(now).filter(_ => name == "Mia"))
  }
}

// A time is called free and safe just if the run could be saved, and wouldn't then be warned.
fn Trial.check_verdict(self, run: Entry, moving: Text?) {
  verdict = @client(run.person).send(Server.offers.check(as_plan(run), moving))
  rest = @book.without(run.id)
  is_bookable = Clock.now() < run.start and rest.accepts(run)
  is_warned = Book { ..rest, entries: rest.entries + [copy run] }.needs_a_check(run, Clock.now())
  expect (verdict is not :refused(_)) == is_bookable
  expect (verdict is :fits(_)) == (is_bookable and not is_warned)
}

// Tries that hour for a new run that can't tolerate each element, and for each run that can move.
fn Trial.check_verdicts(self, start: Moment) {
  for element in few {
    new = Entry {
      kind: :run,
      tube: @lab.tube,
      start,
      end: start + 1h,
      avoids: [element],
      person: "Ann",
    }

    @check_verdict(new, none)
  }

  for run in @book.entries.filter(it => it.kind is :run and Clock.now() < it.start) {
    @check_verdict(Entry { ..run, start, end: start + 1h }, copy run.id)
  }
}

// Every report is there, and just those that were withdrawn say by whom.
fn Trial.check_reports(self) {
  query = Query { search: "contamination", page_size: 50 }
  shown = @lab.ann.send(Server.history.of_tube(@lab.tube, query)).rows
  expected = @book.entries.filter(it => it.kind is :report) + @book.withdrawn
  expect shown.size == expected.size
  for report in expected {
    row = shown.first_where(it => it.id == report.id) else panic("it has left the history")
    withdrawer = if row.mark is some(:withdrawn(it)) { copy it.person } else { "" }
    expect row.left == report.leaves and withdrawer == report.person
  }
}

// Each run's page says what harms it, where that came from and which skips let it through.
fn Trial.check_runs(self) {
  for run in @book.entries.filter(it => it.kind is :run) {
    shown = @lab.bo.send(Server.runs.details(run.id))
    expect shown.run.harmful == @book.harm_to(run) and not shown.should_check
    expect @client(run.person).send(Server.runs.details(run.id)).should_check
      == @book.needs_a_check(run, Clock.now())
    expect shown.run.skipped == @book.skips_to_blame(run)
    expect shown.sources.map(it => id_of(it.origin)).sorted() == ids(@book.threats_to(run))
  }
}

fn Trial.check_marks(self) {
  here = @book.entries.filter(it => it.tube == @lab.tube)
  for (search, expected) in [
    ("exposed", here.filter(it => it.end <= Clock.now() and not @book.harm_to(it).is_empty())),
    ("unconfirmed", @book.unconfirmed(Clock.now())),
    ("done", here.filter(it => @book.done.has(it.id))),
    ("skipped", copy @book.skipped),
  ] {
    expect @lab.found_by(search).sorted() == ids(expected.filter(it => it.tube == @lab.tube))
  }
}

test "the server agrees with a plain book" (first: [Request; 6], steps: [Step; 30]) with scenarios {
  set_time_limit(5m)
  compare(first, [], steps)
}

// Steps seldom reach a replacement that has begun, so this book starts out with two.
test "it agrees about the past too" (first: [Request; 12], is_skipped: [Bool; 2], steps: [Step; 20])
    with scenarios {
  set_time_limit(5m)
  var then = List<Step>.filled(7, :wait_an_hour)
  for nth in [Nth(1), Nth(0)] {
    if is_skipped[nth] { then.push(:skip(nth, :mia, true)) }
  }

  compare(first, [:replace(6)], then + steps)
}

// They seldom move one that a run depends on either, so this does little else.
test "it agrees about moving replacements" (
  first: [Request; 12],
  found: Choice,
  moves: [(Nth, Hour, Bool); 12],
) with scenarios {
  set_time_limit(5m)
  steps = moves.map(((nth, hour, is_long)) => Step.move(nth, :mia, hour, is_long))
  compare(first, [:replace(8)], [Step.report(found)] + steps)
}

fn compare(first: [Request], replacing: [Step], steps: [Step]) {
  play(() => {
    lab = open_lab()
    var trial = Trial { spare: add_tube(lab.mia, "Spare"), lab }

    // Steps seldom build up a run that depends on a replacement, so the book starts out busy.
    trial.replace(copy trial.lab.tube, hours_on(4))
    for step in replacing { trial.take_step(step) }
    for i, request in first {
      trial.take_step(:reserve(if i % 2 == 0 { :ann } else { :mia }, request))
    }

    for i, step in steps {
      trial.take_step(step)
      trial.check_contents(hours_on(i % 14))
      trial.check_agenda()
      trial.check_warnings()
      trial.check_verdicts(hours_on(i % 14))
      trial.check_reports()
      trial.check_runs()
      trial.check_marks()
    }
  })
}
