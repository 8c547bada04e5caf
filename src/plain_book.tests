// A slow, plain model of the book, written from NOTES.md. It calls none of the code that it checks.
import ../share/elements { Element }
import ./timeline { Elements }

// So few elements that runs often meet. They're in order of atomic number.
pub const few: [Element; 3] = [:lithium, :sodium, :iron]

pub type Choice = [Bool; 3]

pub fn chosen(choice: Choice) -> Elements {
  var list = List<Element>()
  for i, is_chosen in choice {
    if is_chosen { list.push(few[i]) }
  }

  list
}

pub type Kind = run | replacement | report

// A report takes no time, so it ends as it starts, which is when it counts from.
pub data Entry {
  id: Text = "",
  kind: Kind,
  tube: Text,
  start: Moment,
  end: Moment,
  leaves: Elements = [],
  avoids: Elements = [],
  person: Text = "",
}

pub data Book {
  entries: List<Entry> = [],
  retired: List<Text> = [],
  withdrawn: List<Entry> = [],  // reports that were entries, each with the person who withdrew it
  stopped: List<Entry> = [],  // runs that a manager ended for someone else
  skipped: List<Entry> = [],  // replacements that were entries
  done: List<Text> = [],  // the ids of replacements
  dismissed: List<(Text, Element)> = [],  // each with a run's id
}

pub fn Book.without(self, id: Str) -> Book {
  Book { ..self, entries: @entries.filter(it => it.id != id) }
}

// The runs and reports whose residue is in the tube at that moment.
pub fn Book.sources(self, tube: Str, at: Moment) -> List<Entry> {
  earlier = @entries.filter(it => it.tube == tube and it.start < at)
  new_since = earlier.filter(it => it.kind is :replacement).map(it => it.start).max()
  earlier.filter(it => it.kind is not :replacement and it.start >= (new_since else it.start))
}

pub fn Book.held(self, tube: Str, at: Moment) -> List<Element> {
  sources = @sources(tube, at)
  few.filter(element => sources.any(it => it.leaves.has(element)))
}

// The other runs and the reports that leave something in this run's way.
pub fn Book.threats_to(self, run: Entry) -> List<Entry> {
  @sources(run.tube, run.end)
    .filter(it => it.id != run.id and it.leaves.any(element => run.avoids.has(element)))
}

// What the tube holds at any time during this run that it can't tolerate, less its own residue.
pub fn Book.harm_to(self, run: Entry) -> List<Element> {
  others = @without(run.id)
  moments = @entries.map(it => it.start + 1ms).filter(at => run.start < at <= run.end)
  met = moments.flat_map(at => others.held(run.tube, at))
  few.filter(element => run.avoids.has(element) and met.has(element))
}

// The starts of the skipped replacements that would each have kept some threat from this run.
pub fn Book.skips_to_blame(self, run: Entry) -> List<Moment> {
  @skipped
    .filter(it => Book { entries: @entries + [copy it] }.threats_to(run) != @threats_to(run))
    .map(it => it.start)
    .sorted()
}

pub fn Book.unconfirmed(self, now: Moment) -> List<Entry> {
  @entries.filter(it => it.kind is :replacement and it.start < now and not @done.has(it.id))
}

pub fn Book.needs_a_check(self, run: Entry, now: Moment) -> Bool {
  at_worst = Book { entries: @entries.filter(it => not @unconfirmed(now).has(it)) }
  now < run.end and @harm_to(run).is_empty() and not at_worst.harm_to(run).is_empty()
}

// The unconfirmed replacements that no other in their tube has begun after.
pub fn Book.reminders(self, now: Moment) -> List<Entry> {
  @unconfirmed(now).filter(it => not @entries.any(other => {
    other.kind is :replacement and other.tube == it.tube and it.start < other.start < now
  }))
}

// What the notice of this run's exposure names, which is nothing if there's no notice.
pub fn Book.news_of(self, run: Entry, now: Moment) -> List<Element> {
  @harm_to(run).filter(element => run.end <= now and not @dismissed.has((copy run.id, element)))
}

pub fn Book.has_time_for(self, wanted: Entry) -> Bool {
  if @retired.has(wanted.tube) { return false }
  @entries.all(it => {
    it.tube != wanted.tube or it.kind is :report or it.end <= wanted.start or wanted.end <= it.start
  })
}

pub fn Book.may_retire(self, tube: Str, now: Moment) -> Bool {
  @entries.filter(it => it.tube == tube).all(it => match it.kind {
    :run => it.end <= now
    :replacement => it.start < now
    :report => true
  })
}

// Tries the run in a copy of the book, and looks for harm to it or from it.
pub fn Book.accepts(self, run: Entry) -> Bool {
  if not @has_time_for(run) { return false }
  tried = Book { entries: @entries + [copy run] }
  tried.threats_to(run).is_empty()
    and @entries.all(it => it.kind is not :run or not tried.threats_to(it).has(run))
}

// Tries the change in a copy of the book, and looks for a run that something more would reach.
pub fn Book.accepts_change(self, changed: Entry) -> Bool {
  rest = @without(changed.id)
  tried = Book { entries: rest.entries + [copy changed] }
  rest.has_time_for(changed) and @entries.filter(it => it.kind is :run).all(run => {
    tried.threats_to(run).all(threat => @threats_to(run).has(threat))
  })
}

// The runs that something more would reach if this replacement weren't made.
pub fn Book.dependents(self, replacement_id: Str) -> List<Entry> {
  rest = @without(replacement_id)
  @entries.filter(it => it.kind is :run and rest.threats_to(it) != @threats_to(it))
}
