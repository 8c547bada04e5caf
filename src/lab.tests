// What the scenes share. Each begins on Monday, March 1, 2027, just after 09:00 UTC.
import calls { CallError, Seen }
import test_tabs { BrowserTab, open_blank_tab }
import time
import extra/data_table { Query }
import server/scenarios { TestClient, move_clock }
import ../share/elements
import ./account { joined, sign_in_by_form }
import ./booking { Booking, Hours, Plan }
import ./contents
import ./history
import ./people { invited }
import ./replacements
import ./runs
import ./timeline { Celsius, Elements, Remark, Sample, SampleName, Span }
import ./tubes { add_tube }

// Two researchers, their manager, and the id of their one tube.
pub data Lab { ann: TestClient, bo: TestClient, mia: TestClient, tube: Text }

pub fn open_lab() -> Lab {
  (mia, _) = invited("Mia", :manager)
  tube = add_tube(mia, "Alumina 1")
  Lab { ann: joined("Ann"), bo: joined("Bo"), mia, tube }
}

// That hour of that day of March, in UTC.
pub fn march(day: Int, hour: Int) -> Moment {
  first = time.Date.of(2027, 3, 1) else panic("that's a date")
  first.start_of_day() + 24h * (day - 1) + 1h * hour
}

pub fn plan(
  tube_id: Str,
  start: Moment,
  name: SampleName = "Powder",
  leaves: Elements = [],
  avoids: Elements = [],
  hours: Hours = 4,
  temperature: Celsius = 800,
) -> Plan {
  Plan { tube_id, start, hours, sample: Sample { name, temperature, leaves, avoids } }
}

pub fn reserve(who: TestClient, wanted: Plan) -> Text { who.send(Server.booking.reserve(wanted)) }

// Reserves, and returns the run as its owner's screen would then have it.
pub fn booked(who: TestClient, wanted: Plan) -> Seen<Booking> {
  span = Span { start: wanted.start, end: wanted.start + 1h * wanted.hours }
  Seen.of(Booking {
    id: reserve(who, wanted),
    tube_id: wanted.tube_id,
    span,
    sample: wanted.sample,
  })
}

// Signs someone in on a device that's set to this time zone.
pub fn tab_in_zone(name: Str, zone: Str, address: Str) -> BrowserTab {
  tab = open_blank_tab()
  tab.set_time_zone(zone)
  tab.visit(address)
  sign_in_by_form(tab, name, "a-password")
  tab
}

pub const accepted = "It wasn't refused."

// Returns what the server says as it refuses a call, or else `accepted`.
pub fn refusal<T>(call: fn() -> T fails CallError) -> Text {
  _ = call() catch error { return copy error.message }
  accepted
}

// Has the manager schedule a replacement, which takes two hours.
pub fn Lab.replace_tube(self, start: Moment, note: Remark = "") -> Text {
  @mia.send(Server.replacements.schedule(@tube, start, 2, note))
}

// Sets the clock to that moment, or just after it.
pub fn go_to(at: Moment) { move_clock(at - Clock.now()) }

pub fn Lab.skip(self, replacement_id: Str) {
  @mia.send(Server.replacements.skip(replacement_id, "No tube in stock"))
}

// What the tube holds at that moment, or else now.
pub fn Lab.held(self, at: Moment? = none) -> Text {
  elements.in_words(@bo.send(Server.contents.of_tube(@tube, at)).contents.held)
}

// What the run meets and can't tolerate.
pub fn Lab.harm_to(self, run_id: Str) -> Text {
  elements.in_words(@bo.send(Server.runs.details(run_id)).run.harmful)
}

// The ids of the rows in the tube's history that a search finds, newest first.
pub fn Lab.found_by(self, search: Str) -> List<Text> {
  @bo.send(Server.history.of_tube(@tube, Query { search })).rows.map(it => copy it.id)
}

// Each of these is an id.
pub data Salted { salt: Text, replacement: Text }

// Bo's run leaves sodium on March 1, and the tube is to be replaced on March 2.
pub fn Lab.salt_and_replace(self, note: Remark = "") -> Salted {
  Salted {
    salt: reserve(@bo, plan(@tube, march(1, 10), "Salt", leaves: [:sodium])),
    replacement: @replace_tube(march(2, 9), note),
  }
}

// So is each of these.
pub data Week { salt: Text, replacement: Text, early: Text, late: Text }

// After the salt and the replacement, Ann has two runs that can't tolerate sodium.
pub fn Lab.book_usual_week(self) -> Week {
  Salted { salt, replacement } = @salt_and_replace()
  Week {
    salt,
    replacement,
    early: reserve(@ann, plan(@tube, march(3, 9), "Early", leaves: [:lithium], avoids: [:sodium])),
    late: reserve(@ann, plan(@tube, march(8, 9), "Late", leaves: [:lithium], avoids: [:sodium])),
  }
}
