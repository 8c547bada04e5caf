// Scenes in which a manager changes a planned replacement, on its tube's page.
import test_tabs { BrowserTab, css }
import server/scenarios { kill, start, stored_rows, wait }
import ./lab { go_to, march, open_lab, plan, refusal, reserve, tab_in_zone }
import ./main { play }
import ./people { invited }
import ./replacements { Details }
import ./schedule
import ./warnings

with scenarios, test_tabs

const note = "From stores"
const as_scheduled = "Tue, Mar 2, 9:00 AM – 11:00 AM · Mia · From stores"

fn open_change_dialog(tab: BrowserTab) { tab.click(css(".replacement button", text: "Change")) }

fn save(tab: BrowserTab, label: Str, text: Str) {
  tab.type(label, text)
  tab.click("Save")
}

fn fields(tab: BrowserTab) -> List<Text> {
  [tab.value("Start"), tab.value("Hours out of use"), tab.value("Note")]
}

fn replacement_rows(tab: BrowserTab) -> List<Text> { tab.texts(css(".replacement small")) }
fn errors(tab: BrowserTab) -> List<Text> { tab.texts(css("dialog :is(.field-error, .form-error)")) }

test "a replacement moves to a later day, and its old time is free" {
  play(() => {
    lab = open_lab()
    _ = lab.salt_and_replace(note)
    tab = lab.mia.open_tab("/tubes/{lab.tube}")
    open_change_dialog(tab)
    expect fields(tab) == ["2027-03-02T09:00", "2", "From stores"]
    save(tab, "Start", "2027-03-04T14:00")
    expect tab.count(css("dialog")) == 0
    if each(false, true) {
      kill()
      start([])
      tab.reload()
    }

    expect replacement_rows(tab) == ["Thu, Mar 4, 2:00 PM – 4:00 PM · Mia · From stores"]
    expect [2, 3, 4].map(day => lab.held(march(day, 24))) == ["Na", "Na", "nothing"]
    lane = lab.ann.send(Server.schedule.week(none, "UTC")).lanes[0]
    expect lane.replacements.map(it => (it.start, it.end)) == [(march(4, 14), march(4, 16))]
    _ = reserve(lab.ann, plan(lab.tube, march(2, 9)))
  })
}

test "a replacement's new time may overlap its old one" {
  play(() => {
    lab = open_lab()
    _ = lab.salt_and_replace(note)
    tab = lab.mia.open_tab("/tubes/{lab.tube}")
    open_change_dialog(tab)
    save(tab, "Start", "2027-03-02T10:00")
    open_change_dialog(tab)
    save(tab, "Hours out of use", "3")
    expect replacement_rows(tab) == ["Tue, Mar 2, 10:00 AM – 1:00 PM · Mia · From stores"]
    expect refusal(() => reserve(lab.bo, plan(lab.tube, march(2, 12))))
      == "The tube is being replaced then."
    for hour in [6, 13] { _ = reserve(lab.bo, plan(lab.tube, march(2, hour))) }
  })
}

test "a refused change says why, and keeps what was typed" {
  play(() => {
    lab = open_lab()
    _ = lab.salt_and_replace(note)
    tab = lab.mia.open_tab("/tubes/{lab.tube}")
    open_change_dialog(tab)
    for (at, hours, reason) in [
      ("2027-03-01T08:00", "2", "That time has already passed."),
      ("2027-03-01T13:00", "2", "The tube is taken then, by Bo's “Salt”."),
      ("2028-03-02T09:00", "2", "The book only runs a year ahead."),
      ("2027-03-02T09:00", "0", "Enter a whole number of hours, from 1 to 72."),
      ("2027-03-02T09:00", "73", "Enter a whole number of hours, from 1 to 72."),
    ] {
      tab.type("Start", at)
      tab.type("Hours out of use", hours)
      save(tab, "Note", "Late")
      expect errors(tab) == [reason] and fields(tab) == [at, hours, "Late"]
      expect replacement_rows(tab) == [as_scheduled]
    }

    tab.type("Hours out of use", "2")
    save(tab, "Start", "2027-03-01T14:00")
    expect replacement_rows(tab) == ["Mon, Mar 1, 2:00 PM – 4:00 PM · Mia · Late"]
    expect lab.held(march(1, 24)) == "nothing"
  })
}

test "a replacement has the name of whoever last changed it, and all else follows its new time" {
  play(() => {
    lab = open_lab()
    id = lab.salt_and_replace(note).replacement
    run = reserve(lab.ann, plan(lab.tube, march(8, 9), avoids: [:sodium]))
    (runs, tab) = (stored_rows("runs"), invited("Max", :manager).0.open_tab("/tubes/{lab.tube}"))
    open_change_dialog(tab)
    tab.click("Save")
    expect tab.count(css("dialog")) == 0 and replacement_rows(tab) == [as_scheduled]

    open_change_dialog(tab)
    save(tab, "Start", "2027-03-09T09:00")
    expect errors(tab) == ["If the tube were replaced then, residue would spoil Ann's “Powder”."]
    save(tab, "Start", "2027-03-04T09:00")
    expect replacement_rows(tab) == ["Thu, Mar 4, 9:00 AM – 11:00 AM · Max · From stores"]
    expect stored_rows("runs") == runs
    expect lab.ann.open_tab("/runs/{run}").has_text(css("main"), "Thu, Mar 4")

    go_to(march(2, 12))
    expect lab.mia.send(Server.warnings.mine()).reminders.is_empty()
    expect lab.found_by("replacement").is_empty()
    go_to(march(4, 12))
    expect lab.mia.send(Server.warnings.mine()).reminders.map(it => it.start) == [march(4, 9)]
    expect lab.found_by("replacement") == [copy id] and lab.found_by("unconfirmed") == [id]
  })
}

test "only a manager can change a replacement, and only until it begins" {
  play(() => {
    lab = open_lab()
    id = lab.salt_and_replace(note).replacement
    anns = lab.ann.open_tab("/tubes/{lab.tube}")
    expect replacement_rows(anns) == [as_scheduled] and anns.count(css(".replacement button")) == 0
    opened = Details { start: march(2, 9), hours: 2, remark: "From stores" }
    moving = Server.replacements.change(id, opened, Details { ..opened, start: march(3, 9) })
    expect lab.ann.send(moving) fails e and e.kind is :forbidden

    go_to(march(2, 8) + 30m)
    tab = lab.mia.open_tab("/tubes/{lab.tube}")
    open_change_dialog(tab)

    // By noon its row has left the agenda.
    go_to(each(march(2, 9) + 30m, march(2, 12)))
    wait(3s)
    save(tab, "Start", "2027-03-03T09:00")
    expect errors(tab) == ["That replacement has already begun, so it can't be changed."]
    expect tab.value("Start") == "2027-03-03T09:00"
    tab.click("Cancel")
    expect tab.count(css(".replacement button")) == 0
    expect tab.texts(css("tbody tr"))[0]
      .starts_with("Mar 2, 2027, 9:00 AM New tube From stores Unconfirmed")
  })
}

test "a form that's out of date neither undoes a move nor brings back what was removed" {
  play(() => {
    lab = open_lab()
    _ = lab.salt_and_replace(note)
    mias = lab.mia.open_tab("/tubes/{lab.tube}")
    maxs = invited("Max", :manager).0.open_tab("/tubes/{lab.tube}")
    open_change_dialog(mias)
    open_change_dialog(maxs)
    save(maxs, "Start", "2027-03-03T09:00")

    // It makes no difference whether her page has heard of that.
    delay = each(0s, 3s)
    wait(delay)
    save(mias, "Start", "2027-03-04T09:00")
    expect errors(mias)
      == ["This has been changed since you opened the form. Open it again to see how."]
    expect mias.value("Start") == "2027-03-04T09:00"
    mias.click("Cancel")
    wait(3s)
    expect replacement_rows(mias) == ["Wed, Mar 3, 9:00 AM – 11:00 AM · Max · From stores"]

    open_change_dialog(mias)
    expect mias.value("Start") == "2027-03-03T09:00"
    maxs.click(css(".replacement button", text: "Remove"))
    maxs.click("Remove it")
    wait(delay)
    save(mias, "Start", "2027-03-04T09:00")
    expect errors(mias) == ["That replacement has been removed."]
    expect mias.value("Start") == "2027-03-04T09:00" and stored_rows("replacements").is_empty()
  })
}

test "a removal is stopped once if the replacement has moved since it was seen" {
  play(() => {
    lab = open_lab()
    _ = lab.salt_and_replace(note)
    mias = lab.mia.open_tab("/tubes/{lab.tube}")
    maxs = invited("Max", :manager).0.open_tab("/tubes/{lab.tube}")
    mias.click(css(".replacement button", text: "Remove"))
    open_change_dialog(maxs)
    save(maxs, "Start", "2027-03-03T09:00")
    wait(each(0s, 3s))
    mias.click("Remove it")
    expect mias.has_text(css("body"), "has changed") and stored_rows("replacements").size == 1

    mias.click("Remove the replacement on Wed, Mar 3, 9:00 AM")
    mias.click("Remove it")
    expect stored_rows("replacements").is_empty()
  })
}

test "a new note keeps another manager's move, even if its reply is lost" {
  play(() => {
    lab = open_lab()
    _ = lab.salt_and_replace(note)
    mias = lab.mia.open_tab("/tubes/{lab.tube}")
    maxs = invited("Max", :manager).0.open_tab("/tubes/{lab.tube}")
    open_change_dialog(mias)
    open_change_dialog(maxs)
    save(maxs, "Start", "2027-03-03T09:00")
    wait(3s)
    mias.set_network(each(:ok, :lost_reply(1)))
    save(mias, "Note", "")
    wait(30s)
    expect mias.count(css("dialog")) == 0
    expect replacement_rows(mias) == ["Wed, Mar 3, 9:00 AM – 11:00 AM · Mia"]
  })
}

// The field has only whole minutes, and New York has two of 1:30 on November 7.
test "saving the form as it was keeps a start that its field can't show exactly" {
  play(() => {
    lab = open_lab()
    _ = invited("Max", :manager)
    _ = lab.replace_tube(each(march(2, 9) + 20s, march(252, 5) + 30m, march(252, 6) + 30m))
    before = stored_rows("replacements")
    tab = tab_in_zone("Max", "America/New_York", "/tubes/{lab.tube}")
    open_change_dialog(tab)
    expect tab.value("Start") is "2027-03-02T04:00" | "2027-11-07T01:30"
    tab.click("Save")
    expect tab.count(css("dialog")) == 0 and stored_rows("replacements") == before
  })
}
