// Scenes in which a manager says whether a replacement was made.
import calls { Seen }
import tasks
import test_tabs { css }
import time
import server/scenarios { kill, start, wait }
import ./lab { accepted, go_to, march, open_lab, plan, refusal, reserve }
import ./main { play }
import ./people { invited }
import ./replacements { Removal }
import ./offers { Search }
import ./warnings
import ./runs

with scenarios, test_tabs

const mark_done = "Mark done: the replacement on Tue, Mar 2, 9:00 AM"
const mark_skipped = "Mark skipped: the replacement on Tue, Mar 2, 9:00 AM"

test "a replacement is unconfirmed from when it begins, until a manager marks it done" {
  play(() => {
    lab = open_lab()
    id = lab.book_usual_week().replacement
    expect refusal(() => lab.mia.send(Server.replacements.confirm(id)))
      == "That replacement hasn't begun yet."
    expect refusal(() => lab.skip(id)) == "That replacement hasn't begun yet."
    expect lab.found_by("replacement").is_empty()

    go_to(march(2, 10))
    anns = lab.ann.open_tab("/tubes/{lab.tube}")
    expect anns.texts(css(".mark")) == ["Unconfirmed"] and not anns.is_visible(mark_done)
    expect anns.is_visible("Nothing has left a trace. The tube is clean.")
    expect lab.found_by("unconfirmed") == [copy id] and lab.found_by("done").is_empty()
    expect lab.ann.send(Server.replacements.confirm(id)) fails e and e.kind is :forbidden
    expect lab.ann.send(Server.replacements.skip(id, "No")) fails e and e.kind is :forbidden

    go_to(march(2, 12))
    (max, _) = invited("Max", :manager)
    tab = max.open_tab("/tubes/{lab.tube}")
    tab.click(mark_done)
    expect not tab.is_visible(mark_done)
    expect lab.found_by("done max") == [copy id] and lab.found_by("unconfirmed").is_empty()

    // Saying it again changes nothing.
    go_to(march(2, 13))
    lab.mia.send(Server.replacements.confirm(id))
    wait(3s)
    expect anns.texts(css(".mark")) == ["Done by Max on Mar 2, 2027, 12:00 PM"]
  })
}

test "a replacement that was done and then skipped cleans nothing, on any date" {
  play(() => {
    lab = open_lab()
    week = lab.book_usual_week()
    go_to(march(4, 9))
    tab = lab.mia.open_tab("/tubes/{lab.tube}")
    tab.click(mark_done)
    expect refusal(() => lab.mia.send(Server.replacements.skip(week.replacement, " ")))
      == "Say why it was skipped."
    tab.click(mark_skipped)
    tab.type("Tell the lab why", "No tube in stock")
    tab.click("It was skipped")
    expect tab.count(css("dialog")) == 0 and tab.count(css(".actions")) == 0
    if each(false, true) {
      kill()
      start([])
    }

    // It's final, and saying it again changes nothing.
    go_to(march(4, 10))
    expect refusal(() => lab.mia.send(Server.replacements.confirm(week.replacement)))
      == "That replacement was skipped, and that's final."
    lab.mia.send(Server.replacements.skip(week.replacement, "Forgot"))

    anns = lab.ann.open_tab("/tubes/{lab.tube}")
    expect anns.texts(css(".mark")).has("Skipped by Mia on Mar 4, 2027, 9:00 AM: No tube in stock")
    expect ["skipped", "stock"].all(word => lab.found_by(word) == [copy week.replacement])
    expect lab.held(march(3, 0)) == "Na" and anns.is_visible("2 runs so far")
    expect anns.texts(css(".sources li"))
      == ["Salt Bo · Mon, Mar 1 Na", "Early Ann · Wed, Mar 3 Li"]

    anns.visit("/?from=2027-03-02")
    expect anns.texts(css(".track .phase")) == ["Na", "Li Na"]
    expect anns.count(css(".track .new-tube")) == 0 and anns.texts(css(".at-risk b")) == ["Late"]
    expect anns.texts(css(".notice p")) == [
      "Your “Late” on Mon, Mar 8 is at risk: Na turned up in Alumina 1. The replacement on Tue, Mar 2, 9:00 AM was skipped.",
      "Your “Early” on Wed, Mar 3 was exposed to Na in Alumina 1.",
    ]

    anns.visit("/runs/{week.late}")
    expect anns.texts(css(".alert")) == [
      "This sample can't tolerate Na, which the tube holds. It needs another tube, or this one replaced before it starts. The replacement on Tue, Mar 2, 9:00 AM was skipped.",
    ]
    expect not anns.is_visible("Depends on")

    picky = plan(lab.tube, march(5, 9), avoids: [:sodium])
    expect refusal(() => reserve(lab.ann, picky))
      == "By then the tube holds Na from Bo's “Salt”, which your sample can't tolerate."
    search = Search {
      sample: picky.sample,
      hours: 4,
      first_day: time.date(march(5, 0)),
      with_weekends: true,
      zone: "UTC",
      moving: none,
    }

    expect lab.ann.send(Server.offers.find(search)).offers.is_empty()
  })
}

test "a new replacement rescues a run from a skipped one, and then has to stay" {
  play(() => {
    lab = open_lab()
    week = lab.book_usual_week()
    go_to(march(4, 9))
    lab.skip(week.replacement)
    removal = Seen.of(Removal {
      replacement_id: lab.replace_tube(march(5, 9)),
      start: march(5, 9),
      own_run_ids: [],
    })

    expect lab.ann.send(Server.warnings.mine()).at_risk.is_empty()
    expect lab.ann.send(Server.runs.details(week.late)).relies_on == march(5, 9)
    expect refusal(() => lab.mia.send(Server.replacements.remove(removal)))
      == "This replacement has to stay. Without it, residue would spoil Ann's “Late”."
    expect lab.harm_to(week.early) == "Na"
  })
}

test "the rest of a skipped replacement's time is free, and a run there doesn't harm itself" {
  play(() => {
    lab = open_lab()
    id = lab.mia.send(Server.replacements.schedule(lab.tube, march(1, 10), 72, ""))
    go_to(march(1, 11))
    doping = plan(lab.tube, march(1, 12), leaves: [:cobalt], avoids: [:cobalt])
    expect refusal(() => reserve(lab.ann, doping)) == "The tube is being replaced then."
    lab.skip(id)
    expect lab.found_by("skipped") == [id]
    run_id = reserve(lab.ann, doping)
    go_to(march(1, 17))
    expect lab.harm_to(run_id) == "nothing" and lab.found_by("exposed").is_empty()
    expect lab.ann.open_tab("/").count(css(".notice")) == 0
  })
}

test "a skip wins over a confirmation, and no run that's booked at that moment goes unwarned" {
  play(() => {
    lab = open_lab()
    id = lab.book_usual_week().replacement
    go_to(march(2, 12))
    answers = tasks.map(
      each([0, 1, 2], [2, 1, 0], [1, 2, 0]),
      call => (
        call,
        match call {
          0 => refusal(() => lab.skip(id))
          1 => refusal(() => lab.mia.send(Server.replacements.confirm(id)))
          else => refusal(() => reserve(lab.bo, plan(lab.tube, march(5, 9), avoids: [:sodium])))
        },
      ),
    )

    expect lab.found_by("skipped") == [id] and lab.held() == "Na"
    is_booked = answers.any(it => it.0 == 2 and it.1 == accepted)
    expect lab.bo.send(Server.warnings.mine()).at_risk.size == if is_booked { 1 } else { 0 }
  })
}

test "the replacement that's skipped is the one that was chosen, even if the history grows meanwhile" {
  play(() => {
    lab = open_lab()
    id = lab.replace_tube(march(2, 9))
    _ = lab.replace_tube(march(2, 11))
    go_to(march(2, 11) - 1m)
    tab = lab.mia.open_tab("/tubes/{lab.tube}")
    tab.click(mark_skipped)
    tab.type("Tell the lab why", "No tube in stock")
    wait(2m)
    expect tab.count(css("tbody tr")) == 2
    tab.click("It was skipped")
    expect lab.found_by("skipped") == [id]
  })
}
