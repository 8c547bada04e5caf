import calls { Seen }
import test_tabs { css }
import server/scenarios { stored_rows }
import ./account { signed_in }
import ./booking
import ./lab { booked, march, open_lab, plan, refusal, reserve }
import ./main { play }
import ./replacements { Removal }

with scenarios, test_tabs

test "only a run's owner reads or writes its notes" {
  play(() => {
    lab = open_lab()
    id = reserve(lab.ann, plan(lab.tube, march(2, 9)))
    tab = lab.ann.open_tab("/runs/{id}")
    tab.type("Private notes", "5 °C a minute")
    tab.click("Save notes")
    tab.reload()
    expect tab.value("Private notes") == "5 °C a minute"

    other = each(lab.bo, lab.mia)
    expect not other.open_tab("/runs/{id}").is_visible("Private notes")
    expect other.send(Server.notes.of_run(id)) is none
    expect refusal(() => other.send(Server.notes.save(id, Edit.of("", "Mine"))))
      == "That isn't your run."
  })
}

test "notes go with a run that its owner gives up" {
  play(() => {
    lab = open_lab()
    salty = booked(lab.mia, plan(lab.tube, march(2, 9), leaves: [:sodium]))
    replacement_id = lab.replace_tube(march(3, 9))
    pure = reserve(lab.mia, plan(lab.tube, march(4, 9), avoids: [:sodium]))
    for id in [copy salty.value.id, copy pure] {
      _ = lab.mia.send(Server.notes.save(id, Edit.of("", "Recipe")))
    }

    lab.mia.send(Server.replacements.remove(Seen.of(Removal {
      replacement_id,
      start: march(3, 9),
      own_run_ids: [pure],
    })))

    expect stored_rows("notes").size == 1
    lab.mia.send(Server.booking.cancel(salty, ""))
    expect stored_rows("notes").is_empty()
  })
}

test "if a manager cancels the run, its owner can still read the notes until they dismiss that" {
  play(() => {
    lab = open_lab()
    seen = booked(lab.ann, plan(lab.tube, march(2, 9)))
    _ = lab.ann.send(Server.notes.save(seen.value.id, Edit.of("", "Recipe")))
    lab.mia.send(Server.booking.cancel(seen, "Rewiring."))
    tab = lab.ann.open_tab("/runs")
    expect tab.texts(css(".notice small")) == ["Your notes, which go when you dismiss this: Recipe"]
    tab.click("Dismiss")
    expect stored_rows("notes").is_empty()
  })
}

type WayOut = cancel_run | remove_replacement | dismiss_notice

test "whichever button deletes someone's notes, they're told so first" {
  play(() => {
    lab = open_lab()
    _ = reserve(lab.bo, plan(lab.tube, march(2, 9), leaves: [:sodium]))
    _ = lab.replace_tube(march(3, 9))
    seen = booked(lab.mia, plan(lab.tube, march(4, 9), avoids: [:sodium]))
    _ = lab.mia.send(Server.notes.save(seen.value.id, Edit.of("", "Recipe")))

    tab = lab.mia.open_tab("/runs/{seen.value.id}")
    (warning, button) = match each(WayOut.all) {
      :cancel_run => {
        tab.click("Cancel run")
        (css("dialog"), "Cancel it")
      }
      :remove_replacement => {
        tab.click("Alumina 1")
        tab.click(css(".replacement button", text: "Remove"))
        (css("dialog"), "Remove it")
      }
      :dismiss_notice => {
        signed_in("admin").send(Server.booking.cancel(seen, "Rewiring."))
        tab.visit("/runs")
        (css(".notice"), "Dismiss")
      }
    }

    expect tab.has_text(warning, "notes") and stored_rows("notes").size == 1
    tab.click(button)
    expect stored_rows("notes").is_empty()
  })
}
