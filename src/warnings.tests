import test_tabs { BrowserTab, css }
import server/scenarios { move_clock, wait }
import ./forms { enter, plan_a_run }
import ./lab { Lab, booked, go_to, march, open_lab, plan, reserve }
import ./main { play }
import ./reports
import ./tubes { add_tube }
import ./replacements

with scenarios, test_tabs

test "a run's owner and the manager are warned of a risk, until the tube is replaced first" {
  play(() => {
    lab = open_lab()
    _ = reserve(lab.ann, plan(lab.tube, march(3, 9), "Pure", avoids: [:lead, :iron]))
    _ = lab.bo.send(Server.reports.add(lab.tube, [:lead, :tin], ""))
    (anns, bos, mias) = (lab.ann.open_tab("/"), lab.bo.open_tab("/"), lab.mia.open_tab("/"))
    expect anns.texts(css(".notice p"))
      == ["Your “Pure” on Wed, Mar 3 is at risk: Pb turned up in Alumina 1."]
    expect mias.texts(css(".notice p"))
      == ["Ann's “Pure” on Wed, Mar 3 is at risk: Pb turned up in Alumina 1."]
    expect bos.count(css(".notice")) == 0

    _ = lab.replace_tube(march(2, 9))
    wait(3s)
    expect anns.count(css(".notice")) == 0
  })
}

test "a warning lasts while the run is under way, and then becomes a notice of exposure" {
  play(() => {
    lab = open_lab()
    id = reserve(lab.ann, plan(lab.tube, march(1, 10), avoids: [:lead]))
    move_clock(2h)
    _ = lab.bo.send(Server.reports.add(lab.tube, [:lead], ""))
    expect lab.ann.open_tab("/").count(css(".notice")) == 1
    move_clock(4h)
    expect lab.ann.open_tab("/").texts(css(".notice p"))
      == ["Your “Powder” on Mon, Mar 1 was exposed to Pb in Alumina 1."]
    expect lab.ann.open_tab("/runs/{id}").has_text(css(".alert"), "It may have been spoiled.")
  })
}

test "an owner moves a run that's at risk to a clean tube" {
  play(() => {
    lab = open_lab()
    _ = (add_tube(lab.mia, "Spare"), reserve(lab.ann, plan(lab.tube, march(3, 9), avoids: [:lead])))
    _ = lab.bo.send(Server.reports.add(lab.tube, [:lead], ""))
    tab = lab.ann.open_tab("/runs")
    tab.click("Find another time")
    expect tab.texts(css(".offer h3")) == ["Spare"]
    tab.click("Spare, Wed, Mar 3, 8:00 AM")
    tab.click("Save changes")
    expect tab.is_visible("Ann's run in Spare") and not tab.is_visible("At risk")
  })
}

test "only its owner is told why a run was canceled, until they dismiss that" {
  play(() => {
    lab = open_lab()
    lab.mia.send(Server.booking.cancel(booked(lab.ann, plan(lab.tube, march(3, 9))), "Rewiring."))
    expect lab.bo.open_tab("/").count(css(".notice")) == 0
    tab = lab.ann.open_tab("/")
    expect tab.is_visible("Mia canceled your “Powder” on Wed, Mar 3: Rewiring.")
    tab.click("Dismiss")
    expect tab.count(css(".notice")) == 0
  })
}

test "an unconfirmed replacement reminds managers, and warns those who need it, until it's done" {
  play(() => {
    lab = open_lab()
    _ = lab.book_usual_week()
    _ = reserve(lab.bo, plan(lab.tube, march(5, 9), "Hardy", avoids: [:lead]))
    (anns, bos, mias) = (lab.ann.open_tab("/"), lab.bo.open_tab("/"), lab.mia.open_tab("/"))
    expect [anns, bos, mias].all(tab => tab.count(css(".notice")) == 0)

    go_to(march(2, 12))
    wait(3s)
    expect anns.texts(css(".notice p")) == [
      "Check that the tube was replaced. Your “Early” on Wed, Mar 3 needs that, and nobody has confirmed it for Alumina 1.",
      "Check that the tube was replaced. Your “Late” on Mon, Mar 8 needs that, and nobody has confirmed it for Alumina 1.",
    ]
    expect mias.texts(css(".notice p"))
      == ["The replacement of Alumina 1 on Tue, Mar 2, 9:00 AM is unconfirmed."]
    expect bos.count(css(".notice")) == 0

    mias.click("Mark done: the replacement of Alumina 1 on Tue, Mar 2, 9:00 AM")
    wait(3s)
    expect [anns, bos, mias].all(tab => tab.count(css(".notice")) == 0)
    anns.visit("/tubes/{lab.tube}")
    expect anns.texts(css(".mark")) == ["Done by Mia on Mar 2, 2027, 12:00 PM"]
  })
}

test "the reminder is for the latest replacement that hasn't been skipped" {
  play(() => {
    lab = open_lab()
    _ = (lab.replace_tube(march(2, 14)), lab.book_usual_week())
    go_to(march(2, 17))
    (anns, mias) = (lab.ann.open_tab("/"), lab.mia.open_tab("/"))
    for time in ["2:00 PM", "9:00 AM"] {
      expect anns.count(css(".to-check")) == 2 and anns.count(css(".notice")) == 2
      expect lab.held() == "nothing"
      expect mias.texts(css(".notice p"))
        == ["The replacement of Alumina 1 on Tue, Mar 2, {time} is unconfirmed."]

      mias.click("Mark skipped: the replacement of Alumina 1 on Tue, Mar 2, {time}")
      mias.type("Tell the lab why", "No tube in stock")
      mias.click("It was skipped")
      wait(3s)
    }

    skips = "The replacements on Tue, Mar 2, 9:00 AM and Tue, Mar 2, 2:00 PM were skipped."
    expect anns.texts(css(".notice p")) == [
      "Your “Early” on Wed, Mar 3 is at risk: Na turned up in Alumina 1. {skips}",
      "Your “Late” on Mon, Mar 8 is at risk: Na turned up in Alumina 1. {skips}",
    ]
    expect mias.count(css(".reminder")) == 0 and mias.count(css("dialog")) == 0
  })
}

test "notices come a kind at a time, and by start within a kind, whichever tube they're of" {
  play(() => {
    lab = open_lab()
    quartz = add_tube(lab.mia, "Quartz")
    _ = lab.salt_and_replace()
    _ = reserve(lab.ann, plan(quartz, march(1, 10), "Done", avoids: [:lead]))
    _ = reserve(lab.ann, plan(quartz, march(4, 9), "Soon", avoids: [:lead]))
    _ = reserve(lab.ann, plan(lab.tube, march(3, 14), "Pure", avoids: [:sodium]))
    _ = reserve(lab.ann, plan(lab.tube, march(5, 9), "Late", avoids: [:sodium, :tin]))
    go_to(march(3, 9))
    _ = lab.bo.send(Server.reports.add(quartz, [:lead], "", march(1, 11)))
    _ = lab.bo.send(Server.reports.add(lab.tube, [:tin], ""))

    expect lab.ann.open_tab("/").texts(css(".notice p")) == [
      "Your “Soon” on Thu, Mar 4 is at risk: Pb turned up in Quartz.",
      "Your “Late” on Fri, Mar 5 is at risk: Sn turned up in Alumina 1.",
      "Check that the tube was replaced. Your “Pure” on Wed, Mar 3 needs that, and nobody has confirmed it for Alumina 1.",
      "Your “Done” on Mon, Mar 1 was exposed to Pb in Quartz.",
    ]
    expect lab.mia.open_tab("/").texts(css(".notice p")) == [
      "Ann's “Soon” on Thu, Mar 4 is at risk: Pb turned up in Quartz.",
      "Ann's “Late” on Fri, Mar 5 is at risk: Sn turned up in Alumina 1.",
      "The replacement of Alumina 1 on Tue, Mar 2, 9:00 AM is unconfirmed.",
    ]
    expect lab.bo.open_tab("/").count(css(".notice")) == 0
  })
}

// ## Booking a run that needs an unconfirmed replacement

const check_it = "Check that the tube was replaced."

// Ann's "Reserve", filled in for a run on March 3 that can't tolerate this element.
fn form_avoiding(lab: Lab, symbol: Str) -> BrowserTab {
  tab = lab.ann.open_tab("/reserve?tube={lab.tube}")
  enter(tab, "Can't tolerate", symbol)
  plan_a_run(tab, "Pure", hours: 4, start: "2027-03-03T09:15")
  tab
}

// The first sentence of what the form says about the chosen time.
fn verdict(tab: BrowserTab) -> Text { "{tab.texts(css(".decision p"))[0].cut('.').0}." }

test "each form and the run's page say to check the tube, until the replacement is done" {
  play(() => {
    lab = open_lab()
    replacement = lab.salt_and_replace().replacement
    go_to(march(3, 9))
    tab = form_avoiding(lab, "Na")
    expect verdict(tab) == check_it and not tab.screen().contains("Free and safe")
    tab.click("Reserve this time")
    page = tab.address()
    expect tab.is_visible(check_it) and not lab.bo.open_tab(page).screen().contains(check_it)
    expect tab.is_visible("Nothing, if the tube was replaced")

    (changing, repeating) = (lab.ann.open_tab("{page}/change"), lab.ann.open_tab("{page}/repeat"))
    repeating.click("Alumina 1, Thu, Mar 4, 8:00 AM")
    expect verdict(changing) == check_it and verdict(repeating) == check_it

    lab.mia.send(Server.replacements.confirm(replacement))
    wait(3s)
    expect not tab.screen().contains(check_it) and tab.is_visible("Nothing: the tube is clean")
    expect verdict(changing) == "Free and safe." and verdict(repeating) == "Free and safe."
  })
}

test "a replacement that hasn't begun or isn't needed gives no warning, and a skipped one refuses" {
  play(() => {
    lab = open_lab()
    replacement = lab.salt_and_replace().replacement
    expect verdict(form_avoiding(lab, "Na")) == "Free and safe."
    go_to(march(3, 9))
    expect verdict(form_avoiding(lab, "K")) == "Free and safe."
    lab.skip(replacement)
    expect verdict(form_avoiding(lab, "Na"))
      == "By then the tube holds Na from Bo's “Salt”, which your sample can't tolerate."
  })
}

test "a run's owner is told to check the tube while it's under way, and not once it's over" {
  play(() => {
    lab = open_lab()
    _ = lab.salt_and_replace()
    id = reserve(lab.ann, plan(lab.tube, march(3, 9), "Pure", avoids: [:sodium]))
    go_to(march(3, 12))
    (page, my_runs) = (lab.ann.open_tab("/runs/{id}"), lab.ann.open_tab("/runs"))
    expect page.is_visible(check_it) and my_runs.is_visible(check_it)
    expect page.is_visible("Nothing, if the tube was replaced")

    go_to(march(3, 13) + 1m)
    wait(3s)
    expect page.count(css(".alert")) == 0 and my_runs.count(css(".notice, .mark")) == 0
    expect page.texts(css("h1")) == ["Pure"] and page.is_visible("Nothing: the tube is clean")
    expect lab.mia.open_tab("/").texts(css(".notice p"))
      == ["The replacement of Alumina 1 on Tue, Mar 2, 9:00 AM is unconfirmed."]
  })
}
