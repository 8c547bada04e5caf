import tasks
import server/scenarios { TestClient, stored_rows, wait }
import ./lab { Lab, accepted, march, open_lab, plan, refusal, reserve }
import ./main { play }
import ./people { invited }
import ./agenda
import ./reports

with scenarios

fn try_removing(
  who: TestClient,
  replacement_id: Str,
  own_run_ids: List<Text> = [],
  start: Moment = march(3, 9),
) -> Text {
  removal = Seen.of(Removal { replacement_id, start, own_run_ids })
  refusal(() => who.send(Server.replacements.remove(removal)))
}

test "a replacement clears the way for a run, and then has to stay until another takes its place" {
  play(() => {
    lab = open_lab()
    _ = reserve(lab.ann, plan(lab.tube, march(2, 9), leaves: [:sodium]))
    first = lab.replace_tube(march(3, 9))
    _ = reserve(lab.bo, plan(lab.tube, march(5, 9), "LLZO", avoids: [:sodium]))
    expect try_removing(lab.mia, first)
      == "This replacement has to stay. Without it, residue would spoil Bo's “LLZO”."

    second = lab.replace_tube(march(4, 9))
    expect try_removing(lab.mia, first) == accepted
    expect try_removing(lab.mia, second, start: march(4, 9))
      .starts_with("This replacement has to stay.")
  })
}

test "the manager's own runs go with a replacement, but only if they've agreed to that" {
  play(() => {
    lab = open_lab()
    _ = reserve(lab.ann, plan(lab.tube, march(2, 9), leaves: [:sodium]))
    id = lab.replace_tube(march(3, 9))
    own = reserve(lab.mia, plan(lab.tube, march(4, 9), avoids: [:sodium]))
    kept = reserve(lab.mia, plan(lab.tube, march(5, 9), avoids: [:iron]))
    expect try_removing(lab.mia, id).contains("changed since you saw it")
    expect try_removing(lab.mia, id, [copy own, copy kept]).contains("changed since you saw it")
    expect try_removing(lab.mia, id, [own]) == accepted
    expect stored_rows("runs").size == 2 and stored_rows("replacements").is_empty()
  })
}

test "a refused removal keeps the manager's own runs" {
  play(() => {
    lab = open_lab()
    _ = reserve(lab.ann, plan(lab.tube, march(2, 9), leaves: [:sodium]))
    id = lab.replace_tube(march(3, 9))
    own = reserve(lab.mia, plan(lab.tube, march(4, 9), avoids: [:sodium]))
    _ = reserve(lab.bo, plan(lab.tube, march(5, 9), avoids: [:sodium]))
    expect try_removing(lab.mia, id, [own]).ends_with("would spoil Bo's “Powder”.")
    expect stored_rows("runs").size == 3
  })
}

test "a removal and a run that needs the replacement can't both succeed" {
  play(() => {
    lab = open_lab()
    _ = reserve(lab.ann, plan(lab.tube, march(2, 9), leaves: [:sodium]))
    id = lab.replace_tube(march(3, 9))
    answers = tasks.map(each([true, false], [false, true]), is_removal => {
      if is_removal { return try_removing(lab.mia, id) }
      refusal(() => reserve(lab.bo, plan(lab.tube, march(5, 9), avoids: [:sodium])))
    })

    expect answers.count(answer => answer == accepted) == 1
  })
}

test "a replacement needs a manager and a free time that's still to come" {
  play(() => {
    lab = open_lab()
    _ = reserve(lab.ann, plan(lab.tube, march(2, 9)))
    expect refusal(() => lab.replace_tube(march(2, 8)))
      == "The tube is taken then, by Ann's “Powder”."
    expect refusal(() => lab.replace_tube(march(1, 8))) == "That time has already passed."
    scheduling = Server.replacements.schedule(lab.tube, march(9, 9), 2, "")
    expect lab.ann.send(scheduling) fails e and e.kind is :forbidden

    id = lab.replace_tube(march(1, 10))
    expect refusal(() => reserve(lab.ann, plan(lab.tube, march(1, 11))))
      == "The tube is being replaced then."
    expect try_removing(lab.ann, id, start: march(1, 10)) != accepted
    wait(1h)
    expect try_removing(lab.mia, id, start: march(1, 10))
      == "That replacement has already begun, so it stays in the book."
  })
}

// ## Changing one

fn at(start: Moment) -> Details { Details { start, hours: 2, remark: "" } }

fn try_moving(who: TestClient, id: Str, from: Moment, to: Moment) -> Text {
  refusal(() => who.send(Server.replacements.change(id, at(from), at(to))))
}

// When the tube's replacements that are still to come start.
fn starts(lab: Lab) -> List<Moment> {
  lab.bo.send(Server.agenda.of_tube(lab.tube)).filter_map(item => {
    if item is :replacement(it) { it.span.start } else { none }
  })
}

test "a replacement can't move past a run that needs it, or before the residue that it clears" {
  play(() => {
    lab = open_lab()
    _ = reserve(lab.bo, plan(lab.tube, march(2, 9), leaves: [:sodium]))
    id = lab.replace_tube(march(3, 9))
    (owner, name) = each((lab.ann, "Ann"), (lab.mia, "Mia"))
    run = reserve(owner, plan(lab.tube, march(5, 9), "LLZO", avoids: [:sodium]))
    for to in [march(2, 7), march(5, 13)] {
      expect try_moving(lab.mia, id, march(3, 9), to)
        == "If the tube were replaced then, residue would spoil {name}'s “LLZO”."
    }

    expect starts(lab) == [march(3, 9)] and stored_rows("runs").size == 2
    expect try_moving(lab.mia, id, march(3, 9), march(2, 13)) == accepted
    expect try_moving(lab.mia, id, march(2, 13), march(5, 7)) == accepted
    expect starts(lab) == [march(5, 7)] and lab.harm_to(run) == "nothing"
  })
}

test "a move can save a run from a report, and then can't be taken back" {
  play(() => {
    lab = open_lab()
    run = reserve(lab.ann, plan(lab.tube, march(3, 9), avoids: [:lead]))
    id = lab.replace_tube(march(4, 9))
    _ = lab.bo.send(Server.reports.add(lab.tube, [:lead], ""))

    // A run that's at risk either way is no obstacle.
    expect try_moving(lab.mia, id, march(4, 9), march(5, 9)) == accepted
    expect lab.harm_to(run) == "Pb"
    expect try_moving(lab.mia, id, march(5, 9), march(2, 9)) == accepted
    expect lab.harm_to(run) == "nothing"
    expect try_moving(lab.mia, id, march(2, 9), march(5, 9)).ends_with("spoil Ann's “Powder”.")
  })
}

test "a replacement can move past another, but not onto it" {
  play(() => {
    lab = open_lab()
    id = lab.replace_tube(march(2, 9))
    _ = lab.replace_tube(march(3, 9))
    expect try_moving(lab.mia, id, march(2, 9), march(3, 8)) == "The tube is being replaced then."
    expect try_moving(lab.mia, id, march(2, 9), march(3, 11)) == accepted
    expect starts(lab) == [march(3, 9), march(3, 11)]
  })
}

test "a change is refused from a researcher, and once the replacement has begun or gone" {
  play(() => {
    lab = open_lab()
    (id, removed) = (lab.replace_tube(march(1, 10)), lab.replace_tube(march(2, 9)))
    moving = Server.replacements.change(id, at(march(1, 10)), at(march(3, 9)))
    expect lab.ann.send(moving) fails e and e.kind is :forbidden

    _ = try_removing(lab.mia, removed, start: march(2, 9))
    expect try_moving(lab.mia, removed, march(2, 9), march(3, 9))
      == "That replacement has been removed."
    wait(1h)
    expect try_moving(lab.mia, id, march(1, 10), each(march(1, 10), march(3, 9)))
      == "That replacement has already begun, so it can't be changed."
    lab.skip(id)
    expect try_moving(lab.mia, id, march(1, 10), march(3, 9))
      == "That replacement was skipped, and that's final."
    expect stored_rows("replacements").is_empty()
  })
}

test "a new value is refused just if its field has been changed to something else" {
  opened = at(march(2, 9))
  (moved, longer, noted) =
    (at(march(3, 9)), Details { ..opened, hours: 3 }, Details { ..opened, remark: "Late" })
  all = Details { start: march(3, 9), hours: 3, remark: "Late" }

  // Max saves the first, and then Mia the second. It's none if she's refused.
  (first, second, outcome) = each<(Details, Details, (Details, Text)?)>(
    (moved, at(march(4, 9)), none),
    (longer, Details { ..all, hours: 4 }, none),
    (noted, Details { ..all, remark: "Early" }, none),
    (moved, longer, (Details { ..moved, hours: 3 }, "Mia")),
    (longer, noted, (Details { ..noted, hours: 3 }, "Mia")),
    (noted, all, (all, "Mia")),
    (all, moved, (all, "Max")),
    (all, opened, (all, "Max")),
  )

  play(() => {
    lab = open_lab()
    (max, _) = invited("Max", :manager)
    id = lab.replace_tube(opened.start)
    max.send(Server.replacements.change(id, opened, first))
    answer = refusal(() => lab.mia.send(Server.replacements.change(id, opened, second)))
    expect answer
      == if outcome is none {
        "This has been changed since you opened the form. Open it again to see how."
      } else {
        accepted
      }

    (details, manager) = outcome else (first, "Max")
    expect lab.bo.send(Server.agenda.of_tube(lab.tube)) is [:replacement(it)]
      and it.span == Span { start: details.start, end: details.start + 1h * details.hours }
      and (it.details.remark, it.manager) == (details.remark, manager)
  })
}

test "a move can't succeed along with another move, or with a run that needs the old time" {
  play(() => {
    lab = open_lab()
    _ = reserve(lab.ann, plan(lab.tube, march(2, 9), leaves: [:sodium]))
    id = lab.replace_tube(march(3, 9))
    days = each([5, 6, 7], [6, 7, 5], [7, 5, 6])
    answers = tasks.map(days, day => {
      if day > 5 { return try_moving(lab.mia, id, march(3, 9), march(day, 9)) }
      refusal(() => reserve(lab.bo, plan(lab.tube, march(day, 9), avoids: [:sodium])))
    })

    expect answers.count(answer => answer == accepted) == 1
    winner = days[answers.find(accepted) else panic("one was accepted")]
    expect starts(lab) == [march(if winner > 5 { winner } else { 3 }, 9)]
  })
}
