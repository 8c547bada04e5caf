import tasks
import server/scenarios { TestClient, stored_rows, wait }
import ./lab { march, open_lab, plan, refusal, reserve }
import ./main { play }

with scenarios

fn try_removing(who: TestClient, replacement_id: Str, own_run_ids: List<Text> = []) -> Text {
  removal = Seen.of(Removal { replacement_id, own_run_ids })
  refusal(() => who.send(Server.replacements.remove(removal)))
}

test "a replacement clears the way for a run, and then has to stay until another takes its place" {
  play(() => {
    lab = open_lab()
    _ = reserve(lab.ann, plan(lab.tube, march(2, 9), leaves: [:sodium]))
    first = lab.replace_tube(march(3, 9))
    _ = reserve(lab.bo, plan(lab.tube, march(5, 9), "LLZO", avoids: [:sodium]))
    expect try_removing(lab.mia, first)
      == "This replacement has to stay. Without it, residue would spoil Bo's “LLZO”."

    second = lab.replace_tube(march(4, 9))
    expect try_removing(lab.mia, first) == "It wasn't refused."
    expect try_removing(lab.mia, second).starts_with("This replacement has to stay.")
  })
}

test "the manager's own runs go with a replacement, but only if they've agreed to that" {
  play(() => {
    lab = open_lab()
    _ = reserve(lab.ann, plan(lab.tube, march(2, 9), leaves: [:sodium]))
    id = lab.replace_tube(march(3, 9))
    own = reserve(lab.mia, plan(lab.tube, march(4, 9), avoids: [:sodium]))
    kept = reserve(lab.mia, plan(lab.tube, march(5, 9), avoids: [:iron]))
    expect try_removing(lab.mia, id).contains("changed since you saw it")
    expect try_removing(lab.mia, id, [copy own, copy kept]).contains("changed since you saw it")
    expect try_removing(lab.mia, id, [own]) == "It wasn't refused."
    expect stored_rows("runs").size == 2 and stored_rows("replacements").is_empty()
  })
}

test "a refused removal keeps the manager's own runs" {
  play(() => {
    lab = open_lab()
    _ = reserve(lab.ann, plan(lab.tube, march(2, 9), leaves: [:sodium]))
    id = lab.replace_tube(march(3, 9))
    own = reserve(lab.mia, plan(lab.tube, march(4, 9), avoids: [:sodium]))
    _ = reserve(lab.bo, plan(lab.tube, march(5, 9), avoids: [:sodium]))
    expect try_removing(lab.mia, id, [own]).ends_with("would spoil Bo's “Powder”.")
    expect stored_rows("runs").size == 3
  })
}

test "a removal and a run that needs the replacement can't both succeed" {
  play(() => {
    lab = open_lab()
    _ = reserve(lab.ann, plan(lab.tube, march(2, 9), leaves: [:sodium]))
    id = lab.replace_tube(march(3, 9))
    answers = tasks.map(each([true, false], [false, true]), is_removal => {
      if is_removal { return try_removing(lab.mia, id) }
      refusal(() => reserve(lab.bo, plan(lab.tube, march(5, 9), avoids: [:sodium])))
    })

    expect answers.count(answer => answer == "It wasn't refused.") == 1
  })
}

test "a replacement needs a manager and a free time that's still to come" {
  play(() => {
    lab = open_lab()
    _ = reserve(lab.ann, plan(lab.tube, march(2, 9)))
    expect refusal(() => lab.replace_tube(march(2, 8)))
      == "The tube is taken then, by Ann's “Powder”."
    expect refusal(() => lab.replace_tube(march(1, 8))) == "That time has already passed."
    scheduling = Server.replacements.schedule(lab.tube, march(9, 9), 2, "")
    expect lab.ann.send(scheduling) fails e and e.kind is :forbidden

    id = lab.replace_tube(march(1, 10))
    expect refusal(() => reserve(lab.ann, plan(lab.tube, march(1, 11))))
      == "The tube is being replaced then."
    expect try_removing(lab.ann, id) != "It wasn't refused."
    wait(1h)
    expect try_removing(lab.mia, id)
      == "That replacement has already begun, so it stays in the book."
  })
}
