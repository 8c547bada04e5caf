import tasks
import server/scenarios { TestClient, anonymous, kill, move_clock, start, stored_rows, wait }
import ./lab { accepted, booked, march, open_lab, plan, refusal, reserve }
import ./main { play }
import ./tubes { add_tube }
import ./runs
import ./warnings

with scenarios

test "a run is refused if earlier residue would spoil it, but only in that tube" {
  play(() => {
    lab = open_lab()
    _ = reserve(lab.ann, plan(lab.tube, march(2, 9), "NVP", leaves: [
      :sodium, :vanadium, :phosphorus,
    ]))
    picky = plan(lab.tube, march(20, 9), avoids: [:vanadium, :iron, :sodium])
    expect refusal(() => reserve(lab.bo, picky))
      == "By then the tube holds Na and V from Ann's “NVP”, which your sample can't tolerate."
    _ = reserve(lab.bo, Plan { ..picky, tube_id: add_tube(lab.mia, "Alumina 2") })
    _ = reserve(lab.bo, Plan { ..picky, start: march(2, 5) })
  })
}

test "a run is refused if it would spoil a later one, even its owner's" {
  play(() => {
    lab = open_lab()
    _ = reserve(lab.bo, plan(lab.tube, march(5, 9), "LNO", avoids: [:cobalt]))
    dirty = plan(lab.tube, march(2, 9), leaves: [:lithium, :cobalt])
    for who in [copy lab.ann, copy lab.bo] {
      expect refusal(() => reserve(who, dirty))
        == "Your Co would spoil Bo's “LNO”, which comes later in this tube."
    }

    _ = reserve(lab.ann, Plan { ..dirty, start: march(5, 13) })
  })
}

test "a run needs a free time that's still to come, in a tube that can take the heat" {
  play(() => {
    lab = open_lab()
    _ = reserve(lab.ann, plan(lab.tube, march(2, 9), temperature: 1_200))
    cases: List<(Plan, Text)> = [
      (plan(lab.tube, march(2, 12)), "The tube is taken then, by Ann's “Powder”."),
      (plan(lab.tube, march(1, 9)), "That time has already passed."),
      (plan(lab.tube, march(368, 9)), "The book only runs a year ahead."),
      (plan(lab.tube, march(3, 9), temperature: 1_201), "Alumina 1 can't go above 1200 °C."),
      (plan("nowhere", march(3, 9)), "There's no such tube."),
    ]

    for (wanted, reason) in cases { expect refusal(() => reserve(lab.bo, wanted)) == reason }
    expect reserve(anonymous(), plan(lab.tube, march(3, 9))) fails e and e.kind is :signed_out
  })
}

test "of two runs that are asked for at once, only one is booked if it would spoil the other" {
  play(() => {
    lab = open_lab()
    var asks = [
      (copy lab.ann, plan(lab.tube, march(2, 9), leaves: [:sulfur])),
      (copy lab.bo, plan(lab.tube, march(3, 9), avoids: [:sulfur])),
    ]

    if each(false, true) { asks.reverse() }
    answers = tasks.map(asks, ((who, wanted)) => refusal(() => reserve(who, wanted)))
    expect answers.count(answer => answer == accepted) == 1
    expect stored_rows("runs").size == 1
  })
}

test "a run is booked once, even if it's sent again after the server is killed" {
  play(() => {
    lab = open_lab()
    same_call = lab.ann.with_header("idempotency-key", "k1")
    id = reserve(same_call, plan(lab.tube, march(2, 9)))
    kill()
    start([])
    expect reserve(same_call, plan(lab.tube, march(2, 9))) == id
    expect stored_rows("runs").size == 1
  })
}

fn try_changing(who: TestClient, seen: Seen<Booking>, change: Edit<Plan>) -> Text {
  refusal(() => who.send(Server.booking.change(seen.value.id, change)))
}

test "a changed run has to fit too, but isn't in its own way" {
  play(() => {
    lab = open_lab()
    first = plan(lab.tube, march(2, 9), leaves: [:sodium], avoids: [:sodium])
    seen = booked(lab.ann, first)
    _ = reserve(lab.bo, plan(lab.tube, march(5, 9), avoids: [:iron]))
    rusty = Edit.of(first, plan(lab.tube, march(2, 9), leaves: [:iron]))
    expect try_changing(lab.ann, seen, rusty).starts_with("Your Fe would spoil")

    later = Edit.of(first, Plan { ..first, start: march(2, 11) })
    expect try_changing(lab.ann, seen, later) == accepted
    expect try_changing(lab.ann, seen, Edit.of(first, Plan { ..first, hours: 5 }))
      .contains("changed")
    expect refusal(() => lab.ann.send(Server.booking.cancel(seen, "")))
      .contains("changed since you saw it")
    _ = reserve(lab.bo, plan(lab.tube, march(2, 7), avoids: [:sodium]))
  })
}

test "nobody but its owner changes a run, whatever edit they send" {
  play(() => {
    lab = open_lab()
    first = plan(lab.tube, march(2, 9), leaves: [:sodium])
    seen = booked(lab.ann, first)
    longer = Plan { ..first, hours: 5 }
    change = each(Edit.of(first, longer), Edit.of(first, first), Edit.of(longer, first))
    expect try_changing(each(lab.bo, lab.mia), seen, change) == "That isn't your run."

    shown = lab.ann.send(Server.runs.details(seen.value.id))
    expect shown.plan == first and shown.run.is_mine
  })
}

test "a canceled run leaves nothing, and only its owner or a manager with a reason cancels it" {
  play(() => {
    lab = open_lab()
    salty = plan(lab.tube, march(2, 9), leaves: [:sodium])
    seen = booked(lab.ann, salty)
    expect refusal(() => lab.bo.send(Server.booking.cancel(seen, "Mine"))) == "That isn't your run."
    expect refusal(() => lab.mia.send(Server.booking.cancel(seen, " "))) == "Tell its owner why."
    expect try_changing(lab.mia, seen, Edit.of(salty, Plan { ..salty, hours: 5 }))
      == "That isn't your run."

    lab.mia.send(Server.booking.cancel(seen, "Repairs"))
    _ = reserve(lab.bo, plan(lab.tube, march(3, 9), avoids: [:sodium]))
    lab.bo.send(Server.booking.dismiss_cancellation(seen.value.id))
    expect stored_rows("cancellations").size == 1
    lab.ann.send(Server.booking.dismiss_cancellation(seen.value.id))
    expect stored_rows("cancellations").is_empty()
  })
}

test "a run that has begun can only be ended, which frees the tube and keeps the residue" {
  play(() => {
    lab = open_lab()
    seen = booked(lab.ann, plan(lab.tube, march(1, 10), leaves: [:sodium], hours: 48))
    ending = Server.booking.end_early(seen.value.id)
    expect refusal(() => lab.ann.send(ending)) == "That run hasn't begun, so cancel it instead."

    wait(90m)
    expect refusal(() => lab.ann.send(Server.booking.cancel(seen, "")))
      == "That run has begun, so it can only be ended early."
    expect refusal(() => lab.mia.send(Server.booking.cancel(seen, "No"))) == "That isn't your run."
    expect refusal(() => lab.mia.send(ending)) == "Tell its owner why."
    lab.ann.send(ending)
    expect refusal(() => lab.ann.send(ending)) == "That run is over, so it stays in the book."

    expect refusal(() => reserve(lab.bo, plan(lab.tube, march(1, 11), avoids: [:sodium])))
      .contains("holds Na")
    _ = reserve(lab.bo, plan(lab.tube, march(1, 11)))
  })
}

test "only a manager with a reason ends someone else's run, and only its owner dismisses that" {
  play(() => {
    lab = open_lab()
    id = reserve(lab.ann, plan(lab.tube, march(1, 10), hours: 336))
    ending = Server.booking.end_early(id, "The tube cracked")
    expect refusal(() => lab.mia.send(ending)) == "That run hasn't begun, so cancel it instead."

    move_clock(3h)
    expect refusal(() => lab.bo.send(ending)) == "That isn't your run."
    expect refusal(() => lab.mia.send(Server.booking.end_early(id, " "))) == "Tell its owner why."
    lab.mia.send(ending)
    expect refusal(() => lab.mia.send(ending)) == "That run is over, so it stays in the book."
    lab.mia.send(Server.tubes.set_retired(lab.tube, true))

    each(lab.bo, lab.mia).send(Server.booking.dismiss_ending(id))
    kill()
    start([])
    expect lab.ann.send(Server.warnings.mine()).ended.size == 1
    lab.ann.send(Server.booking.dismiss_ending(id))
    expect stored_rows("endings").is_empty()
  })
}

test "if a run's owner and a manager end it at once, there's a notice only if the manager did" {
  play(() => {
    lab = open_lab()
    id = reserve(lab.ann, plan(lab.tube, march(1, 10)))
    move_clock(2h)
    enders = tasks.map(each([true, false], [false, true]), is_manager => {
      who = if is_manager { copy lab.mia } else { copy lab.ann }
      answer = refusal(() => who.send(Server.booking.end_early(id, "A crack")))
      if answer == accepted { some(is_manager) } else { none }
    })

    [was_manager] = enders.filter_map(it => it) else panic("just one of them can end it")
    expect lab.ann.send(Server.warnings.mine()).ended.size == if was_manager { 1 } else { 0 }
  })
}
