import tasks
import server/scenarios { anonymous, kill, start, stored_rows }
import ./lab { march, open_lab, plan, refusal, reserve }
import ./main { play }
import ./tubes { add_tube }

with scenarios

test "a run is refused if earlier residue would spoil it, but only in that tube" {
  play(() => {
    lab = open_lab()
    _ = reserve(lab.ann, plan(lab.tube, march(2, 9), "NVP", leaves: [
      :sodium, :vanadium, :phosphorus,
    ]))
    picky = plan(lab.tube, march(20, 9), avoids: [:vanadium, :iron, :sodium])
    expect refusal(() => reserve(lab.bo, picky))
      == "By then the tube holds Na and V from Ann's “NVP”, which your sample can't tolerate."
    _ = reserve(lab.bo, Plan { ..picky, tube_id: add_tube(lab.mia, "Alumina 2") })
    _ = reserve(lab.bo, Plan { ..picky, start: march(2, 5) })
  })
}

test "a run is refused if it would spoil a later one, even its owner's" {
  play(() => {
    lab = open_lab()
    _ = reserve(lab.bo, plan(lab.tube, march(5, 9), "LNO", avoids: [:cobalt]))
    dirty = plan(lab.tube, march(2, 9), leaves: [:lithium, :cobalt])
    for who in [copy lab.ann, copy lab.bo] {
      expect refusal(() => reserve(who, dirty))
        == "Your Co would spoil Bo's “LNO”, which comes later in this tube."
    }

    _ = reserve(lab.ann, Plan { ..dirty, start: march(5, 13) })
  })
}

test "a run needs a free time that's still to come, in a tube that can take the heat" {
  play(() => {
    lab = open_lab()
    _ = reserve(lab.ann, plan(lab.tube, march(2, 9), temperature: 1_200))
    cases: List<(Plan, Text)> = [
      (plan(lab.tube, march(2, 12)), "The tube is taken then, by Ann's “Powder”."),
      (plan(lab.tube, march(1, 9)), "That time has already passed."),
      (plan(lab.tube, march(368, 9)), "The book only runs a year ahead."),
      (plan(lab.tube, march(3, 9), temperature: 1_201), "Alumina 1 can't go above 1200 °C."),
      (plan("nowhere", march(3, 9)), "There's no such tube."),
    ]

    for (wanted, reason) in cases { expect refusal(() => reserve(lab.bo, wanted)) == reason }
    expect reserve(anonymous(), plan(lab.tube, march(3, 9))) fails e and e.kind is :signed_out
  })
}

test "of two runs that are asked for at once, only one is booked if it would spoil the other" {
  play(() => {
    lab = open_lab()
    var asks = [
      (copy lab.ann, plan(lab.tube, march(2, 9), leaves: [:sulfur])),
      (copy lab.bo, plan(lab.tube, march(3, 9), avoids: [:sulfur])),
    ]

    if each(false, true) { asks.reverse() }
    answers = tasks.map(asks, ((who, wanted)) => refusal(() => reserve(who, wanted)))
    expect answers.count(answer => answer == "It wasn't refused.") == 1
    expect stored_rows("runs").size == 1
  })
}

test "a run is booked once, even if it's sent again after the server is killed" {
  play(() => {
    lab = open_lab()
    same_call = lab.ann.with_header("idempotency-key", "k1")
    id = reserve(same_call, plan(lab.tube, march(2, 9)))
    kill()
    start([])
    expect reserve(same_call, plan(lab.tube, march(2, 9))) == id
    expect stored_rows("runs").size == 1
  })
}
