import zone { Zone }
import server/scenarios { TestClient }
import ./lab { march, open_lab, plan, refusal, reserve }
import ./main { play }
import ./tubes { add_tube }

with scenarios

fn search_for(wanted: Plan) -> Search {
  Search {
    sample: wanted.sample,
    hours: wanted.hours,
    first_day: time.date(wanted.start),
    with_weekends: false,
    zone: "UTC",
    moving: none,
  }
}

// Each offer as its tube, what it would add, and its first start.
fn summary(who: TestClient, search: Search) -> List<Text> {
  who.send(Server.offers.find(search)).offers.map(offer => {
    "{offer.tube.details.name} +{elements.in_words(offer.fit.added)} {Zone.new_utc().format("%b %d %H:%M", offer.starts[0])}"
  })
}

test "a tube that already carries the same elements comes before one that's free sooner" {
  play(() => {
    lab = open_lab()
    cathodes = add_tube(lab.mia, "Cathodes")
    _ = reserve(lab.ann, plan(cathodes, march(2, 6), leaves: [:lithium, :cobalt, :iron], hours: 30))
    search = search_for(plan("", march(2, 0), leaves: [:lithium, :cobalt, :nickel]))
    expect summary(lab.bo, search)
      == ["Cathodes +Ni Mar 03 12:00", "Alumina 1 +Li, Co and Ni Mar 02 08:00"]
  })
}

test "a tube is offered at its soonest, and again once it's a better match" {
  play(() => {
    lab = open_lab()
    _ = reserve(lab.ann, plan(lab.tube, march(3, 9), leaves: [:cobalt]))
    expect summary(lab.bo, search_for(plan("", march(1, 0), leaves: [:cobalt])))
      == ["Alumina 1 +nothing Mar 03 13:00", "Alumina 1 +Co Mar 01 09:15"]
  })
}

test "a tube that only matches until it's replaced is still offered afterward" {
  play(() => {
    lab = open_lab()
    _ = reserve(lab.ann, plan(lab.tube, march(1, 10), leaves: [:cobalt]))
    _ = lab.replace_tube(march(2, 14))
    expect summary(lab.bo, search_for(plan("", march(2, 0), leaves: [:cobalt])))
      == ["Alumina 1 +nothing Mar 02 08:00", "Alumina 1 +Co Mar 02 16:00"]
  })
}

test "a sensitive sample is offered the times after a replacement, and each can be reserved" {
  play(() => {
    lab = open_lab()
    _ = reserve(lab.ann, plan(lab.tube, march(1, 10), leaves: [:sodium]))
    _ = lab.replace_tube(march(4, 9))
    wanted = plan(lab.tube, march(1, 0), avoids: [:sodium])
    starts = copy lab.bo.send(Server.offers.find(search_for(wanted))).offers[0].starts
    expect starts == [march(4, 11), march(5, 8), march(8, 8), march(9, 8)]

    in_tokyo = Search { ..search_for(wanted), with_weekends: true, zone: "Asia/Tokyo" }
    expect lab.bo.send(Server.offers.find(in_tokyo)).offers[0].starts
      == [march(4, 23), march(5, 23), march(6, 23), march(7, 23)]
    for start in starts { _ = reserve(lab.bo, Plan { ..wanted, start }) }
  })
}

test "the search covers four weeks, and no more" {
  play(() => {
    lab = open_lab()
    _ = reserve(lab.ann, plan(lab.tube, march(1, 10), leaves: [:sodium]))
    _ = lab.replace_tube(march(30, 16))
    from_the_2nd = search_for(plan("", march(2, 0), avoids: [:sodium]))
    expect summary(lab.bo, from_the_2nd).is_empty()
    expect summary(lab.bo, Search { ..from_the_2nd, first_day: time.date(march(3, 0)) })
      == ["Alumina 1 +nothing Mar 30 18:00"]
  })
}

test "a tube that has no offer says why, unless it's retired" {
  play(() => {
    lab = open_lab()
    _ = (
      add_tube(lab.mia, "Quartz", 700),
      reserve(lab.ann, plan(lab.tube, march(1, 10), leaves: [:sodium])),
    )
    lab.mia.send(Server.tubes.set_retired(add_tube(lab.mia, "Old"), true))
    results = lab.bo.send(Server.offers.find(search_for(plan("", march(2, 0), avoids: [:sodium]))))
    expect results.offers.is_empty()
    expect results.ruled_out.map(it => copy it.reason) == [
      "By then the tube holds Na from Ann's “Powder”, which your sample can't tolerate.",
      "It can't go above 700 °C.",
    ]

    expect summary(lab.bo, search_for(plan("", march(400, 0)))).is_empty()
  })
}

test "a check gives the answer that reserving would, and a run that's moving isn't in the way" {
  play(() => {
    lab = open_lab()
    wanted = plan(lab.tube, march(2, 9), leaves: [:iron])
    id = reserve(lab.ann, wanted)
    expect lab.ann.send(Server.offers.check(wanted, none))
      == :refused(refusal(() => reserve(lab.ann, wanted)))
    expect lab.ann.send(Server.offers.check(wanted, copy id))
      == :fits(Match { carried: [], added: [:iron] })
    expect summary(lab.ann, Search { ..search_for(wanted), moving: id })
      == ["Alumina 1 +Fe Mar 02 08:00"]
  })
}
