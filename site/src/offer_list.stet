// The times that the server offers for a sample, best match first.
import calls
import locale
import ../../src/offers { Match, Offer, RuledOut, Search }
import ./element_views { Symbols }
import ./when

pub data Slot { tube_id: Text, start: Moment }

pub view OfferList(search: Search, chosen: Slot?, on.choose: Slot) {
  live latest = Server.offers.find(search)
  live kept = calls.keep_previous(@latest)

  if @kept.value is some(results) {
    soonest = results.offers.map(offer => offer.starts[0]).min()
    <div class="stack offers" aria-busy={@kept.is_stale}>
      if results.offers.is_empty() {
        <p class="alert warning">
          "No tube suits this sample in the four weeks from that day. Try a later one, or ask the lab manager to replace a tube."
        </p>
      }
      for i, offer in results.offers key (offer.tube.id, offer.starts[0]) {
        <OfferCard
          offer={offer}
          is_best={i == 0 and not offer.fit.carried.is_empty()}
          is_soonest={offer.starts[0] == soonest}
          chosen={chosen}
          on.choose={on.choose(value)}
        />
      }
      if not results.ruled_out.is_empty() { <RuledOutList list={results.ruled_out}/> }
    </div>
  }
}

view OfferCard(offer: Offer, is_best: Bool, is_soonest: Bool, chosen: Slot?, on.choose: Slot) {
  live name = offer.tube.details.name

  <article class="card stack offer">
    <div class="row">
      <h3>{@name}</h3>
      if is_best { <span class="badge success">"Best match"</span> }
      if is_soonest { <span class="badge">"Soonest"</span> }
      <small class="muted end">{offer.tube.details.description}</small>
    </div>
    <MatchLine fit={offer.fit}/>
    <div class="starts">
      for start in offer.starts key start {
        slot = Slot { tube_id: offer.tube.id, start }
        <button
          aria-label="{@name}, {when.day_and_time(start)}"
          aria-pressed={chosen == slot}
          on.click={on.choose(slot)}
        >
          <span>{when.day_of(start)}</span>
          <small>{locale.moment_time(start)}</small>
        </button>
      }
    </div>
  </article>
}

pub view MatchLine(fit: Match) {
  <p class="entry-elements match">
    if not fit.carried.is_empty() {
      <span class="muted">"Already carries"</span>
      <Symbols list={fit.carried} class="carried"/>
    }
    if fit.added.is_empty() {
      <span class="muted">"You add nothing new"</span>
    } else {
      <span class="muted">"You add"</span>
      <Symbols list={fit.added} class="added"/>
    }
  </p>
}

view RuledOutList(list: [RuledOut]) {
  <h3>"Ruled out"</h3>
  <ul class="list ruled-out">
    for it in list key it.tube.id {
      <li>
        <div>
          <a href="/tubes/{it.tube.id}">{it.tube.details.name}</a><small>{it.reason}</small>
        </div>
      </li>
    }
  </ul>
}
