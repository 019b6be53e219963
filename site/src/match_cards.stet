// Possible matches, which an organizer answers one at a time.
import calls
import locale
import ../../share/money { Currency }
import ../../src/inventory { ShownObject }
import ../../src/linking
import ../../src/matches { Match }
import ./link_question { agree_to_fall }
import ./shown_objects { PriceTag, pick_of }

pub view MatchCards(house_id: Text, room_id: Text, currency: Currency) {
  live open = Server.matches.in_room(house_id, room_id)

  if @open is some(found) and found.count > 0 {
    <div class="card stack">
      <h2>"Possible matches " <span class="badge match-count">"{found.count}"</span></h2>
      <ul class="list" tabindex="-1">
        for pair in found.likeliest key "{pair.first.id} {pair.second.id}" {
          <MatchRow house_id={house_id} pair={pair} currency={currency}/>
        }
      </ul>
    </div>
  }
}

view MatchRow(house_id: Text, pair: Match, currency: Currency) {
  live decision = calls.deciding_on([pick_of(pair.first), pick_of(pair.second)].list())
  live both = "{pair.first.name} and {pair.second.name}"

  <li class="match" tabindex="-1">
    <Candidate object={pair.first} currency={currency}/>
    <Candidate object={pair.second} currency={currency}/>
    <div class="row">
      <button
        class="small"
        aria-label="Same object: {@both}"
        on.click={
          fall = await agree_to_fall([pair.first, pair.second], currency) else return
          await Server.linking.link(house_id, @decision.seen, fall)
        }
      >
        "Same object"
      </button>
      <button
        class="small ghost"
        aria-label="Different: {@both}"
        on.click={await Server.matches.turn_down(house_id, @decision.seen)}
      >
        "Different"
      </button>
    </div>
  </li>
}

view Candidate(object: ShownObject, currency: Currency) {
  <p class="wording">
    <span>
      <span class="candidate">{object.name}</span>
      " " <PriceTag valuation={object.valuation} currency={currency}/>
      if object.valuation.is_left_off { " " <span class="badge">"Left off the claim"</span> }
    </span>
    <small class="muted">"{locale.list(object.people)}"</small>
  </p>
}
