// The bar that appears while an organizer has objects ticked.
import calls
import icons { Icon }
import widgets/toasts
import ../../share/money { Currency }
import ../../src/inventory { ShownObject }
import ../../src/linking
import ./link_question { agree_to_fall }
import ./shown_objects { pick_of }

pub view LinkBar(house_id: Text, ticked: List<ShownObject>, currency: Currency, on.clear) {
  live decision = calls.deciding_on(ticked.map(pick_of))

  action link() {
    skip if running

    fall = await agree_to_fall(ticked, currency) else return
    await Server.linking.link(house_id, @decision.seen, fall)
    await on.clear()
    toasts.show("They now count as one object.", kind: :success)
  }

  if not ticked.is_empty() {
    <div class="link-bar card row screen-only" role="region" aria-label="Ticked objects">
      <p>
        <strong>"{ticked.size.with_commas()} ticked"</strong>
        ": {ticked.map(object => copy object.name).join(" + ")}"
        if ticked.size == 1 {
          <span class="muted">" + … Tick whatever else means the same thing."</span>
        }
      </p>
      <button class="ghost" on.click={on.clear()}>"Clear"</button>
      <button class="primary" disabled={ticked.size < 2} on.click={link()}>
        <Icon name={icons.link_2}/>
        "Link as one object"
      </button>
    </div>
  }
}
