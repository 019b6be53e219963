// The bar that appears while an organizer has objects ticked.
import calls
import icons { Icon }
import widgets/dialog
import widgets/toasts
import ../../share/money { Currency, Money }
import ../../share/valuations
import ../../src/inventory { ShownObject }
import ../../src/linking
import ../../src/picking { Pick }
import ./money_words { money_text }

pub fn pick_of(object: ShownObject) -> Pick {
  Pick { entry_ids: object.entries.map(entry => copy entry.id) }
}

// Asks first if linking these would lower the total. Returns how far the organizer has agreed that
// it may fall, or none if they cancel.
pub fn agree_to_fall(objects: List<ShownObject>, currency: Currency) -> Money? {
  // A link's parts go in the order of their first entries, whose ids these are.
  parts = objects.sorted_by(object => copy object.id)
  kept = parts[valuations.lender(parts.map(part => copy part.valuation))]
  stays = kept.amount else return 0
  fall = objects.sum(object => object.amount else 0) - stays
  if fall == 0 { return 0 }
  detail = "Only the {money_text(stays, currency)} of “{kept.name}” stays, "
    + "so the total falls by {money_text(fall, currency)}."
  if await dialog.confirm("Link these, and lower the total?", detail, accept: "Link") {
    fall
  } else {
    none
  }
}

pub view LinkBar(house_id: Text, ticked: List<ShownObject>, currency: Currency, on.clear) {
  live decision = calls.deciding_on(ticked.map(pick_of))

  action link() {
    skip if running

    fall = await agree_to_fall(ticked, currency) else return
    await Server.linking.link(house_id, @decision.seen, fall)
    await on.clear()
    toasts.show("They now count as one object.", kind: :success)
  }

  if not ticked.is_empty() {
    <div class="link-bar card row screen-only" role="region" aria-label="Ticked objects">
      <p>
        <strong>"{ticked.size.with_commas()} ticked"</strong>
        ": {ticked.map(object => copy object.name).join(" + ")}"
        if ticked.size == 1 {
          <span class="muted">" + … Tick whatever else means the same thing."</span>
        }
      </p>
      <button class="ghost" on.click={on.clear()}>"Clear"</button>
      <button class="primary" disabled={ticked.size < 2} on.click={link()}>
        <Icon name={icons.link_2}/>
        "Link as one object"
      </button>
    </div>
  }
}
