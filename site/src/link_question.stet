// The question that comes before a link, whether that's made by ticks or from a suggested match.
import widgets/dialog
import ../../share/money { Currency, Money }
import ../../share/valuations
import ../../src/inventory { ShownObject }
import ./money_words { money_text }

// Asks first if linking these would lower the total. Returns how far the organizer has agreed that
// it may fall, or none if they cancel.
pub fn agree_to_fall(objects: List<ShownObject>, currency: Currency) -> Money? {
  // A link's parts go in the order of their first entries, whose ids these are.
  parts = objects.sorted_by(object => copy object.id)
  kept = parts[valuations.lender(parts.map(part => copy part.valuation))]
  stays = kept.amount else return 0
  fall = objects.sum(object => object.amount else 0) - stays
  if fall == 0 { return 0 }
  detail = "Only the {money_text(stays, currency)} of “{kept.name}” stays, "
    + "so the total falls by {money_text(fall, currency)}."
  if await dialog.confirm("Link these, and lower the total?", detail, accept: "Link") {
    fall
  } else {
    none
  }
}
