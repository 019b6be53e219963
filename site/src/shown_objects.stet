// How an object is ordered, named to the server and drawn, on whichever screen it's shown.
import locale
import ../../share/money { Currency }
import ../../share/valuations { Valuation }
import ../../src/inventory { ShownEntry, ShownObject }
import ../../src/picking { Pick }
import ./money_words { money_text }

// Sorting by name brings entries for the same thing together.
pub fn by_name(take objects: List<ShownObject>) -> List<ShownObject> {
  locale.sort_by(edit objects, object => object.name)
  objects
}

pub fn pick_of(object: ShownObject) -> Pick {
  Pick { entry_ids: object.entries.map(entry => copy entry.id) }
}

// A value that has no description is called by the first entry that it was given to.
pub fn value_name(object: ShownObject, valuation: Valuation, first_entry_id: Str) -> Text {
  if not valuation.description.is_blank() { return "“{valuation.description}”" }
  entry = object.entries.first_where(it => it.id == first_entry_id)
    else panic("a value leaves with its entries")
  "“{entry.wording.text}”"
}

pub view Source(entry: ShownEntry, room: Str) {
  <span class="source">
    "{entry.author}: “{entry.wording.text}”"
    if not entry.wording.details.is_blank() { ", {entry.wording.details}" }
    if entry.room != room { " (in {entry.room})" }
    if entry.pass > 1 { " (on a later pass)" }
  </span>
}

// Linking two priced objects drops one price, so it's shown wherever they can be linked.
pub view PriceTag(valuation: Valuation, currency: Currency) {
  if valuation.price is some(price) {
    <span class="price-tag">
      if valuation.quantity != 1 { "{valuation.quantity.with_commas()} × " }
      {money_text(price, currency)}
    </span>
  }
}
