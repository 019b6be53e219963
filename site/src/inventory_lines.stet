// The inventory's lines, columns and cells, which are the same on the screen and on paper.
import fields
import icons { Icon }
import locale
import extra/data_table
import ../../share/money { Currency, Money }
import ../../src/inventory { ShownObject }
import ./money_words { money_text }

// `entry_texts` has every entry's words, so that a search finds an object by any of its names.
pub data Line {
  id: Text,
  name: Text,
  line_label: Text,
  details_for_insurer: Text,
  entry_texts: Text,
  room: Text,
  people: Text,
  quantity: Int,
  price: Money?,
  amount: Money?,
}

pub Line is fields.Fields

pub fn Line.new(object: ShownObject, line_numbers: Map<Text, Int>) -> Line {
  Line {
    id: object.id,
    name: object.name,
    line_label: line_label(object, line_numbers),
    details_for_insurer: object.details_for_insurer,
    entry_texts: object.entries.map(entry => Text(entry.wording.text)).join(" "),
    room: object.room,
    people: locale.list(object.people),
    quantity: object.valuation.quantity,
    price: object.valuation.price.map(price => Money(price)),
    amount: object.amount,
  }
}

// Names the lowest line that the insurer has for an object, which is the one that it keeps. This is
// empty if there's none.
pub fn line_label(object: ShownObject, line_numbers: Map<Text, Int>) -> Text {
  lowest = object.entries.filter_map(entry => line_numbers.get(entry.id)).min() else return ""
  "Line {lowest}"
}

// inventory_table.css sets their widths by these labels, which are all that marks a heading.
pub const columns: List<data_table.Column> = [
  data_table.column("name", "Object", cell_class: "wrap", also_shows: [
    "details_for_insurer", "entry_texts",
  ]),
  data_table.column("room", "Room", hidden: true),
  data_table.column("people", "Remembered by", cell_class: "wrap"),
  data_table.column("quantity", "Quantity"),
  data_table.column("price", "Each"),
  data_table.column("amount", "Total"),
]

pub view NameCell(line: Line, is_organizer: Bool, on.click) {
  <div class="wording">
    if is_organizer {
      <button class="plain line-name" aria-label="Value {line.name}" on.click={on.click()}>
        {line.name}
        <Icon name={icons.pencil}/>
      </button>
    } else {
      <span class="line-name">{line.name}</span>
    }
    <LineBadge text={line.line_label}/>
    if not line.details_for_insurer.is_empty() {
      <small class="muted">{line.details_for_insurer}</small>
    }
  </div>
}

pub view LineBadge(text: Str) {
  if not text.is_empty() { " " <span class="badge line-badge">{text}</span> }
}

pub view Subtotal(lines: List<Line>, currency: Currency) {
  live amounts = lines.filter_map(line => line.amount)

  <Amount
    amount={if @amounts.is_empty() { none } else { @amounts.sum(it => it) }}
    currency={currency}
    class="subtotal"
  />
}

pub view Amount(amount: Money?, currency: Currency, ...span) {
  <span ...>
    if amount is some(known) { {money_text(known, currency)} } else { "–" }
  </span>
}
