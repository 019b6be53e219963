// The claim as a CSV file, for the insurer.
import csv
import server/backend { User }
import ./access { Relative }
import ./inventory { ShownObject }
import ./state { Money, State }

export query of_claim(user: User, db: State, house_id: Text) -> Text {
  me = access.relative(db, user, house_id)
  whole = inventory.inventory_for(db, me)
  currency = access.house(db, me).currency.name.upper_ascii()

  // A sheet for people keeps an entry such as "=1+1" from running as a formula.
  var sheet = csv.Writer.for_people(',', [:words, :words, :words, :words])
  sheet.write_row([
    "Room",
    "Object",
    "Details",
    "Remembered by",
    "Quantity",
    "Each ({currency})",
    "Total ({currency})",
  ])
  for object in whole.objects {
    if not object.valuation.is_left_off { sheet.write_row(cells(object)) }
  }

  sheet.write_row(["", "Total", "", "", "", "", "{whole.total}"])
  for name in unfinished_rooms(db, me) {
    sheet.write_row([name, "Not included, as you haven't finished this room", "", "", "", "", ""])
  }

  // Without this mark, Excel shows letters outside ASCII wrongly.
  "\u{feff}{sheet.take_text()}"
}

fn cells(object: ShownObject) -> List<Text> {
  [
    object.room,
    object.name,
    object.notes,
    object.people.join(", "),
    "{object.valuation.quantity}",
    amount_cell(object.valuation.price.map(price => Money(price))),
    amount_cell(object.amount),
  ]
}

fn amount_cell(amount: Money?) -> Text { amount.map(known => "{known}") else "" }

fn unfinished_rooms(db: State, me: Relative) -> List<Text> {
  unfinished = access.rooms(db, me).filter(((id, _)) => not access.has_finished(db, me, id))
  unfinished.map(((_, room)) => Text(room.name))
}
