// The claim as a CSV file, for the insurer.
import csv
import server/backend { User }
import ./access
import ./inventory { ShownObject }
import ./progress { RoomProgress }
import ./state { Money, State }

export query of_claim(user: User, db: State, house_id: Text) -> Text {
  me = access.relative(db, user, house_id)
  whole = inventory.inventory_for(db, me)
  currency = access.house(db, me).currency.name.upper_ascii()

  // A sheet for people keeps an entry such as "=1+1" from running as a formula.
  var sheet = csv.Writer.for_people(',', [:words, :words, :words, :words])
  sheet.write_row([
    "Room",
    "Object",
    "Details",
    "Remembered by",
    "Quantity",
    "Each ({currency})",
    "Total ({currency})",
  ])
  for object in whole.objects {
    if not object.valuation.is_left_off { sheet.write_row(cells(object)) }
  }

  sheet.write_row(["", "Total", "", "", "", "", "{whole.total}"])
  for (room, why) in omissions(progress.progress_for(db, me)) {
    sheet.write_row([room, "Not included, as {why}", "", "", "", "", ""])
  }

  // Without this mark, Excel shows letters outside ASCII wrongly.
  "\u{feff}{sheet.take_text()}"
}

fn cells(object: ShownObject) -> List<Text> {
  [
    object.room,
    object.name,
    object.notes,
    object.people.join(", "),
    "{object.valuation.quantity}",
    amount_cell(object.valuation.price.map(price => Money(price))),
    amount_cell(object.amount),
  ]
}

fn amount_cell(amount: Money?) -> Text { amount.map(known => "{known}") else "" }

// The name of each room that's missing or incomplete, and why. The missing ones come first.
fn omissions(rooms: [RoomProgress]) -> List<(Text, Text)> {
  var missing = List<(Text, Text)>(), incomplete = List<(Text, Text)>()
  for RoomProgress { room, mine, others } in rooms {
    under_way = ([mine].list() + others).filter(person => person.is_under_way)
    if not mine.is_finished {
      missing.push((room.details.name, "you haven't finished this room"))
    } else if not under_way.is_empty() {
      names = under_way.map(person => copy person.name).join(", ")
      incomplete.push((room.details.name, "these lists aren't finished: {names}"))
    }
  }

  missing + incomplete
}
