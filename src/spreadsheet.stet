// The claim and its instalments as CSV files, for the insurer.
import csv
import server/backend { User }
import ../share/list_progress { half_typed }
import ../share/money { Money }
import ./access
import ./instalments { OpenedInstalment, ShownRow }
import ./inventory { ShownObject }
import ./progress { RoomProgress }
import ./state { State }

// Without this, Excel shows letters outside ASCII wrongly.
const byte_order_mark = "\u{feff}"

export query of_claim(user: User, db: State, house_id: Text) -> Text {
  me = access.relative(db, user, house_id)
  whole = inventory.inventory_for(db, me)
  currency = access.house(db, me).currency.code()

  // A sheet for people keeps an entry such as "=1+1" from running as a formula.
  var sheet = csv.Writer.for_people(',', [:words, :words, :words, :words])
  sheet.write_row([
    "Room",
    "Object",
    "Details",
    "Remembered by",
    "Quantity",
    "Each ({currency})",
    "Total ({currency})",
  ])
  for object in whole.objects {
    if not object.valuation.is_left_off { sheet.write_row(cells(object)) }
  }

  sheet.write_row(["", "Total", "", "", "", "", "{whole.total}"])
  for (room, why) in omissions(progress.progress_for(db, me)) {
    sheet.write_row([room, "Not included, as {why}", "", "", "", "", ""])
  }

  "{byte_order_mark}{sheet.take_text()}"
}

fn cells(object: ShownObject) -> List<Text> {
  [
    object.room,
    object.name,
    object.details_for_insurer,
    object.people.join(", "),
    "{object.valuation.quantity}",
    amount_cell(object.valuation.price.map(price => Money(price))),
    amount_cell(object.amount),
  ]
}

fn amount_cell(amount: Money?) -> Text { amount.map(known => "{known}") else "" }

// The name of each room that's missing or incomplete, and why. The missing ones come first.
fn omissions(rooms: [RoomProgress]) -> List<(Text, Text)> {
  var missing = List<(Text, Text)>(), incomplete = List<(Text, Text)>()
  for RoomProgress { room, mine, others } in rooms {
    under_way = half_typed(mine, others)
    if not mine.is_finished {
      missing.push((room.details.name, "you haven't finished this room"))
    } else if not under_way.is_empty() {
      names = under_way.map(person => copy person.name).join(", ")
      incomplete.push((room.details.name, "these lists aren't finished: {names}"))
    }
  }

  missing + incomplete
}

export query of_instalment(user: User, db: State, house_id: Text, number: Int) -> Text {
  OpenedInstalment { house, sent_on, sheet } =
    instalments.open(db, access.relative(db, user, house_id), number)

  // The dates need a writer of their own, since a column of words would mark them as text.
  var typed = csv.Writer.for_people(',', [:words, :words])
  typed.write_row(padded("House", house.name))
  typed.write_row(padded("Claim number", house.claim_number))
  var dated = csv.Writer.for_people(',')
  dated.write_row(padded("Date of fire", house.fire_date.map(day => "{day}") else ""))
  dated.write_row(padded("Instalment", "{number}"))
  dated.write_row(padded("Date sent", "{sent_on}"))

  var table = csv.Writer.for_people(',', [:general, :words, :words, :words, :words])
  currency = sheet.currency.code()
  amounts = ["Each", "Total", "Sent before", "Difference"].map(label => "{label} ({currency})")
  table.write_row(["Line", "Status", "Room", "Object", "Details", "Quantity"] + amounts)
  for row in sheet.rows { table.write_row(row_cells(row)) }
  for (label, sum) in [("This instalment", sheet.amount), ("Claim so far", sheet.so_far)] {
    table.write_row(["", "", "", label, "", "", "", "", "", "{sum}"])
  }

  "{byte_order_mark}{typed.take_text()}{dated.take_text()}{table.take_text()}"
}

fn padded(label: Str, value: Str) -> List<Text> { [label, value, "", "", "", "", "", "", "", ""] }

fn row_cells(row: ShownRow) -> List<Text> {
  [
    "{row.line}",
    row.status,
    row.room,
    row.name,
    row.details,
    "{row.quantity}",
    "{row.price}",
    "{row.total}",
    "{row.sent_before}",
    "{row.difference}",
  ]
}
