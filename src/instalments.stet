// The claim goes to the insurer in instalments, each of which has just what has changed since the
// one before.
import calls { Seen }
import fields
import json { Json }
import time
import server/backend { Now, Tx, User }
import server/private_rows { Private }
import ../share/money { Currency, Money }
import ../share/valuations
import ./access { Relative }
import ./fingerprints
import ./houses { HouseDetails }
import ./inventory { ShownObject }
import ./limits
import ./rooms { ShownRoom }
import ./sent_lines { Ready }
import ./state { Instalment, Item, LineStatus, SentRow, State, Statement }

pub data ShownRow {
  key line: Int,
  status: Text,
  room: Text,
  name: Text,
  details: Text,
  quantity: Int,
  price: Money,
  total: Money,
  sent_before: Money,
  difference: Money,
}

pub ShownRow is Json
pub ShownRow is fields.Fields

// `amount` is the sum of the rows' differences, and `so_far` adds the earlier instalments' to it.
pub data InstalmentSheet {
  number: Int,
  currency: Currency,
  rows: List<ShownRow>,
  amount: Money,
  so_far: Money,
}

// How the page names the next instalment. If it has changed since, the fingerprint won't match.
pub data NextMark { fingerprint: Text }
pub data NextInstalment { sheet: InstalmentSheet, awaiting_price: Int, mark: NextMark }

// A recorded instalment's amount, and the id by which the page names it to take it back.
pub data InstalmentSummary { id: Text, amount: Money }

// In each of these two, the last field is none until the caller has finished those rooms.
pub data ListedInstalment {
  key number: Int,
  sent_on: time.Date,
  rooms_to_finish: List<ShownRoom>,
  sent: InstalmentSummary?,
}

pub data HouseInstalments {
  recorded: List<ListedInstalment>,
  rooms_to_finish: List<ShownRoom>,
  next: NextInstalment?,
}

// `house` is as it was when the instalment was recorded.
pub data OpenedInstalment { house: HouseDetails, sent_on: time.Date, sheet: InstalmentSheet }

export query of_house(user: User, db: State, house_id: Text) -> HouseInstalments {
  claim if succeeds {
    (result.next is not none) == access.has_caught_up(db, house_id, user.id)
  }

  me = access.relative(db, user, house_id)
  var recorded = List<ListedInstalment>()
  for number in 1..=access.instalment_count(db, me) {
    Instalment { sent_on, room_ids, .. } = access.instalment(db, me, number)
    rooms_to_finish = to_finish(db, me, room_ids)
    recorded.push(ListedInstalment {
      number,
      sent_on,
      rooms_to_finish,
      sent: summary_of(db, me, number),
    })
  }

  HouseInstalments {
    recorded,
    rooms_to_finish: to_finish(db, me, access.rooms_for_next(db, me)),
    next: if access.sees_next(db, me) { work_out_next(db, me).shown } else { none },
  }
}

fn summary_of(db: State, me: Relative, number: Int) -> InstalmentSummary? {
  id = access.instalment(db, me, number).id
  InstalmentSummary { id, amount: sent_lines.amount((try access.statement(db, me, number)).rows) }
}

fn to_finish(db: State, me: Relative, room_ids: [Text]) -> List<ShownRoom> {
  access.left_to_finish(db, me, room_ids).map(id => ShownRoom(id, access.room(db, me, id)))
}

export query one(user: User, db: State, house_id: Text, number: Int) -> OpenedInstalment {
  open(db, access.relative(db, user, house_id), number)
}

pub fn open(db: State, me: Relative, number: Int) -> OpenedInstalment {
  Instalment { sent_on, room_ids, .. } = access.instalment(db, me, number)
  Statement { house, rows } = access.statement(db, me, number) else {
    names = to_finish(db, me, room_ids).map(room => Text(room.details.name))
    fail calls.forbidden("To see instalment {number}, first finish: {names.join(", ")}.")
  }

  OpenedInstalment {
    house: HouseDetails(house),
    sent_on,
    sheet: sheet_of(db, me, number, house.currency, rows),
  }
}

// The number of each standing line, by the entry that it follows. This is empty for anyone who
// doesn't see the next instalment.
export query line_numbers(user: User, db: State, house_id: Text) -> Map<Text, Int> {
  claim if succeeds {
    result.size == 0 or access.has_caught_up(db, house_id, user.id)
  }

  me = access.relative(db, user, house_id)
  if not access.sees_next(db, me) { return Map() }
  Map.of(lines_sent(db, me).filter(sent_lines.stands), last => (copy last.entry_id, last.line))
}

// Returns the new instalment's number.
export mutation record(
  user: User,
  now: Now,
  edit db: State,
  edit tx: Tx,
  house_id: Text,
  seen: Seen<NextMark>,
  sent_on: time.Date,
) -> Int {
  // The rules can't read the copy of the house that heads it, so this says the same of that.
  claim if succeeds {
    db.instalments.row((house_id, result)) is some(saved)
      and (any sent: Frozen<Statement> {
        saved.statement == Private(house_id, sent)
          and (sent.house.fire_date is not some(fire) or fire <= saved.sent_on)
      })
  }

  me = access.organizer(db, user, house_id)
  if not access.sees_next(db, me) {
    fail calls.forbidden("First finish every room that anyone else has finished.")
  }

  house = access.house(db, me)
  if house.fire_date is some(fire) and sent_on < fire {
    fail calls.invalid("That's before the fire.", field: "sent_on")
  }

  houses.check_date(sent_on, now, field: "sent_on")
  WorkedOutInstalment { shown: next, rows_to_save: rows } = work_out_next(db, me)
  seen.check_unchanged(next.mark)
  if rows.is_empty() { fail calls.invalid("There's nothing to send.") }
  db.instalments.insert((house_id, next.sheet.number), Instalment {
    id: tx.new_id(),
    sent_on,
    recorder_id: me.id,
    room_ids: access.rooms_for_next(db, me),
    statement: Private(house_id, Frozen.of(Statement { house, rows })),
  })

  limits.check_instalments_fit(db, me.id)
  next.sheet.number
}

// Only the latest can be taken back, since each of the others has one that follows from it.
export mutation take_back(
  user: User,
  edit db: State,
  house_id: Text,
  seen: Seen<InstalmentSummary>,
) {
  me = access.organizer(db, user, house_id)
  latest = access.instalment_count(db, me)
  sent = summary_of(db, me, latest)
    else fail calls.forbidden("First finish the rooms that the latest instalment needs.")
  seen.check_unchanged(sent, "That's no longer the latest instalment.")
  db.instalments.remove((house_id, latest))
}

data WorkedOutInstalment { shown: NextInstalment, rows_to_save: List<SentRow> }

fn work_out_next(db: State, me: Relative) -> WorkedOutInstalment {
  proved require access.sees_next(db, me)
  claim if succeeds {
    lines_sent(db, me).sum(sent_lines.cents_standing) + result.shown.sheet.amount.units
      == inventory.inventory_for(db, me).total.units
  }

  // An object that's to be sent without details has none in a new or changed row.
  claim if succeeds {
    every row in result.rows_to_save {
      not sent_lines.stands(row)
        or (any object in inventory.inventory_for(db, me).objects {
          object.entries.map(entry => entry.id).has(row.entry_id)
            and (not object.valuation.omits_details or row.item.details == "")
        })
    }
  }

  objects = inventory.inventory_for(db, me).objects
  proof inventory.lines_share_no_entry(db, me, inventory.visible_objects(db, me), objects)
  rows = sent_lines.next_rows(lines_sent(db, me), ready_among(objects))
  number = access.instalment_count(db, me) + 1
  sheet = sheet_of(db, me, number, access.house(db, me).currency, rows)
  fingerprint = fingerprints.of(["{number} {sheet.currency.name}", fingerprints.of(sheet.rows)])
  awaiting_price = objects.count(object => valuations.awaits_price(object.valuation))
  shown = NextInstalment { sheet, awaiting_price, mark: NextMark { fingerprint } }
  WorkedOutInstalment { shown, rows_to_save: rows }
}

fn ready_among(objects: [ShownObject]) -> List<Ready> {
  proved require inventory.share_no_entry(objects)
  claim sent_lines.are_apart(result)

  // They're just the objects that are on the claim with a price, and come to the inventory's total.
  claim every ready in result {
    any object in objects { is_ready_as(object, ready) }
  }

  claim every object in objects {
    object.valuation.is_left_off
      or object.valuation.price is none
      or (any ready in result { is_ready_as(object, ready) })
  }

  claim result.sum(ready => sent_lines.cents(ready.item))
    == objects.sum(object => valuations.cents_claimed(object.valuation))

  var found = List<Ready>()
  for done, object in objects {
    invariant sent_lines.are_apart(found)
    invariant every ready in found {
      any at in 0..done { is_ready_as(objects[at], ready) }
    }

    if object.valuation.is_left_off { continue }
    price = object.valuation.price else continue
    ShownObject { room, name, details_for_insurer, valuation, .. } = object
    item = Item { room, name, details: details_for_insurer, quantity: valuation.quantity, price }
    found.push(Ready { entry_ids: object.entries.map(entry => copy entry.id), item })
  }

  found
}

spec fn is_ready_as(object: ShownObject, ready: Ready) -> Bool {
  not object.valuation.is_left_off
    and object.valuation.price == ready.item.price
    and object.valuation.quantity == ready.item.quantity
    and object.name == ready.item.name
    and object.details_for_insurer == ready.item.details
    and object.entries.map(entry => entry.id) == ready.entry_ids
}

// The last row that was sent for each line.
fn lines_sent(db: State, me: Relative) -> List<SentRow> {
  claim sent_lines.are_numbered(result)

  var lines = List<SentRow>()
  for number in 1..=access.instalment_count(db, me) {
    sent_lines.add_rows(edit lines, earlier(db, me, number).rows)
  }

  lines
}

// Whoever sees an instalment, or the next one, sees all those before it.
fn earlier(db: State, me: Relative, number: Int) -> Frozen<Statement> {
  access.statement(db, me, number) else panic("finishing a room is never undone")
}

fn sheet_of(
  db: State,
  me: Relative,
  number: Int,
  currency: Currency,
  rows: [SentRow],
) -> InstalmentSheet {
  claim result.amount.units == rows.sum(sent_lines.cents_added)

  amount = sent_lines.amount(rows)
  var so_far = amount
  for before in 1..number { so_far += sent_lines.amount(earlier(db, me, before).rows) }
  InstalmentSheet { number, currency, rows: rows.map(row => ShownRow(row)), amount, so_far }
}

fn ShownRow.new(row: SentRow) -> ShownRow {
  ShownRow {
    line: row.line,
    status: status_text(row.status),
    room: row.item.room,
    name: row.item.name,
    details: row.item.details,
    quantity: sent_lines.quantity(row),
    price: row.item.price,
    total: sent_lines.total(row),
    sent_before: row.sent_before,
    difference: sent_lines.difference(row),
  }
}

fn status_text(status: LineStatus) -> Text {
  match status {
    :new => "New"
    :changed => "Changed"
    :withdrawn => "Withdrawn"
    :same_as(line) => "Same as line {line}"
  }
}
