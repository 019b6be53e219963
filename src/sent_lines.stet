// How the lines that the insurer has been sent are brought up to date with the inventory. Here
// `lines` has the last row that was sent for each line, in order, even for a withdrawn one.
import ./state { Item, LineStatus, Money, SentRow }

// An object that's on the claim with a price. Its oldest entry comes first.
pub data Ready { entry_ids: List<Text>, item: Item } where entry_ids.size >= 1

pub fn stands(row: SentRow) -> Bool { row.status is :new | :changed }

pub fn quantity(row: SentRow) -> Int {
  if stands(row) { row.item.quantity } else { 0 }
}

pub fn total(row: SentRow) -> Money { Money(row.item.price) * quantity(row) }
pub fn difference(row: SentRow) -> Money { total(row) - row.sent_before }

pub fn amount(rows: [SentRow]) -> Money { rows.sum(difference) }

// Takes in one more instalment's rows.
pub fn add_rows(edit lines: List<SentRow>, rows: [SentRow]) {
  for row in rows {
    if row.line > lines.size { lines.push(row) } else { lines[row.line - 1] = row }
  }
}

// New lines are numbered in the order of `ready`.
pub fn next_rows(lines: [SentRow], ready: [Ready]) -> List<SentRow> {
  positions = positions_by_entry(ready)
  var rows = List<SentRow>(), kept_lines = Map<Size, Int>()
  for last in lines {
    if not stands(last) { continue }
    position = positions.get(last.entry_id) else {
      rows.push(revised(last, :withdrawn, last.item))
      continue
    }

    if kept_lines.get(position) is some(lowest) {
      rows.push(revised(last, :same_as(lowest), last.item))
      continue
    }

    kept_lines[position] = last.line
    item = ready[position].item
    if is_changed(last.item, item) { rows.push(revised(last, :changed, item)) }
  }

  var line: Int = lines.size
  for position, Ready { entry_ids, item } in ready {
    if kept_lines.has(position) { continue }
    line += 1
    rows.push(SentRow { line, entry_id: entry_ids[0], status: :new, item, sent_before: 0 })
  }

  rows
}

fn positions_by_entry(ready: [Ready]) -> Map<Text, Size> {
  var positions = Map<Text, Size>()
  for position, object in ready {
    for id in object.entry_ids { positions[id] = position }
  }

  positions
}

fn is_changed(sent: Item, now: Item) -> Bool {
  sent.name != now.name or sent.quantity != now.quantity or sent.price != now.price
}

fn revised(last: SentRow, status: LineStatus, item: Item) -> SentRow {
  SentRow { line: last.line, entry_id: last.entry_id, status, item, sent_before: total(last) }
}
