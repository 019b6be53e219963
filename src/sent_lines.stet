// How the lines that the insurer has been sent are brought up to date with the inventory. Here
// `lines` has the last row that was sent for each line, in order, even for a withdrawn one.
part proofs/standing

import ../share/money { Money }
import ./state { Item, LineStatus, SentRow }

// An object that's on the claim with a price. Its oldest entry comes first.
pub data Ready { entry_ids: List<Text>, item: Item } where entry_ids.size >= 1

pub fn stands(row: SentRow) -> Bool {
  claim result == not (row.status is :withdrawn | :same_as(_))

  row.status is :new | :changed
}

pub fn quantity(row: SentRow) -> Int {
  if stands(row) { row.item.quantity } else { 0 }
}

pub fn total(row: SentRow) -> Money {
  claim result.units == cents_standing(row)

  Money(row.item.price) * quantity(row)
}

pub fn difference(row: SentRow) -> Money {
  claim result.units == cents_added(row)

  total(row) - row.sent_before
}

pub fn amount(rows: [SentRow]) -> Money {
  claim result.units == rows.sum(cents_added)

  rows.sum(difference)
}

// Takes in one more instalment's rows.
pub fn add_rows(edit lines: List<SentRow>, rows: [SentRow]) {
  proved require are_numbered(lines)
  claim are_numbered(lines) and lines == after_sending(old lines, rows)

  for done, row in rows {
    invariant are_numbered(lines) and lines == after_sending(old lines, rows[..done])

    if row.line == lines.size + 1 { lines.push(row) } else { lines[row.line - 1] = row }
  }
}

// New lines are numbered in the order of `ready`.
pub fn next_rows(lines: [SentRow], ready: [Ready]) -> List<SentRow> {
  proved require are_numbered(lines) and are_apart(ready)

  // Once these are sent, the standing lines are exactly the ready objects, one line each.
  claim every line in after_sending(lines, result) {
    not stands(line)
      or (any object in ready { follows(line, object) and agrees(line.item, object.item) })
  }

  claim every object in ready {
    any line in after_sending(lines, result) { follows(line, object) }
  }

  claim every object in ready {
    every first in after_sending(lines, result) {
      every second in after_sending(lines, result) {
        if follows(first, object) and follows(second, object) { first.line == second.line }
      }
    }
  }

  // A new or changed row has its object just as it is now, details and all.
  claim every row in result { is_up_to_date(row, ready) }

  // The differences take what was being claimed to what the ready objects are worth.
  claim lines.sum(cents_standing) + result.sum(cents_added)
    == ready.sum(object => cents(object.item))

  // The rows go by line number. A line keeps its entry, and a withdrawn one is never heard of
  // again.
  claim every at in 1..result.size { result[at - 1].line < result[at].line }
  claim every row in result { is_in_sequence(lines, row) }

  positions = positions_by_entry(ready)
  var rows = List<SentRow>(), kept_lines = Map<Size, Int>()
  spec var unsent = ready.map(object => cents(object.item))
  for done, last in lines {
    invariant every at in 1..rows.size { rows[at - 1].line < rows[at].line }
    invariant every row in rows { row.line <= done and is_in_sequence(lines, row) }
    invariant every row in rows { is_up_to_date(row, ready) }
    invariant after_sending(lines, rows).size == lines.size
      and are_numbered(after_sending(lines, rows))
    invariant every at in done..lines.size { after_sending(lines, rows)[at] == lines[at] }
    invariant are_kept(after_sending(lines, rows), done, ready, positions, kept_lines)
    invariant unsent.size == ready.size
      and (every at in 0..ready.size {
        unsent[at] == if kept_lines.has(at) { 0 } else { cents(ready[at].item) }
      })

    invariant lines[..done].sum(cents_standing) + rows.sum(cents_added) + unsent.sum()
      == ready.sum(object => cents(object.item))

    if not stands(last) { continue }
    position = positions.get(last.entry_id) else {
      rows.push(revised(last, :withdrawn, last.item))
      continue
    }

    if kept_lines.get(position) is some(lowest) {
      rows.push(revised(last, :same_as(lowest), last.item))
      continue
    }

    kept_lines[position] = last.line
    spec unsent[position] = 0
    item = ready[position].item
    if is_changed(last.item, item) { rows.push(revised(last, :changed, item)) }
  }

  var line: Int = lines.size
  for position, Ready { entry_ids, item } in ready {
    invariant every at in 1..rows.size { rows[at - 1].line < rows[at].line }
    invariant every row in rows { is_up_to_date(row, ready) }
    invariant lines.size <= line
      and (every row in rows { row.line <= line and is_in_sequence(lines, row) })
    invariant after_sending(lines, rows).size == line and are_numbered(after_sending(lines, rows))
    invariant are_kept(after_sending(lines, rows), line, ready, positions, kept_lines)
    invariant every at in 0..position { kept_lines.has(at) }
    invariant every at in position..ready.size {
      unsent[at] == if kept_lines.has(at) { 0 } else { cents(ready[at].item) }
    }

    invariant lines.sum(cents_standing) + rows.sum(cents_added) + unsent[position..].sum()
      == ready.sum(object => cents(object.item))

    if kept_lines.has(position) { continue }
    line += 1
    kept_lines[position] = line
    rows.push(SentRow { line, entry_id: entry_ids[0], status: :new, item, sent_before: 0 })
  }

  rows
}

fn positions_by_entry(ready: [Ready]) -> Map<Text, Size> {
  proved require are_apart(ready)
  claim every id, at in result { at < ready.size and ready[at].entry_ids.has(id) }
  claim every at in 0..ready.size {
    every id in ready[at].entry_ids { result.get(id) == at }
  }

  var positions = Map<Text, Size>()
  for position, object in ready {
    for id in object.entry_ids { positions[id] = position }
  }

  positions
}

fn is_changed(sent: Item, now: Item) -> Bool {
  sent.name != now.name or sent.quantity != now.quantity or sent.price != now.price
}

fn revised(last: SentRow, status: LineStatus, item: Item) -> SentRow {
  SentRow { line: last.line, entry_id: last.entry_id, status, item, sent_before: total(last) }
}
