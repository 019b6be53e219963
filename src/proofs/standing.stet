// The terms of the claims in sent_lines.stet.
part of sent_lines

pub spec fn are_numbered(lines: [SentRow]) -> Bool {
  every at in 0..lines.size { lines[at].line == at + 1 }
}

// No entry is in two of them.
pub spec fn are_apart(ready: [Ready]) -> Bool {
  every first in 0..ready.size {
    every second in 0..ready.size {
      every id in ready[first].entry_ids { first == second or not ready[second].entry_ids.has(id) }
    }
  }
}

// Each row takes the place of its line's last one, or starts a line.
pub spec fn after_sending(lines: [SentRow], rows: [SentRow]) -> [SentRow] {
  row = rows.last() else return lines
  before = after_sending(lines, rows[..rows.size - 1])
  if 1 <= row.line <= before.size { before.with_item_at(row.line - 1, row) } else { before + [row] }
}

// It starts a line, or goes on from what was last sent for one that stands.
spec fn is_in_sequence(lines: [SentRow], row: SentRow) -> Bool {
  if row.status is :new { return row.line > lines.size and row.sent_before == 0 }
  lines.get(row.line - 1) is some(last)
    and stands(last)
    and row.entry_id == last.entry_id
    and row.sent_before.units == cents(last.item)
    and (stands(row) or row.item == last.item)
}

spec fn follows(line: SentRow, object: Ready) -> Bool {
  stands(line) and object.entry_ids.has(line.entry_id)
}

spec fn agrees(sent: Item, now: Item) -> Bool {
  (sent.name, sent.quantity, sent.price) == (now.name, now.quantity, now.price)
}

pub spec fn cents(item: Item) -> Int { item.price.units * item.quantity }

pub spec fn cents_standing(row: SentRow) -> Int {
  if stands(row) { cents(row.item) } else { 0 }
}

pub spec fn cents_added(row: SentRow) -> Int { cents_standing(row) - row.sent_before.units }

// Among the first `count` lines, those that stand are just those in `kept_lines`, and are up to
// date.
spec fn are_kept(
  lines: [SentRow],
  count: Int,
  ready: [Ready],
  positions: Map<Text, Size>,
  kept_lines: Map<Size, Int>,
) -> Bool {
  0 <= count <= lines.size
    and (every at in 0..count {
      if stands(lines[at]) {
        positions.get(lines[at].entry_id) is some(position)
          and position < ready.size
          and kept_lines.get(position) == at + 1
          and agrees(lines[at].item, ready[position].item)
      }
    })
    and (every position, line in kept_lines {
      1 <= line <= count
        and stands(lines[line - 1])
        and positions.get(lines[line - 1].entry_id) == position
    })
}

pub spec fn is_up_to_date(row: SentRow, ready: [Ready]) -> Bool {
  not stands(row) or (any object in ready { follows(row, object) and row.item == object.item })
}
