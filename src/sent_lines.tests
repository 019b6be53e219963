import ../share/valuations { Price, Quantity }

// Each letter is an entry, and the object is named after them.
fn object(letters: Str, price: Price, quantity: Quantity = 1, name: Str = "Thing") -> Ready {
  Ready {
    entry_ids: letters.words().list().map(id => Text(id)),
    item: Item { room: "Kitchen", name, details: "", quantity, price },
  }
}

// Records the next instalment, and gives each row's line, entry, status and difference.
fn send(edit lines: List<SentRow>, ready: [Ready]) -> List<(Int, Text, LineStatus, Money)> {
  rows = next_rows(lines, ready)
  add_rows(edit lines, rows)
  expect next_rows(lines, ready).is_empty()
  rows.map(row => (row.line, copy row.entry_id, row.status, difference(row)))
}

test "new objects take the next numbers, even at a price of 0, and a withdrawn one isn't reused" {
  var lines = List<SentRow>()
  expect send(edit lines, []).is_empty()
  expect send(edit lines, [object("b c", 85, quantity: 6), object("a", 0)])
    == [(1, "b", :new, 510), (2, "a", :new, 0)]
  expect send(edit lines, []) == [(1, "b", :withdrawn, -510), (2, "a", :withdrawn, 0)]
  expect send(edit lines, [object("a", 5)]) == [(3, "a", :new, 5)]
}

test "only a name, a quantity or a price is a change" {
  var lines = List<SentRow>()
  chairs = object("b", 10, quantity: 2)
  _ = send(edit lines, [chairs])
  moved = Ready { entry_ids: ["a", "b"], item: Item { ..chairs.item, room: "Den", details: "Oak" } }
  expect send(edit lines, [moved]).is_empty()
  expect next_rows(lines, [])[0].item == chairs.item

  (changed, by) = each(
    (object("a b", 10, quantity: 2, name: "thing"), Money(0)),
    (object("a b", 10, quantity: 3), Money(10)),
    (object("a b", 9, quantity: 2), Money(-2)),
    (object("a b", 20), Money(0)),
  )

  expect send(edit lines, [changed]) == [(1, "b", :changed, by)]
  expect next_rows(lines, [])[0].item == changed.item
}

test "an object with several lines keeps the lowest, whichever entry is its first" {
  var lines = List<SentRow>()
  _ = send(edit lines, [object("c", 1), object("b", 20), object("a", 300)])
  expect next_rows(lines, []).all(row => row.status is :withdrawn)
  expect send(edit lines, [object("a b c", 300)])
    == [(1, "c", :changed, 299), (2, "b", :same_as(1), -20), (3, "a", :same_as(1), -300)]

  // The line stays with its own entry when they come apart.
  expect send(edit lines, [object("a b", 300), object("c", 1)])
    == [(1, "c", :changed, -299), (4, "a", :new, 300)]
}
