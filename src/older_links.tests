// Objects that were linked before histories were kept. No route makes one now, so these tests write
// the rows themselves, and call the exports directly.
import calls { Seen }
import server/backend { User }
import server/private_rows { Private }
import server/saved_state
import ./household { pick }
import ./inventory { LinkedPick }
import ./linking
import ./state {
  Entry, EntryText, House, Membership, Room, SavedValuation, State, Valuation, Wording,
}

fn ann() -> User { backend.fake_user("ann") }

// The entries a, b and c are linked as "Dresser" at $300, and b had been priced at $20. d is alone.
fn older_house() -> State {
  var db = State {}
  db.houses.insert("elm", House { name: "Elm Street" })
  db.family.insert(("elm", "ann"), Membership { role: :organizer })
  db.rooms.insert(("elm", "kitchen"), Room { name: "Kitchen", kind: :kitchen })
  db.passes.insert(("elm", "kitchen", "ann"), 1)
  for id in ["a", "b", "c", "d"] {
    wording = Private("ann", Wording { text: EntryText(id) })
    db.entries.insert(("elm", id), Entry { room_id: "kitchen", author_id: "ann", pass: 1, wording })
    if id != "d" { db.links.insert(("elm", id), "older") }
  }

  dresser = Valuation { description: "Dresser", price: 300 }
  db.valuations.insert(("elm", "older"), SavedValuation("elm", dresser))
  db.valuations.insert(("elm", "b"), SavedValuation("elm", Valuation { price: 20 }))
  db
}

fn lines(db: State) -> List<Text> {
  inventory.whole(ann(), db, "elm").objects.map(object => "{object.name} {object.amount else 0}")
}

fn seen_linked(db: State) -> Seen<LinkedPick> {
  objects = inventory.whole(ann(), db, "elm").objects
  object = objects.first_where(it => it.entries.size >= 2) else panic("one is linked")
  entry_ids = object.entries.map(entry => copy entry.id)
  Seen.of(LinkedPick { pick: pick(entry_ids), makeup: object.makeup })
}

test "an older link keeps its value, until the last of its entries has left" {
  var db = older_house(), tx = saved_state.fake_tx("ann", Moment.epoch())
  expect lines(db) == ["Dresser 300.00", "d 0.00"]
  linking.link(ann(), edit db, edit tx, "elm", Seen.of([pick(["a", "b", "c"]), pick(["d"])]))
  linking.unlink(ann(), edit db, "elm", seen_linked(db), ["a", "b"])
  expect lines(db) == ["a 0.00", "b 20.00", "Dresser 300.00"]
  linking.unlink(ann(), edit db, "elm", seen_linked(db), ["c"])
  expect lines(db) == ["a 0.00", "b 20.00", "c 0.00", "d 0.00"]
  expect (db.links.size(), db.histories.size(), db.valuations.size()) == (0, 0, 1)
}

test "an older link comes back from a newer one whole, and is then undone into single entries" {
  var db = older_house(), tx = saved_state.fake_tx("ann", Moment.epoch())
  linking.link(ann(), edit db, edit tx, "elm", Seen.of([pick(["a", "b", "c"]), pick(["d"])]))
  linking.undo(ann(), edit db, "elm", seen_linked(db))
  expect inventory.whole(ann(), db, "elm") == inventory.whole(ann(), older_house(), "elm")
  if each(false, true) { db = older_house() }
  linking.undo(ann(), edit db, "elm", seen_linked(db))
  expect lines(db) == ["a 0.00", "b 20.00", "c 0.00", "d 0.00"]
}
