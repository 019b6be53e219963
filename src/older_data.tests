// No route saves these forms now, so the tests write the rows themselves, and call the exports
// directly. limits.tests has the accounts from before there were limits.
import calls { Seen }
import random
import server/backend { User }
import server/private_rows { Private }
import server/saved_state
import ../share/valuations { Valuation }
import ./bench { Bench, Move, Person, entry_ids, random_move, random_value }
import ./access
import ./household { pick }
import ./inventory
import ./linking
import ./picking { LinkedPick }
import ./state {
  Entry, EntryText, GivenValue, History, House, Membership, Room, SavedHistory, SavedValuation,
  State, Wording,
}

fn ann() -> User { backend.fake_user("ann") }

// The entries a, b and c are linked as "Dresser" at $300, and b had been priced at $20. d is alone.
fn older_house() -> State {
  var db = State {}
  db.houses.insert("elm", House { name: "Elm Street" })
  db.family.insert(("elm", "ann"), Membership { role: :organizer })
  db.rooms.insert(("elm", "kitchen"), Room { name: "Kitchen", kind: :kitchen })
  db.passes.insert(("elm", "kitchen", "ann"), 1)
  for id in ["a", "b", "c", "d"] {
    wording = Private("ann", Wording { text: EntryText(id) })
    db.entries.insert(("elm", id), Entry { room_id: "kitchen", author_id: "ann", pass: 1, wording })
    if id != "d" { db.links.insert(("elm", id), "older") }
  }

  dresser = Valuation { description: "Dresser", price: 300 }
  db.valuations.insert(("elm", "older"), SavedValuation("elm", dresser))
  db.valuations.insert(("elm", "b"), SavedValuation("elm", Valuation { price: 20 }))
  db
}

fn lines(db: State) -> List<Text> {
  inventory.whole(ann(), db, "elm").objects.map(object => "{object.name} {object.amount else 0}")
}

fn seen_linked(db: State) -> Seen<LinkedPick> {
  objects = inventory.whole(ann(), db, "elm").objects
  object = objects.first_where(it => it.entries.size >= 2) else panic("one is linked")
  entry_ids = object.entries.map(entry => copy entry.id)
  Seen.of(LinkedPick { pick: pick(entry_ids), makeup: object.makeup })
}

test "an older link keeps its value, until the last of its entries has left" {
  var db = older_house(), tx = saved_state.fake_tx("ann", Moment.epoch())
  expect lines(db) == ["Dresser 300.00", "d 0.00"]
  linking.link(ann(), edit db, edit tx, "elm", Seen.of([pick(["a", "b", "c"]), pick(["d"])]))
  linking.unlink(ann(), edit db, "elm", seen_linked(db), ["a", "b"])
  expect lines(db) == ["a 0.00", "b 20.00", "Dresser 300.00"]
  linking.unlink(ann(), edit db, "elm", seen_linked(db), ["c"])
  expect lines(db) == ["a 0.00", "b 20.00", "c 0.00", "d 0.00"]
  expect (db.links.size(), db.histories.size(), db.valuations.size()) == (0, 0, 1)
}

test "an older link comes back from a newer one whole, and is then undone into single entries" {
  var db = older_house(), tx = saved_state.fake_tx("ann", Moment.epoch())
  linking.link(ann(), edit db, edit tx, "elm", Seen.of([pick(["a", "b", "c"]), pick(["d"])]))
  linking.undo(ann(), edit db, "elm", seen_linked(db))
  expect inventory.whole(ann(), db, "elm") == inventory.whole(ann(), older_house(), "elm")
  if each(false, true) { db = older_house() }
  linking.undo(ann(), edit db, "elm", seen_linked(db))
  expect lines(db) == ["a 0.00", "b 20.00", "c 0.00", "d 0.00"]
}

// Rewrites objects that were each made by one link of single entries, as the first release saved
// them.
fn in_older_form(house: Bench) -> Bench {
  var older = copy house
  for object in house.objects(:ann) {
    object_id = house.db.links.get(("elm", object.id)) else continue
    older.db.histories.remove(("elm", object_id))
    if object.held.first() is some(given) {
      older.db.valuations.insert(("elm", object_id), SavedValuation("elm", given.valuation))
    }
  }

  older
}

// model.tests checks the newer form against the model, so this does the same for the older one.
test "whatever is done to older links, they act like links of single entries" (seed: u16) {
  var rng = random.new(seed), newer = Bench()
  for turn in 0..4 {
    newer.make(:ann, :value(rng.below(256), random_value(edit rng, turn)))
  }

  for turn in 4..7 {
    link = Move.link(List.filled_by(2 + rng.below(2), _ => rng.below(256)))
    chosen = newer.chosen(:ann, link)
    if chosen.size < 2 or chosen.any(object => object.entries.size > 1) { continue }
    newer.make(:ann, link)
    position = newer.objects(:ann).find_where(it => entry_ids(it).has(chosen[0].id))
      else panic("it's linked")
    if rng.below(3) > 0 {
      newer.make(:ann, :value(position, random_value(edit rng, turn)))
    }
  }

  var older = in_older_form(newer)
  expect older.db.histories.size() == 0

  for turn in 7..20 {
    for person in Person.all { expect older.shown_to(person) == newer.shown_to(person) }
    (person, move) = (Person.all[rng.below(3)], random_move(edit rng, turn))
    older.make(person, move)
    newer.make(person, move)
  }
}

test "a value from before prices were kept still replaces one, and is kept like any other" {
  var house = Bench()
  house.make(:ann, :value(0, Valuation { price: 5_000 }))
  house.make(:ann, :link([0, 1]))
  object_id = house.db.links.get(("elm", "a")) else panic("it's linked")
  var links = access.history_to_change(house.db, access.relative(house.db, ann(), "elm"), object_id)
  five = Valuation { price: 5 }
  links[0].values = [GivenValue { id: "older", entry_ids: ["b"], valuation: five, seen_ids: none }]
  house.db.histories.put(("elm", object_id), SavedHistory {
    history: Private("elm", History { links }),
  })

  expect house.objects(:ann)[0].valuation == five and house.objects(:ann)[0].passed_over.is_empty()

  // Cy sees only a, and Bo only b.
  house.make(:cy, :value(0, Valuation { price: 7 }))
  expect house.objects(:ann)[0].valuation == five
  house.make(:bo, :value(0, Valuation { price: 6 }))
  expect house.objects(:ann)[0].valuation == Valuation { price: 6 }
}
