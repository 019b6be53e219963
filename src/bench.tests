// A house whose exports are called directly, with no server. A test can copy it, to try two things
// from the same start, and can write rows that no route would.
import calls { Edit, Seen }
import random
import time
import server/backend
import server/private_rows { Private }
import server/saved_state
import ../share/money { Money }
import ../share/valuations { Valuation }
import ./gaps { Gaps }
import ./household { any_fall, pick }
import ./instalments
import ./inventory { Inventory, ShownObject }
import ./linking
import ./matches { Matches }
import ./picking { LinkedPick }
import ./spreadsheet
import ./state { Entry, EntryText, House, Membership, Room, State, Wording }
import ./valuing

// They're all organizers. Ann has finished both rooms, Bo the garage, and Cy the kitchen.
pub type Person = ann | bo | cy

// The numbers count round the objects that the person sees. `unlink` takes out the entries whose
// bits are set in its second number.
pub type Move =
  | link(List<Int>)
  | unlink(Int, u8)
  | undo(Int)
  | value(Int, Valuation)
  | turn_down(Int, Int)

pub data Bench { db: State, changes: Int = 0 }

// Ann has listed a, b, c and so on, by turns in the kitchen and the garage. They all look alike.
pub fn Bench.new() -> Bench {
  var db = State {}
  db.houses.insert("elm", House { name: "Elm Street" })
  for person in Person.all {
    db.family.insert(("elm", person.name), Membership { role: :organizer })
  }

  db.rooms.insert(("elm", "kitchen"), Room { name: "Kitchen", kind: :kitchen })
  db.rooms.insert(("elm", "garage"), Room { name: "Garage", kind: :garage })
  for (room_id, person) in [
    ("kitchen", "ann"), ("garage", "ann"), ("garage", "bo"), ("kitchen", "cy"),
  ] {
    db.passes.insert(("elm", room_id, person), 1)
  }

  for i, id in "a b c d e f g h i j".words().list() {
    room_id = if i % 2 == 0 { "kitchen" } else { "garage" }
    wording = Private("ann", Wording { text: EntryText("Gold ring {id}") })
    db.entries.insert(("elm", id), Entry { room_id, author_id: "ann", pass: 1, wording })
  }

  Bench { db }
}

// No two turns give the same value.
pub fn random_value(edit rng: random.Rng, turn: Int) -> Valuation {
  Valuation {
    description: if rng.below(2) == 0 { "Value {turn}" } else { "" },
    quantity: 1 + rng.below(2),
    price: Money.units(1 + turn),
    is_left_off: rng.below(4) == 0,
    omits_details: rng.below(3) == 0,
  }
}

pub fn random_move(edit rng: random.Rng, turn: Int) -> Move {
  choice = rng.below(256)
  match rng.below(12) {
    0..=3 => :link(List.filled_by(2 + rng.below(2), _ => rng.below(256)))
    4..=6 => :value(choice, random_value(edit rng, turn))
    7 | 8 => :undo(choice)
    9 => :unlink(choice, 1 << rng.below(3))
    10 => :unlink(choice, u8(rng.below(256)))
    else => :turn_down(choice, rng.below(256))
  }
}

// In the order of their first entries.
pub fn Bench.objects(self, person: Person) -> List<ShownObject> {
  inventory.whole(backend.fake_user(person.name), @db, "elm").objects.sorted_by(it => copy it.id)
}

pub fn entry_ids(object: ShownObject) -> List<Text> { object.entries.map(entry => copy entry.id) }

// The objects that a move is made on, as that person sees them.
pub fn Bench.chosen(self, person: Person, move: Move) -> List<ShownObject> {
  (choices, least_entries) = match move {
    :link(several) => (several, 1)
    :turn_down(first, second) => ([first, second].list(), 1)
    :value(choice, _) => ([choice].list(), 1)
    :unlink(choice, _) | :undo(choice) => ([choice].list(), 2)
  }

  objects = @objects(person).filter(object => object.entries.size >= least_entries)
  if objects.is_empty() { return [] }
  Set.of(choices.map(choice => choice % objects.size)).keys().map(i => copy objects[i])
}

// Does nothing if there's nothing to make the move on. Otherwise it has to be accepted.
pub fn Bench.make(edit self, person: Person, move: Move) {
  @changes += 1
  chosen = @chosen(person, move)
  if chosen.size < if move is :link(_) | :turn_down(_, _) { 2 } else { 1 } { return }
  (user, picks) = (backend.fake_user(person.name), chosen.map(object => pick(entry_ids(object))))
  seen = Seen.of(LinkedPick { pick: picks[0], makeup: chosen[0].makeup })
  before = copy @db
  var tx = saved_state.fake_tx(person.name, Moment.epoch() + 1s * @changes)
  match move {
    :link(_) => linking.link(user, edit @db, edit tx, "elm", Seen.of(picks), agreed_fall: any_fall)
    :turn_down(_, _) => matches.turn_down(user, edit @db, "elm", Seen.of(picks))
    :undo(_) => linking.undo(user, edit @db, "elm", seen)
    :unlink(_, bits) => {
      var leaving = List<Text>()
      for i, id in picks[0].entry_ids {
        if ((bits >> (i % 8)) & 1) == 1 { leaving.push(id) }
      }

      linking.unlink(user, edit @db, "elm", seen, leaving)
    }
    :value(_, valuation) => {
      change = Edit.of(chosen[0].valuation, valuation)
      _ = valuing.save(user, edit @db, edit tx, "elm", Seen.of(picks[0]), change)
    }
  }

  saved_state.run_rules(before, @db, edit tx)
  expect tx.broken_rule is none
}

// These two have to be accepted, and Ann is the only one who sees the next instalment.
pub fn Bench.record(edit self) {
  @changes += 1
  (ann, now) = (backend.fake_user("ann"), Moment.epoch() + 1s * @changes)
  next = instalments.of_house(ann, @db, "elm").next else panic("she has finished both rooms")
  var after = copy @db, tx = saved_state.fake_tx("ann", now)
  _ = instalments.record(ann, now, edit after, edit tx, "elm", Seen.of(next.mark), time.date(now))
  saved_state.run_rules(@db, after, edit tx)
  expect tx.broken_rule is none
  @db = after
}

pub fn Bench.take_back(edit self) {
  ann = backend.fake_user("ann")
  sent = instalments.of_house(ann, @db, "elm").recorded.last()?.sent else panic("there is one")
  instalments.take_back(ann, edit @db, "elm", Seen.of(sent))
}

// All that someone is shown of the objects.
pub data Shown { whole: Inventory, gaps: Gaps, sheet: Text, suggested: List<Matches> }

pub fn Bench.shown_to(self, person: Person) -> Shown {
  user = backend.fake_user(person.name)
  var shown = Shown {
    whole: inventory.whole(user, @db, "elm"),
    gaps: gaps.by_room(user, @db, "elm"),
    sheet: spreadsheet.of_claim(user, @db, "elm"),
    suggested: ["kitchen", "garage"].map(room_id => matches.in_room(user, @db, "elm", room_id)),
  }

  for edit object in shown.whole.objects { drop_random_digits(edit object) }
  for edit in_room in shown.suggested {
    for edit pair in in_room.likeliest {
      drop_random_digits(edit pair.first)
      drop_random_digits(edit pair.second)
    }
  }

  shown
}

// What's left of a link's id says which change made it, and so is the same in a copy.
fn drop_random_digits(edit object: ShownObject) {
  object.makeup.last_link_id = object.makeup.last_link_id.map(id => Text(id.first_bytes(14)))
}
