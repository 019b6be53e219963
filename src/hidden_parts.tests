// Random changes are made to two copies of a house, but those that Bo mustn't learn of to only one.
// He sees only the garage, and has to be shown the same in both after every change.
import random
import ../share/valuations { Valuation }
import ./bench { Bench, Move, Person, entry_ids, random_move, random_value }
import ./inventory { ShownObject }

fn is_hidden(object: ShownObject) -> Bool { object.entries.all(entry => entry.room == "Kitchen") }
fn grouping(house: Bench) -> List<List<Text>> { house.objects(:bo).map(entry_ids) }

// Where Bo's part of someone else's object comes among his own.
fn position_of(house: Bench, object: ShownObject) -> Int {
  grouping(house).find_where(ids => entry_ids(object).has(ids[0])) else panic("Bo sees some of it")
}

test "I can't tell what was said about entries that I don't see, whatever they're linked to" (
  seed: u16,
) {
  var rng = random.new(seed), with_secrets = Bench(), without = Bench()
  for turn in 0..40 {
    (person, move) = (Person.all[rng.below(3)], random_move(edit rng, turn))
    is_secret =
      move is :value(_, _) | :turn_down(_, _) and with_secrets.chosen(person, move).any(is_hidden)
    with_secrets.make(person, move)
    if is_secret { without.changes += 1 } else { without.make(person, move) }
    expect with_secrets.shown_to(:bo) == without.shown_to(:bo)
  }
}

// Bo's entries only have values of their own here, because of the hints that the next test shows.
test "I can't tell how hidden entries are linked to mine, unlinked or undone" (seed: u16) {
  var rng = random.new(seed), with_secrets = Bench()
  for turn in 0..8 {
    with_secrets.make(:ann, :value(rng.below(256), random_value(edit rng, turn)))
  }

  var without = copy with_secrets
  for turn in 8..60 {
    (person, move) = (Person.all[rng.below(3)], random_move(edit rng, turn))
    is_about_mine = not with_secrets.chosen(person, move).any(is_hidden)
    if move is :value(_, _) and is_about_mine { continue }
    if person is :bo {
      with_secrets.make(person, move)
      without.make(person, move)
    } else if move is :turn_down(_, _) and is_about_mine {
      // It has to come to the same as if Bo had said so himself.
      positions = with_secrets.chosen(person, move).map(object => position_of(without, object))
      [first, second] = positions else continue
      with_secrets.make(person, move)
      without.make(:bo, :turn_down(first, second))
    } else {
      // A change that regroups Bo's own entries is no secret.
      var changed = copy with_secrets
      changed.make(person, move)
      if grouping(changed) != grouping(with_secrets) { continue }
      with_secrets = changed
      without.changes += 1
    }

    expect with_secrets.shown_to(:bo) == without.shown_to(:bo)
  }
}

// NOTES.md allows this. In each case Bo can tell that his entry is linked to
// something, though no words or figures of the hidden entry's reach him.
test "a value on an object that spans rooms can hint that it does" {
  (first, second) = (Valuation { price: 10 }, Valuation { price: 20 })
  has_hidden_link = each(false, true)

  // Bo links b and d, and values them. Ann may then link them to a.
  var house = Bench()
  house.make(:bo, :link([0, 1]))
  house.make(:bo, :value(0, first))
  if has_hidden_link { house.make(:ann, :link([0, 1])) }

  // A second value covers the first, where it would have replaced it.
  house.make(:bo, :value(0, second))
  held = house.objects(:bo)[0].held.map(value => copy value.valuation)
  expect held == if has_hidden_link { [first, second].list() } else { [second].list() }

  // Once d is unlinked, b isn't alone, and so keeps its value.
  house.make(:bo, :unlink(0, 0b10))
  expect house.objects(:bo)[0].valuation == if has_hidden_link { second } else { Valuation {} }

  // It loses that when Ann unlinks a.
  house.make(:ann, :unlink(0, 0b01))
  expect house.objects(:bo)[0].valuation == Valuation {}
}
