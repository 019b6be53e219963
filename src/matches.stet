// Objects in a room that may be the same, for an organizer to link or turn down.
import calls { Seen }
import server/backend { User }
import ./access { Relative }
import ./inventory { ShownObject }
import ./likeness
import ./limits
import ./objects { Object }
import ./picking { Pick }
import ./state { State }

pub data Match { first: ShownObject, second: ShownObject }

// The page shows a few at a time, and `count` is how many there are in all.
pub data Matches { likeliest: List<Match>, count: Int }

const shown_at_once = 3

export query in_room(user: User, db: State, house_id: Text, room_id: Text) -> Matches {
  me = access.organizer(db, user, house_id)
  _ = access.room(db, me, room_id)
  objects = inventory.visible_objects(db, me)
  pairs = open_pairs(objects, Answers(db, me, objects), room_id)
  likeliest = pairs[..min(pairs.size, shown_at_once)].map(((first, second)) => Match {
    first: inventory.shown(db, me, objects[first]),
    second: inventory.shown(db, me, objects[second]),
  })

  Matches { likeliest, count: pairs.size }
}

export mutation turn_down(user: User, edit db: State, house_id: Text, seen: Seen<List<Pick>>) {
  me = access.organizer(db, user, house_id)
  picked = picking.find_all(db, me, seen)
  [first, second] = picked else fail calls.invalid("Choose two objects.")

  // A match is suggested room by room, so it's turned down in each room that has both objects.
  // Whoever could be offered it there can then see both of the entries that are saved.
  others = first_entry_by_room(second)
  for room_id, entry_id in first_entry_by_room(first) {
    other_id = others.get(room_id) else continue
    limits.count(edit db, me.id, :turned_down, 1)
    db.turned_down.put((house_id, entry_id, other_id), true)
  }
}

fn first_entry_by_room(object: Object) -> Map<Text, Text> {
  var found = Map<Text, Text>()
  for memory in object.memories {
    if not found.has(memory.room_id) { found[memory.room_id] = memory.id }
  }

  found
}

// What the organizers have already said of some objects, by their positions.
pub type Answers { turned_down: Set<(Size, Size)>, is_left_off: List<Bool> }

pub fn Answers.new(db: State, me: Relative, objects: [Object]) -> Answers {
  Answers {
    turned_down: turned_down_pairs(db, me, objects),
    is_left_off: objects.map(object => inventory.valuation_of(db, me, object).is_left_off),
  }
}

fn Answers.settles(self, pair: (Size, Size)) -> Bool {
  @turned_down.has(pair) or (@is_left_off[pair.0] and @is_left_off[pair.1])
}

// Returns the positions of objects that have alike entries in this room, with the likeliest first.
pub fn open_pairs(objects: [Object], answers: Answers, room_id: Str) -> List<(Size, Size)> {
  var owners = List<Size>(), texts = List<Text>()
  for position, object in objects {
    for memory in object.memories {
      if memory.room_id != room_id { continue }
      owners.push(position)
      texts.push(memory.wording.text)
    }
  }

  var pairs = Set<(Size, Size)>()
  for alike in likeness.alike_pairs(texts) {
    pair = in_order(owners[alike.earlier], owners[alike.later])
    if pair.0 != pair.1 and not answers.settles(pair) { _ = pairs.add(pair) }
  }

  pairs.keys()
}

fn turned_down_pairs(db: State, me: Relative, objects: [Object]) -> Set<(Size, Size)> {
  positions = inventory.positions_by_entry(objects)
  Set.of(access.turned_down(db, me).filter_map(((first, second)) => {
    in_order(try positions.get(first), try positions.get(second))
  }))
}

fn in_order(first: Size, second: Size) -> (Size, Size) { (min(first, second), max(first, second)) }
