// The family's lists put together. Everything here is built from the entries that the caller may
// see, so someone who has rooms left to finish gets an inventory of the others.
import calls { Seen }
import text_search
import server/backend { User }
import ./access { Relative }
import ./account
import ./histories { HeldValue }
import ./objects { Memory, Object }
import ./rooms { ShownRoom }
import ./state { Link, Money, State, Valuation, Wording }
import ./valuations

pub data ShownEntry { key id: Text, wording: Wording, author: Text, room: Text, pass: Int }

// How an object was put together, as far as the caller may see. `last_link_id` is the link that
// undoing would undo.
pub data Makeup { last_link_id: Text?, values: List<HeldValue> }

fn Makeup.new(history: [Link]) -> Makeup {
  Makeup { last_link_id: histories.last_link_id(history), values: histories.held_values(history) }
}

// Its id is that of its first entry, and `room` is the name of the one that it counts in.
pub data ShownObject {
  key id: Text,
  name: Text,
  notes: Text,
  room: Text,
  people: List<Text>,
  entries: List<ShownEntry>,
  valuation: Valuation,
  amount: Money?,
  makeup: Makeup,
}

// `objects` is none until the caller has finished the room.
pub data RoomList { room: ShownRoom, objects: List<ShownObject>?, is_organizer: Bool }

// The objects go by their rooms' names, and include those that are left off the claim.
pub data Inventory { objects: List<ShownObject>, total: Money }

// How the page names an object. If it has been linked or unlinked since, its entries won't match.
pub data Pick { entry_ids: List<Text> }

pub fn Pick.new(object: Object) -> Pick { Pick { entry_ids: object.entry_ids() } }

// What someone saw of an object when they decided to take it apart.
pub data LinkedPick { pick: Pick, makeup: Makeup }

pub fn visible_objects(db: State, me: Relative) -> List<Object> {
  objects.gather(access.memories(db, me))
}

// The objects that aren't left off the claim.
pub fn claimed_objects(db: State, me: Relative) -> List<Object> {
  visible_objects(db, me).filter(object => not valuation_of(db, me, object).is_left_off)
}

pub fn valuation_of(db: State, me: Relative, object: Object) -> Valuation {
  valuation_from(db, me, object, history_of(db, me, object))
}

fn history_of(db: State, me: Relative, object: Object) -> List<Link> {
  if object.is_linked() { access.history(db, me, object.id) } else { [] }
}

fn valuation_from(db: State, me: Relative, object: Object, history: [Link]) -> Valuation {
  if history.is_empty() { return own_valuation(db, me, object.id) }
  histories.valuation(history, id => own_valuation(db, me, id))
}

fn own_valuation(db: State, me: Relative, entry_id: Str) -> Valuation {
  access.valuation(db, me, entry_id) else Valuation {}
}

// Maps each entry's id to the position of its object.
pub fn positions_by_entry(objects: [Object]) -> Map<Text, Size> {
  var positions = Map<Text, Size>()
  for position, object in objects {
    for memory in object.memories { positions[memory.id] = position }
  }

  positions
}

// Returns the object that now has each pick's first entry.
fn look_up(db: State, me: Relative, picks: [Pick]) -> List<Object> {
  visible = visible_objects(db, me)
  positions = positions_by_entry(visible)
  picks.map(pick => {
    position = positions.get(pick.entry_ids.first() else "")
      else fail calls.not_found("That isn't in the inventory.")
    copy visible[position]
  })
}

// These two fail if an object's entries aren't those that the caller saw.
pub fn find_all(db: State, me: Relative, seen: Seen<List<Pick>>) -> List<Object> {
  picked = look_up(db, me, seen.value)
  seen.check_unchanged(picked.map(object => Pick(object)))
  picked
}

pub fn find_one(db: State, me: Relative, seen: Seen<Pick>) -> Object {
  object = copy look_up(db, me, [seen.value])[0]
  seen.check_unchanged(Pick(object))
  object
}

// This also fails if the object has been put together differently since, or given a value that the
// caller wasn't asked about.
pub fn find_linked(db: State, me: Relative, seen: Seen<LinkedPick>) -> Object {
  object = copy look_up(db, me, [seen.value.pick])[0]
  makeup = Makeup(history_of(db, me, object))
  seen.check_unchanged(LinkedPick { pick: Pick(object), makeup })
  if object.memories.size < 2 { fail calls.invalid("That entry isn't linked to anything.") }
  object
}

pub fn shown(db: State, me: Relative, object: Object) -> ShownObject {
  first = object.memories[0]
  history = history_of(db, me, object)
  valuation = valuation_from(db, me, object, history)
  notes = object.memories.map(memory => Text(memory.wording.note.trim()))
  ShownObject {
    id: first.id,
    name: if valuation.description.is_blank() { first.wording.text } else { valuation.description },
    notes: notes.filter(note => not note.is_empty()).join("; "),
    room: access.room(db, me, object.room_id()).name,
    people: object.people().map(id => account.name_of(db, id)),
    entries: object.memories.map(memory => shown_entry(db, me, memory)),
    valuation,
    amount: valuations.amount(valuation),
    makeup: Makeup(history),
  }
}

fn shown_entry(db: State, me: Relative, memory: Memory) -> ShownEntry {
  ShownEntry {
    id: memory.id,
    wording: memory.wording,
    author: account.name_of(db, memory.author_id),
    room: access.room(db, me, memory.room_id).name,
    pass: memory.pass,
  }
}

// Lists each object that anyone placed in this room.
export query in_room(user: User, db: State, house_id: Text, room_id: Text) -> RoomList {
  me = access.relative(db, user, house_id)
  room = ShownRoom(room_id, access.room(db, me, room_id))
  if not access.has_finished(db, me, room_id) {
    return RoomList { room, objects: none, is_organizer: me.is_organizer }
  }

  here = visible_objects(db, me).filter(object => object.memories.any(it => it.room_id == room_id))
  RoomList {
    room,
    objects: here.map(object => shown(db, me, object)),
    is_organizer: me.is_organizer,
  }
}

export query whole(user: User, db: State, house_id: Text) -> Inventory {
  inventory_for(db, access.relative(db, user, house_id))
}

pub fn inventory_for(db: State, me: Relative) -> Inventory {
  var all_shown = visible_objects(db, me).map(object => shown(db, me, object))
  all_shown.sort_by(object => text_search.fold(object.room))
  Inventory {
    total: valuations.total(all_shown.map(object => copy object.valuation)),
    objects: all_shown,
  }
}
