// The family's lists put together. Everything here is built from the entries that the caller may
// see, so someone who has rooms left to finish gets an inventory of the others.
part proofs/apart

import json { Json }
import text_search
import server/backend { User }
import ../share/money { Money }
import ../share/valuations { Valuation }
import ./access { Relative }
import ./account
import ./linked_values { OwnValues, Worth }
import ./objects { Memory, Object }
import ./picking { Makeup }
import ./rooms { ShownRoom }
import ./state { Link, State, Wording }
import ./value_warnings { HeldValue }

pub data ShownEntry { key id: Text, wording: Wording, author: Text, room: Text, pass: Int }

// A later value that didn't replace an object's own, since its giver couldn't see that.
pub data PassedOver { valuation: Valuation, first_entry_id: Text }

// Its id is that of its first entry, and `room` is the name of the one that it counts in.
pub data ShownObject {
  key id: Text,
  name: Text,
  details_for_insurer: Text,
  room: Text,
  people: List<Text>,
  entries: List<ShownEntry>,
  valuation: Valuation,
  passed_over: List<PassedOver>,
  amount: Money?,
  held: List<HeldValue>,
  makeup: Makeup,
}

// The calls' JSON keeps the field's older name.
pub ShownObject is Json { details_for_insurer as "notes" }

// `objects` is none until the caller has finished the room.
pub data RoomList { room: ShownRoom, objects: List<ShownObject>?, is_organizer: Bool }

// The objects go by their rooms' names, and include those that are left off the claim.
pub data Inventory { objects: List<ShownObject>, total: Money }

pub fn visible_objects(db: State, me: Relative) -> List<Object> {
  claim every object in result { is_as_seen(db, me.house_id, me.id, object) }

  // Each entry that I may see is in exactly one of them.
  claim every id: Text {
    if access.is_shared(db, me.house_id, me.id, id) {
      any object in result { object.id == access.object_id_of(db, me.house_id, id) }
    }
  }

  claim every later in 0..result.size {
    every earlier in 0..later { result[earlier].id != result[later].id }
  }

  objects.gather(access.memories(db, me))
}

// It has each entry that's linked into it and that the reader may see, oldest first, and no others.
pub spec fn is_as_seen(db: State, house_id: Text, reader_id: Text, object: Object) -> Bool {
  (every memory in object.memories {
    access.is_shared(db, house_id, reader_id, memory.id)
      and access.is_as_saved(db, house_id, memory)
      and memory.object_id == object.id
  })
    and (every id: Text {
      if access.is_shared(db, house_id, reader_id, id)
          and access.object_id_of(db, house_id, id) == object.id {
        any memory in object.memories { memory.id == id }
      }
    })
    and (every later in 0..object.memories.size {
      every earlier in 0..later { object.memories[earlier].id < object.memories[later].id }
    })
}

// The objects that aren't left off the claim.
pub fn claimed_among(db: State, me: Relative, visible: [Object]) -> List<Object> {
  proved require visible.all_distinct(object => object.id)
  claim every object in result { visible.has(object) }
  claim every object in visible {
    result.has(object) == not valuation_of(db, me, object).is_left_off
  }

  claim every later in 0..result.size {
    every earlier in 0..later { result[earlier].id != result[later].id }
  }

  var claimed = List<Object>()
  for done, object in visible {
    invariant every found in claimed {
      not valuation_of(db, me, found).is_left_off and (any at in 0..done { visible[at] == found })
    }

    invariant every at in 0..done {
      claimed.has(visible[at]) or valuation_of(db, me, visible[at]).is_left_off
    }

    if not valuation_of(db, me, object).is_left_off { claimed.push(object) }
  }

  claimed
}

pub fn valuation_of(db: State, me: Relative, object: Object) -> Valuation {
  claim if not object.is_linked() {
    result == (access.valuation(db, me, object.id) else Valuation {})
  }

  claim if object.is_linked() and access.history(db, me, object.id).last() is some(last) {
    result
      == linked_values.worth(
        access.history(db, me, object.id),
        last.id,
        own_values(db, me, object),
      ).valuation
  }

  // Nothing that was written only about entries I may not see is shown to me.
  claim any source: Valuation {
    access.was_written_for_me(db, me, object.id, source)
      and result.description == source.description
  }

  claim any source: Valuation {
    access.was_written_for_me(db, me, object.id, source)
      and valuations.has_figures_of(result, source)
  }

  claim any source: Valuation {
    access.was_written_for_me(db, me, object.id, source)
      and result.omits_details == source.omits_details
  }

  worth_from(db, me, object, history_of(db, me, object)).valuation
}

pub fn history_of(db: State, me: Relative, object: Object) -> List<Link> {
  if object.is_linked() { access.history(db, me, object.id) } else { [] }
}

fn worth_from(db: State, me: Relative, object: Object, history: [Link]) -> Worth {
  if history.is_empty() {
    valuation = access.valuation(db, me, object.id) else Valuation {}
    return Worth { valuation, source_id: object.id }
  }

  own = own_values(db, me, object)
  proof linked_values.nothing_is_made_up(history, history[history.size - 1].id, own)
  linked_values.worth_of_whole(history, own)
}

fn own_values(db: State, me: Relative, object: Object) -> OwnValues {
  claim every id, own in result { access.valuation(db, me, id) == own }
  claim every memory in object.memories {
    result.get(memory.id) == access.valuation(db, me, memory.id)
  }

  var found = OwnValues()
  for memory in object.memories {
    if access.valuation(db, me, memory.id) is some(own) { found[memory.id] = own }
  }

  found
}

// Maps each entry's id to the position of its object.
pub fn positions_by_entry(objects: [Object]) -> Map<Text, Size> {
  var positions = Map<Text, Size>()
  for position, object in objects {
    for memory in object.memories { positions[memory.id] = position }
  }

  positions
}

pub fn shown(db: State, me: Relative, object: Object) -> ShownObject {
  claim if succeeds { is_line_for(db, me, object, result) }
  claim if succeeds {
    every value in result.passed_over {
      access.was_written_for_me(db, me, object.id, value.valuation)
    }
  }

  first = object.memories[0]
  history = history_of(db, me, object)
  Worth { valuation, source_id } = worth_from(db, me, object, history)
  held = value_warnings.held_values(history)
  ShownObject {
    id: first.id,
    name: if valuation.description.is_blank() { first.wording.text } else { valuation.description },
    details_for_insurer: if valuation.omits_details { "" } else { joined_details(object) },
    room: access.room(db, me, object.room_id()).name,
    people: object.people().map(id => account.name_of(db, id)),
    entries: object.memories.map(memory => shown_entry(db, me, memory)),
    valuation,
    passed_over: value_warnings.passed_over(history, source_id)
      .map(value => PassedOver { valuation: value.valuation, first_entry_id: value.entry_ids[0] }),
    amount: valuations.amount(valuation),
    makeup: Makeup(history, held),
    held,
  }
}

fn joined_details(object: Object) -> Text {
  typed = object.memories.map(memory => Text(memory.wording.details.trim()))
  typed.filter(details => not details.is_empty()).join("; ")
}

pub spec fn is_line_for(db: State, me: Relative, object: Object, line: ShownObject) -> Bool {
  line.id == object.memories[0].id
    and line.entries.map(entry => (entry.id, entry.wording))
      == object.memories.map(memory => (memory.id, memory.wording))
    and line.valuation == valuation_of(db, me, object)
    and (line.amount?.units else 0) == valuations.cents_claimed(line.valuation)
    and line.amount == amount_of(db, me, object)
    and (not line.valuation.omits_details or line.details_for_insurer == "")
}

fn shown_entry(db: State, me: Relative, memory: Memory) -> ShownEntry {
  ShownEntry {
    id: memory.id,
    wording: memory.wording,
    author: account.name_of(db, memory.author_id),
    room: access.room(db, me, memory.room_id).name,
    pass: memory.pass,
  }
}

// Lists each object that anyone placed in this room.
export query in_room(user: User, db: State, house_id: Text, room_id: Text) -> RoomList {
  me = access.relative(db, user, house_id)
  room = ShownRoom(room_id, access.room(db, me, room_id))
  if not access.has_finished(db, me, room_id) {
    return RoomList { room, objects: none, is_organizer: me.is_organizer }
  }

  here = visible_objects(db, me).filter(object => object.memories.any(it => it.room_id == room_id))
  RoomList {
    room,
    objects: here.map(object => shown(db, me, object)),
    is_organizer: me.is_organizer,
  }
}

export query whole(user: User, db: State, house_id: Text) -> Inventory {
  inventory_for(db, access.relative(db, user, house_id))
}

// The inventory's total, without the work of showing its lines.
pub fn total_for(db: State, me: Relative) -> Money {
  claim result.units
    == visible_objects(db, me).sum(object => amount_of(db, me, object)?.units else 0)

  visible_objects(db, me).sum(object => amount_of(db, me, object) else 0)
}

fn amount_of(db: State, me: Relative, object: Object) -> Money? {
  valuations.amount(valuation_of(db, me, object))
}

pub fn inventory_for(db: State, me: Relative) -> Inventory {
  // Each object has one line, with its value, and the total is what the lines add up to.
  claim if succeeds {
    is_permutation(
      result.objects.map(line => line.id),
      visible_objects(db, me).map(object => object.memories[0].id),
    )
  }

  claim if succeeds {
    every line in result.objects {
      any object in visible_objects(db, me) { is_line_for(db, me, object, line) }
    }
  }

  claim if succeeds {
    result.total.units == result.objects.sum(line => valuations.cents_claimed(line.valuation))
  }

  claim if succeeds {
    if total_for(db, me) returns total { result.total == total }
  }

  // Each room's lines are together.
  claim if succeeds {
    lines = result.objects
    every last in 0..lines.size {
      every first in 0..last {
        every between in first..last {
          lines[first].room != lines[last].room or lines[between].room == lines[last].room
        }
      }
    }
  }

  visible = visible_objects(db, me)
  var all_shown = visible.map(object => shown(db, me, object))
  spec unsorted = all_shown
  prove unsorted.map(line => line.id) == visible.map(object => object.memories[0].id)
  prove unsorted.map(line => valuations.cents_claimed(line.valuation))
    == visible.map(object => amount_of(db, me, object)?.units else 0)

  // Two rooms' names can fold alike, as "Cafe" and "Café" do.
  all_shown.sort_by(object => (text_search.fold(object.room), copy object.room))
  prove every later in 0..all_shown.size {
    every earlier in 0..later {
      (first, second) = (all_shown[earlier].room, all_shown[later].room)
      text_search.fold(first) < text_search.fold(second)
        or (text_search.fold(first) == text_search.fold(second) and first <= second)
    }
  }

  Inventory {
    total: valuations.total(all_shown.map(object => copy object.valuation)),
    objects: all_shown,
  }
}
