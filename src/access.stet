// Who may see and do what. Queries and mutations get their rows from these functions, and don't
// test the user themselves.
import calls
import server/backend { User }
import server/private_rows { Private }
import ../share/valuations { Valuation }
import ./histories
import ./objects { Memory }
import ./older_data
import ./state {
  Entry, FamilyRole, History, House, Instalment, Link, Membership, Paid, Part, Room, State,
  Statement, Wording,
}

// A caller who is in a house's family. Only this module can make one, so an export can't skip the
// test, or ask as someone else.
pub check Relative {
  pub readonly house_id: Text,
  pub readonly id: Text,
  pub readonly is_organizer: Bool,
}

// A stranger gets the same answer as for a house that doesn't exist.
pub fn relative(db: State, user: User, house_id: Str) -> Relative {
  claim succeeds == db.is_in_family(house_id, user.id)
  claim if succeeds {
    result.house_id == house_id
      and result.id == user.id
      and result.is_organizer == db.is_organizer(house_id, user.id)
  }

  if not db.is_in_family(house_id, user.id) {
    fail calls.not_found("We couldn't find that house among yours.")
  }

  Relative { house_id, id: user.id, is_organizer: db.is_organizer(house_id, user.id) }
}

pub fn organizer(db: State, user: User, house_id: Str) -> Relative {
  claim succeeds == db.is_organizer(house_id, user.id)
  claim if succeeds { result.house_id == house_id and result.id == user.id }

  me = relative(db, user, house_id)
  if not me.is_organizer { fail calls.forbidden("Only an organizer can do that.") }
  me
}

pub fn house_ids(db: State, user: User) -> List<Text> {
  db.family.all_with_key(it => it.person, user.id).keys().map(key => copy key.0)
}

pub fn house(db: State, me: Relative) -> House {
  db.houses.get(me.house_id) else panic("a house is never removed")
}

// An id in the caller's house, as a table's key.
pub fn Relative.key(self, id: Str) -> (Text, Text) { (@house_id, id) }

// ## The family

// Each person's id and role.
pub fn family(db: State, me: Relative) -> List<(Text, FamilyRole)> {
  db.family.all().under(me.house_id).map(row => (row.key().1, row.value().role))
}

// Nobody changes their own place in the family, so an organizer is always left.
pub fn someone_else(db: State, me: Relative, person_id: Str) -> Membership {
  if person_id == me.id {
    fail calls.forbidden("Ask another organizer to do that for you.")
  }

  db.family.get(me.key(person_id)) else fail calls.not_found("They're no longer in this house.")
}

pub fn invitation_code(db: State, me: Relative) -> Text? {
  if me.is_organizer { db.invitation_codes.get(me.house_id) } else { none }
}

// Returns the house's name, which is all that a link shows to someone who hasn't joined.
pub fn invited_to(db: State, house_id: Str, code: Str) -> Text {
  if db.invitation_codes.get(house_id) == code and db.houses.get(house_id) is some(found) {
    return found.name
  }

  fail calls.not_found("This invitation link doesn't work. Ask the organizer for a new one.")
}

// ## Rooms

// Each room and its id, in the order that they were added.
pub fn rooms(db: State, me: Relative) -> List<(Text, Room)> {
  claim every (id, room) in result { db.rooms.row((me.house_id, id)) == room }
  claim every id: Text {
    if db.rooms.row((me.house_id, id)) is not none {
      any found in result { found.0 == id }
    }
  }

  claim every later in 0..result.size {
    every earlier in 0..later { result[earlier].0 < result[later].0 }
  }

  db.rooms.all().under(me.house_id).to_list().map(((key, room)) => (copy key.1, copy room))
}

pub fn room(db: State, me: Relative, room_id: Str) -> Room {
  db.rooms.get(me.key(room_id)) else fail calls.not_found("That room has been removed.")
}

// ## Entries

pub fn has_finished(db: State, me: Relative, room_id: Str) -> Bool {
  db.passes_finished(me.house_id, room_id, me.id) >= 1
}

// This is the only way to read what someone typed. It returns none if the caller may not see it.
pub fn wording(db: State, me: Relative, entry_id: Str) -> Wording? {
  // I can read my own entries, and someone else's once we've both finished.
  claim (result is not none)
    == (db.entries.row((me.house_id, entry_id)) is some(entry)
      and (entry.author_id == me.id
        or ((db.passes.row((me.house_id, entry.room_id, me.id)) else 0) >= 1
          and (db.passes.row((me.house_id, entry.room_id, entry.author_id)) else 0) >= entry.pass)))

  // What I read is what was saved.
  claim if result is some(words) {
    db.entries.row((me.house_id, entry_id)) is some(entry) and says(entry, words)
  }

  found = try db.entries.get(me.key(entry_id))
  is_open = db.is_finished(me.house_id, found) and has_finished(db, me, found.room_id)
  if found.author_id != me.id and not is_open { return none }
  found.wording.read(private_rows.read_as(found.wording.owner))
}

pub spec fn says(entry: Entry, words: Wording) -> Bool {
  entry.wording == Private(entry.wording.owner, words)
}

// The caller's own entries in a room that they haven't shared yet, with their ids.
pub fn unfinished_entries(db: State, me: Relative, room_id: Str) -> List<(Text, Wording)> {
  var unfinished = List<(Text, Wording)>()
  for row in db.entries.all_with_key(it => it.room, me.key(room_id)) {
    id = copy row.key().1
    if db.is_finished(me.house_id, row.value()) { continue }
    if wording(db, me, id) is some(own) { unfinished.push((id, own)) }
  }

  unfinished
}

pub fn entry_to_change(db: State, me: Relative, entry_id: Str) -> (Entry, Wording) {
  if db.entries.get(me.key(entry_id)) is some(entry)
      and entry.author_id == me.id
      and wording(db, me, entry_id) is some(own) {
    if db.is_finished(me.house_id, entry) {
      fail calls.invalid("You've already finished that list, so its entries can't be changed.")
    }

    return (entry, own)
  }

  fail calls.not_found("That entry is no longer on your list.")
}

// The ids of the family, and then of anyone who finished this room before they were removed.
pub fn people_in_room(db: State, me: Relative, room_id: Str) -> List<Text> {
  finishers = db.passes.all().under((me.house_id, room_id)).keys().map(key => copy key.2)
  Set.of(family(db, me).map(((id, _)) => copy id) + finishers).keys()
}

// The ids of those in the family who have entries in this room that they haven't shared yet.
pub fn people_under_way(db: State, me: Relative, room_id: Str) -> Set<Text> {
  entries = db.entries.all_with_key(it => it.room, me.key(room_id)).values()
  unfinished = entries.filter(entry => not db.is_finished(me.house_id, entry))
  authors = unfinished.map(entry => copy entry.author_id)
  Set.of(authors.filter(id => db.is_in_family(me.house_id, id)))
}

// Every finished entry that the caller may see, oldest first.
pub fn memories(db: State, me: Relative) -> List<Memory> {
  claim every memory in result {
    is_shared(db, me.house_id, me.id, memory.id) and is_as_saved(db, me.house_id, memory)
  }

  claim every id: Text {
    if is_shared(db, me.house_id, me.id, id) {
      any memory in result { memory.id == id }
    }
  }

  // So none comes twice.
  claim every later in 0..result.size {
    every earlier in 0..later { result[earlier].id < result[later].id }
  }

  var found = List<Memory>()
  rows = db.entries.all().under(me.house_id).to_list()
  for done, (key, entry) in rows {
    invariant every memory in found {
      any i in 0..done { rows[i].0.1 == memory.id }
    }

    invariant every i in 0..done {
      if is_shared(db, me.house_id, me.id, rows[i].0.1) {
        any memory in found { memory.id == rows[i].0.1 }
      }
    }

    invariant every later in 0..found.size {
      every earlier in 0..later { found[earlier].id < found[later].id }
    }

    id = key.1
    if not db.is_finished(me.house_id, entry) { continue }
    words = wording(db, me, id) else continue
    Entry { room_id, author_id, pass, .. } = entry
    object_id = db.links.get(me.key(id)) else id
    found.push(Memory { id, object_id, room_id, author_id, pass, wording: words })
  }

  found
}

// Its author has finished the pass that it's in, and the reader has finished that room.
pub spec fn is_shared(db: State, house_id: Text, reader_id: Text, entry_id: Text) -> Bool {
  db.entries.row((house_id, entry_id)) is some(entry)
    and (db.passes.row((house_id, entry.room_id, entry.author_id)) else 0) >= entry.pass
    and (db.passes.row((house_id, entry.room_id, reader_id)) else 0) >= 1
}

pub spec fn is_as_saved(db: State, house_id: Text, memory: Memory) -> Bool {
  db.entries.row((house_id, memory.id)) is some(entry)
    and memory.room_id == entry.room_id
    and memory.author_id == entry.author_id
    and memory.pass == entry.pass
    and says(entry, memory.wording)
    and memory.object_id == object_id_of(db, house_id, memory.id)
}

pub spec fn object_id_of(db: State, house_id: Text, entry_id: Text) -> Text {
  db.links.row((house_id, entry_id)) else entry_id
}

// ## Objects

// This includes entries that the caller can't read, as do the next two, so they're only for
// changing an object.
fn linked_entry_ids(db: State, me: Relative, object_id: Str) -> List<Text> {
  claim every id: Text {
    result.has(id) == (db.links.row((me.house_id, id)) == object_id)
  }

  db.links.all_with_key(it => it.object, me.key(object_id)).keys().map(key => copy key.1)
}

pub fn as_part(db: State, me: Relative, object_id: Str) -> Part {
  claim result.id == object_id

  linked = linked_entry_ids(db, me, object_id)
  if linked.is_empty() { return histories.single_part(object_id) }
  var first_by_room = Map<Text, Text>()
  for id in linked {
    entry = db.entries.get(me.key(id)) else panic("a finished entry is never removed")
    if not first_by_room.has(entry.room_id) { first_by_room[entry.room_id] = id }
  }

  Part { id: object_id, first_entry_ids: first_by_room.values() }
}

// This is empty for an entry that isn't linked.
pub fn history_to_change(db: State, me: Relative, object_id: Str) -> List<Link> {
  claim is_history_of(db, me.house_id, object_id, result)

  reader = private_rows.read_as(me.house_id)
  if db.histories.get(me.key(object_id)) is some(saved) {
    return saved.history.read(reader)?.links else panic("it's saved under its own house")
  }

  entry_ids = linked_entry_ids(db, me, object_id)
  if entry_ids.is_empty() { return [] }
  given = if db.valuations.get(me.key(object_id)) is some(saved) {
    copy saved.valuation.read(reader)
  } else {
    none
  }

  older_data.history_for(object_id, entry_ids, given)
}

// It's the one that's saved, or else a single link of the object's entries, with its value.
pub spec fn is_history_of(db: State, house_id: Text, object_id: Text, links: List<Link>) -> Bool {
  if db.histories.row((house_id, object_id)) is some(saved) {
    return saved.history == Private(house_id, History { links })
  }

  (every id: Text {
    (any link in links { histories.has_part(link.parts, id) })
      == (db.links.row((house_id, id)) == object_id)
  })
    and links.size <= 1
    and (every link in links {
      link.id == object_id
        and not link.parts.is_empty()
        and (every value in link.values {
          db.valuations.row((house_id, object_id))?.valuation == Private(house_id, value.valuation)
        })
    })
}

// An object's history as if the entries that the caller can't read had never been in it, with each
// link's parts in order.
pub fn history(db: State, me: Relative, object_id: Str) -> List<Link> {
  // Every value in it belongs to an entry that I may read.
  claim every link in result {
    every value in link.values {
      any id in value.entry_ids { may_read(db, me, id) }
    }
  }

  claim every link in result {
    every value in link.values { was_written_for_me(db, me, object_id, value.valuation) }
  }

  // Those are the saved values, and none that was given to an entry that I may read is missing.
  claim is_reordered(
    result,
    histories.only_about(history_to_change(db, me, object_id), readable_entries(db, me, object_id)),
  )

  readable = readable_entries(db, me, object_id)
  links = histories.narrowed(history_to_change(db, me, object_id), readable)
  links.map(link => Link {
    id: link.id,
    parts: in_my_order(db, me, readable, link.parts),
    values: link.values,
  })
}

fn readable_entries(db: State, me: Relative, object_id: Str) -> Set<Text> {
  claim every id: Text {
    result.has(id) == (db.links.row((me.house_id, id)) == object_id and may_read(db, me, id))
  }

  Set.of(linked_entry_ids(db, me, object_id).filter(id => may_read(db, me, id)))
}

// `readable` has some of the entries that the caller may read, which saves looking those up.
fn in_my_order(db: State, me: Relative, readable: Set<Text>, parts: [Part]) -> List<Part> {
  claim result.size == parts.size
  claim every id: Text {
    histories.has_part(result, id) == histories.has_part(parts, id)
  }

  claim every part in result {
    every id in part.first_entry_ids { readable.has(id) or may_read(db, me, id) }
  }

  claim every at in 1..result.size { result[at - 1].first_entry_ids <= result[at].first_entry_ids }

  var seen = parts.map(part => Part {
    id: part.id,
    first_entry_ids: part.first_entry_ids.filter(id => readable.has(id) or may_read(db, me, id)),
  })

  seen.sort_by(part => copy part.first_entry_ids)
  seen
}

// They're the same, but for the order of each link's parts.
spec fn is_reordered(links: [Link], saved: [Link]) -> Bool {
  links.size == saved.size
    and (every at in 0..links.size {
      links[at].id == saved[at].id
        and links[at].values == saved[at].values
        and links[at].parts.size == saved[at].parts.size
        and (every id: Text {
          histories.has_part(links[at].parts, id) == histories.has_part(saved[at].parts, id)
        })
    })
}

fn may_read(db: State, me: Relative, entry_id: Str) -> Bool {
  claim result
    == (db.entries.row((me.house_id, entry_id))?.author_id == me.id
      or is_shared(db, me.house_id, me.id, entry_id))

  wording(db, me, entry_id) is not none
}

// It's blank, or was saved for an entry that I may read, by itself or as part of this object.
pub spec fn was_written_for_me(db: State, me: Relative, object_id: Str, given: Valuation) -> Bool {
  given == Valuation {}
    or (any id: Text {
      may_read(db, me, id)
        and (db.valuations.row((me.house_id, id))?.valuation == Private(me.house_id, given)
          or (any link in history_to_change(db, me, object_id) {
            any value in link.values { value.valuation == given and value.entry_ids.has(id) }
          }))
    })
}

// What an entry was given while it wasn't linked.
pub fn valuation(db: State, me: Relative, entry_id: Str) -> Valuation? {
  claim every given: Valuation {
    (result == given)
      == (may_read(db, me, entry_id)
        and db.valuations.row((me.house_id, entry_id))?.valuation == Private(me.house_id, given))
  }

  stored = try db.valuations.get(me.key(entry_id))
  if not may_read(db, me, entry_id) { return none }
  stored.valuation.read(private_rows.read_as(me.house_id))
}

// The pairs of entries that an organizer has said are different objects.
pub fn turned_down(db: State, me: Relative) -> List<(Text, Text)> {
  db.turned_down.all().under(me.house_id).keys().map(key => (copy key.1, copy key.2))
}

// ## Instalments

// The next instalment is made from every room that anyone has finished.
pub fn rooms_for_next(db: State, me: Relative) -> List<Text> { db.finished_rooms(me.house_id) }

// Those of these rooms that the caller hasn't finished.
pub fn left_to_finish(db: State, me: Relative, room_ids: [Text]) -> List<Text> {
  claim result
    == room_ids.filter(room_id => (db.passes.row((me.house_id, room_id, me.id)) else 0) < 1)

  room_ids.filter(room_id => not has_finished(db, me, room_id))
}

pub fn sees_next(db: State, me: Relative) -> Bool {
  claim result == has_caught_up(db, me.house_id, me.id)

  left_to_finish(db, me, rooms_for_next(db, me)).is_empty()
}

// The reader has finished every room that anyone has.
pub spec fn has_caught_up(db: State, house_id: Text, reader_id: Text) -> Bool {
  every room_id: Text {
    every person_id: Text {
      if db.passes.row((house_id, room_id, person_id)) is not none {
        (db.passes.row((house_id, room_id, reader_id)) else 0) >= 1
      }
    }
  }
}

// That's also the latest one's number.
pub fn instalment_count(db: State, me: Relative) -> Int { db.instalments.count_under(me.house_id) }

pub fn instalment(db: State, me: Relative, number: Int) -> Instalment {
  db.instalments.get((me.house_id, number))
    else fail calls.not_found("There's no such instalment. It may have been taken back.")
}

// This is the only way to read what was sent. It returns none if the caller may not see it.
pub fn statement(db: State, me: Relative, number: Int) -> Frozen<Statement>? {
  // What I read is what was saved, and I can read it once I've finished the rooms that it needs.
  claim every sent: Frozen<Statement> {
    (result == sent)
      == (db.instalments.row((me.house_id, number)) is some(saved)
        and saved.statement == Private(me.house_id, sent)
        and (every room_id in saved.room_ids {
          (db.passes.row((me.house_id, room_id, me.id)) else 0) >= 1
        }))
  }

  found = try db.instalments.get((me.house_id, number))
  if not left_to_finish(db, me, found.room_ids).is_empty() { return none }
  found.statement.read(private_rows.read_as(me.house_id))
}

// ## Payments

// This isn't from any room, so the whole family may see it.
pub fn paid(db: State, me: Relative) -> Paid { db.payments.get(me.house_id) else 0 }
