// Linking entries that describe the same object. A link is a row beside the entry, which is never
// touched, so taking the link away brings back the original.
import calls { Seen }
import server/backend { Tx, User }
import server/private_rows { Private }
import ./access { Relative }
import ./histories
import ./inventory { LinkedPick, Pick }
import ./objects { Object }
import ./state { History, Link, SavedHistory, State }

export mutation link(
  user: User,
  edit db: State,
  edit tx: Tx,
  house_id: Text,
  seen: Seen<List<Pick>>,
) {
  me = access.organizer(db, user, house_id)
  picked = inventory.find_all(db, me, seen)
  if picked.size < 2 or Set.of(picked.map(object => copy object.id)).size < picked.size {
    fail calls.invalid("Choose at least two different objects to link.")
  }

  // Another organizer may have linked these objects to entries that the caller can't see yet, and
  // those stay with them.
  parts = picked.map(object => access.as_part(db, me, object.id))
  prove every object in picked { has_linked_entries(db, me.house_id, object) } by {
    shows_linked_entries(db, me.house_id, me.id, object)
  }

  var history = List<Link>()
  for object in picked {
    invariant every key: (Text, Text) {
      db.links.row(key) is none or db.links.row(key) == (old db).links.row(key)
    }

    invariant every key: (Text, Text) {
      db.valuations.row(key) == (old db).valuations.row(key)
        or (db.valuations.row(key) is none and (old db).links.count_by(it => it.object, key) > 0)
    }

    history.append(take_apart(edit db, me, object))
  }

  history.push(Link { id: tx.new_id(), parts })
  put_together(edit db, me, history)
}

// Takes these entries out of the object, and makes each an object of its own again.
export mutation unlink(
  user: User,
  edit db: State,
  house_id: Text,
  seen: Seen<LinkedPick>,
  entry_ids: List<Text>,
) {
  me = access.organizer(db, user, house_id)
  object = inventory.find_linked(db, me, seen)
  own_ids = Set.of(object.entry_ids())
  if not entry_ids.all(id => own_ids.has(id)) {
    fail calls.not_found("That entry isn't part of this object.")
  }

  history = take_apart(edit db, me, object)
  leaving = Set.of(entry_ids)
  staying = histories.entry_ids(history).filter(id => not leaving.has(id))
  put_together(edit db, me, histories.narrowed(history, Set.of(staying)))
}

// Brings back the parts of the last link that joins entries that the caller may see. Undoing a
// later one would seem to them to do nothing, and so give away that something hidden had been
// linked.
export mutation undo(user: User, edit db: State, house_id: Text, seen: Seen<LinkedPick>) {
  me = access.organizer(db, user, house_id)
  object = inventory.find_linked(db, me, seen)
  link_id =
    histories.last_link_id(access.history(db, me, object.id)) else panic("a link joins its entries")
  history = take_apart(edit db, me, object)
  for part in histories.undone(history, link_id) { put_together(edit db, me, part) }
}

// Every change to a linked object is made by these two, which keep its links and its history in
// step. This one leaves each of its entries alone, and returns the history.
pub fn take_apart(edit db: State, me: Relative, object: Object) -> List<Link> {
  claim if object.is_linked() {
    access.is_history_of(old db, me.house_id, object.id, result)
  } else {
    result.is_empty()
  }

  claim every key: (Text, Text) {
    is_taken = key.0 == me.house_id and histories.has_entry(result, key.1)
    db.links.row(key) == if is_taken { none } else { (old db).links.row(key) }
  }

  claim every key: (Text, Text) {
    is_taken = object.is_linked() and key == (me.house_id, object.id)
    db.histories.row(key) == (if is_taken { none } else { (old db).histories.row(key) })
      and db.valuations.row(key) == (if is_taken { none } else { (old db).valuations.row(key) })
  }

  if not object.is_linked() { return [] }
  history = access.history_to_change(db, me, object.id)
  entry_ids = histories.entry_ids(history)
  for done, entry_id in entry_ids {
    invariant every key: (Text, Text) {
      is_taken = key.0 == me.house_id and entry_ids[..done].has(key.1)
      db.links.row(key) == if is_taken { none } else { (old db).links.row(key) }
    }

    db.links.remove(me.key(entry_id))
  }

  db.histories.remove(me.key(object.id))
  db.valuations.remove(me.key(object.id))
  history
}

// An entry that's the only one in its history stays alone, and so has just its own value.
pub fn put_together(edit db: State, me: Relative, history: List<Link>) {
  claim if histories.entry_ids(history).size < 2 { identical(db, old db) }
  claim if histories.entry_ids(history).size >= 2 and history.last() is some(last) {
    db.histories.row((me.house_id, last.id))?.history
        == Private(me.house_id, History { links: history })
      and db.histories.differs_only_at((old db).histories, (me.house_id, last.id))
      and (every key: (Text, Text) {
        is_linked = key.0 == me.house_id and histories.has_entry(history, key.1)
        db.links.row(key) == if is_linked { some(last.id) } else { (old db).links.row(key) }
      })
  }

  entry_ids = histories.entry_ids(history)
  if entry_ids.size < 2 { return }
  object_id = history[history.size - 1].id
  for done, entry_id in entry_ids {
    invariant every key: (Text, Text) {
      is_linked = key.0 == me.house_id and entry_ids[..done].has(key.1)
      db.links.row(key) == if is_linked { some(object_id) } else { (old db).links.row(key) }
    }

    db.links.put(me.key(entry_id), object_id)
  }

  saved = SavedHistory { history: Private(me.house_id, History { links: history }) }
  db.histories.put(me.key(object_id), saved)
}

spec fn has_linked_entries(db: State, house_id: Text, object: Object) -> Bool {
  if object.is_linked() {
    db.links.count_by(it => it.object, (house_id, object.id)) > 0
  } else {
    true
  }
}

proof fn shows_linked_entries(db: State, house_id: Text, reader_id: Text, object: Object) {
  require inventory.is_as_seen(db, house_id, reader_id, object)
  claim has_linked_entries(db, house_id, object)

  prove if object.is_linked() { db.links.row((house_id, object.memories[0].id)) == object.id }
}
