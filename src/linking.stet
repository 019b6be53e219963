// Linking entries that describe the same object. A link is a row beside the entry, which is never
// touched, so taking the link away brings back the original.
import calls { Seen }
import server/backend { Tx, User }
import server/private_rows { Private }
import ./access { Relative }
import ./histories
import ./inventory { LinkedPick, Pick }
import ./objects { Object }
import ./state { History, Link, SavedHistory, State }

export mutation link(
  user: User,
  edit db: State,
  edit tx: Tx,
  house_id: Text,
  seen: Seen<List<Pick>>,
) {
  me = access.organizer(db, user, house_id)
  picked = inventory.find_all(db, me, seen)
  if picked.size < 2 or Set.of(picked.map(object => copy object.id)).size < picked.size {
    fail calls.invalid("Choose at least two different objects to link.")
  }

  // Another organizer may have linked these objects to entries that the caller can't see yet, and
  // those stay with them.
  parts = picked.map(object => access.as_part(db, me, object.id))
  var history = List<Link>()
  for object in picked { history.append(take_apart(edit db, me, object)) }
  history.push(Link { id: tx.new_id(), parts })
  put_together(edit db, me, history)
}

// Takes these entries out of the object, and makes each an object of its own again.
export mutation unlink(
  user: User,
  edit db: State,
  house_id: Text,
  seen: Seen<LinkedPick>,
  entry_ids: List<Text>,
) {
  me = access.organizer(db, user, house_id)
  object = inventory.find_linked(db, me, seen)
  own_ids = Set.of(object.entry_ids())
  if not entry_ids.all(id => own_ids.has(id)) {
    fail calls.not_found("That entry isn't part of this object.")
  }

  history = take_apart(edit db, me, object)
  leaving = Set.of(entry_ids)
  staying = histories.entry_ids(history).filter(id => not leaving.has(id))
  put_together(edit db, me, histories.narrowed(history, Set.of(staying)))
}

// Brings back the parts of the last link that joins entries that the caller may see. Undoing a
// later one would seem to them to do nothing, and so give away that something hidden had been
// linked.
export mutation undo(user: User, edit db: State, house_id: Text, seen: Seen<LinkedPick>) {
  me = access.organizer(db, user, house_id)
  object = inventory.find_linked(db, me, seen)
  link_id =
    histories.last_link_id(access.history(db, me, object.id)) else panic("a link joins its entries")
  history = take_apart(edit db, me, object)
  for part in histories.undone(history, link_id) { put_together(edit db, me, part) }
}

// Every change to a linked object is made by these two, which keep its links and its history in
// step. This one leaves each of its entries alone, and returns the history.
pub fn take_apart(edit db: State, me: Relative, object: Object) -> List<Link> {
  if not object.is_linked() { return [] }
  history = access.history_to_change(db, me, object.id)
  for entry_id in histories.entry_ids(history) { db.links.remove(me.key(entry_id)) }
  db.histories.remove(me.key(object.id))
  db.valuations.remove(me.key(object.id))
  history
}

// An entry that's the only one in its history stays alone, and so has just its own value.
pub fn put_together(edit db: State, me: Relative, history: [Link]) {
  entry_ids = histories.entry_ids(history)
  if entry_ids.size < 2 { return }
  object_id = history[history.size - 1].id
  for entry_id in entry_ids { db.links.put(me.key(entry_id), object_id) }
  saved = SavedHistory { history: Private(me.house_id, History { links: history }) }
  db.histories.put(me.key(object_id), saved)
}
