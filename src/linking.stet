// Linking entries that describe the same object. A link is a row beside the entry, which is never
// touched, so taking the link away brings back the original.
import calls { Seen }
import server/backend { Tx, User }
import ./access { Relative }
import ./inventory { Pick }
import ./objects { Object }
import ./state { State }

export mutation link(
  user: User,
  edit db: State,
  edit tx: Tx,
  house_id: Text,
  seen: Seen<List<Pick>>,
) {
  me = access.organizer(db, user, house_id)
  picked = inventory.find_all(db, me, seen)
  if Set.of(picked.map(object => copy object.id)).size < 2 {
    fail calls.invalid("Choose at least two different objects to link.")
  }

  object_id = tx.new_id()
  for object in picked {
    for entry_id in all_entry_ids(db, me, object) { db.links.put(me.key(entry_id), object_id) }
  }
}

// Takes these entries out of the object, and makes each an object of its own again.
export mutation unlink(
  user: User,
  edit db: State,
  house_id: Text,
  seen: Seen<Pick>,
  entry_ids: List<Text>,
) {
  me = access.organizer(db, user, house_id)
  object = inventory.find_one(db, me, seen)
  own_ids = Set.of(object.entry_ids())
  for entry_id in entry_ids {
    if not own_ids.has(entry_id) {
      fail calls.not_found("That entry isn't part of this object.")
    }

    db.links.remove(me.key(entry_id))
  }

  // One entry is no longer a link.
  if access.linked_entry_ids(db, me, object.id) is [last] { db.links.remove(me.key(last)) }
}

// Another organizer may have linked this object to entries that the caller can't see yet. Those
// have to stay with it.
fn all_entry_ids(db: State, me: Relative, object: Object) -> List<Text> {
  linked = access.linked_entry_ids(db, me, object.id)
  if linked.is_empty() { object.entry_ids() } else { linked }
}
