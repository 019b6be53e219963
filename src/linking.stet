// Linking entries that describe the same object. A link is a row beside the entry, which is never
// touched, so taking the link away brings back the original.
import calls { Seen }
import server/backend { Tx, User }
import ./access { Relative }
import ./inventory { Pick }
import ./objects { Object }
import ./state { SavedValuation, State }

export mutation link(
  user: User,
  edit db: State,
  edit tx: Tx,
  house_id: Text,
  seen: Seen<List<Pick>>,
) {
  me = access.organizer(db, user, house_id)
  picked = inventory.find_all(db, me, seen)
  if picked.size < 2 or Set.of(picked.map(object => copy object.id)).size < picked.size {
    fail calls.invalid("Choose at least two different objects to link.")
  }

  object_id = tx.new_id()
  for object in picked { merge_into(edit db, me, object_id, object) }
}

fn merge_into(edit db: State, me: Relative, object_id: Str, object: Object) {
  // Another organizer may have linked this object to entries that the caller can't see yet, and
  // those have to stay with it.
  linked = access.linked_entry_ids(db, me, object.id)
  if linked.is_empty() { return db.links.put(me.key(object.id), object_id) }
  for entry_id in linked { db.links.put(me.key(entry_id), object_id) }

  // The old link is gone, so its value passes to the new one, unless that already has a price.
  valuation = access.valuation(db, me, object.id) else return
  db.valuations.remove(me.key(object.id))
  if access.valuation(db, me, object_id)?.price is none {
    db.valuations.put(me.key(object_id), SavedValuation(me.house_id, valuation))
  }
}

// Takes these entries out of the object, and makes each an object of its own again.
export mutation unlink(
  user: User,
  edit db: State,
  house_id: Text,
  seen: Seen<Pick>,
  entry_ids: List<Text>,
) {
  me = access.organizer(db, user, house_id)
  object = inventory.find_one(db, me, seen)
  if object.memories.size < 2 { fail calls.invalid("That entry isn't linked to anything.") }

  own_ids = Set.of(object.entry_ids())
  for entry_id in entry_ids {
    if not own_ids.has(entry_id) {
      fail calls.not_found("That entry isn't part of this object.")
    }

    db.links.remove(me.key(entry_id))
  }

  // Once fewer than two entries are left, the link and its value go.
  remaining = access.linked_entry_ids(db, me, object.id)
  if remaining.size >= 2 { return }
  for entry_id in remaining { db.links.remove(me.key(entry_id)) }
  db.valuations.remove(me.key(object.id))
}
