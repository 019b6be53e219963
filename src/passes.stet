// A pass is one person's walk through one room. What they type stays theirs alone until they finish
// it, and can't be changed after. Whatever they remember later goes in another pass.
import calls { Edit, Seen }
import json { Json }
import server/backend { Tx, User }
import server/private_rows { Private }
import ./access { Relative }
import ./fingerprints
import ./limits
import ./rooms { ShownRoom }
import ./state { Entry, State, Wording }

pub data OwnEntry { key id: Text, wording: Wording }
pub OwnEntry is Json

// Passes are numbered from 1.
pub data Pass { room: ShownRoom, number: Int, entries: List<OwnEntry>, mark: PassMark }

// How the page names a pass. If anything in it has changed since, the fingerprint won't match.
pub data PassMark { room_id: Text, fingerprint: Text }

fn open_pass(db: State, me: Relative, room_id: Str) -> Pass {
  room = ShownRoom(room_id, access.room(db, me, room_id))
  number = db.passes_finished(me.house_id, room_id, me.id) + 1
  entries =
    access.unfinished_entries(db, me, room_id).map(((id, wording)) => OwnEntry { id, wording })
  heading = "{number} {room.details.kind.name} {room.details.name}"
  fingerprint = fingerprints.of([heading, fingerprints.of(entries)])
  Pass { room, number, entries, mark: PassMark { room_id, fingerprint } }
}

export query current(user: User, db: State, house_id: Text, room_id: Text) -> Pass {
  open_pass(db, access.relative(db, user, house_id), room_id)
}

// Returns the new entry's id.
export mutation add(
  user: User,
  edit db: State,
  edit tx: Tx,
  house_id: Text,
  room_id: Text,
  wording: Wording,
) -> Text {
  me = access.relative(db, user, house_id)
  _ = access.room(db, me, room_id)
  limits.check_can_add_entry(db, me.id)
  pass = db.passes_finished(house_id, room_id, me.id) + 1
  entry_id = tx.new_id()
  db.entries.insert(me.key(entry_id), Entry {
    room_id,
    author_id: me.id,
    pass,
    wording: Private(me.id, wording),
  })

  entry_id
}

export mutation update(
  user: User,
  edit db: State,
  house_id: Text,
  entry_id: Text,
  change: Edit<Wording>,
) -> Wording {
  me = access.relative(db, user, house_id)
  (entry, saved) = access.entry_to_change(db, me, entry_id)
  wording = change.over(saved)
  db.entries.put(me.key(entry_id), Entry { ..entry, wording: Private(me.id, wording) })
  wording
}

export mutation remove(user: User, edit db: State, house_id: Text, seen: Seen<OwnEntry>) {
  me = access.relative(db, user, house_id)
  id = seen.value.id
  (_, wording) = access.entry_to_change(db, me, id)
  seen.check_unchanged(OwnEntry { id, wording })
  db.entries.remove(me.key(id))
}

// A pass is only finished as it was shown, so that nobody shares an entry that they haven't seen,
// such as one that they typed on another device.
export mutation finish(user: User, edit db: State, house_id: Text, seen: Seen<PassMark>) {
  me = access.relative(db, user, house_id)
  room_id = seen.value.room_id
  seen.check_unchanged(open_pass(db, me, room_id).mark)
  db.passes.put((house_id, room_id, me.id), db.passes_finished(house_id, room_id, me.id) + 1)
}
