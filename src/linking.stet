// Linking entries that describe the same object. A link is a row beside the entry, which is never
// touched, so taking the link away brings back the original.
part proofs/in_step

import calls { Seen }
import server/backend { Tx, User }
import server/private_rows { Private }
import ../share/money { Money }
import ./access { Relative }
import ./histories
import ./inventory
import ./limits
import ./objects { Object }
import ./older_data
import ./picking { LinkedPick, Pick }
import ./state { History, Link, Part, SavedHistory, State }
import ./undoing

// The linked object keeps one price. `agreed_fall` is the most that the caller has agreed to let
// the others take off their total.
export mutation link(
  user: User,
  edit db: State,
  edit tx: Tx,
  house_id: Text,
  seen: Seen<List<Pick>>,
  agreed_fall: Money = 0,
) {
  claim if succeeds {
    cents_fallen(old db, db, user, house_id) <= agreed_fall.units
  }

  me = access.organizer(db, user, house_id)
  picked = picking.find_all(db, me, seen)
  if picked.size < 2 or Set.of(picked.map(object => copy object.id)).size < picked.size {
    fail calls.invalid("Choose at least two different objects to link.")
  }

  limits.count(edit db, me.id, :links, picked.sum(object => object.memories.size))
  prove every object in picked { has_linked_entries(db, me.house_id, object) } by {
    shows_linked_entries(db, me.house_id, me.id, object)
  }

  // The page foretells the fall by `valuations.lender`, from prices that may have changed since. So
  // it's measured here, and a refusal takes the link back.
  total = inventory.total_for(db, me)
  join(edit db, me, picked, tx.new_id())
  if total - inventory.total_for(db, me) > agreed_fall {
    fail calls.invalid("A price has changed, so nothing was linked. Please look again.")
      .with_code("price_changed")
  }
}

// How much a change took off the total of this user's inventory.
spec fn cents_fallen(before: State, after: State, user: User, house_id: Text) -> Int {
  me = access.relative(before, user, house_id) catch _ { return 0 }
  inventory.total_for(before, me).units - inventory.total_for(after, me).units
}

fn join(edit db: State, me: Relative, picked: [Object], link_id: Text) {
  proved require every object in picked { inventory.is_as_seen(db, me.house_id, me.id, object) }
  proved require picked.size >= 2 and picked.all_distinct(object => object.id)
  spec is_sound =
    is_in_step(old db, me.house_id) and (old db).entries.row((me.house_id, link_id)) is none

  // Just these objects' entries are linked into the new one, even those that the caller can't see.
  claim if is_sound {
    every key: (Text, Text) {
      is_picked = key.0 == me.house_id and is_in_any(old db, me.house_id, picked, key.1)
      db.links.row(key) == if is_picked { some(link_id) } else { (old db).links.row(key) }
    }
  }

  // Its history is theirs, one after another, and then a link of them that has no value.
  claim if is_sound {
    any links: List<Link> {
      is_saved(db, me.house_id, links)
        and links.last() is some(last)
        and last.id == link_id
        and last.values.is_empty()
        and last.parts.map(part => part.id) == picked.map(object => object.id)
        and are_histories_of(old db, me.house_id, picked, links[..links.size - 1])
    }
  }

  // The proofs of the rules need these two, which hold whatever the rows were.
  claim takes_only_older_values(old db, db, me.house_id, picked)
  claim every key: (Text, Text) {
    db.links.row(key) is none
      or db.links.row(key) == (old db).links.row(key)
      or (key.0 == me.house_id
        and db.links.row(key) == link_id
        and db.histories.row((me.house_id, link_id)) is not none)
  }

  // Another organizer may have linked these objects to entries that the caller can't see yet, and
  // those stay with them.
  var parts = List<Part>()
  for done, object in picked {
    invariant parts.size == done and (every at in 0..done { parts[at].id == picked[at].id })

    parts.push(access.as_part(db, me, object.id))
  }

  var history = List<Link>()
  for done, object in picked {
    invariant every key: (Text, Text) {
      db.links.row(key) is none or db.links.row(key) == (old db).links.row(key)
    }

    invariant if is_sound {
      every key: (Text, Text) {
        is_taken =
          key.0 == me.house_id and (any at in 0..done { (old db).links.row(key) == picked[at].id })
        db.links.row(key) == if is_taken { none } else { (old db).links.row(key) }
      }
    }

    invariant every at in done..picked.size {
      key = (me.house_id, picked[at].id)
      db.histories.row(key) == (old db).histories.row(key)
        and db.valuations.row(key) == (old db).valuations.row(key)
    }

    invariant if is_sound {
      are_histories_of(old db, me.house_id, picked[..done], history)
    }

    invariant if is_sound {
      every link in history { (old db).entries.row((me.house_id, link.id)) is none }
    }

    invariant if is_sound {
      every id: Text {
        histories.has_entry(history, id)
          == (any at in 0..done { (old db).links.row((me.house_id, id)) == picked[at].id })
      }
    }

    invariant if is_sound {
      every at in 0..done {
        not picked[at].is_linked() or (any link in history { link.id == picked[at].id })
      }
    }

    own = take_apart(edit db, me, object)
    proof its_history_agrees(old db, me.house_id, object.id, own)
    history.append(own)
  }

  prove parts.map(part => part.id) == picked.map(object => object.id)
  prove every id: Text {
    histories.has_part(parts, id) == (any object in picked { object.id == id })
  }

  history.push(Link { id: link_id, parts })
  prove if is_sound {
    every id: Text {
      histories.has_entry(history, id) == is_in_any(old db, me.house_id, picked, id)
    }
  }

  prove if is_sound {
    histories.has_entry(history, picked[0].memories[0].id)
      and histories.has_entry(history, picked[1].memories[0].id)
  }

  put_together(edit db, me, history)
}

// Takes these entries out of the object, and makes each an object of its own again.
export mutation unlink(
  user: User,
  edit db: State,
  house_id: Text,
  seen: Seen<LinkedPick>,
  entry_ids: List<Text>,
) {
  spec object_id = access.object_id_of(old db, house_id, seen.value.pick.entry_ids.first() else "")
  spec is_done = succeeds and is_in_step(old db, house_id)

  // These entries end up alone, and no other object changes.
  claim if is_done {
    every id in entry_ids { db.links.row((house_id, id)) is none }
  }

  claim if is_done { leaves_others(old db, db, house_id, object_id) }

  // What's saved is the history of just the rest, with their values.
  claim if is_done {
    any whole: List<Link> {
      access.is_history_of(old db, house_id, object_id, whole)
        and (any rest: Set<Text> {
          (every id: Text {
            rest.has(id) == stays(old db, house_id, object_id, entry_ids, id)
          })
            and (any links: List<Link> {
              links == histories.only_about(whole, rest)
                and (is_saved(db, house_id, links) or not histories.has_two_entries(links))
            })
        })
    }
  }

  // They stay together, even those that the caller can't see.
  claim if is_done {
    every id: Text {
      every other: Text {
        if id != other
            and stays(old db, house_id, object_id, entry_ids, id)
            and stays(old db, house_id, object_id, entry_ids, other) {
          db.links.row((house_id, id)) is not none
            and db.links.row((house_id, other)) == db.links.row((house_id, id))
        }
      }
    }
  }

  me = access.organizer(db, user, house_id)
  object = picking.find_linked(db, me, seen)
  own_ids = Set.of(object.entry_ids())
  if not entry_ids.all(id => own_ids.has(id)) {
    fail calls.not_found("That entry isn't part of this object.")
  }

  prove if is_in_step(old db, house_id) {
    every id in entry_ids { db.links.row((house_id, id)) == object.id }
  }

  history = take_apart(edit db, me, object)
  leaving = Set.of(entry_ids)
  staying = Set.of(histories.entry_ids(history).filter(id => not leaving.has(id)))
  prove every id: Text {
    staying.has(id) == (histories.has_entry(history, id) and not entry_ids.has(id))
  }

  rest = histories.narrowed(history, staying)
  put_together(edit db, me, rest)
}

// Brings back the parts of the last link that joins entries that the caller may see. Undoing a
// later one would seem to them to do nothing, and so give away that something hidden had been
// linked.
export mutation undo(user: User, edit db: State, house_id: Text, seen: Seen<LinkedPick>) {
  // What's saved is what's left by undoing the link that the caller was shown.
  claim if succeeds and is_in_step(old db, house_id) {
    object_id = access.object_id_of(old db, house_id, seen.value.pick.entry_ids.first() else "")
    seen.value.makeup.last_link_id is some(link_id)
      and (any whole: List<Link> {
        access.is_history_of(old db, house_id, object_id, whole)
          and (any left: List<List<Link>> {
            undoing.are_histories_in(undoing.lasting_links(whole, link_id), left)
              and is_replaced_by(old db, db, house_id, object_id, left)
          })
      })
  }

  me = access.organizer(db, user, house_id)
  object = picking.find_linked(db, me, seen)
  proof shows_linked_entries(db, me.house_id, me.id, object)
  link_id =
    undoing.last_link_id(access.history(db, me, object.id)) else panic("a link joins its entries")
  history = take_apart(edit db, me, object)
  left = undoing.undone(history, link_id)
  for done, part in left {
    invariant if is_in_step(old db, house_id) {
      is_replaced_by(old db, db, house_id, object.id, left[..done])
    }

    invariant every key: (Text, Text) {
      db.links.row(key) is not some(object_id)
        or db.links.row(key) == (old db).links.row(key)
        or db.histories.row((key.0, object_id)) is not none
    }

    put_together(edit db, me, part)
  }
}

// Every change to a linked object is made by these two, which keep its links and its history in
// step. This one leaves each of its entries alone, and returns the history.
pub fn take_apart(edit db: State, me: Relative, object: Object) -> List<Link> {
  claim if object.is_linked() {
    access.is_history_of(old db, me.house_id, object.id, result)
  } else {
    result.is_empty()
  }

  claim if object.is_linked() and is_in_step(old db, me.house_id) {
    agrees(old db, me.house_id, object.id, result)
  }

  claim every key: (Text, Text) {
    is_taken = key.0 == me.house_id and histories.has_entry(result, key.1)
    db.links.row(key) == if is_taken { none } else { (old db).links.row(key) }
  }

  claim every key: (Text, Text) {
    is_taken = object.is_linked() and key == (me.house_id, object.id)
    db.histories.row(key) == (if is_taken { none } else { (old db).histories.row(key) })
      and db.valuations.row(key) == (if is_taken { none } else { (old db).valuations.row(key) })
  }

  if not object.is_linked() { return [] }
  history = access.history_to_change(db, me, object.id)
  proof its_history_agrees(db, me.house_id, object.id, history)
  entry_ids = histories.entry_ids(history)
  for done, entry_id in entry_ids {
    invariant every key: (Text, Text) {
      is_taken = key.0 == me.house_id and entry_ids[..done].has(key.1)
      db.links.row(key) == if is_taken { none } else { (old db).links.row(key) }
    }

    db.links.remove(me.key(entry_id))
  }

  db.histories.remove(me.key(object.id))
  older_data.remove_value_row(edit db, me.key(object.id))
  history
}

// An entry that's the only one in its history stays alone, and so has just its own value.
pub fn put_together(edit db: State, me: Relative, history: List<Link>) {
  claim if histories.has_two_entries(history) { is_put_together(old db, db, me.house_id, history) }
  claim identical(db, old db) or is_put_together(old db, db, me.house_id, history)

  entry_ids = histories.entry_ids(history)
  if entry_ids.size < 2 { return }
  object_id = history[history.size - 1].id
  for done, entry_id in entry_ids {
    invariant every key: (Text, Text) {
      is_linked = key.0 == me.house_id and entry_ids[..done].has(key.1)
      db.links.row(key) == if is_linked { some(object_id) } else { (old db).links.row(key) }
    }

    db.links.put(me.key(entry_id), object_id)
  }

  saved = SavedHistory { history: Private(me.house_id, History { links: history }) }
  db.histories.put(me.key(object_id), saved)
}
