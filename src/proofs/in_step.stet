// The terms of the claims in linking.stet, beginning with what they take for granted of the rows.
part of linking

// A linked object has at least two entries, its history has just those and ends in the object, and
// no link has an entry's id. That isn't proved, but invariants.stet checks it after every change.
pub spec fn is_in_step(db: State, house_id: Text) -> Bool {
  (every id: Text {
    if db.links.row((house_id, id)) is some(object_id) {
      db.entries.row((house_id, id)) is not none
        and db.entries.row((house_id, object_id)) is none
        and (any other: Text { other != id and db.links.row((house_id, other)) == object_id })
    }
  })
    and (every object_id: Text {
      every links: List<Link> {
        if db.histories.row((house_id, object_id))?.history
            == Private(house_id, History { links }) {
          agrees(db, house_id, object_id, links)
        }
      }
    })
}

// Otherwise those claims could be true of no rows at all.
pub proof fn a_new_server_is_in_step(house_id: Text) { claim is_in_step(State {}, house_id) }

// An object from the first release has no history saved, but the one that's made for it agrees too.
pub proof fn its_history_agrees(db: State, house_id: Text, object_id: Text, links: List<Link>) {
  claim if is_in_step(db, house_id) and access.is_history_of(db, house_id, object_id, links) {
    agrees(db, house_id, object_id, links)
  }

  if db.histories.row((house_id, object_id)) is none
      and access.is_history_of(db, house_id, object_id, links)
      and is_in_step(db, house_id)
      and links.last() is some(link) {
    prove histories.has_part(link.parts, link.parts[0].id)
  }
}

pub spec fn agrees(db: State, house_id: Text, object_id: Text, links: [Link]) -> Bool {
  (every id: Text {
    histories.has_entry(links, id) == (db.links.row((house_id, id)) == object_id)
  })
    and (every link in links { db.entries.row((house_id, link.id)) is none })
    and (links.last() is not some(last)
      or (last.id == object_id and histories.has_two_entries(links)))
}

pub spec fn is_saved(db: State, house_id: Text, links: List<Link>) -> Bool {
  links.last() is some(last)
    and db.histories.row((house_id, last.id))?.history == Private(house_id, History { links })
}

pub spec fn has_linked_entries(db: State, house_id: Text, object: Object) -> Bool {
  if object.is_linked() {
    db.links.count_by(it => it.object, (house_id, object.id)) > 0
  } else {
    true
  }
}

pub proof fn shows_linked_entries(db: State, house_id: Text, reader_id: Text, object: Object) {
  require inventory.is_as_seen(db, house_id, reader_id, object)
  claim has_linked_entries(db, house_id, object)
}

pub spec fn leaves_others(before: State, after: State, house_id: Text, object_id: Text) -> Bool {
  every key: (Text, Text) {
    (key.0 == house_id and before.links.row(key) == object_id)
      or after.links.row(key) == before.links.row(key)
  }
}

pub spec fn stays(
  before: State,
  house_id: Text,
  object_id: Text,
  leaving: [Text],
  id: Text,
) -> Bool {
  before.links.row((house_id, id)) == object_id and not leaving.has(id)
}

// The history is saved under its last link, which its entries are linked into, and nothing else
// changes.
pub spec fn is_put_together(
  before: State,
  after: State,
  house_id: Text,
  links: List<Link>,
) -> Bool {
  links.last() is some(last)
    and is_saved(after, house_id, links)
    and after.histories.differs_only_at(before.histories, (house_id, last.id))
    and (every key: (Text, Text) {
      is_linked = key.0 == house_id and histories.has_entry(links, key.1)
      after.links.row(key) == if is_linked { some(last.id) } else { before.links.row(key) }
    })
}

spec fn is_in_any(db: State, house_id: Text, objects: [Object], entry_id: Text) -> Bool {
  db.entries.row((house_id, entry_id)) is not none
    and (any object in objects { object.id == access.object_id_of(db, house_id, entry_id) })
}

spec fn are_histories_of(db: State, house_id: Text, objects: [Object], links: [Link]) -> Bool {
  last = objects.last() else return links.is_empty()
  earlier = objects[..objects.size - 1]
  if not last.is_linked() { return are_histories_of(db, house_id, earlier, links) }
  any own: List<Link> {
    access.is_history_of(db, house_id, last.id, own)
      and own.size <= links.size
      and links[links.size - own.size..] == own
      and are_histories_of(db, house_id, earlier, links[..links.size - own.size])
  }
}

// A value that's saved under a linked object's own id is from the first release.
spec fn takes_only_older_values(
  before: State,
  after: State,
  house_id: Text,
  objects: [Object],
) -> Bool {
  every key: (Text, Text) {
    after.valuations.row(key) == before.valuations.row(key)
      or (after.valuations.row(key) is none
        and (any object in objects { object.is_linked() and key == (house_id, object.id) }))
  }
}

// An entry that's in one of these histories is linked by one. The object's other entries are alone,
// and all the rest are as they were.
pub spec fn is_replaced_by(
  before: State,
  after: State,
  house_id: Text,
  object_id: Text,
  parts: [List<Link>],
) -> Bool {
  (every key: (Text, Text) {
    is_in_part = key.0 == house_id
      and (any part in parts {
        histories.has_entry(part, key.1) and after.links.row(key) == part.last()?.id
      })

    was_in_object = key.0 == house_id and before.links.row(key) == object_id
    is_in_part or after.links.row(key) == if was_in_object { none } else { before.links.row(key) }
  })
    and (every part in parts {
      if histories.has_two_entries(part) {
        (every id: Text {
          not histories.has_entry(part, id) or after.links.row((house_id, id)) is not none
        })
          and (any saved in parts {
            saved.last()?.id == part.last()?.id and is_saved(after, house_id, saved)
          })
      }
    })
}
