// No entry is in two of the inventory's lines, so a line that was sent follows just one object.
part of inventory

pub spec fn share_no_entry(lines: [ShownObject]) -> Bool {
  lines.all_distinct(line => line.id)
    and (every first in lines {
      every second in lines {
        every entry in first.entries {
          first.id == second.id or (every other in second.entries { other.id != entry.id })
        }
      }
    })
}

// What this requires is what `visible_objects` and `inventory_for` claim.
pub proof fn lines_share_no_entry(
  db: State,
  me: Relative,
  visible: [Object],
  lines: [ShownObject],
) {
  require every object in visible { is_as_seen(db, me.house_id, me.id, object) }
  require visible.all_distinct(object => object.id)
  require is_permutation(lines.map(line => line.id), visible.map(object => object.memories[0].id))
  require every line in lines {
    any object in visible { is_line_for(db, me, object, line) }
  }

  claim share_no_entry(lines)

  prove every object in visible {
    access.object_id_of(db, me.house_id, object.memories[0].id) == object.id
  }

  prove visible.all_distinct(object => object.memories[0].id)
  prove lines.all_distinct(line => line.id)
  prove every line in lines {
    every object in visible {
      if is_line_for(db, me, object, line) {
        every entry in line.entries { access.object_id_of(db, me.house_id, entry.id) == object.id }
      }
    }
  } by {
    has_its_own_entries(db, me, object, line)
  }
}

proof fn has_its_own_entries(db: State, me: Relative, object: Object, line: ShownObject) {
  require is_as_seen(db, me.house_id, me.id, object)
  claim if is_line_for(db, me, object, line) {
    every entry in line.entries { access.object_id_of(db, me.house_id, entry.id) == object.id }
  }

  if is_line_for(db, me, object, line) {
    prove line.entries.size == object.memories.size
    prove every at in 0..line.entries.size { line.entries[at].id == object.memories[at].id }
  }
}
