// How the page says which objects a change is for. Its screen may be stale, so it sends back what
// it showed of each, and the change is refused if that's no longer so.
import calls { Seen }
import ./access { Relative }
import ./fingerprints
import ./inventory { history_of, is_as_seen }
import ./objects { Object }
import ./state { Link, State }
import ./undoing
import ./value_warnings { HeldValue }

// How the page names an object. If it has been linked or unlinked since, its entries won't match.
pub data Pick { entry_ids: List<Text> }

pub fn Pick.new(object: Object) -> Pick { Pick { entry_ids: object.entry_ids() } }

// How an object was put together, as far as the caller may see. `last_link_id` is the link that
// undoing would undo, and `fingerprint` is that of the values that it holds.
pub data Makeup { last_link_id: Text?, fingerprint: Text }

pub fn Makeup.new(history: [Link], held: [HeldValue]) -> Makeup {
  Makeup { last_link_id: undoing.last_link_id(history), fingerprint: fingerprints.of(held) }
}

// What someone saw of an object when they decided to take it apart.
pub data LinkedPick { pick: Pick, makeup: Makeup }

// Returns the object that now has each pick's first entry.
fn look_up(db: State, me: Relative, picks: [Pick]) -> List<Object> {
  claim if succeeds {
    result.size == picks.size
      and (every object in result { is_as_seen(db, me.house_id, me.id, object) })
  }

  visible = inventory.visible_objects(db, me)
  positions = inventory.positions_by_entry(visible)
  picks.map(pick => {
    position = positions.get(pick.entry_ids.first() else "")
      else fail calls.not_found("That isn't in the inventory.")
    copy visible[position]
  })
}

// These two fail if an object's entries aren't those that the caller saw.
pub fn find_all(db: State, me: Relative, seen: Seen<List<Pick>>) -> List<Object> {
  claim if succeeds {
    result.size == seen.value.size
      and (every at in 0..result.size {
        is_as_seen(db, me.house_id, me.id, result[at])
          and result[at].entry_ids() == seen.value[at].entry_ids
      })
  }

  picked = look_up(db, me, seen.value)
  seen.check_unchanged(picked.map(object => Pick(object)))
  picked
}

pub fn find_one(db: State, me: Relative, seen: Seen<Pick>) -> Object {
  claim if succeeds {
    is_as_seen(db, me.house_id, me.id, result) and result.entry_ids() == seen.value.entry_ids
  }

  object = copy look_up(db, me, [seen.value])[0]
  seen.check_unchanged(Pick(object))
  object
}

// This also fails if the object has been put together differently since, or given a value that the
// caller wasn't asked about.
pub fn find_linked(db: State, me: Relative, seen: Seen<LinkedPick>) -> Object {
  claim if succeeds {
    is_as_seen(db, me.house_id, me.id, result)
      and result.entry_ids() == seen.value.pick.entry_ids
      and result.memories.size >= 2
      and seen.value.makeup.last_link_id == undoing.last_link_id(history_of(db, me, result))
  }

  object = copy look_up(db, me, [seen.value.pick])[0]
  history = history_of(db, me, object)
  makeup = Makeup(history, value_warnings.held_values(history))
  seen.check_unchanged(LinkedPick { pick: Pick(object), makeup })
  if object.memories.size < 2 { fail calls.invalid("That entry isn't linked to anything.") }
  object
}
