// Which rooms probably still hold forgotten belongings.
import server/backend { User }
import ./access
import ./inventory
import ./matches
import ./objects { Object }
import ./ranking
import ./rooms { ShownRoom }
import ./state { State }

// `has_one_list` says that only one person has listed anything there, so its share says little.
pub data RankedRoom {
  room: ShownRoom,
  objects: Int,
  recalled_by_one: Int,
  has_one_list: Bool,
  open_matches: Int,
}

// Each room is in one of these. `unfinished` has those that the caller hasn't been through.
pub data Gaps { ranked: List<RankedRoom>, empty: List<ShownRoom>, unfinished: List<ShownRoom> }

export query by_room(user: User, db: State, house_id: Text) -> Gaps {
  me = access.relative(db, user, house_id)
  objects = inventory.claimed_objects(db, me)
  var gaps = Gaps { ranked: [], empty: [], unfinished: [] }
  var overlaps = List<ranking.Overlap>()
  for (id, room) in access.rooms(db, me) {
    if not access.has_finished(db, me, id) {
      gaps.unfinished.push(ShownRoom(id, room))
    } else if ranking.overlap(objects, id) is some(overlap) {
      overlaps.push(overlap)
    } else {
      gaps.empty.push(ShownRoom(id, room))
    }
  }

  gaps.ranked = ranking.rank(overlaps).map(overlap => RankedRoom {
    room: ShownRoom(overlap.room_id, access.room(db, me, overlap.room_id)),
    objects: overlap.objects,
    recalled_by_one: overlap.recalled_by_one,
    has_one_list: has_one_list(objects, overlap.room_id),
    open_matches: matches.open_pairs(db, me, objects, overlap.room_id).size,
  })

  gaps
}

// This goes by where each entry was typed, and not by where its object counts.
fn has_one_list(objects: [Object], room_id: Str) -> Bool {
  claim result == (any person: Text {
    has_listed(objects, room_id, person)
      and (every other: Text { other == person or not has_listed(objects, room_id, other) })
  })

  here = objects.flat_map(object => object.memories.filter(memory => memory.room_id == room_id))
  prove every memory in here { has_listed(objects, room_id, memory.author_id) }
  prove every person: Text {
    if has_listed(objects, room_id, person) {
      any memory in here { memory.author_id == person }
    }
  }

  first = here.first() else return false
  prove has_listed(objects, room_id, first.author_id)
  here.all(memory => memory.author_id == first.author_id)
}

spec fn has_listed(objects: [Object], room_id: Str, person_id: Str) -> Bool {
  any object in objects {
    any memory in object.memories { memory.room_id == room_id and memory.author_id == person_id }
  }
}
