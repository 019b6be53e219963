// Which rooms probably still hold forgotten belongings.
import server/backend { User }
import ./access { Relative }
import ./inventory
import ./matches
import ./objects { Object }
import ./ranking
import ./rooms { ShownRoom }
import ./state { State }

// `has_one_list` says that only one person has listed anything there, so its share says little.
pub data RankedRoom {
  room: ShownRoom,
  objects: Int,
  recalled_by_one: Int,
  has_one_list: Bool,
  open_matches: Int,
}

// Each room is in one of these. `unfinished` has those that the caller hasn't been through.
pub data Gaps { ranked: List<RankedRoom>, empty: List<ShownRoom>, unfinished: List<ShownRoom> }

export query by_room(user: User, db: State, house_id: Text) -> Gaps {
  // The objects are those that I may see, apart from any that are left off the claim.
  claim if succeeds {
    me = access.relative(db, user, house_id)
    claimed = inventory.claimed_among(db, me, inventory.visible_objects(db, me))
    is_ranking_of(db, me, claimed, result.ranked)
  }

  me = access.relative(db, user, house_id)
  visible = inventory.visible_objects(db, me)
  objects = inventory.claimed_among(db, me, visible)
  var gaps = Gaps { ranked: [], empty: [], unfinished: [] }
  var overlaps = List<ranking.Overlap>()
  all_rooms = access.rooms(db, me)
  for done, (id, room) in all_rooms {
    invariant every found in overlaps {
      any at in 0..done { all_rooms[at].0 == found.room_id }
    }

    invariant every found in overlaps {
      access.has_finished(db, me, found.room_id) and ranking.is_overlap_of(objects, found)
    }

    invariant every at in 0..done {
      if access.has_finished(db, me, all_rooms[at].0)
          and not ranking.counted_in(objects, all_rooms[at].0).is_empty() {
        any found in overlaps { found.room_id == all_rooms[at].0 }
      }
    }

    invariant ranking.is_in_house_order(overlaps)

    if not access.has_finished(db, me, id) {
      gaps.unfinished.push(ShownRoom(id, room))
    } else if ranking.overlap(objects, id) is some(overlap) {
      overlaps.push(overlap)
    } else {
      gaps.empty.push(ShownRoom(id, room))
    }
  }

  answers = matches.Answers(db, me, visible)
  gaps.ranked = ranking.rank(overlaps).map(overlap => RankedRoom {
    room: ShownRoom(overlap.room_id, access.room(db, me, overlap.room_id)),
    objects: overlap.objects,
    recalled_by_one: overlap.recalled_by_one,
    has_one_list: has_one_list(objects, overlap.room_id),
    open_matches: matches.open_pairs(visible, answers, overlap.room_id).size,
  })

  gaps
}

spec fn is_ranking_of(db: State, me: Relative, objects: [Object], ranked: [RankedRoom]) -> Bool {
  // Each room that I've finished is there if an object counts in it, and no other is.
  (every id: Text {
    (any found in ranked { found.room.id == id })
      == (db.rooms.row((me.house_id, id)) is not none
        and (db.passes.row((me.house_id, id, me.id)) else 0) >= 1
        and not ranking.counted_in(objects, id).is_empty())
  })
    and (every found in ranked {
      here = ranking.counted_in(objects, found.room.id)
      found.objects == here.size
        and found.recalled_by_one == here.count(object => object.is_recalled_by_one())
    })
    and (every later in 0..ranked.size {
      every earlier in 0..later { comes_before(ranked[earlier], ranked[later]) }
    })
}

// By share, then by how many objects only one person recalled, and then in the house's order.
spec fn comes_before(room: RankedRoom, other: RankedRoom) -> Bool {
  (share, other_share) =
    (room.recalled_by_one * other.objects, other.recalled_by_one * room.objects)
  if share != other_share { return share > other_share }
  if room.recalled_by_one != other.recalled_by_one {
    return room.recalled_by_one > other.recalled_by_one
  }

  room.room.id < other.room.id
}

// This goes by where each entry was typed, and not by where its object counts.
fn has_one_list(objects: [Object], room_id: Str) -> Bool {
  claim result == (any person: Text {
    has_listed(objects, room_id, person)
      and (every other: Text { other == person or not has_listed(objects, room_id, other) })
  })

  here = objects.flat_map(object => object.memories.filter(memory => memory.room_id == room_id))
  prove every memory in here { has_listed(objects, room_id, memory.author_id) }
  prove every person: Text {
    if has_listed(objects, room_id, person) {
      any memory in here { memory.author_id == person }
    }
  }

  first = here.first() else return false
  here.all(memory => memory.author_id == first.author_id)
}

spec fn has_listed(objects: [Object], room_id: Str, person_id: Str) -> Bool {
  any object in objects {
    any memory in object.memories { memory.room_id == room_id and memory.author_id == person_id }
  }
}
