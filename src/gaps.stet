// Which rooms probably still hold forgotten belongings.
import server/backend { User }
import ./access
import ./inventory
import ./matches
import ./objects { Object }
import ./ranking
import ./rooms { ShownRoom }
import ./state { State }

// `has_one_list` says that only one person has listed anything, so nothing could overlap yet.
pub data RankedRoom {
  room: ShownRoom,
  objects: Int,
  recalled_by_one: Int,
  has_one_list: Bool,
  open_matches: Int,
}

// Each room is in one of these. `unfinished` has those that the caller hasn't been through.
pub data Gaps { ranked: List<RankedRoom>, empty: List<ShownRoom>, unfinished: List<ShownRoom> }

export query by_room(user: User, db: State, house_id: Text) -> Gaps {
  me = access.relative(db, user, house_id)
  objects = inventory.claimed_objects(db, me)
  var gaps = Gaps { ranked: [], empty: [], unfinished: [] }
  var overlaps = List<ranking.Overlap>()
  for (id, room) in access.rooms(db, me) {
    if not access.has_finished(db, me, id) {
      gaps.unfinished.push(ShownRoom(id, room))
    } else if ranking.overlap(objects, id) is some(overlap) {
      overlaps.push(overlap)
    } else {
      gaps.empty.push(ShownRoom(id, room))
    }
  }

  gaps.ranked = ranking.rank(overlaps).map(overlap => RankedRoom {
    room: ShownRoom(overlap.room_id, access.room(db, me, overlap.room_id)),
    objects: overlap.objects,
    recalled_by_one: overlap.recalled_by_one,
    has_one_list: count_people(objects, overlap.room_id) == 1,
    open_matches: matches.open_pairs(db, me, objects, overlap.room_id).size,
  })

  gaps
}

fn count_people(objects: [Object], room_id: Str) -> Int {
  in_room = objects.filter(object => object.room_id() == room_id)
  Set.of(in_room.flat_map(object => object.people())).size
}
