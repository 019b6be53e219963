// If people who remember a room separately keep naming the same things, they've probably found most
// of them. If they mostly name different things, there are probably more that nobody has named.
import ./objects { Object }

pub data Overlap { room_id: Text, objects: Size, recalled_by_one: Size }
  where objects >= 1 and recalled_by_one <= objects

// Returns none for a room with no objects, which has no share.
pub fn overlap(objects: [Object], room_id: Str) -> Overlap? {
  claim (result is none) == counted_in(objects, room_id).is_empty()
  claim if result is some(found) { found.room_id == room_id and is_overlap_of(objects, found) }

  in_room = objects.filter(object => object.room_id() == room_id)
  if in_room.is_empty() { return none }
  recalled_by_one = in_room.count(object => object.is_recalled_by_one())
  Overlap { room_id, objects: in_room.size, recalled_by_one }
}

pub spec fn counted_in(objects: [Object], room_id: Str) -> [Object] {
  objects.filter(object => object.memories[0].room_id == room_id)
}

pub spec fn is_overlap_of(objects: [Object], room: Overlap) -> Bool {
  here = counted_in(objects, room.room_id)
  room.objects == here.size
    and room.recalled_by_one == here.count(object => object.is_recalled_by_one())
}

// A room that was added later has a greater id.
pub spec fn is_in_house_order(rooms: [Overlap]) -> Bool {
  every later in 0..rooms.size {
    every earlier in 0..later { rooms[earlier].room_id < rooms[later].room_id }
  }
}

pub fn rank(rooms: [Overlap]) -> List<Overlap> {
  claim is_permutation(result, rooms)
  claim is_ranked(result)

  // Rooms that tie completely stay in the order that they were given.
  claim every room: Overlap { tied_with(result, room) == tied_with(rooms, room) }

  claim if is_in_house_order(rooms) { has_ties_in_house_order(result) }

  var ranked = List<Overlap>()
  for room in rooms {
    invariant is_ranked(ranked)

    position = ranked.find_where(other => goes_above(room, other)) else ranked.size
    prove every i in position..ranked.size { outranks(room, ranked[i]) } by {
      outranks_the_rest(room, ranked[position], ranked[i])
    }

    proof keeps_ties(ranked, position, room)
    ranked.insert(position, room)
  }

  ranked
}

// No room outranks one that's above it.
pub spec fn is_ranked(rooms: [Overlap]) -> Bool {
  every later in 0..rooms.size {
    every earlier in 0..later { not outranks(rooms[later], rooms[earlier]) }
  }
}

// It has the higher share, or the same share and more objects that only one person recalled.
pub spec fn outranks(room: Overlap, other: Overlap) -> Bool {
  if room.recalled_by_one * other.objects == other.recalled_by_one * room.objects {
    room.recalled_by_one > other.recalled_by_one
  } else {
    room.recalled_by_one * other.objects > other.recalled_by_one * room.objects
  }
}

pub spec fn tied_with(rooms: [Overlap], room: Overlap) -> [Overlap] {
  rooms.filter(other => not outranks(other, room) and not outranks(room, other))
}

pub spec fn has_ties_in_house_order(rooms: [Overlap]) -> Bool {
  every later in 0..rooms.size {
    every earlier in 0..later {
      outranks(rooms[earlier], rooms[later]) or rooms[earlier].room_id < rooms[later].room_id
    }
  }
}

proof fn outranks_the_rest(room: Overlap, next: Overlap, later: Overlap) {
  require outranks(room, next) and not outranks(later, next)
  claim outranks(room, later)
}

// A room that's put just above those that it outranks comes last among those that it ties with.
proof fn keeps_ties(ranked: [Overlap], position: Int, room: Overlap) {
  require 0 <= position <= ranked.size
  require every i in position..ranked.size { outranks(room, ranked[i]) }
  claim every other: Overlap {
    tied_with(ranked[..position] + [room] + ranked[position..], other)
      == tied_with(ranked, other) + tied_with([room], other)
  }
}

// The shares are compared by cross-multiplying, so rounding can't make or break a tie.
fn goes_above(room: Overlap, other: Overlap) -> Bool {
  share = i128(room.recalled_by_one) * other.objects
  other_share = i128(other.recalled_by_one) * room.objects
  share > other_share or (share == other_share and room.recalled_by_one > other.recalled_by_one)
}
