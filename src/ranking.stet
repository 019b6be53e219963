// If people who remember a room separately keep naming the same things, they've probably found most
// of them. If they mostly name different things, there are probably more that nobody has named.
import ./objects { Object }

pub data Overlap { room_id: Text, objects: Size, recalled_by_one: Size }
  where objects >= 1 and recalled_by_one <= objects

// Returns none for a room with no objects, which has no share.
pub fn overlap(objects: [Object], room_id: Str) -> Overlap? {
  spec here = objects.filter(object => object.memories[0].room_id == room_id)
  claim (result is none) == here.is_empty()
  claim if result is some(found) {
    found.room_id == room_id
      and found.objects == here.size
      and found.recalled_by_one == here.count(object => object.is_recalled_by_one())
  }

  in_room = objects.filter(object => object.room_id() == room_id)
  if in_room.is_empty() { return none }
  recalled_by_one = in_room.count(object => object.is_recalled_by_one())
  Overlap { room_id, objects: in_room.size, recalled_by_one }
}

// Rooms that tie completely stay in the order that they were given.
pub fn rank(rooms: [Overlap]) -> List<Overlap> {
  claim is_permutation(result, rooms)

  // No room has a higher share than the one above it.
  claim every i in 1..result.size {
    result[i].recalled_by_one * result[i - 1].objects
      <= result[i - 1].recalled_by_one * result[i].objects
  }

  var ranked = List<Overlap>()
  for room in rooms {
    position = ranked.find_where(other => goes_above(room, other)) else ranked.size
    ranked.insert(position, room)
  }

  ranked
}

// The shares are compared by cross-multiplying, so rounding can't make or break a tie.
fn goes_above(room: Overlap, other: Overlap) -> Bool {
  share = i128(room.recalled_by_one) * other.objects
  other_share = i128(other.recalled_by_one) * room.objects
  share > other_share or (share == other_share and room.recalled_by_one > other.recalled_by_one)
}
