// A house's rooms, which an organizer keeps.
import calls { Edit, Seen }
import unicode
import server/backend { Tx, User }
import ../share/room_kinds { RoomKind }
import ./access
import ./limits
import ./state { Room, RoomName, State }

pub data RoomDetails { name: RoomName, kind: RoomKind = :other }
pub data ShownRoom { key id: Text, details: RoomDetails }

pub fn ShownRoom.new(id: Str, room: Room) -> ShownRoom {
  ShownRoom { id, details: RoomDetails { name: room.name, kind: room.kind } }
}

export query list(user: User, db: State, house_id: Text) -> List<ShownRoom> {
  me = access.relative(db, user, house_id)
  access.rooms(db, me).map(((id, room)) => ShownRoom(id, room))
}

// Returns the new room's id.
export mutation add(
  user: User,
  edit db: State,
  edit tx: Tx,
  house_id: Text,
  details: RoomDetails,
) -> Text {
  me = access.organizer(db, user, house_id)
  limits.check_can_add_room(db, house_id)
  room_id = tx.new_id()
  save(edit db, me, room_id, details)
  room_id
}

export mutation update(
  user: User,
  edit db: State,
  house_id: Text,
  room_id: Text,
  change: Edit<RoomDetails>,
) -> RoomDetails {
  me = access.organizer(db, user, house_id)
  details = change.over(ShownRoom(room_id, access.room(db, me, room_id)).details)
  save(edit db, me, room_id, details)
  details
}

export mutation remove(user: User, edit db: State, house_id: Text, seen: Seen<ShownRoom>) {
  me = access.organizer(db, user, house_id)
  room_id = seen.value.id
  seen.check_unchanged(ShownRoom(room_id, access.room(db, me, room_id)))
  if db.is_begun(house_id, room_id) {
    fail calls.invalid("Someone has already begun that room, so it can be renamed but not removed.")
  }

  db.rooms.remove(me.key(room_id))
}

// The inventory tells rooms apart by name, so no two may share one.
fn save(edit db: State, me: access.Relative, room_id: Str, details: RoomDetails) {
  name_key = unicode.name_key(details.name)
  for (id, room) in access.rooms(db, me) {
    if id != room_id and unicode.name_key(room.name) == name_key {
      fail calls.invalid("There's already a room with that name.", field: "name")
    }
  }

  db.rooms.put(me.key(room_id), Room { name: details.name, kind: details.kind })
}
