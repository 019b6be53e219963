// How far everyone has got in each room. The whole family sees this, so it says nothing of what
// anyone typed, or how much.
import server/backend { User }
import ../share/list_progress { Progress }
import ./access { Relative }
import ./account
import ./rooms { ShownRoom }
import ./state { State }

pub data RoomProgress { room: ShownRoom, mine: Progress, others: List<Progress> }

export query by_room(user: User, db: State, house_id: Text) -> List<RoomProgress> {
  progress_for(db, access.relative(db, user, house_id))
}

pub fn progress_for(db: State, me: Relative) -> List<RoomProgress> {
  access.rooms(db, me).map(((id, room)) => room_progress(db, me, ShownRoom(id, room)))
}

fn room_progress(db: State, me: Relative, room: ShownRoom) -> RoomProgress {
  under_way = access.people_under_way(db, me, room.id)
  other_ids = access.people_in_room(db, me, room.id).filter(id => id != me.id)
  RoomProgress {
    room,
    mine: progress_of(db, me, room.id, me.id, under_way),
    others: other_ids.map(id => progress_of(db, me, room.id, id, under_way)),
  }
}

fn progress_of(
  db: State,
  me: Relative,
  room_id: Str,
  person_id: Str,
  under_way: Set<Text>,
) -> Progress {
  Progress {
    name: account.name_of(db, person_id),
    is_finished: db.passes_finished(me.house_id, room_id, person_id) >= 1,
    is_under_way: under_way.has(person_id),
  }
}
