// The list in which an organizer adds, renames and removes rooms.
import calls
import editing { Draft }
import icons { Icon }
import ../../share/room_kinds { RoomKind }
import ../../src/rooms { RoomDetails, ShownRoom }
import ./layout { Field }
import ./room_emblem { RoomEmblem }

pub view RoomEditor(house_id: Text, all_rooms: List<ShownRoom>) {
  var draft = Draft<RoomDetails>.blank()

  <ul class="list">
    for room in all_rooms { <RoomRow house_id={house_id} room={room}/> }
  </ul>
  <form
    class="card row"
    edits={edit @draft}
    key={house_id}
    on.submit={
      _ = await Server.rooms.add(house_id, form)
      form.reset()
    }
  >
    <RoomFields label="Another room" room={edit @draft}/>
    <button>"Add room"</button>
  </form>
}

view RoomRow(house_id: Text, room: ShownRoom) {
  live name = room.details.name
  live decision = calls.deciding_on(room)
  var is_editing = false

  <li>
    if @is_editing {
      <RenameForm house_id={house_id} room={room} on.close={@is_editing = false}/>
    } else {
      <RoomEmblem kind={room.details.kind}/>
      <div><strong class="room-name">{@name}</strong></div>
      <button class="ghost icon" aria-label="Rename {@name}" on.click={@is_editing = true}>
        <Icon name={icons.pencil}/>
      </button>
      <button
        class="ghost icon"
        aria-label="Remove {@name}"
        on.click={await Server.rooms.remove(house_id, @decision.seen)}
      >
        <Icon name={icons.trash_2}/>
      </button>
    }
  </li>
}

view RenameForm(house_id: Text, room: ShownRoom, on.close) {
  var draft = Draft.of(room.details)

  <form
    class="row"
    edits={edit @draft}
    key={room.id}
    on.submit={
      await Server.rooms.update(house_id, room.id, form)
      on.close()
    }
  >
    <RoomFields label="Room's name" room={edit @draft}/>
    <button class="primary">"Save"</button>
    <button type="button" class="ghost" on.click={on.close()}>"Cancel"</button>
  </form>
}

view RoomFields(label: Str, edit room: Draft<RoomDetails>) {
  <Field label={label} value={edit @room.name} placeholder="Maya's bedroom" required/>
  <label>
    "Kind"
    <select value={edit @room.kind}>
      for kind in RoomKind.all { <option value={kind.name}>{kind.label}</option> }
    </select>
  </label>
}
