import icons { Icon }
import ../../share/room_kinds { RoomKind }
import ../../src/rooms { RoomDetails }

// The top of a screen that's about one room. `children` is a sentence to go under its name.
pub view RoomHeading(room: RoomDetails, children: view()) {
  <title>{room.name}</title>
  <div class="room-heading">
    <RoomEmblem kind={room.kind}/>
    <hgroup><h1>{room.name}</h1><p>children()</p></hgroup>
  </div>
}

pub view RoomEmblem(kind: RoomKind) { <span class="emblem"><Icon name={icon_for(kind)}/></span> }

table icon_for(kind: RoomKind) -> icons.Drawing {
  :living   => icons.sofa
  :kitchen  => icons.cooking_pot
  :dining   => icons.utensils
  :bedroom  => icons.bed_double
  :child    => icons.toy_brick
  :bathroom => icons.bath
  :office   => icons.lamp_desk
  :hall     => icons.door_open
  :laundry  => icons.washing_machine
  :storage  => icons.boxes
  :garage   => icons.wrench
  :outdoors => icons.trees
  :other    => icons.layout_grid
}
