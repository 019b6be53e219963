import icons { Icon }
import ../../share/room_kinds { RoomKind }

pub view RoomEmblem(kind: RoomKind) { <span class="emblem"><Icon name={icon_for(kind)}/></span> }

table icon_for(kind: RoomKind) -> icons.Drawing {
  :living   => icons.sofa
  :kitchen  => icons.cooking_pot
  :dining   => icons.utensils
  :bedroom  => icons.bed_double
  :child    => icons.toy_brick
  :bathroom => icons.bath
  :office   => icons.lamp_desk
  :hall     => icons.door_open
  :laundry  => icons.washing_machine
  :storage  => icons.boxes
  :garage   => icons.wrench
  :outdoors => icons.trees
  :other    => icons.layout_grid
}
