// What several screens say about how far people have got in the rooms.
import icons { Icon }
import locale
import ../../share/list_progress { Progress, half_typed }
import ../../src/progress { RoomProgress }

pub fn names_of(people: [Progress]) -> Text { locale.list(people.map(person => copy person.name)) }

// Such as "Kitchen (Ann and Bo)", or none if nobody has a half-typed list there.
pub fn unfinished_lists(tile: RoomProgress) -> Text? {
  people = half_typed(tile.mine, tile.others)
  if people.is_empty() { none } else { "{tile.room.details.name} ({names_of(people)})" }
}

// Leads to a room that's under way, or else to the first that isn't finished.
pub view NextRoomButton(house_id: Text, tiles: List<RoomProgress>) {
  live waiting = tiles.filter(tile => tile.mine.is_under_way or not tile.mine.is_finished)
  live next = @waiting.first_where(tile => tile.mine.is_under_way) else @waiting.first()

  if @next is some(tile) {
    <a class="button primary" href="/houses/{house_id}/rooms/{tile.room.id}/pass">
      "Next: {tile.room.details.name}"
      <Icon name={icons.arrow_right}/>
    </a>
  }
}
