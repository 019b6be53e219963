// A house's first screen, which has a tile for each room and says where to go next.
import router
import ../../share/list_progress { Progress }
import ../../src/progress { RoomProgress }
import ./layout { HouseLayout }
import ./room_emblem { RoomEmblem }
import ./room_progress { NextRoomButton, names_of }

view HouseScreen(house_id: Text) at "/houses/{house_id}" in HouseLayout {
  task go_to_rooms { router.replace("/houses/{house_id}/rooms") }
}

view RoomsScreen(house_id: Text) at "/houses/{house_id}/rooms" in HouseLayout {
  live tiles = await Server.progress.by_room(house_id)
  live finished = @tiles.count(tile => tile.mine.is_finished)

  <title>"Rooms"</title>
  <header>
    <hgroup>
      <h1>"Rooms"</h1>
      <p>
        "Go through each room on your own, without comparing notes. Separate lists reveal what may be missing."
      </p>
    </hgroup>
    <NextRoomButton house_id={house_id} tiles={@tiles}/>
  </header>
  if @tiles.is_empty() {
    <p class="empty">"There are no rooms yet. An organizer adds them under Details."</p>
  } else {
    <label class="my-progress">
      "You've finished {@finished} of {@tiles.size.with_noun("room", "rooms")}"
      <progress value="{@finished}" max="{@tiles.size}"></progress>
    </label>
  }
  <ul class="tiles">
    for tile in @tiles key tile.room.id { <RoomTile house_id={house_id} tile={tile}/> }
  </ul>
}

view RoomTile(house_id: Text, tile: RoomProgress) {
  live finished = tile.others.filter(other => other.is_finished)
  live under_way = tile.others.filter(other => other.is_under_way)

  <li class="card stack" class.finished={tile.mine.is_finished}>
    <div class="row">
      <RoomEmblem kind={tile.room.details.kind}/>
      <StatusBadge mine={tile.mine}/>
    </div>
    <h2>
      if tile.mine.is_finished and not tile.mine.is_under_way {
        <a href="/houses/{house_id}/rooms/{tile.room.id}">{tile.room.details.name}</a>
      } else {
        <a href="/houses/{house_id}/rooms/{tile.room.id}/pass">{tile.room.details.name}</a>
      }
    </h2>
    <div class="others muted">
      if not @finished.is_empty() { <p>"Finished: {names_of(@finished)}"</p> }
      if not @under_way.is_empty() { <p>"Still remembering: {names_of(@under_way)}"</p> }
      if @finished.is_empty() and @under_way.is_empty() { <p>"Nobody else has begun"</p> }
    </div>
  </li>
}

view StatusBadge(mine: Progress) {
  match (mine.is_finished, mine.is_under_way) {
    (false, false) => <span class="badge end">"To do"</span>
    (false, true) => <span class="badge warning end">"Under way"</span>
    (true, true) => <span class="badge warning end">"On another pass"</span>
    (true, false) => <span class="badge success end">"Finished"</span>
  }
}
