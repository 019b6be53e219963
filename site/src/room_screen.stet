// What the whole family remembered in one room.
import icons { Icon }
import ../../share/money { Currency }
import ../../src/gaps { RankedRoom }
import ../../src/houses
import ../../src/inventory { ShownObject }
import ../../src/progress { RoomProgress }
import ./layout { HouseLayout }
import ./link_bar { LinkBar }
import ./match_cards { MatchCards }
import ./object_row { ObjectRow }
import ./overlap_picture { OverlapPicture, Verdict, share_text }
import ./room_emblem { RoomHeading }
import ./room_progress { NextRoomButton, names_of }
import ./shown_objects { by_name }

view RoomScreen(
  house_id: Text,
  room_id: Text,
) at "/houses/{house_id}/rooms/{room_id}" in HouseLayout {
  live house = await Server.houses.one(house_id)
  live list = await Server.inventory.in_room(house_id, room_id)
  live tiles = await Server.progress.by_room(house_id)
  live found = await Server.gaps.by_room(house_id)
  live here = @tiles.first_where(tile => tile.room.id == room_id)

  <header>
    <RoomHeading room={@list.room.details}>
      if @here is some(tile) { {whose_lists(tile)} }
    </RoomHeading>
    if @list.objects is not none {
      <div class="row">
        <a class="button" href="/houses/{house_id}/rooms/{room_id}/pass">
          <Icon name={icons.plus}/>
          "Take another pass"
        </a>
        <NextRoomButton house_id={house_id} tiles={@tiles}/>
      </div>
    }
  </header>
  if @list.objects is some(objects) {
    <div class="with-aside">
      <div class="stack">
        if @found.ranked.first_where(it => it.room.id == room_id) is some(ranked) {
          <OverlapCard ranked={ranked}/>
        }
        if @list.is_organizer {
          <MatchCards house_id={house_id} room_id={room_id} currency={@house.details.currency}/>
        }
      </div>
      <div class="stack">
        <ObjectList
          house_id={house_id}
          objects={objects}
          room={@list.room.details.name}
          currency={@house.details.currency}
          is_organizer={@list.is_organizer}
        />
      </div>
    </div>
  } else {
    <div class="empty">
      <Icon name={icons.eye_off}/>
      <p>"You'll see what the others remembered here once you've finished your own list."</p>
      <a class="button primary" href="/houses/{house_id}/rooms/{room_id}/pass">
        "Go through this room"
      </a>
    </div>
  }
}

view OverlapCard(ranked: RankedRoom) {
  <div class="card stack">
    <div class="row">
      <strong class="share">{share_text(ranked)}</strong><Verdict ranked={ranked}/>
    </div>
    <OverlapPicture room={ranked}/>
  </div>
}

fn whose_lists(tile: RoomProgress) -> Text {
  waiting = tile.others.filter(other => not other.is_finished)
  if not tile.mine.is_finished { return "You haven't finished this room yet." }
  if tile.others.is_empty() { return "This is your list. Nobody else has joined yet." }
  if waiting.is_empty() { return "Everyone has finished this room." }
  "Still waiting for {names_of(waiting)}."
}

view ObjectList(
  house_id: Text,
  objects: List<ShownObject>,
  room: Str,
  currency: Currency,
  is_organizer: Bool,
) {
  live sorted = by_name(objects)
  live counted = objects.count(object => object.room == room and not object.valuation.is_left_off)
  var ticked_ids = Set<Text>()
  live ticked = @sorted.filter(object => @ticked_ids.has(object.id))

  fn set_ticked(id: Str, is_ticked: Bool) {
    if is_ticked { _ = @ticked_ids.add(id) } else { _ = @ticked_ids.swap_remove(id) }
  }

  <h2>
    "The family's list " <span class="badge">{@counted.with_noun("object", "objects")}</span>
    if @counted < objects.size {
      " " <span class="badge">"and {objects.size - @counted} not counted here"</span>
    }
  </h2>
  if is_organizer and objects.size >= 2 {
    <p class="muted">"Tick the entries that describe the same object, and link them."</p>
  }
  if objects.is_empty() {
    <p class="empty">"Nobody has remembered anything here yet."</p>
  }
  <ul class="list" tabindex="-1">
    for object in @sorted {
      <ObjectRow
        house_id={house_id}
        object={object}
        room={room}
        currency={currency}
        is_organizer={is_organizer}
        is_ticked={@ticked_ids.has(object.id)}
        on.tick={set_ticked(object.id, value)}
      />
    }
  </ul>
  <LinkBar
    house_id={house_id}
    ticked={@ticked}
    currency={currency}
    on.clear={@ticked_ids = Set<Text>()}
  />
}
