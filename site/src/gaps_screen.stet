// The rooms in order of how much has probably been forgotten.
import icons { Icon }
import ../../src/gaps { RankedRoom }
import ../../src/rooms { ShownRoom }
import ./layout { HouseLayout }
import ./overlap_picture { MatchesNote, OverlapLegend, OverlapPicture, Verdict, share_text }
import ./room_emblem { RoomEmblem }

view GapsScreen(house_id: Text) at "/houses/{house_id}/missing" in HouseLayout {
  live found = await Server.gaps.by_room(house_id)

  <title>"What's missing"</title>
  <hgroup>
    <h1>"What's missing"</h1>
    <p>
      "When most of a room's objects came from just one person, there are probably more that nobody has remembered. The rooms at the top most deserve another pass."
    </p>
  </hgroup>
  if @found.ranked.is_empty() {
    <div class="empty">
      <Icon name={icons.scan_search}/>
      <p>"A room is ranked here once you've finished it and it has something on its list."</p>
    </div>
  } else {
    <OverlapLegend/>
    <ol class="ranking">
      for ranked in @found.ranked key ranked.room.id {
        <RankedRow house_id={house_id} ranked={ranked}/>
      }
    </ol>
  }
  <UnrankedRooms house_id={house_id} rooms={@found.empty} class="empty-rooms">
    "Nothing is counted in these yet"
  </UnrankedRooms>
  <UnrankedRooms house_id={house_id} rooms={@found.unfinished} class="unfinished-rooms">
    "Finish these to see where they rank"
  </UnrankedRooms>
}

view RankedRow(house_id: Text, ranked: RankedRoom) {
  live name = ranked.room.details.name

  <li class="card">
    <RoomEmblem kind={ranked.room.details.kind}/>
    <div class="stack">
      <div class="row">
        <h2><a href="/houses/{house_id}/rooms/{ranked.room.id}">{@name}</a></h2>
        <Verdict ranked={ranked}/>
      </div>
      <OverlapPicture room={ranked}/>
      <MatchesNote room={ranked}/>
    </div>
    <strong class="share">{share_text(ranked)}</strong>
    <a
      class="button"
      href="/houses/{house_id}/rooms/{ranked.room.id}/pass"
      aria-label="Take another pass in {@name}"
    >
      "Take another pass"
    </a>
  </li>
}

view UnrankedRooms(house_id: Text, rooms: List<ShownRoom>, children: view(), ...section) {
  if not rooms.is_empty() {
    <section ...>
      <h2>children()</h2>
      <div class="row">
        for room in rooms {
          <a class="button" href="/houses/{house_id}/rooms/{room.id}/pass">{room.details.name}</a>
        }
      </div>
    </section>
  }
}
