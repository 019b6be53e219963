// Where one person goes through one room, alone.
import calls
import form_state
import icons { Icon }
import router
import widgets/dialog
import widgets/toasts
import ../../src/inventory
import ../../src/passes { Pass }
import ./entry_forms { EntryRow, NewEntryForm }
import ./layout { HouseLayout }
import ./prompts { PromptCard }
import ./room_emblem { RoomHeading }
import ./shown_objects { by_name }

view PassScreen(
  house_id: Text,
  room_id: Text,
) at "/houses/{house_id}/rooms/{room_id}/pass" in HouseLayout {
  live pass = await Server.passes.current(house_id, room_id)

  <header>
    <RoomHeading room={@pass.room.details}>
      if @pass.number == 1 {
        "Type whatever you remember, however small. Only you can see this list until you finish."
      } else {
        "This is another pass. Add only what isn't on the family's list yet."
      }
    </RoomHeading>
  </header>
  <div class="with-aside">
    <div class="stack">
      <PromptCard kind={@pass.room.details.kind}/>
      if @pass.number > 1 { <AlreadyListed house_id={house_id} room_id={room_id}/> }
    </div>
    <div class="stack">
      <NewEntryForm house_id={house_id} room_id={room_id}/>
      <FinishBar house_id={house_id} pass={@pass}/>
      if @pass.entries.is_empty() {
        <p class="empty">"Nothing yet. Take your time: each entry is saved as you add it."</p>
      }
      <ul class="list entries" tabindex="-1">
        for entry in @pass.entries.reversed() { <EntryRow house_id={house_id} entry={entry}/> }
      </ul>
    </div>
  </div>
}

view AlreadyListed(house_id: Text, room_id: Text) {
  live list = Server.inventory.in_room(house_id, room_id)
  live names = by_name(@list?.objects else []).map(object => copy object.name)

  <details open>
    <summary>"Already on the family's list"</summary>
    <p class="muted wording already-listed">{@names.join(" · ")}</p>
    <a href="/houses/{house_id}/rooms/{room_id}">"Back to the family's list"</a>
  </details>
}

view FinishBar(house_id: Text, pass: Pass) {
  live decision = calls.deciding_on(pass.mark)

  action finish() {
    skip if running

    if form_state.is_dirty("new-entry-form") {
      toasts.show(
        "You've typed something that isn't on your list. Add it or clear it first.",
        kind: :warning,
      )
      return Window.focus("new-entry")
    }

    if pass.entries.first_where(it => form_state.is_dirty("entry-form-{it.id}")) is some(entry) {
      toasts.show("You're still correcting an entry. Save it or cancel it first.", kind: :warning)
      return Window.focus("entry-{entry.id}")
    }

    if await dialog.confirm(
      "Finished with this room?",
      warning(pass),
      accept: "Finish",
      decline: "Keep going",
    ) {
      await Server.passes.finish(house_id, @decision.seen)
      router.push("/houses/{house_id}/rooms/{pass.room.id}")
    }
  }

  <div class="row">
    <h2>
      if pass.number == 1 { "Your list " } else { "New in this pass " } <span class="badge">
        {pass.entries.size.with_noun("thing", "things")}
      </span>
    </h2>
    if pass.number == 1 or not pass.entries.is_empty() {
      <button class="end" on.click={finish()}>
        <Icon name={icons.check}/>"That's all I remember"
      </button>
    }
  </div>
}

fn warning(pass: Pass) -> Str {
  if pass.number > 1 {
    "These entries will join the family's list, and you won't be able to change them."
  } else if pass.entries.is_empty() {
    "You haven't listed anything. Once you've seen the others' lists, you can't start afresh."
  } else {
    "You'll see what the others remembered, and they'll see your list once they finish. You won't be able to change these entries, but you can always add more."
  }
}
