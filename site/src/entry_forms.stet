// Adding an entry to an unfinished pass, and correcting one.
import calls
import editing { Draft }
import icons { Icon }
import ../../src/passes { OwnEntry }
import ./layout { Field }

pub view NewEntryForm(house_id: Text, room_id: Text) {
  <form
    id="new-entry-form"
    class="card row"
    on.submit={
      _ = await Server.passes.add(house_id, room_id, form)
      form.reset()
      Window.focus("new-entry")
    }
  >
    <Field
      id="new-entry"
      label="What do you remember?"
      name="text"
      placeholder="One thing at a time"
      autocomplete="off"
      required
      autofocus
    />
    <Field
      label="Details, if any"
      name="details"
      placeholder="Brand, age, how many"
      autocomplete="off"
      aria-describedby="new-entry-hint"
    />
    <button class="primary"><Icon name={icons.plus}/>"Add"</button>
    <DetailsHint id="new-entry-hint"/>
  </form>
}

pub view EntryRow(house_id: Text, entry: OwnEntry) {
  live text = entry.wording.text
  live decision = calls.deciding_on(entry)
  var is_editing = false

  <li tabindex="-1">
    if @is_editing {
      <EntryEditor house_id={house_id} entry={entry} on.close={@is_editing = false}/>
    } else {
      <div class="wording">
        <span>{@text}</span>
        if not entry.wording.details.is_blank() { <small>{entry.wording.details}</small> }
      </div>
      <button class="ghost icon" aria-label="Edit {@text}" on.click={@is_editing = true}>
        <Icon name={icons.pencil}/>
      </button>
      <button
        class="ghost icon"
        aria-label="Remove {@text}"
        on.click={await Server.passes.remove(house_id, @decision.seen)}
      >
        <Icon name={icons.trash_2}/>
      </button>
    }
  </li>
}

view EntryEditor(house_id: Text, entry: OwnEntry, on.close) {
  var draft = Draft.of(entry.wording)

  <form
    id="entry-form-{entry.id}"
    class="row"
    edits={edit @draft}
    key={entry.id}
    on.submit={
      await Server.passes.update(house_id, entry.id, form)
      on.close()
    }
  >
    <Field id="entry-{entry.id}" label="What it was" value={edit @draft.text} required autofocus/>
    <Field label="Details" value={edit @draft.details} aria-describedby="entry-hint-{entry.id}"/>
    <button class="primary">"Save"</button>
    <button type="button" class="ghost" on.click={on.close()}>"Cancel"</button>
    <DetailsHint id="entry-hint-{entry.id}"/>
  </form>
}

view DetailsHint(...small) {
  <small class="muted details-hint" ...>"The insurer may read these details."</small>
}
