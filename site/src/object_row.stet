// One object in a room's list, with the entries that it's made of.
import calls
import locale
import widgets/dialog
import ../../share/money { Currency }
import ../../share/valuations { Valuation }
import ../../src/inventory { ShownObject }
import ../../src/linking
import ../../src/picking { LinkedPick }
import ../../src/value_warnings { HeldValue }
import ./money_words { money_text }
import ./shown_objects { PriceTag, Source, pick_of, value_name }

// `room` is the name of the room whose list this is.
pub view ObjectRow(
  house_id: Text,
  object: ShownObject,
  room: Str,
  currency: Currency,
  is_organizer: Bool,
  is_ticked: Bool,
  on.tick: Bool,
) {
  live decision = calls.deciding_on(LinkedPick { pick: pick_of(object), makeup: object.makeup })

  action unlink(entry_ids: List<Text>) {
    skip if running

    comes_apart = object.entries.size - entry_ids.size < 2
    lost = object.held.filter(value => {
      comes_apart or (value.has_one_entry and entry_ids.has(value.first_entry_id))
    })

    if not lost.is_empty() or (comes_apart and object.valuation != Valuation {}) {
      title = if comes_apart { "Unlink these entries?" } else { "Unlink this entry?" }
      detail = loss_text(object, lost, currency)
        + "An entry that ends up alone goes back to its own description and value, if any."
      if not await dialog.confirm(title, detail, accept: "Unlink") { return }
    }

    await Server.linking.unlink(house_id, @decision.seen, entry_ids)
  }

  action undo() {
    skip if running

    lost = object.held.filter(value => value.is_lost_by_undoing)
    if not lost.is_empty() {
      detail = loss_text(object, lost, currency) + "The objects that went into the link come back."
      if not await dialog.confirm("Undo the last link?", detail, accept: "Undo link") { return }
    }

    await Server.linking.undo(house_id, @decision.seen)
  }

  <li class="object" class.ticked={is_ticked} tabindex="-1">
    if is_organizer {
      <input
        type="checkbox"
        id="tick-{object.id}"
        aria-label="Tick {object.name} ({locale.list(object.people)})"
        checked={is_ticked}
        on.change={on.tick(checked)}
      />
    }
    <div class="wording">
      <div class="row">
        <label class="object-name" for={if is_organizer { "tick-{object.id}" }}>
          {object.name}
        </label>
        <PriceTag valuation={object.valuation} currency={currency}/>
        if object.valuation.is_left_off { <span class="badge">"Left off the claim"</span> }
        if object.room != room { <span class="badge">"Counted under {object.room}"</span> }
      </div>
      if object.entries.size == 1 and object.entries[0].wording.text == object.name {
        details = object.entries[0].wording.details.trim()
        if not details.is_empty() { <small>{details}</small> }
      } else {
        <ul class="sources">
          for entry in object.entries {
            <li>
              <Source entry={entry} room={room}/>
              if is_organizer and object.entries.size >= 2 {
                <button
                  class="link"
                  aria-label="Unlink {entry.wording.text} ({entry.author})"
                  on.click={unlink([entry.id])}
                >
                  "Unlink"
                </button>
              }
            </li>
          }
          if is_organizer and object.makeup.last_link_id is not none {
            <li class="whole-object">
              <button class="link" aria-label="Undo last link of {object.name}" on.click={undo()}>
                "Undo last link"
              </button>
              if object.entries.size >= 3 {
                <button
                  class="link"
                  aria-label="Unlink all of {object.name}"
                  on.click={unlink(pick_of(object).entry_ids)}
                >
                  "Unlink all {object.entries.size}"
                </button>
              }
            </li>
          }
        </ul>
      }
    </div>
    <Recall people={object.people}/>
  </li>
}

// Names the values at risk, in a sentence that another can follow. One that's linked to a hidden
// entry may stay, and the words have to be the same either way.
fn loss_text(object: ShownObject, lost: [HeldValue], currency: Currency) -> Text {
  if lost.is_empty() { return "" }
  names = lost.map(value => {
    name = value_name(object, value.valuation, value.first_entry_id)
    if value.valuation.price is some(known) {
      "{name} ({money_text(known, currency)})"
    } else {
      name
    }
  })

  "This may discard what was entered for {locale.list(names)}. "
}

// Who remembered an object. Its dot is the same as in the pictures of overlap.
pub view Recall(people: List<Text>) {
  <span class="recall">
    <span class="dot" class.alone={people.size == 1}></span>
    if people.size == 1 { "Only {people[0]}" } else { {locale.list(people)} }
  </span>
}
