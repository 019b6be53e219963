// Where an organizer describes and prices one object.
import calls
import editing { Draft }
import widgets/dialog
import ../../share/money { Currency }
import ../../share/valuations { Valuation }
import ../../src/inventory { PassedOver, ShownObject }
import ../../src/valuing
import ./layout { Field }
import ./money_words { money_text }
import ./shown_objects { Source, pick_of, value_name }

// With `has_next`, saving offers to go straight on to the next object that has no price.
pub view ValueDialog(
  house_id: Text,
  object: ShownObject,
  currency: Currency,
  has_next: Bool,
  on.next,
  on.close,
) {
  live decision = calls.deciding_on(pick_of(object))
  var draft = Draft.of(object.valuation)
  var goes_on = false

  <dialog.Dialog aria-label="Value {object.name}" on.close={on.close()}>
    <form
      edits={edit @draft}
      key={object.id}
      on.submit={
        await Server.valuing.save(house_id, @decision.seen, form)
        if @goes_on { await on.next() } else { await on.close() }
      }
    >
      <hgroup class="wording">
        <h2>{object.name}</h2>
        <p>{object.room}</p>
      </hgroup>
      <ul class="remembered muted wording">
        for entry in object.entries { <li><Source entry={entry} room={object.room}/></li> }
      </ul>
      for value in object.passed_over key value.first_entry_id {
        <p class="alert warning wording passed-over">{passed_over_text(object, value, currency)}</p>
      }
      <Field
        label="Description for the claim"
        value={edit @draft.description}
        placeholder={object.entries[0].wording.text}
      />
      <div class="figures">
        <Field label="Quantity" inputmode="numeric" value={edit @draft.quantity} required/>
        <Field
          label="Value of each ({currency.code()})"
          inputmode="decimal"
          value={edit @draft.price}
          autofocus
        />
      </div>
      <label>
        <input type="checkbox" checked={edit @draft.omits_details}/>
        "Send without relatives' details"
      </label>
      <label>
        <input type="checkbox" checked={edit @draft.is_left_off}/>
        "Leave it off the claim"
      </label>
      if object.entries.any(entry => entry.room != object.room) {
        <p class="muted">"Anyone who has finished one of these rooms will see this."</p>
      }
      <footer>
        if has_next {
          <button class="primary" on.click={@goes_on = true}>"Save and next"</button>
        }
        <button class.primary={not has_next} on.click={@goes_on = false}>"Save"</button>
        <button type="button" class="ghost" on.click={on.close()}>"Cancel"</button>
      </footer>
    </form>
  </dialog.Dialog>
}

fn passed_over_text(object: ShownObject, value: PassedOver, currency: Currency) -> Text {
  Valuation { quantity, price, is_left_off, omits_details, .. } = value.valuation
  var figures: List<Text> = [price.map(known => money_text(known, currency)) else "no price"]
  if quantity != 1 { figures.push("quantity {quantity}") }
  if is_left_off { figures.push("left off the claim") }
  if omits_details { figures.push("without relatives' details") }
  name = value_name(object, value.valuation, value.first_entry_id)
  "{name} ({figures.join(", ")}) was passed over, as whoever entered it couldn't see this value."
}
