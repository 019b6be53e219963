// Where an organizer describes the house and its claim.
import editing { Draft }
import widgets/toasts
import ../../src/houses { ShownHouse }
import ../../src/state { Currency }
import ./layout { Field, HouseLayout }

view DetailsScreen(house_id: Text) at "/houses/{house_id}/details" in HouseLayout {
  live house = await Server.houses.one(house_id)

  <title>"House details"</title>
  <h1>"House details"</h1>
  <DetailsForm house={@house} key={@house.id}/>
}

view DetailsForm(house: ShownHouse) {
  var draft = Draft.of(house.details)

  <form
    edits={edit @draft}
    key={house.id}
    on.submit={
      await Server.houses.update(house.id, form)
      toasts.show("The details are saved.", kind: :success)
    }
  >
    <Field label="Name of the house" value={edit @draft.name} required/>
    <Field label="Date of the fire" type="date" value={edit @draft.fire_date}/>
    <Field label="Claim number" value={edit @draft.claim_number}/>
    <label>
      "Currency"
      <select value={edit @draft.currency}>
        for currency in Currency.all {
          <option value={currency.name}>{currency.name.upper_ascii()}</option>
        }
      </select>
    </label>
    <footer><button class="primary">"Save details"</button></footer>
  </form>
}
