// Where an organizer describes the house and its claim.
import calls { Edit }
import editing { Draft }
import form_state
import widgets/toasts
import ../../share/money { Currency }
import ../../src/houses { HouseDetails, ShownHouse }
import ../../src/rooms
import ./calendar { check_has_come }
import ./layout { Field, HouseLayout }
import ./room_editor { RoomEditor }

view DetailsScreen(house_id: Text) at "/houses/{house_id}/details" in HouseLayout {
  live house = await Server.houses.one(house_id)
  live all_rooms = await Server.rooms.list(house_id)

  <title>"House details"</title>
  <header>
    <hgroup>
      <h1>"House details"</h1>
      <p>"List every room, including closets, the shed and anywhere else that things were kept."</p>
    </hgroup>
    <a class="button" href="/houses/{house_id}/family">"Invite the family"</a>
  </header>
  if @house.is_organizer {
    <div class="columns">
      <section class="wide">
        <h2>"Rooms"</h2>
        <RoomEditor house_id={house_id} all_rooms={@all_rooms}/>
      </section>
      <section>
        <h2>"For the claim"</h2>
        <DetailsForm house={@house} key={@house.id}/>
      </section>
    </div>
  } else {
    <p class="empty">"Only an organizer can change the house's details."</p>
  }
}

view DetailsForm(house: ShownHouse) {
  var draft = Draft.of(house.details)

  fn save(change: Edit<HouseDetails>) {
    // A date that's already saved may be today for an organizer in another time zone.
    if form_state.typed(change).fire_date is some(day) and day != house.details.fire_date {
      check_has_come(day, field: "fire_date")
    }

    await Server.houses.update(house.id, change)
    toasts.show("The details are saved.", kind: :success)
  }

  <form edits={edit @draft} key={house.id} on.submit={await save(form)}>
    <Field label="Name of the house" value={edit @draft.name} required/>
    <Field label="Date of the fire" type="date" value={edit @draft.fire_date}/>
    <Field label="Claim number" value={edit @draft.claim_number}/>
    <label>
      "Currency"
      <select value={edit @draft.currency}>
        for currency in Currency.all {
          <option value={currency.name}>{currency.code()}</option>
        }
      </select>
    </label>
    <footer><button class="primary">"Save details"</button></footer>
  </form>
}
