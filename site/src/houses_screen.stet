// The first screen: the houses that someone belongs to, and a form to start one.
import icons { Icon }
import router
import ../../share/room_kinds { RoomKind }
import ../../src/houses { ListedHouse }
import ./balance { balance_words }
import ./layout { AccountLayout, Field }

view HousesScreen() at "/" in AccountLayout {
  live mine = await Server.houses.mine()

  // Keeps the balances up to date.
  task live { await Server.follow_changes() }

  if @mine.is_empty() {
    <hgroup>
      <h1>"We're sorry about your home"</h1>
      <p>
        "If a relative has already started the list, ask them for their invitation link. If not, start it here, and you'll be its organizer."
      </p>
    </hgroup>
    <StartForm/>
  } else {
    <h1>"Your houses"</h1>
    <ul class="list">
      for house in @mine { <HouseRow house={house}/> }
    </ul>
    <details><summary>"Start a list for another house"</summary><StartForm/></details>
  }
}

view HouseRow(house: ListedHouse) {
  <li>
    <span class="emblem"><Icon name={icons.house}/></span>
    <div class="wording">
      <strong>{house.details.name}</strong>
      if house.balance?.owed is some(owed) {
        (label, figure) = balance_words(owed, house.details.currency)
        <p class="owed">"{label}: {figure}"</p>
      } else if house.balance is not none {
        <p class="owed">
          <a href="/houses/{house.id}/claim">"Finish more rooms to see the balance"</a>
        </p>
      }
      <small>
        if house.is_organizer { "You're an organizer" } else { "You're a relative" }
      </small>
    </div>
    <a class="button" href="/houses/{house.id}/rooms" aria-label="Open {house.details.name}">
      "Open"
    </a>
  </li>
}

view StartForm() {
  // allow(unchecked-edit): the ticks only suggest the usual rooms, and replace nothing that's saved.
  <form
    class="card"
    on.submit={
      house_id = await Server.houses.start(form)
      router.push("/houses/{house_id}/details")
    }
  >
    <Field label="Name of the house" name="name" placeholder="14 Alder Lane" required/>
    <fieldset name="kinds">
      <legend>"Which rooms did it have?"</legend>
      <div class="kinds">
        for kind in RoomKind.all if kind is not :other {
          <label>
            <input type="checkbox" name="kinds" value={kind.name} checked={kind.is_usual}/>
            {kind.label}
          </label>
        }
      </div>
      <small class="muted">"Next you can rename these and add more."</small>
    </fieldset>
    <footer><button class="primary">"Start the list"</button></footer>
  </form>
}
