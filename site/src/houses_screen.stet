// The first screen: the houses that someone belongs to, and a form to start one.
import icons { Icon }
import router
import ../../src/houses { ShownHouse }
import ./layout { Field, Layout }

view HousesScreen() at "/" in Layout {
  live mine = await Server.houses.mine()

  <h1>"Your houses"</h1>
  <ul class="list">
    for house in @mine { <HouseRow house={house}/> }
  </ul>
  <StartForm/>
  <button on.click={Server.sign_out("/")}>"Sign out"</button>
}

view HouseRow(house: ShownHouse) {
  <li>
    <Icon name={icons.house}/>
    <div>
      <a href="/houses/{house.id}/details">{house.details.name}</a>
      <small>
        if house.is_organizer { "You're an organizer" } else { "You're a relative" }
      </small>
    </div>
  </li>
}

view StartForm() {
  <form
    class="card"
    on.submit={
      house_id = await Server.houses.start(form)
      router.push("/houses/{house_id}/details")
    }
  >
    <Field label="Name of the house" name="name" placeholder="14 Alder Lane" required/>
    <footer><button class="primary">"Start the list"</button></footer>
  </form>
}
