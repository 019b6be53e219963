// The one list that the whole family's entries make, and what it comes to.
import icons { Icon }
import locale
import ../../share/valuations { awaits_price }
import ../../src/houses
import ../../src/instalments
import ../../src/inventory { ShownObject }
import ../../src/progress { RoomProgress }
import ./house_heading { claim_heading }
import ./inventory_lines { LineBadge, line_label }
import ./inventory_table { InventoryTable }
import ./layout { HouseLayout }
import ./money_words { money_text }
import ./room_progress { unfinished_lists }
import ./value_dialog { ValueDialog }

view InventoryScreen(house_id: Text) at "/houses/{house_id}/inventory" in HouseLayout {
  live house = await Server.houses.one(house_id)
  live whole = await Server.inventory.whole(house_id)
  live line_numbers = await Server.instalments.line_numbers(house_id)
  live tiles = await Server.progress.by_room(house_id)
  live claimed = @whole.objects.filter(object => not object.valuation.is_left_off)
  live left_off = @whole.objects.filter(object => object.valuation.is_left_off)
  live unpriced = @claimed.filter(object => awaits_price(object.valuation))
  live currency = @house.details.currency

  // The id of the object whose dialog is open, and of the one that "Save and next" leads to.
  var open_id: Text? = none
  live next_id = next_unpriced(@whole.objects, @open_id)
  live open = @whole.objects.first_where(object => object.id == @open_id)

  // An object that's been linked into another may come back, and its dialog mustn't come with it.
  task forget_closed_dialog {
    run while @open_id is not none and @open is none

    @open_id = none
  }

  <title>"Inventory of {@house.details.name}"</title>
  <header>
    <hgroup><h1>"Inventory"</h1><p>{claim_heading(@house.details)}</p></hgroup>
    if @house.is_organizer and @unpriced.first() is some(first) {
      <button class="primary screen-only" on.click={@open_id = first.id}>
        <Icon name={icons.tag}/>"Add values"
      </button>
    }
  </header>
  <Omissions tiles={@tiles}/>
  <dl class="stats">
    <div><dt>"Objects"</dt><dd>{@claimed.size.with_commas()}</dd></div>
    <div><dt>"Total value"</dt><dd>{money_text(@whole.total, @currency)}</dd></div>
    <div><dt>"Not valued yet"</dt><dd>{@unpriced.size.with_commas()}</dd></div>
  </dl>
  <InventoryTable
    house_id={house_id}
    objects={@claimed}
    line_numbers={@line_numbers}
    currency={@currency}
    is_organizer={@house.is_organizer}
    on.value={@open_id = value}
  />
  <LeftOff
    objects={@left_off}
    line_numbers={@line_numbers}
    is_organizer={@house.is_organizer}
    on.value={@open_id = value}
  />
  if @open is some(object) {
    <ValueDialog
      key={object.id}
      house_id={house_id}
      object={object}
      currency={@currency}
      has_next={@next_id is not none}
      on.next={@open_id = @next_id}
      on.close={@open_id = none}
    />
  }
}

fn next_unpriced(objects: [ShownObject], after_id: Text?) -> Text? {
  position = try objects.find_where(object => object.id == after_id)
  objects[position + 1..].first_where(object => awaits_price(object.valuation))?.id
}

// Says what isn't in this inventory, so that nobody sends off a part of it as the whole.
view Omissions(tiles: List<RoomProgress>) {
  live hidden =
    tiles.filter(tile => not tile.mine.is_finished).map(tile => Text(tile.room.details.name))
  live under_way = tiles.filter(tile => tile.mine.is_finished).filter_map(unfinished_lists)

  if not @hidden.is_empty() or not @under_way.is_empty() {
    <div class="alert warning omissions">
      <div>
        <strong>"This isn't everything yet."</strong>
        if not @hidden.is_empty() {
          <p>"It leaves out the rooms that you haven't finished: {locale.list(@hidden)}."</p>
        }
        if not @under_way.is_empty() {
          <p>"These lists will be added when they're finished: {@under_way.join("; ")}."</p>
        }
      </div>
    </div>
  }
}

view LeftOff(
  objects: List<ShownObject>,
  line_numbers: Map<Text, Int>,
  is_organizer: Bool,
  on.value: Text,
) {
  if not objects.is_empty() {
    <section class="left-off screen-only">
      <h2>"Left off the claim"</h2>
      <ul class="list">
        for object in objects {
          <li>
            <div class="wording">
              <span>{object.name}</span>
              <LineBadge text={line_label(object, line_numbers)}/>
              <small>{object.room}</small>
            </div>
            if is_organizer {
              <button
                class="ghost"
                aria-label="Change {object.name}"
                on.click={on.value(object.id)}
              >
                "Change"
              </button>
            }
          </li>
        }
      </ul>
    </section>
  }
}
