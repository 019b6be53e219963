// The objects on the claim, room by room, as the screen shows them.
import browser
import icons { Icon }
import extra/data_table
import ../../share/money { Currency }
import ../../src/inventory { ShownObject }
import ../../src/spreadsheet
import ./inventory_lines { Amount, Line, NameCell, Subtotal, columns }
import ./inventory_printout { Printout }
import ./inventory_ticks { SelectAll, TickBox, line_ticks }
import ./link_bar { LinkBar }

// `on.value` has the id of an object that the organizer wants to value.
pub view InventoryTable(
  house_id: Text,
  objects: List<ShownObject>,
  line_numbers: Map<Text, Int>,
  currency: Currency,
  is_organizer: Bool,
  on.value: Text,
) {
  live lines = objects.map(object => Line(object, line_numbers))
  live table = data_table.table(@lines, line => line.id, columns, is_paged: false)
  live ticks = line_ticks(@lines, @table.shown, is_organizer)
  live ticked = objects.filter(object => @ticks.ids.has(object.id))

  action download() {
    skip if running

    text = await Server.spreadsheet.of_claim(house_id)
    Files.download(File([text], "inventory.csv"))
  }

  <div class="row screen-only">
    <data_table.Search table={@table} label="Search the inventory"/>
    if is_organizer {
      <small class="muted">"Listed twice, even in different rooms? Tick both to link them."</small>
      <SelectAll ticks={@ticks}/>
    }
    <div class="row end">
      <button on.click={download()}><Icon name={icons.download}/>"Download"</button>
      <button on.click={Window.print()}><Icon name={icons.printer}/>"Print"</button>
    </div>
  </div>
  <data_table.GroupedTable
    class="inventory screen-only"
    table={@table}
    label="Inventory"
    group_by="room"
    empty="Nothing is on the claim yet."
  >
    view cell(line, field) {
      match field {
        "name" => <div class="tick-and-name">
          if is_organizer { <TickBox ticks={@ticks} line={line}/> }
          <NameCell line={line} is_organizer={is_organizer} on.click={on.value(line.id)}/>
        </div>
        "price" => <Amount amount={line.price} currency={currency} class="price"/>
        "amount" => <Amount amount={line.amount} currency={currency} class="amount"/>
        else => "{@table.cell_text(line, field)}"
      }
    }
    view subtotal(group, field) {
      if field == "amount" {
        <Subtotal lines={@table.rows_at(group.positions)} currency={currency}/>
      }
    }
  </data_table.GroupedTable>
  <Printout lines={@lines} sort={@table.shown_query.sort} currency={currency}/>
  <LinkBar house_id={house_id} ticked={@ticked} currency={currency} on.clear={@ticks.clear()}/>
}
