// The objects on the claim, room by room.
import browser
import fields
import icons { Icon }
import locale
import extra/data_table
import ../../share/money { Currency, Money }
import ../../src/inventory { ShownObject }
import ../../src/spreadsheet
import ./link_bar { LinkBar }
import ./money_words { money_text }

// `entry_texts` has every entry's words, so that a search finds an object by any of its names.
pub data Line {
  id: Text,
  name: Text,
  sent_as: Text,
  notes: Text,
  entry_texts: Text,
  room: Text,
  people: Text,
  quantity: Int,
  price: Money?,
  amount: Money?,
}

pub Line is fields.Fields

fn Line.new(object: ShownObject, line_numbers: Map<Text, Int>) -> Line {
  Line {
    id: object.id,
    name: object.name,
    sent_as: sent_as(object, line_numbers),
    notes: object.notes,
    entry_texts: object.entries.map(entry => Text(entry.wording.text)).join(" "),
    room: object.room,
    people: locale.list(object.people),
    quantity: object.valuation.quantity,
    price: object.valuation.price.map(price => Money(price)),
    amount: object.amount,
  }
}

// Names the lowest line that the insurer has for an object, which is the one that it keeps. This is
// empty if there's none.
pub fn sent_as(object: ShownObject, line_numbers: Map<Text, Int>) -> Text {
  lowest = object.entries.filter_map(entry => line_numbers.get(entry.id)).min() else return ""
  "Line {lowest}"
}

const columns: List<data_table.Column> = [
  data_table.column("name", "Object", cell_class: "wrap", also_shows: ["notes", "entry_texts"]),
  data_table.column("room", "Room", hidden: true),
  data_table.column("people", "Remembered by", cell_class: "wrap"),
  data_table.column("quantity", "Quantity"),
  data_table.column("price", "Each"),
  data_table.column("amount", "Total"),
]

// `on.value` has the id of an object that the organizer wants to value.
pub view InventoryTable(
  house_id: Text,
  objects: List<ShownObject>,
  line_numbers: Map<Text, Int>,
  currency: Currency,
  is_organizer: Bool,
  on.value: Text,
) {
  live lines = objects.map(object => Line(object, line_numbers))
  live table = data_table.table(@lines, line => line.id, columns, is_paged: false)

  // A table unticks the rows that its search hides, so the ticks are kept by one that isn't drawn.
  live ticks =
    data_table.table(@lines, line => line.id, columns, is_paged: false, selectable: is_organizer)
  live ticked = objects.filter(object => @ticks.selected.has(object.id))

  // Selecting all, or a run of rows with Shift, goes by the rows that are shown.
  task follow_shown_rows {
    restart on @table.shown

    @ticks.set_shown(@table.shown)
  }

  action download() {
    skip if running

    text = await Server.spreadsheet.of_claim(house_id)
    Files.download(File([text], "inventory.csv"))
  }

  <div class="row screen-only">
    <data_table.Search table={@table} label="Search the inventory"/>
    if is_organizer {
      <small class="muted">"Listed twice, even in different rooms? Tick both to link them."</small>
      <label><data_table.PageCheckbox table={@ticks}/>"Select all"</label>
    }
    <div class="row end">
      <button on.click={download()}><Icon name={icons.download}/>"Download"</button>
      <button on.click={Window.print()}><Icon name={icons.printer}/>"Print"</button>
    </div>
  </div>
  <data_table.GroupedTable
    class="inventory screen-only"
    table={@table}
    label="Inventory"
    group_by="room"
    empty="Nothing is on the claim yet."
  >
    view cell(line, field) {
      match field {
        "name" => <div class="tick-and-name">
          if is_organizer {
            row = data_table.Row { id: line.id, label: line.name, record: line }
            <data_table.RowCheckbox table={@ticks} row={row}/>
          }
          <NameCell line={line} is_organizer={is_organizer} on.click={on.value(line.id)}/>
        </div>
        "price" => <Amount amount={line.price} currency={currency} class="price"/>
        "amount" => <Amount amount={line.amount} currency={currency} class="amount"/>
        else => "{@table.cell_text(line, field)}"
      }
    }
    view subtotal(group, field) {
      if field == "amount" {
        <Subtotal lines={@table.rows_at(group.positions)} currency={currency}/>
      }
    }
  </data_table.GroupedTable>
  <Printout lines={@lines} sort={@table.shown_query.sort} currency={currency}/>
  <LinkBar
    house_id={house_id}
    ticked={@ticked}
    currency={currency}
    on.clear={@ticks.clear_selection()}
  />
}

// The paper is headed by the whole claim's total, so it has a table of its own, which can't be
// searched or folded. It's a plain one, since a data table that the screen hides prints blank rows.
view Printout(lines: List<Line>, sort: Text, currency: Currency) {
  live order = data_table.Query { sort }
  live table = data_table.table(lines, line => line.id, columns, @order, is_paged: false)
  live by_room = data_table.grouping(@table, "room")

  <table class="printout">
    <thead>
      <tr>
        for column in @table.visible_columns key column.field {
          <th scope="col" class.number={column.numeric}>{column.label}</th>
        }
      </tr>
    </thead>
    for room in @by_room.groups key room.name {
      here = @table.rows_at(room.positions)
      <tbody>
        <tr class="room">
          <th scope="rowgroup" colspan="4">{room.label}</th>
          <td class="number"><Subtotal lines={here} currency={currency}/></td>
        </tr>
        for line in here key line.id {
          <tr>
            <td><NameCell line={line} is_organizer={false}/></td>
            <td class="wording">{line.people}</td>
            <td class="number">"{line.quantity}"</td>
            <td class="number"><Amount amount={line.price} currency={currency}/></td>
            <td class="number"><Amount amount={line.amount} currency={currency}/></td>
          </tr>
        }
      </tbody>
    }
  </table>
}

view NameCell(line: Line, is_organizer: Bool, on.click) {
  <div class="wording">
    if is_organizer {
      <button class="plain line-name" aria-label="Value {line.name}" on.click={on.click()}>
        {line.name}
        <Icon name={icons.pencil}/>
      </button>
    } else {
      <span class="line-name">{line.name}</span>
    }
    <SentAs text={line.sent_as}/>
    if not line.notes.is_empty() { <small class="muted">{line.notes}</small> }
  </div>
}

pub view SentAs(text: Str) {
  if not text.is_empty() { " " <span class="badge sent-as">{text}</span> }
}

view Subtotal(lines: List<Line>, currency: Currency) {
  live amounts = lines.filter_map(line => line.amount)

  <Amount
    amount={if @amounts.is_empty() { none } else { @amounts.sum(it => it) }}
    currency={currency}
    class="subtotal"
  />
}

view Amount(amount: Money?, currency: Currency, ...span) {
  <span ...>
    if amount is some(known) { {money_text(known, currency)} } else { "–" }
  </span>
}
