// The inventory on paper. That's headed by the whole claim's total, so it can't be searched or
// folded. It's drawn as a plain table, since a data table that the screen hides prints blank rows.
import extra/data_table
import ../../share/money { Currency }
import ./inventory_lines { Amount, Line, NameCell, Subtotal, columns }

// `sort` is the order that the screen's table is in.
pub view Printout(lines: List<Line>, sort: Text, currency: Currency) {
  live order = data_table.Query { sort }
  live table = data_table.table(lines, line => line.id, columns, @order, is_paged: false)
  live by_room = data_table.grouping(@table, "room")

  <table class="printout">
    <thead>
      <tr>
        for column in @table.visible_columns key column.field {
          <th scope="col" class.number={column.numeric}>{column.label}</th>
        }
      </tr>
    </thead>
    for room in @by_room.groups key room.name {
      here = @table.rows_at(room.positions)
      <tbody>
        <tr class="room">
          <th scope="rowgroup" colspan="4">{room.label}</th>
          <td class="number"><Subtotal lines={here} currency={currency}/></td>
        </tr>
        for line in here key line.id {
          <tr>
            <td><NameCell line={line} is_organizer={false}/></td>
            <td class="wording">{line.people}</td>
            <td class="number">"{line.quantity}"</td>
            <td class="number"><Amount amount={line.price} currency={currency}/></td>
            <td class="number"><Amount amount={line.amount} currency={currency}/></td>
          </tr>
        }
      </tbody>
    }
  </table>
}
