// An instalment's rows, and the two sums that end it.
import extra/data_table
import ../../src/instalments { Sheet, ShownRow }
import ../../src/state { Currency }
import ./money { money_text }

// The rows always go by their line numbers, as the insurer has them.
const columns: List<data_table.Column> = [
  data_table.column("line", "Line", sortable: false),
  data_table.column("status", "Status", sortable: false),
  data_table.column("room", "Room", sortable: false, cell_class: "wrap"),
  data_table.column("name", "Object", sortable: false, cell_class: "wrap"),
  data_table.column("details", "Details", sortable: false, cell_class: "wrap"),
  data_table.column("quantity", "Quantity", sortable: false),
  data_table.column("price", "Each", sortable: false),
  data_table.column("total", "Total", sortable: false),
  data_table.column("sent_before", "Sent before", sortable: false),
  data_table.column("difference", "Difference", sortable: false),
]

fn cell_text(row: ShownRow, field: Str, currency: Currency) -> Text {
  match field {
    "line" => "{row.line}"
    "status" => row.status
    "room" => row.room
    "name" => row.name
    "details" => row.details
    "quantity" => "{row.quantity}"
    "price" => money_text(row.price, currency)
    "total" => money_text(row.total, currency)
    "sent_before" => money_text(row.sent_before, currency)
    "difference" => money_text(row.difference, currency)
    else => panic("there's no such column")
  }
}

pub view SheetTable(sheet: Sheet) {
  live table = data_table.table(sheet.rows, row => "{row.line}", columns, is_paged: false)

  <div class="row"><data_table.Search table={@table} label="Search the rows"/></div>
  <data_table.Table class="sheet" table={@table} label="Instalment {sheet.number}">
    view cell(row, field) {
      <span class="wording">{cell_text(row, field, sheet.currency)}</span>
    }
  </data_table.Table>
}

pub view Sums(sheet: Sheet) {
  <dl class="stats">
    <div><dt>"This instalment"</dt><dd>{money_text(sheet.amount, sheet.currency)}</dd></div>
    <div><dt>"Claim so far"</dt><dd>{money_text(sheet.so_far, sheet.currency)}</dd></div>
  </dl>
}
