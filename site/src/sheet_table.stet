// An instalment's rows, and the two sums that end it.
import extra/data_table
import ../../share/money { Currency }
import ../../src/instalments { InstalmentSheet, ShownRow }
import ./money_words { money_text }

const columns: List<data_table.Column> = [
  column("line", "Line", width: 56, is_figure: true),
  column("status", "Status", width: 140),  // "Same as line 12345" fits on one line.
  column("room", "Room", width: 104),
  column("name", "Object"),
  column("details", "Details"),
  column("quantity", "Quantity", width: 72, is_figure: true),
  column("price", "Each", width: 112, is_figure: true),
  column("total", "Total", width: 112, is_figure: true),
  column("sent_before", "Sent before", width: 112, is_figure: true),
  column("difference", "Difference", width: 112, is_figure: true),
]

// The rows always go by their line numbers, as the insurer has them. Even a figure may wrap, so
// that a long one isn't cut off.
fn column(
  field: Str,
  label: Str,
  width: data_table.Width? = none,
  is_figure: Bool = false,
) -> data_table.Column {
  data_table.column(
    field,
    label,
    sortable: false,
    width: width,
    numeric: is_figure,
    cell_class: "wrap",
  )
}

fn cell_text(row: ShownRow, field: Str, currency: Currency) -> Text {
  match field {
    "line" => "{row.line}"
    "status" => row.status
    "room" => row.room
    "name" => row.name
    "details" => row.details
    "quantity" => "{row.quantity}"
    "price" => money_text(row.price, currency)
    "total" => money_text(row.total, currency)
    "sent_before" => money_text(row.sent_before, currency)
    "difference" => money_text(row.difference, currency)
    else => panic("there's no such column")
  }
}

// Where sheet_table.css puts each column on a phone.
table phone_classes(field: Str) -> Literal {
  "line"             => "in-heading leading"
  "status" or "room" => "in-heading"
  "name"             => "in-description leading"
  "details"          => "in-description"
  else               => "in-figures"
}

pub view SheetTable(sheet: InstalmentSheet) {
  live table = data_table.table(sheet.rows, row => "{row.line}", columns, is_paged: false)

  <div class="row screen-only"><data_table.Search table={@table} label="Search the rows"/></div>
  <data_table.Table class="sheet screen-only" table={@table} label="Instalment {sheet.number}">
    view cell(row, field) {
      if field == "line" { <span class="narrow-only">"Line "</span> }
      <span class="wording {phone_classes(field)}">{cell_text(row, field, sheet.currency)}</span>
    }
  </data_table.Table>
  <Printout sheet={sheet}/>
}

// This is a plain table for the same reasons as the inventory's, and can't be searched.
view Printout(sheet: InstalmentSheet) {
  <table class="sheet printout">
    <thead>
      <tr>
        for heading in columns key heading.field {
          <th scope="col" class.number={heading.numeric}>{heading.label}</th>
        }
      </tr>
    </thead>
    <tbody>
      for row in sheet.rows {
        <tr>
          for heading in columns key heading.field {
            <td class.number={heading.numeric} class.wording={not heading.numeric}>
              {cell_text(row, heading.field, sheet.currency)}
            </td>
          }
        </tr>
      }
    </tbody>
  </table>
}

pub view Sums(sheet: InstalmentSheet) {
  <dl class="stats">
    <div><dt>"This instalment"</dt><dd>{money_text(sheet.amount, sheet.currency)}</dd></div>
    <div><dt>"Claim so far"</dt><dd>{money_text(sheet.so_far, sheet.currency)}</dd></div>
  </dl>
}
