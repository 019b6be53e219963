// The inventory's ticks. A data table unticks the rows that its search hides, so these are kept by
// a second one that isn't drawn.
import extra/data_table
import ./inventory_lines { Line, columns }

// `shown` has the positions of the lines that are on the screen, in their order there.
pub helper line_ticks(lines: List<Line>, shown: List<Size>, is_organizer: Bool) {
  pub live table =
    data_table.table(lines, line => line.id, columns, is_paged: false, selectable: is_organizer)

  pub live ids = @table.selected

  // Selecting all, or a run of rows with Shift, goes by the rows that are shown.
  task follow_shown_rows {
    restart on shown

    @table.set_shown(shown)
  }

  pub fn clear() { @table.clear_selection() }
}

pub view TickBox(ticks: line_ticks, line: Line) {
  row = data_table.Row { id: line.id, label: line.name, record: line }

  <data_table.RowCheckbox table={ticks.table} row={row}/>
}

pub view SelectAll(ticks: line_ticks) {
  <label><data_table.PageCheckbox table={ticks.table}/>"Select all"</label>
}
