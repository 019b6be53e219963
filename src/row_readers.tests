// Rows as text that a test can compare, whether they're from a query, a download or a screen.
import csv
import test_tabs { BrowserTab, css }
import ./instalments { InstalmentSheet }

// Each row as it would be in the download.
pub fn row_texts(sheet: InstalmentSheet) -> List<Text> {
  sheet.rows.map(it => {
    words = "{it.line},{it.status},{it.room},{it.name},{it.details}"
    "{words},{it.quantity},{it.price},{it.total},{it.sent_before},{it.difference}"
  })
}

// Each row of a download, without the empty cells at its end.
pub fn sheet_rows(download: Str) -> List<Text> {
  csv.rows(download, ',').map(row => {
    last = row.find_last_where(cell => cell != "") else 0
    row[..last + 1].join(",")
  })
}

// Each row of the instalment that's on the screen, or on paper.
pub fn rows_in(tab: BrowserTab) -> List<Text> {
  tab.texts(css(".sheet td")).chunks(10).map(cells => cells.join("|"))
}
