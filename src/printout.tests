// The inventory on paper. claim_screen.tests prints an instalment.
import csv
import test_tabs { css }
import server/scenarios { becomes_true }
import ../share/money { Money }
import ../share/valuations { Valuation }
import ./household { Household }
import ./main { play }
import ./spreadsheet

with scenarios, test_tabs

test "a long inventory scrolls to its end, and is printed whole" {
  play(() => {
    home = Household()
    for number in 1..=150 { _ = home.jot(home.ann, home.kitchen, ["Thing {number}"]) }
    _ = home.recall(home.ann, home.kitchen, [])
    tab = home.ann.open_tab("/houses/{home.id}/inventory")
    tab.scroll_by(css("html"), 0.0, 50_000.0)
    expect becomes_true(5s, () => tab.texts(css(".line-name")).last() == "Thing 150")

    // A real browser prints only what's drawn already, though the one in a test draws more.
    expect tab.count(css(".printout .line-name")) == 150
    tab.set_printing(true)
    expect tab.texts(css(".line-name")) == List.filled_by(150, i => "Thing {i + 1}")
  })
}

test "a search doesn't keep objects off the printout" {
  play(() => {
    home = Household()
    _ = home.recall(home.ann, home.kitchen, ["Kettle", "Radio"])
    tab = home.ann.open_tab("/houses/{home.id}/inventory")
    tab.type("Search the inventory", "radio")
    expect tab.texts(css(".line-name")) == ["Radio"]
    tab.click("Print")
    tab.set_printing(true)
    expect tab.texts(css(".line-name")) == ["Kettle", "Radio"]
  })
}

test "a folded room is printed, and so is what a search hides when it's the browser that prints" {
  play(() => {
    home = Household()
    _ = home.recall(home.ann, home.kitchen, ["Kettle", "Radio"])
    _ = home.recall(home.ann, home.garage, ["Bike"])
    tab = home.ann.open_tab("/houses/{home.id}/inventory")
    if each(true, false) {
      tab.click(css("table button[aria-expanded]", showing: "Garage"))
      tab.click("Print")
    } else {
      tab.type("Search the inventory", "radio")
    }

    tab.set_printing(true)
    expect tab.texts(css(".line-name")) == ["Bike", "Kettle", "Radio"]
  })
}

// This finds the buttons by itself, so it covers any way to narrow the screen that's added later.
test "the printout has the download's objects, whatever has been pressed or searched for" {
  set_time_limit(2m)
  play(() => {
    home = Household()
    ids = home.recall(home.ann, home.kitchen, ["Kettle", "Radio", "Safe"])
      + home.recall(home.ann, home.garage, ["Bike"])
    for i, id in ids {
      home.value(home.ann, [id], Valuation { price: Money.units(100 + i), is_left_off: i == 2 })
    }

    rows = csv.rows(home.ann.send(Server.spreadsheet.of_claim(home.id)), ',')[1..=3].list()
    claimed = rows.map(row => "{row[1]} {row[3]} {row[4]} ${row[5]} ${row[6]}").sorted()
    tab = home.ann.open_tab("/houses/{home.id}/inventory")
    tab.type("Search the inventory", each("", "radio", "piano"))

    // This goes from the bottom, since a room's button hides those that are under it.
    for label in tab.texts(css("main button")).reversed() {
      if label.is_empty() { continue }
      tab.click(css("main button", text: label))
      if tab.is_visible("Cancel") { tab.click("Cancel") }
      tab.set_printing(true)
      expect tab.texts(css("tr:has(.line-name)")).sorted() == claimed
      expect tab.texts(css(".subtotal")).sorted() == ["$1.03", "$2.01"]
      tab.set_printing(false)
    }
  })
}
