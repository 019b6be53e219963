import test_tabs { css }
import server/scenarios
import ./household { Household }
import ./main { play }
import ./passes
import ./state { Valuation, Wording }

with scenarios

test "the download has each claimed object once, and says what it leaves out" with test_tabs {
  play(() => {
    home = Household()
    oak = Wording { text: "Chairs", note: `Oak, "Windsor"` }
    chairs = home.ann.send(Server.passes.add(home.id, home.kitchen, oak))
    by_ann = home.recall(home.ann, home.kitchen, ["=1+1", "Safe"])
    seats = home.recall(home.bo, home.kitchen, ["Seats"])
    home.link([[chairs], seats])
    home.value([chairs, seats[0]], Valuation { quantity: 4, price: 19.99 })
    home.value(by_ann[1..], Valuation { price: 500, is_left_off: true })
    home.value(home.recall(home.ann, home.garage, ["Bike"]), Valuation { price: 400 })
    _ = home.recall(home.bo, home.living_room, [])

    tab = home.bo.open_tab("/houses/{home.id}/inventory")
    tab.click("Download")
    file = copy tab.downloads()[0]
    expect file.name == "inventory.csv"
    expect csv.rows(file.text(), ',').map(row => row.join("|")) == [
      "Room|Object|Details|Remembered by|Quantity|Each (USD)|Total (USD)",
      `Kitchen|Chairs|Oak, "Windsor"|Ann, Bo|4|19.99|79.96`,
      "Kitchen|'=1+1||Ann|1||",
      "|Total|||||79.96",
      "Garage|Not included, as you haven't finished this room|||||",
    ]
  })
}

test "a search doesn't keep objects off the printout" with test_tabs {
  play(() => {
    home = Household()
    _ = home.recall(home.ann, home.kitchen, ["Kettle", "Radio"])
    tab = home.ann.open_tab("/houses/{home.id}/inventory")
    tab.type("Search the inventory", "radio")
    expect tab.texts(css(".line-name")) == ["Radio"]
    tab.click("Print")
    expect tab.texts(css(".line-name")) == ["Kettle", "Radio"]
  })
}

test "nor does a folded room, or a search when it's the browser that prints" with test_tabs {
  play(() => {
    home = Household()
    _ = home.recall(home.ann, home.kitchen, ["Kettle", "Radio"])
    _ = home.recall(home.ann, home.garage, ["Bike"])
    tab = home.ann.open_tab("/houses/{home.id}/inventory")
    if each(true, false) {
      tab.click(css("table button[aria-expanded]", showing: "Garage"))
      tab.click("Print")
    } else {
      tab.type("Search the inventory", "radio")
    }

    tab.set_printing(true)
    expect tab.texts(css(".line-name")) == ["Bike", "Kettle", "Radio"]
  })
}
