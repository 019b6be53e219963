import test_tabs { css }
import server/scenarios
import ../share/valuations { Valuation }
import ./household { Household }
import ./main { play }
import ./passes
import ./rooms { RoomDetails }
import ./state { Wording }

with scenarios

test "the download has each claimed object once, and says what it leaves out" with test_tabs {
  play(() => {
    home = Household()
    oak = Wording { text: "Chairs", details: `Oak, "Windsor"` }
    chairs = home.ann.send(Server.passes.add(home.id, home.kitchen, oak))
    by_ann = home.recall(home.ann, home.kitchen, ["=1+1", "Safe"])
    seats = home.recall(home.bo, home.kitchen, ["Seats"])
    home.link(home.ann, [[chairs], seats])
    home.value(home.ann, [chairs, seats[0]], Valuation { quantity: 4, price: 19.99 })
    home.value(home.ann, by_ann[1..], Valuation { price: 500, is_left_off: true })
    home.value(home.ann, home.recall(home.ann, home.garage, ["Bike"]), Valuation { price: 400 })
    _ = home.recall(home.bo, home.living_room, [])

    tab = home.bo.open_tab("/houses/{home.id}/inventory")
    tab.click("Download")
    file = copy tab.downloads()[0]
    expect file.name == "inventory.csv"
    expect csv.rows(file.text(), ',').map(row => row.join("|")) == [
      "Room|Object|Details|Remembered by|Quantity|Each (USD)|Total (USD)",
      `Kitchen|Chairs|Oak, "Windsor"|Ann, Bo|4|19.99|79.96`,
      "Kitchen|'=1+1||Ann|1||",
      "|Total|||||79.96",
      "Garage|Not included, as you haven't finished this room|||||",
    ]
  })
}

// The rows after the total, without their empty cells.
fn closing_rows(home: Household) -> List<Text> {
  rows = csv.rows(home.ann.send(Server.spreadsheet.of_claim(home.id)), ',')
  total = rows.find_where(row => row[1] == "Total") else panic("there's always a total")
  rows[total + 1..].map(row => row.filter(cell => cell != "").join("|"))
}

test "the download names the half-typed lists in the rooms that I've finished" {
  play(() => {
    home = Household()
    _ = home.recall(home.ann, home.kitchen, ["Kettle"])
    for room in [copy home.kitchen, copy home.garage] { _ = home.jot(home.cy, room, ["Radio"]) }
    unfinished = ["Living room", "Garage"]
      .map(room => "{room}|Not included, as you haven't finished this room")
      .list()
    half_typed = "Kitchen|Not included, as these lists aren't finished: "
    expect closing_rows(home) == unfinished + ["{half_typed}Cy"]

    _ = home.jot(home.ann, home.kitchen, ["Wok"])
    expect closing_rows(home) == unfinished + ["{half_typed}Ann, Cy"]
    for person in [copy home.ann, copy home.cy] { _ = home.recall(person, home.kitchen, []) }
    expect closing_rows(home) == unfinished
  })
}

test "rooms whose names differ only by an accent aren't mixed together" with test_tabs {
  play(() => {
    home = Household()
    room_ids = [RoomDetails { name: "Cafe" }, RoomDetails { name: "Café" }].map(
      details => home.ann.send(Server.rooms.add(home.id, details))
    )
    for i, text in ["Apple", "Bowl", "Cup", "Dish"] {
      _ = home.recall(home.ann, room_ids[i % 2], [text])
    }

    in_order: List<Text> = ["Apple", "Cup", "Bowl", "Dish"]
    rows = csv.rows(home.ann.send(Server.spreadsheet.of_claim(home.id)), ',')
    expect rows[1..=4].map(row => copy row[1]) == in_order
    tab = home.ann.open_tab("/houses/{home.id}/inventory")
    for is_printing in [false, true] {
      tab.set_printing(is_printing)
      expect tab.texts(css(".line-name")) == in_order and tab.texts(css(".subtotal")).size == 2
    }
  })
}
