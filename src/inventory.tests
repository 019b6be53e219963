import test_tabs { css }
import server/scenarios { becomes_true }
import ./household { Household }
import ./main { play }
import ./priced_kitchen { PricedKitchen }

with scenarios

test "the others' entries reach my browser only once I've finished that room" with test_tabs {
  play(() => {
    home = Household()
    _ = home.recall(home.bo, home.kitchen, ["Kettle"])
    _ = home.recall(home.bo, home.garage, ["Bike"])

    // Ann is the organizer, and waits like anyone else.
    tab = home.ann.open_tab("/houses/{home.id}/rooms/{home.kitchen}")
    tab.click("Go through this room")
    tab.type("What do you remember?", "Radio")
    tab.click("Add")
    expect not tab.received_text().contains("Kettle")

    tab.click("That's all I remember")
    tab.click("Finish")
    expect tab.texts(css(".object-name")) == ["Kettle", "Radio"]
    expect tab.texts(css(".recall")) == ["Only Bo", "Only Ann"]
    expect tab.is_visible("Still waiting for Cy.") and not tab.received_text().contains("Bike")
  })
}

test "a pass appears on the others' screens when it's finished, and no sooner" with test_tabs {
  play(() => {
    home = Household()
    _ = home.recall(home.ann, home.kitchen, [])
    _ = home.recall(home.bo, home.kitchen, ["Kettle"])
    _ = home.jot(home.bo, home.kitchen, ["Wok"])
    _ = home.jot(home.cy, home.kitchen, ["Clock"])
    tab = home.ann.open_tab("/houses/{home.id}/rooms/{home.kitchen}")
    expect tab.texts(css(".object-name")) == ["Kettle"]

    for person in [copy home.bo, copy home.cy] { _ = home.recall(person, home.kitchen, []) }
    expect becomes_true(5s, () => tab.texts(css(".object-name")) == ["Clock", "Kettle", "Wok"])
    expect tab.is_visible("Everyone has finished this room.") and tab.is_visible("3 objects")
    tab.click("Take another pass")
    expect tab.texts(css(".already-listed")) == ["Clock · Kettle · Wok"]
  })
}

test "the inventory gives each object its lowest standing line, if I see the next instalment"
    with test_tabs {
  play(() => {
    PricedKitchen { home, table, safe, .. } = PricedKitchen.sent_once()
    oak = home.recall(home.bo, home.kitchen, ["Oak table"])
    home.value(home.ann, oak, Valuation { price: 800 })
    _ = home.record(home.ann)
    tab = home.ann.open_tab("/houses/{home.id}/inventory")
    named = css(".wording:has(.line-name)")
    expect tab.texts(named) == [
      "Table Line 1", "Safe Line 2", "Chairs Line 3", "Mixer Line 4", "Kettle", "Oak table Line 5",
    ]

    // The safe's line stands until its withdrawal is recorded.
    home.link(home.ann, [table, oak])
    home.value(home.ann, safe, Valuation { price: 500, is_left_off: true })
    tab.reload()
    expect tab.texts(named) == ["Table Line 1", "Chairs Line 3", "Mixer Line 4", "Kettle"]
    expect tab.texts(css(".left-off .line-badge")) == ["Line 2"]
    _ = home.record(home.ann)
    expect becomes_true(5s, () => tab.texts(css(".line-badge")) == ["Line 1", "Line 3", "Line 4"])

    _ = home.recall(home.cy, home.garage, ["Saw"])
    expect becomes_true(5s, () => tab.texts(named) == ["Table", "Chairs", "Mixer", "Kettle"])
  })
}

test "a relative's inventory has only their finished rooms, and says so" with test_tabs {
  play(() => {
    home = Household()
    home.value(home.ann, home.recall(home.ann, home.kitchen, ["Kettle"]), Valuation { price: 30 })
    home.value(home.ann, home.recall(home.ann, home.garage, ["Bike"]), Valuation { price: 400 })
    _ = home.recall(home.bo, home.kitchen, [])
    _ = home.jot(home.cy, home.kitchen, ["Wok"])
    tab = home.bo.open_tab("/houses/{home.id}/inventory")
    expect tab.texts(css(".stats dd")) == ["1", "$30.00", "0"]
    expect tab.texts(css(".omissions p")) == [
      "It leaves out the rooms that you haven't finished: Living room and Garage.",
      "These lists will be added when they're finished: Kitchen (Cy).",
    ]
    expect not tab.is_visible("Value Kettle") and not tab.is_visible("Select Kettle")
  })
}

test "on a laptop, each column has its own width, and the object's name gets the rest"
    with test_tabs {
  play(() => {
    home = PricedKitchen().home
    tab = home.ann.open_tab("/houses/{home.id}/inventory")
    tab.resize(1280, 800)
    widths = tab.bounding_boxes(css("div.inventory th")).map(box => box.width.round())
    expect widths[1..] == [240.0, 136.0, 136.0, 136.0] and widths[0] > 400.0
  })
}
