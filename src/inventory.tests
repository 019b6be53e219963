import test_tabs { css }
import server/scenarios { becomes_true }
import ./household { Household }
import ./main { play }

with scenarios

test "the others' entries reach my browser only once I've finished that room" with test_tabs {
  play(() => {
    home = Household()
    _ = home.recall(home.bo, home.kitchen, ["Kettle"])
    _ = home.recall(home.bo, home.garage, ["Bike"])

    // Ann is the organizer, and waits like anyone else.
    tab = home.ann.open_tab("/houses/{home.id}/rooms/{home.kitchen}")
    tab.click("Go through this room")
    tab.type("What do you remember?", "Radio")
    tab.click("Add")
    expect not tab.received_text().contains("Kettle")

    tab.click("That's all I remember")
    tab.click("Finish")
    expect tab.texts(css(".object-name")) == ["Kettle", "Radio"]
    expect tab.texts(css(".recall")) == ["Only Bo", "Only Ann"]
    expect tab.is_visible("Still waiting for Cy.") and not tab.received_text().contains("Bike")
  })
}

test "a pass appears on the others' screens when it's finished, and no sooner" with test_tabs {
  play(() => {
    home = Household()
    _ = home.recall(home.ann, home.kitchen, [])
    _ = home.recall(home.bo, home.kitchen, ["Kettle"])
    _ = home.jot(home.bo, home.kitchen, ["Wok"])
    _ = home.jot(home.cy, home.kitchen, ["Clock"])
    tab = home.ann.open_tab("/houses/{home.id}/rooms/{home.kitchen}")
    expect tab.texts(css(".object-name")) == ["Kettle"]

    for person in [copy home.bo, copy home.cy] { _ = home.recall(person, home.kitchen, []) }
    expect becomes_true(5s, () => tab.texts(css(".object-name")) == ["Clock", "Kettle", "Wok"])
    expect tab.is_visible("Everyone has finished this room.") and tab.is_visible("3 objects")
    tab.click("Take another pass")
    expect tab.texts(css(".already-listed")) == ["Clock · Kettle · Wok"]
  })
}

test "a long inventory scrolls to its end, and is printed whole" with test_tabs {
  play(() => {
    home = Household()
    for number in 1..=150 { _ = home.jot(home.ann, home.kitchen, ["Thing {number}"]) }
    _ = home.recall(home.ann, home.kitchen, [])
    tab = home.ann.open_tab("/houses/{home.id}/inventory")
    tab.scroll_by(css("html"), 0.0, 50_000.0)
    expect becomes_true(5s, () => tab.texts(css(".line-name")).last() == "Thing 150")

    // A real browser prints only what's drawn already, though the one in a test draws more.
    expect tab.count(css(".printout .line-name")) == 150
    tab.set_printing(true)
    expect tab.texts(css(".line-name")) == List.filled_by(150, i => "Thing {i + 1}")
  })
}
