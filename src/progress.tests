import test_tabs { css }
import server/scenarios { becomes_true }
import ./family
import ./household { Household, person_id }
import ./main { play }
import ./row_readers { sheet_rows }

with scenarios

test "the tiles say how far I've got, and who else has begun or finished" with test_tabs {
  play(() => {
    home = Household()
    tab = home.bo.open_tab("/houses/{home.id}/rooms")
    expect tab.texts(css(".tiles .badge")) == ["To do", "To do", "To do"]
    expect tab.is_visible("Next: Living room")

    for person in [copy home.ann, copy home.bo, copy home.cy] {
      _ = home.recall(person, home.living_room, ["Piano"])
    }

    _ = home.jot(home.cy, home.kitchen, ["Kettle"])
    _ = home.jot(home.bo, home.garage, ["Bike"])
    statuses = css(".tiles .badge")
    expect becomes_true(5s, () => tab.texts(statuses) == ["Finished", "To do", "Under way"])
    expect tab.texts(css(".others p"))
      == ["Finished: Ann and Cy", "Still remembering: Cy", "Nobody else has begun"]
    expect tab.has_text(css("main"), "You've finished 1 of 3 rooms")
    expect tab.is_visible("Next: Garage")

    _ = home.jot(home.bo, home.living_room, ["Rug"])
    expect becomes_true(5s, () => tab.texts(statuses)[0] == "On another pass")
  })
}

test "someone who was removed is still named where they finished a list" with test_tabs {
  play(() => {
    home = Household()
    _ = home.recall(home.ann, home.kitchen, [])
    _ = home.recall(home.bo, home.kitchen, ["Kettle"])
    _ = home.jot(home.bo, home.kitchen, ["Wok"])
    for person in [copy home.bo, copy home.cy] {
      home.ann.send(Server.family.remove(home.id, person_id(person, home.id)))
    }

    tab = home.ann.open_tab("/houses/{home.id}/rooms")
    expect tab.texts(css(".others p"))
      == ["Nobody else has begun", "Finished: Bo", "Nobody else has begun"]
    tab.click("Kitchen")
    expect tab.texts(css(".recall")) == ["Only Bo"]
    expect tab.is_visible("Everyone has finished this room.")
  })
}

test "the inventory, the Claim screen and the download each name the half-typed lists"
    with test_tabs {
  play(() => {
    home = Household()
    _ = home.recall(home.ann, home.kitchen, ["Wok"])
    _ = home.jot(home.bo, home.kitchen, ["Pan"])
    _ = home.jot(home.ann, home.kitchen, ["Mug"])
    _ = home.jot(home.cy, home.garage, ["Saw"])
    tab = home.ann.open_tab("/houses/{home.id}/inventory")
    expect tab.texts(css(".omissions p")).last()
      == "These lists will be added when they're finished: Kitchen (Ann and Bo)."
    tab.click("Download")
    expect sheet_rows(tab.downloads()[0].text())[2..] == [
      ",Total,,,,,0.00",
      "Living room,Not included, as you haven't finished this room",
      "Garage,Not included, as you haven't finished this room",
      "Kitchen,Not included, as these lists aren't finished: Ann, Bo",
    ]

    tab.click("Claim")
    expect tab.is_visible("These lists aren't finished: Kitchen (Ann and Bo); Garage (Cy).")
  })
}

test "a house's own address shows the rooms" with test_tabs {
  play(() => {
    home = Household()
    tab = home.bo.open_tab("/houses/{home.id}")
    expect tab.texts(css(".tiles h2")) == ["Living room", "Kitchen", "Garage"]
    expect tab.texts(css("nav [aria-current]")) == ["Rooms"]
  })
}
