import test_tabs { css }
import server/scenarios { becomes_true }
import ./household { Household }
import ./main { play }

with scenarios

test "the ranking follows the links, and counts a repeated entry as one person" with test_tabs {
  play(() => {
    home = Household()

    // Living room: the sofa is shared, and the piano and the rug aren't. That's 2 of 3.
    by_ann = home.recall(home.ann, home.living_room, ["Sofa", "Piano"])
    by_bo = home.recall(home.bo, home.living_room, ["Couch", "Rug"])
    home.link(home.ann, [by_ann[..1], by_bo[..1]])

    // Kitchen: the oven is shared, and Ann's two kettles, the wok and the pan aren't. That's 3
    // of 4.
    cooking = home.recall(home.ann, home.kitchen, ["Oven", "Kettle", "Red kettle", "Wok"])
    stove = home.recall(home.cy, home.kitchen, ["Stove", "Pan"])
    home.link(home.ann, [cooking[..1], stove[..1]])
    home.link(home.ann, [cooking[1..2], cooking[2..3]])
    _ = home.recall(home.bo, home.garage, ["Bike"])

    tab = home.ann.open_tab("/houses/{home.id}/missing")
    expect tab.texts(css(".ranking h2")) == ["Kitchen", "Living room"]
    expect tab.texts(css(".share")) == ["75%", "67%"]
    expect tab.texts(css(".overlap"))[0] == "3 of 4 objects remembered by only one person"
    expect tab.count(css(".dots .dot")) == 7 and tab.count(css(".dots .alone")) == 5
    expect tab.texts(css(".verdict")) == ["Probably a lot more", "Probably a lot more"]
    expect tab.texts(css(".unfinished-rooms a")) == ["Garage"]

    // The wok and the pan turn out to be the same, which leaves the kitchen at 1 of 3.
    home.link(home.ann, [cooking[3..], stove[1..]])
    expect becomes_true(5s, () => tab.texts(css(".ranking h2")) == ["Living room", "Kitchen"])
    expect tab.texts(css(".share")) == ["67%", "33%"]
    expect tab.texts(css(".verdict"))[1] == "Probably some more"
  })
}

test "a room with one list says so, and one with nothing isn't ranked" with test_tabs {
  play(() => {
    home = Household()
    tab = home.bo.open_tab("/houses/{home.id}/missing")
    expect tab.count(css(".ranking li")) == 0 and tab.count(css(".unfinished-rooms a")) == 3

    _ = home.recall(home.bo, home.kitchen, [])
    _ = home.recall(home.bo, home.garage, ["Bike"])
    by_bo = home.recall(home.bo, home.living_room, ["Couch"])
    home.link(home.ann, [by_bo, home.recall(home.ann, home.living_room, ["Sofa"])])
    expect becomes_true(5s, () => tab.texts(css(".share")) == ["100%", "0%"])
    expect tab.texts(css(".verdict")) == ["Only one list so far", "Well remembered"]
    expect tab.texts(css(".empty-rooms a")) == ["Kitchen"]
  })
}

test "whether a room has one list goes by who listed things there, even if they're linked elsewhere" {
  play(() => {
    home = Household()
    in_kitchen = home.recall(home.ann, home.kitchen, ["Ladder", "Kettle"])
    _ = home.recall(home.ann, home.garage, ["Bike"])
    home.link(home.ann, [in_kitchen[..1], home.recall(home.bo, home.garage, ["Steps"])])
    ranked = home.ann.send(Server.gaps.by_room(home.id)).ranked
    expect ranked.map(it => "{it.room.details.name} {it.has_one_list}")
      == ["Garage false", "Kitchen true"]
  })
}
