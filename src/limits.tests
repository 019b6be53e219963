import calls
import test_tabs { css }
import server/scenarios
import ./account { joined }
import ./household { Household }
import ./houses
import ./main { play }
import ./passes
import ./rooms { RoomDetails }
import ./state { RoomName, Wording }

test "an account can start ten houses, and a house can have a hundred rooms"
    with scenarios, test_tabs {
  play(() => {
    mal = joined("Mal")
    house_ids = List.filled_by(10, _ => mal.send(Server.houses.start("Elm Street", [])))
    tab = mal.open_tab("/")
    tab.click("Start a list for another house")
    tab.type("Name of the house", "Oak Lane")
    tab.click("Start the list")
    expect tab.is_visible("An account can start up to 10 houses.")
    expect tab.value("Name of the house") == "Oak Lane"
      and mal.send(Server.houses.mine()).size == 10

    for number in 1..=100 {
      _ = mal.send(Server.rooms.add(house_ids[0], RoomDetails { name: RoomName("Room {number}") }))
    }

    tab.visit("/houses/{house_ids[0]}/details")
    tab.type("Another room", "Attic")
    tab.click("Add room")
    expect tab.is_visible("A house can have up to 100 rooms.")
    expect tab.value("Another room") == "Attic" and tab.count(css(".room-name")) == 100
    for target in ["Remove Room 1", "Add room"] { tab.click(target) }
    expect tab.texts(css(".room-name")).last() == "Attic"
  })
}

test "an account can have ten thousand entries, and another family goes on adding theirs"
    with scenarios, test_tabs {
  set_time_limit(10m)
  play(() => {
    (home, mal, kettle) = (Household(), joined("Mal"), Wording { text: "Kettle" })
    places = List.filled_by(10, _ => {
      house_id = mal.send(Server.houses.start("Oak Lane", [:kitchen]))
      (copy house_id, copy mal.send(Server.rooms.list(house_id))[0].id)
    })

    var last_id = ""
    for i in 0..10_000 {
      (house_id, room_id) = places[i % 2]
      last_id = mal.send(Server.passes.add(house_id, room_id, kettle))
      if i % 2_500 == 0 { _ = home.jot(home.ann, home.kitchen, ["Wok"]) }
    }

    for (house_id, room_id) in places {
      expect mal.send(Server.passes.add(house_id, room_id, kettle)) fails e
        and e.message.contains("up to 10,000 entries")
    }

    tab = mal.open_tab("/houses/{places[9].0}/rooms/{places[9].1}/pass")
    tab.type("What do you remember?", "Radio")
    tab.click("Add")
    expect tab.has_text(css("main"), "An account can have up to 10,000 entries")
    expect tab.value("What do you remember?") == "Radio" and tab.is_visible("0 things")
    _ = home.jot(home.ann, home.kitchen, ["Wok"])

    removed = passes.OwnEntry { id: last_id, wording: kettle }
    mal.send(Server.passes.remove(places[1].0, calls.Seen.of(removed)))
    tab.click("Add")
    expect tab.texts(css(".entries span")) == ["Radio"]
    expect mal.send(Server.passes.add(places[0].0, places[0].1, kettle)) fails e
      and e.message.contains("up to 10,000 entries")
  })
}
