import test_tabs { css }
import server/scenarios
import ./account { joined }
import ./household { Household }
import ./main { play }

with scenarios

test "a house starts with the rooms that were ticked, and the organizer changes them"
    with test_tabs {
  play(() => {
    tab = joined("Ann").open_tab("/")
    tab.type("Name of the house", "Elm Street")
    for ticked in ["Bathroom", "Hallway", "Garage"] { tab.click(ticked) }
    tab.click("Start the list")
    expect tab.texts(css(".room-name")) == ["Living room", "Kitchen", "Bedroom", "Garage"]

    tab.type("Another room", "Sun porch")
    tab.click("Add room")
    tab.click("Rename Bedroom")
    tab.type("Room's name", "Ann's bedroom")
    tab.click("Save")
    tab.click("Remove Kitchen")
    expect tab.texts(css(".room-name")) == ["Living room", "Ann's bedroom", "Garage", "Sun porch"]
  })
}

test "a second room can't take a name, however it's capitalized" with test_tabs {
  play(() => {
    home = Household()
    tab = home.ann.open_tab("/houses/{home.id}/details")
    tab.type("Another room", "KITCHEN ")
    tab.click("Add room")
    expect tab.is_visible("There's already a room with that name.")
    expect tab.count(css(".room-name")) == 3
  })
}

test "a relative can't change the rooms" {
  play(() => {
    Household { id, bo, .. } = Household()
    room = copy bo.send(Server.rooms.list(id))[0]
    den = RoomDetails { name: "Den", kind: :living }
    expect bo.send(Server.rooms.add(id, den)) fails e and e.kind is :forbidden
    expect bo.send(Server.rooms.update(id, room.id, Edit.of(room.details, den))) fails e
      and e.kind is :forbidden
    expect bo.send(Server.rooms.remove(id, Seen.of(room))) fails e and e.kind is :forbidden
  })
}

test "a room can't be removed once it's begun, or begun once it's removed" {
  play(() => {
    home = Household()
    _ = home.jot(home.bo, home.living_room, ["Piano"])
    _ = home.recall(home.cy, home.kitchen, [])
    removing = home.ann.send(Server.rooms.list(home.id))
      .map(room => Server.rooms.remove(home.id, Seen.of(room)))
    for call in removing[..2] {
      expect home.ann.send(call) fails e and e.message.contains("has already begun")
    }

    home.ann.send(removing[2])
    expect home.jot(home.bo, home.garage, ["Bike"]) fails e
      and e.message == "That room has been removed."
  })
}
