import server/scenarios
import ./household { Household }
import ./main { play }

with scenarios

test "nobody else can change an entry, or tell that it's there, not even the organizer" {
  play(() => {
    home = Household()
    kettle = Wording { text: "Kettle" }
    id = home.bo.send(Server.passes.add(home.id, home.kitchen, kettle))
    for other in [copy home.ann, copy home.cy] {
      expect other.send(Server.passes.current(home.id, home.kitchen)).entries.is_empty()
      rewording = Server.passes.update(home.id, id, Edit.of(kettle, Wording { text: "Pan" }))
      expect other.send(rewording) fails e and e.kind is :not_found
      removing = Server.passes.remove(home.id, Seen.of(OwnEntry { id, wording: kettle }))
      expect other.send(removing) fails e and e.kind is :not_found
    }
  })
}

test "a finished entry can't be changed, and a later one goes in the next pass" {
  play(() => {
    home = Household()
    id = copy home.recall(home.bo, home.kitchen, ["Kettle"])[0]
    kettle = Wording { text: "Kettle" }
    rewording = Server.passes.update(home.id, id, Edit.of(kettle, Wording { text: "Pan" }))
    expect home.bo.send(rewording) fails e and e.message.contains("already finished")
    removing = Server.passes.remove(home.id, Seen.of(OwnEntry { id, wording: kettle }))
    expect home.bo.send(removing) fails e and e.message.contains("already finished")

    _ = home.jot(home.bo, home.kitchen, ["Radio"])
    pass = home.bo.send(Server.passes.current(home.id, home.kitchen))
    expect pass.number == 2 and pass.entries.map(entry => copy entry.wording.text) == ["Radio"]
  })
}

test "a screen that's behind can't finish a pass" {
  play(() => {
    home = Household()
    stale = Seen.of(home.bo.send(Server.passes.current(home.id, home.kitchen)))
    _ = home.jot(home.bo, home.kitchen, ["Typed on the phone"])
    expect home.bo.send(Server.passes.finish(home.id, stale)) fails e
      and e.code == "changed_elsewhere"
    expect home.bo.send(Server.passes.current(home.id, home.kitchen)).number == 1
  })
}

test "a room can't be removed once it's begun, or begun once it's removed" {
  play(() => {
    home = Household()
    _ = home.jot(home.bo, home.living_room, ["Piano"])
    _ = home.recall(home.cy, home.kitchen, [])
    removing = home.ann.send(Server.rooms.list(home.id))
      .map(room => Server.rooms.remove(home.id, Seen.of(room)))
    for call in removing[..2] {
      expect home.ann.send(call) fails e and e.message.contains("has already begun")
    }

    home.ann.send(removing[2])
    expect home.jot(home.bo, home.garage, ["Bike"]) fails e
      and e.message == "That room has been removed."
  })
}

test "an entry is saved once, even if the server crashes or its disk fails" {
  play(() => {
    home = Household()
    same_call = home.bo.with_header("idempotency-key", "first-entry")
    adding = Server.passes.add(home.id, home.kitchen, Wording { text: "Kettle" })
    _ = simulate(() => same_call.post_call(adding))
    _ = same_call.send(adding)
    expect home.bo.send(Server.passes.current(home.id, home.kitchen)).entries.size == 1
  })
}
