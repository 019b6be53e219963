import ./objects { memory }

fn room(room_id: Str, recalled_by_one: Size, of: Size) -> Overlap {
  Overlap { room_id, objects: of, recalled_by_one }
}

fn order(rooms: [Overlap]) -> Text { rank(rooms).map(it => copy it.room_id).join(" ") }

test "rooms go by their share, and not by their count" {
  expect order([room("large", 10, 40), room("shared", 0, 5), room("small", 2, 3)])
    == "small large shared"
}

test "shares that round alike are still told apart" {
  expect order([room("lower", 333, 1000), room("third", 1, 3)]) == "third lower"
}

test "a tie goes to the room with more such objects, and then to the earlier room" {
  expect order([room("first", 1, 2), room("second", 1, 2), room("larger", 3, 6)])
    == "larger first second"
}

test "an object counts once, in the room where it was first listed" {
  found = objects.gather([
    memory("ann", "Lamp", "1", room_id: "hall"),
    memory("bo", "Brass lamp", "1", room_id: "den"),
    memory("bo", "Rug", "2", room_id: "hall"),
    memory("bo", "Mat", "2", room_id: "hall"),
  ])

  expect overlap(found, "hall") == room("hall", 1, 2)
  expect overlap(found, "den") is none
}

expect order([]) == ""
