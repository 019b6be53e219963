// Makes a memory whose id and text are both `text`.
pub fn memory(author_id: Str, text: Str, object_id: Str, room_id: Str = "kitchen") -> Memory {
  wording = Wording { text: state.EntryText(text) }
  Memory { id: text, object_id, room_id, author_id, pass: 1, wording }
}

test "linked entries are one object, in the place and the room of the first" {
  found = gather([
    memory("ann", "Lamp", "1", room_id: "hall"),
    memory("ann", "Rug", "2"),
    memory("bo", "Brass lamp", "1"),
  ])

  expect found.map(object => object.entry_ids()) == [["Lamp", "Brass lamp"], ["Rug"]]
  expect found[0].room_id() == "hall" and found[0].people() == ["ann", "bo"]
}

test "someone who lists an object twice is one person" {
  twice = gather([memory("ann", "Lamp", "1"), memory("ann", "Light", "1")])
  expect twice[0].people() == ["ann"] and twice[0].is_recalled_by_one()
}

expect gather([]).is_empty()
