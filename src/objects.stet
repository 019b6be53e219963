// How finished entries add up to objects, and how many people remembered each.
import ./state { Wording }

// A finished entry. Those that are linked have the same `object_id`.
pub data Memory {
  id: Text,
  object_id: Text,
  room_id: Text,
  author_id: Text,
  pass: Int,
  wording: Wording,
}

// One belonging, and its entries in the order that they were typed.
pub data Object { id: Text, memories: List<Memory> } where memories.size >= 1

pub fn gather(memories: [Memory]) -> List<Object> {
  // Each object has just the entries that are linked to it, as they were typed.
  claim every object in result {
    object.memories == memories.filter(memory => memory.object_id == object.id)
  }

  // No entry is lost, and no object is listed twice.
  claim every memory in memories {
    any object in result { object.id == memory.object_id }
  }

  claim every later in 0..result.size {
    every earlier in 0..later { result[earlier].id != result[later].id }
  }

  var groups = Map<Text, List<Memory>>()
  for done, memory in memories {
    invariant every earlier in memories[..done] { groups.has(earlier.object_id) }
    invariant every id: Text {
      (groups.get(id) else []) == memories[..done].filter(earlier => earlier.object_id == id)
    }

    groups.get_or_insert(memory.object_id, []).push(memory)
  }

  groups.keys().map(id => Object { id, memories: groups[id] })
}

// An object counts in the room where it was first listed, even if someone placed it elsewhere.
pub fn Object.room_id(self) -> Str { @memories[0].room_id }

// One with a single entry may be linked to others that are hidden, so never show this.
pub fn Object.is_linked(self) -> Bool {
  claim if (every memory in @memories { memory.id != @id }) { result }
  claim if (every memory in @memories { memory.id == @id }) { not result }

  @id != @memories[0].id
}

pub fn Object.entry_ids(self) -> List<Text> {
  claim result.size == @memories.size
    and (every at in 0..result.size { result[at] == @memories[at].id })

  @memories.map(memory => copy memory.id)
}

// The ids of the people who remembered it. Someone who listed it twice is here once.
pub fn Object.people(self) -> List<Text> {
  claim every memory in @memories { result.has(memory.author_id) }
  claim every person in result {
    any memory in @memories { memory.author_id == person }
  }

  claim every later in 0..result.size {
    every earlier in 0..later { result[earlier] != result[later] }
  }

  var people = List<Text>()
  for memory in @memories {
    if not people.has(memory.author_id) { people.push(memory.author_id) }
  }

  people
}

pub fn Object.is_recalled_by_one(self) -> Bool {
  // However often someone repeats themselves, it takes a second person to confirm an object.
  claim result == (every memory in @memories { memory.author_id == @memories[0].author_id })

  @people().size == 1
}
