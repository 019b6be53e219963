// How far one person has got with their list for one room.

// Someone who is on another pass has finished the room and is under way in it too.
pub data Progress { name: Text, is_finished: Bool, is_under_way: Bool }

// Those who have a half-typed list in a room, beginning with the reader.
pub fn half_typed(mine: Progress, others: List<Progress>) -> List<Progress> {
  ([mine].list() + others).filter(person => person.is_under_way)
}
