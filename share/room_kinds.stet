// A room's kind chooses its icon and the prompts that jog people's memories. A new house is offered
// the usual ones.
pub table RoomKind | label: Str          | is_usual: Bool {
  living           | "Living room"       | true
  kitchen          | "Kitchen"           | true
  dining           | "Dining room"       | false
  bedroom          | "Bedroom"           | true
  child            | "Child's room"      | false
  bathroom         | "Bathroom"          | true
  office           | "Office"            | false
  hall             | "Hallway"           | true
  laundry          | "Laundry"           | false
  storage          | "Attic or basement" | false
  garage           | "Garage"            | false
  outdoors         | "Yard"              | false
  other            | "Other"             | false
}
