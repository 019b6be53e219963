// The values in a history that the page warns about: those that were passed over, and those that
// unlinking or undoing could discard.
import json { Json }
import ../share/valuations { Valuation }
import ./histories
import ./linked_values { giver_could_see, uncovered }
import ./state { GivenValue, Link }
import ./undoing

// The values that were given since this one, and didn't replace it. If one of those replaced
// another, only the later one is here.
pub fn passed_over(history: [Link], source_id: Str) -> List<GivenValue> {
  claim every value in result {
    any link in history { link.values.has(value) }
  }

  var holder_id = Text(source_id), found = List<GivenValue>()
  for link in history {
    var has_source = link.parts.any(part => part.id == holder_id)
    for value in link.values {
      if has_source {
        found.retain(earlier => not giver_could_see(value, earlier.id))
        found.push(value)
      }

      if value.id == source_id { has_source = true }
    }

    if has_source { holder_id = link.id }
  }

  found
}

// A value that a linked object or one of its parts was given, and how easily it could be lost.
pub data HeldValue {
  valuation: Valuation,
  first_entry_id: Text,
  has_one_entry: Bool,
  is_lost_by_undoing: Bool,
}

pub HeldValue is Json

// This has the values that a later link's value is covering too, since they'd come back.
pub fn held_values(history: [Link]) -> List<HeldValue> {
  link_id = undoing.last_link_id(history) else return []
  still_linked =
    undoing.undone(history, link_id).filter(part => histories.entry_ids(part).size >= 2)
  lasting = Set.of(still_linked.flat_map(part => part.map(link => copy link.id)))
  held = history.flat_map(link => uncovered(link.values).map(value => HeldValue {
    valuation: value.valuation,
    first_entry_id: value.entry_ids[0],
    has_one_entry: value.entry_ids.size == 1,
    is_lost_by_undoing: not lasting.has(link.id),
  }))

  // The history's own order depends on which part was ticked first.
  held.sorted_by(value => copy value.first_entry_id)
}
