// How a linked object was put together. Its history is a list of links, in which each comes after
// those that made its parts, so the last one made the object itself.
//
// This file has only that shape. linked_values.stet works out what a history is worth, undoing.stet
// takes a link out of one, and value_warnings.stet finds the values that the page warns about.
import ../share/valuations { Valuation }
import ./state { GivenValue, Link, Part }

// An entry that goes into a link by itself.
pub fn single_part(entry_id: Str) -> Part { Part { id: entry_id, first_entry_ids: [entry_id] } }

pub fn entry_ids(history: [Link]) -> List<Text> {
  claim every id: Text { result.has(id) == has_entry(history, id) }
  claim if has_two_entries(history) { result.size >= 2 }

  link_ids = Set.of(history.map(link => copy link.id))
  history.flat_map(link => link.parts.map(part => copy part.id)).filter(id => not link_ids.has(id))
}

pub spec fn has_entry(history: [Link], id: Str) -> Bool {
  (any link in history { has_part(link.parts, id) }) and (every link in history { link.id != id })
}

pub spec fn has_part(parts: [Part], id: Str) -> Bool {
  any part in parts { part.id == id }
}

pub spec fn has_two_entries(history: [Link]) -> Bool {
  any id: Text {
    has_entry(history, id) and (any other: Text { other != id and has_entry(history, other) })
  }
}

// No link or entry is in both.
pub spec fn are_apart(history: [Link], other: [Link]) -> Bool {
  every link in history {
    not mentions(other, link.id) and (every part in link.parts { not mentions(other, part.id) })
  }
}

pub spec fn mentions(history: [Link], id: Str) -> Bool {
  any link in history {
    link.id == id or (any part in link.parts { part.id == id })
  }
}

// ## Some of a history's entries

// The history of just these entries. A link or a value that has none of them is left out.
pub fn narrowed(history: [Link], kept_entries: Set<Text>) -> List<Link> {
  // Every value that's kept was given, just as it is, to one of these entries.
  claim every link in result {
    every value in link.values { was_given_to(history, value.valuation, kept_entries) }
  }

  claim every link in result {
    every value in link.values {
      any id in value.entry_ids { kept_entries.has(id) }
    }
  }

  // It has just these entries.
  claim every id: Text {
    if has_entry(result, id) { kept_entries.has(id) }
  }

  claim every id in kept_entries {
    if has_entry(history, id) { has_entry(result, id) }
  }

  // Nothing else is lost, or put in another order.
  claim result == only_about(history, kept_entries)

  var kept = List<Link>(), kept_links = Set<Text>()
  for done, link in history {
    invariant kept == only_about(history[..done], kept_entries)
    invariant every id: Text {
      kept_links.has(id) == (any earlier in kept { earlier.id == id })
    }

    parts = link.parts.filter(part => kept_entries.has(part.id) or kept_links.has(part.id))
    if parts.is_empty() { continue }
    _ = kept_links.add(link.id)
    kept.push(Link { id: link.id, parts, values: values_for(link.values, kept_entries) })
  }

  kept
}

pub spec fn only_about(history: [Link], entries: Set<Text>) -> [Link] {
  claim every link in result {
    any was in history { was.id == link.id }
  }

  claim every link in result {
    every part in link.parts {
      entries.has(part.id) or (any made in result { made.id == part.id })
    }
  }

  claim every link in history {
    every part in link.parts {
      if entries.has(part.id) {
        any kept in result { kept.id == link.id and has_part(kept.parts, part.id) }
      }
    }
  }

  last = history.last() else return []
  earlier = only_about(history[..history.size - 1], entries)
  parts = last.parts.filter(part => entries.has(part.id) or earlier.any(link => link.id == part.id))
  values = values_about(last.values, entries)
  if parts.is_empty() { earlier } else { earlier + [Link { id: last.id, parts, values }] }
}

pub spec fn values_about(values: [GivenValue], entries: Set<Text>) -> [GivenValue] {
  claim result.size <= values.size
  claim every value in result {
    any id in value.entry_ids { entries.has(id) }
  }

  claim every value in result {
    any given in values {
      given.valuation == value.valuation and (any id in given.entry_ids { entries.has(id) })
    }
  }

  claim every id: Text {
    given_to(result, id) == if entries.has(id) { given_to(values, id) } else { [] }
  }

  last = values.last() else return []
  earlier = values_about(values[..values.size - 1], entries)
  entry_ids = last.entry_ids.filter(id => entries.has(id))
  if entry_ids.is_empty() { earlier } else { earlier + [GivenValue { ..last, entry_ids }] }
}

spec fn was_given_to(history: [Link], valuation: Valuation, entries: Set<Text>) -> Bool {
  any link in history {
    any value in link.values {
      value.valuation == valuation and (any id in value.entry_ids { entries.has(id) })
    }
  }
}

fn values_for(values: [GivenValue], kept_entries: Set<Text>) -> List<GivenValue> {
  claim result == values_about(values, kept_entries)

  var kept = List<GivenValue>()
  for done, value in values {
    invariant kept == values_about(values[..done], kept_entries)

    entry_ids = value.entry_ids.filter(id => kept_entries.has(id))
    if not entry_ids.is_empty() { kept.push(GivenValue { ..value, entry_ids }) }
  }

  kept
}

pub spec fn given_to(values: [GivenValue], entry_id: Text) -> [Valuation] {
  values.filter(value => value.entry_ids.has(entry_id)).map(value => value.valuation)
}
