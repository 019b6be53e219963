// How a linked object was put together. Its history is a list of links, in which each comes after
// those that made its parts, so the last one made the object itself.
part proofs/linked_values
part proofs/undoing

import ./state { GivenValue, Link, Part, Valuation }
import ./valuations

pub fn entry_ids(history: [Link]) -> List<Text> {
  claim every id: Text { result.has(id) == has_entry(history, id) }
  claim if has_two_entries(history) { result.size >= 2 }

  link_ids = Set.of(history.map(link => copy link.id))
  history.flat_map(link => link.parts.map(part => copy part.id)).filter(id => not link_ids.has(id))
}

pub spec fn has_entry(history: [Link], id: Str) -> Bool {
  (any link in history { has_part(link.parts, id) }) and (every link in history { link.id != id })
}

pub spec fn has_two_entries(history: [Link]) -> Bool {
  any id: Text {
    has_entry(history, id) and (any other: Text { other != id and has_entry(history, other) })
  }
}

// The history of just these entries. A link or a value that has none of them is left out.
pub fn narrowed(history: [Link], kept_entries: Set<Text>) -> List<Link> {
  // Every value that's kept was given, just as it is, to one of these entries.
  claim every link in result {
    every value in link.values { was_given_to(history, value.valuation, kept_entries) }
  }

  claim every link in result {
    every value in link.values {
      any id in value.entry_ids { kept_entries.has(id) }
    }
  }

  // It has just these entries.
  claim every id: Text {
    if has_entry(result, id) { kept_entries.has(id) }
  }

  claim every id in kept_entries {
    if has_entry(history, id) { has_entry(result, id) }
  }

  // Nothing else is lost, or put in another order.
  claim result == only_about(history, kept_entries)

  var kept = List<Link>(), kept_links = Set<Text>()
  for done, link in history {
    invariant kept == only_about(history[..done], kept_entries)
    invariant every id: Text {
      kept_links.has(id) == (any earlier in kept { earlier.id == id })
    }

    parts = link.parts.filter(part => kept_entries.has(part.id) or kept_links.has(part.id))
    if parts.is_empty() { continue }
    _ = kept_links.add(link.id)
    kept.push(Link { id: link.id, parts, values: values_for(link.values, kept_entries) })
  }

  kept
}

pub spec fn only_about(history: [Link], entries: Set<Text>) -> [Link] {
  claim every link in result {
    any was in history { was.id == link.id }
  }

  claim every link in result {
    every part in link.parts {
      entries.has(part.id) or (any made in result { made.id == part.id })
    }
  }

  claim every link in history {
    every part in link.parts {
      if entries.has(part.id) {
        any kept in result { kept.id == link.id and has_part(kept.parts, part.id) }
      }
    }
  }

  last = history.last() else return []
  earlier = only_about(history[..history.size - 1], entries)
  parts = last.parts.filter(part => entries.has(part.id) or earlier.any(link => link.id == part.id))
  values = values_about(last.values, entries)
  if parts.is_empty() { earlier } else { earlier + [Link { id: last.id, parts, values }] }
}

pub spec fn values_about(values: [GivenValue], entries: Set<Text>) -> [GivenValue] {
  claim result.size <= values.size
  claim every value in result {
    any id in value.entry_ids { entries.has(id) }
  }

  claim every value in result {
    any given in values {
      given.valuation == value.valuation and (any id in given.entry_ids { entries.has(id) })
    }
  }

  claim every id: Text {
    given_to(result, id) == if entries.has(id) { given_to(values, id) } else { [] }
  }

  last = values.last() else return []
  earlier = values_about(values[..values.size - 1], entries)
  entry_ids = last.entry_ids.filter(id => entries.has(id))
  if entry_ids.is_empty() { earlier } else { earlier + [GivenValue { ..last, entry_ids }] }
}

spec fn was_given_to(history: [Link], valuation: Valuation, entries: Set<Text>) -> Bool {
  any link in history {
    any value in link.values {
      value.valuation == valuation and (any id in value.entry_ids { entries.has(id) })
    }
  }
}

fn values_for(values: [GivenValue], kept_entries: Set<Text>) -> List<GivenValue> {
  claim result == values_about(values, kept_entries)

  var kept = List<GivenValue>()
  for done, value in values {
    invariant kept == values_about(values[..done], kept_entries)

    entry_ids = value.entry_ids.filter(id => kept_entries.has(id))
    if not entry_ids.is_empty() {
      kept.push(GivenValue { entry_ids, valuation: value.valuation })
    }
  }

  kept
}

// Gives the object a value. An earlier one stays only for entries that the giver couldn't see.
pub fn add_value(edit history: List<Link>, value: GivenValue) {
  require not history.is_empty()
  spec top = (old history).size - 1
  spec was = (old history)[top]

  // It becomes the last link's latest value, and no link or part's value changes.
  claim history.size == (old history).size and history[..top] == (old history)[..top]
  claim history[top] == Link { ..was, values: history[top].values }
  claim history[top].values.last() == value

  claim every id: Text { has_entry(history, id) == has_entry(old history, id) }

  // Each of the object's other entries keeps the values that it had, and gets no others.
  claim every id: Text {
    if has_entry(old history, id) and not value.entry_ids.has(id) {
      given_to(history[top].values, id) == given_to(was.values, id)
    }
  }

  recipients = Set.of(value.entry_ids)
  others = Set.of(entry_ids(history).filter(id => not recipients.has(id)))
  edit last = history[history.size - 1]
  last.values = values_for(last.values, others) + [value]
}

pub spec fn given_to(values: [GivenValue], entry_id: Text) -> [Valuation] {
  values.filter(value => value.entry_ids.has(entry_id)).map(value => value.valuation)
}

// What each entry was given while it wasn't linked, by its id.
pub type OwnValues = Map<Text, Valuation>

// Each link has the latest value that it was given, or else borrows from its parts.
pub fn valuation(history: [Link], own_values: OwnValues) -> Valuation {
  require not history.is_empty()
  claim result == worth(history, history[history.size - 1].id, own_values)

  var of_links = Map<Text, Valuation>()
  for done, link in history {
    invariant every id: Text {
      (of_links.get(id) else own_values.get(id) else Valuation {})
        == worth(history[..done], id, own_values)
    }

    parts =
      link.parts.map(part => of_links.get(part.id) else own_values.get(part.id) else Valuation {})
    of_links[link.id] = link.values.last()?.valuation else valuations.borrowed(parts)
  }

  of_links[history[history.size - 1].id]
}

// What the link or the entry with this id is worth.
pub spec fn worth(history: [Link], id: Str, own_values: OwnValues) -> Valuation {
  last = history.last() else return own_values.get(id) else Valuation {}
  earlier = history[..history.size - 1]
  if last.id != id { return worth(earlier, id, own_values) }
  if last.values.last() is some(latest) { return latest.valuation }
  if last.parts.is_empty() { return Valuation {} }
  valuations.borrowed(last.parts.map(part => worth(earlier, part.id, own_values)))
}

// The id of the last link that still joins anything.
pub fn last_link_id(history: [Link]) -> Text? {
  claim (result is none) == (every link in history { link.parts.size < 2 })
  claim if result is some(id) {
    any at in 0..history.size {
      history[at].id == id
        and history[at].parts.size >= 2
        and (every later in at + 1..history.size { history[later].parts.size < 2 })
    }
  }

  history.last_where(link => link.parts.size >= 2)?.id
}

// The histories that are left once this link is undone, along with the later ones that rest on it.
// An entry that went straight into one of those links is in none.
pub fn undone(history: [Link], link_id: Str) -> List<List<Link>> {
  claim are_histories_in(lasting_links(history, link_id), result)

  split(without_link(history, link_id))
}

fn without_link(history: [Link], link_id: Str) -> List<Link> {
  claim result == lasting_links(history, link_id)

  var gone = Set<Text>(), lasting = List<Link>()
  for done, link in history {
    invariant every id: Text { gone.has(id) == is_undone(history[..done], id, link_id) }
    invariant lasting == lasting_links(history[..done], link_id)

    if link.id == link_id or link.parts.any(part => gone.has(part.id)) {
      _ = gone.add(link.id)
    } else {
      lasting.push(link)
    }
  }

  lasting
}

// Each link goes with the last link that it's under.
fn split(links: [Link]) -> List<List<Link>> {
  claim are_histories_in(links, result)

  var object_ids = Map<Text, Text>(), by_object = Map<Text, List<Link>>()
  for at, link in reverse links {
    invariant every id: Text { (object_ids.get(id) else id) == top_of(links[at..], id) }
    invariant every id: Text {
      (by_object.get(id) else []).reversed() == history_in(links[at..], id)
    }

    invariant every _, found in by_object { not found.is_empty() }

    object_id = object_ids.get(link.id) else link.id
    spec before = object_ids
    for done, part in link.parts {
      invariant every id: Text {
        object_ids.get(id)
          == if has_part(link.parts[..done], id) { some(object_id) } else { before.get(id) }
      }

      object_ids[part.id] = object_id
    }

    by_object.get_or_insert(object_id, []).push(link)
  }

  by_object.values().map(found => found.reversed())
}

// A value that a linked object or one of its parts was given, and how easily it could be lost.
pub data HeldValue {
  valuation: Valuation,
  first_entry_id: Text,
  has_one_entry: Bool,
  is_lost_by_undoing: Bool,
}

// This has the values that another one is covering too, since they'd come back.
pub fn held_values(history: [Link]) -> List<HeldValue> {
  link_id = last_link_id(history) else return []
  still_linked = undone(history, link_id).filter(part => entry_ids(part).size >= 2)
  lasting = Set.of(still_linked.flat_map(part => part.map(link => copy link.id)))
  held = history.flat_map(link => link.values.map(value => HeldValue {
    valuation: value.valuation,
    first_entry_id: value.entry_ids[0],
    has_one_entry: value.entry_ids.size == 1,
    is_lost_by_undoing: not lasting.has(link.id),
  }))

  // The history's own order depends on which part was ticked first.
  held.sorted_by(value => copy value.first_entry_id)
}
