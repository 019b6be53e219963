// How a linked object was put together. Its history is a list of links, in which each comes after
// those that made its parts, so the last one made the object itself.
part proofs/linked_values
part proofs/undoing

import json { Json }
import ../share/valuations { Valuation }
import ./state { GivenValue, Link, Part }

pub fn entry_ids(history: [Link]) -> List<Text> {
  claim every id: Text { result.has(id) == has_entry(history, id) }
  claim if has_two_entries(history) { result.size >= 2 }

  link_ids = Set.of(history.map(link => copy link.id))
  history.flat_map(link => link.parts.map(part => copy part.id)).filter(id => not link_ids.has(id))
}

pub spec fn has_entry(history: [Link], id: Str) -> Bool {
  (any link in history { has_part(link.parts, id) }) and (every link in history { link.id != id })
}

pub spec fn has_two_entries(history: [Link]) -> Bool {
  any id: Text {
    has_entry(history, id) and (any other: Text { other != id and has_entry(history, other) })
  }
}

// The history of just these entries. A link or a value that has none of them is left out.
pub fn narrowed(history: [Link], kept_entries: Set<Text>) -> List<Link> {
  // Every value that's kept was given, just as it is, to one of these entries.
  claim every link in result {
    every value in link.values { was_given_to(history, value.valuation, kept_entries) }
  }

  claim every link in result {
    every value in link.values {
      any id in value.entry_ids { kept_entries.has(id) }
    }
  }

  // It has just these entries.
  claim every id: Text {
    if has_entry(result, id) { kept_entries.has(id) }
  }

  claim every id in kept_entries {
    if has_entry(history, id) { has_entry(result, id) }
  }

  // Nothing else is lost, or put in another order.
  claim result == only_about(history, kept_entries)

  var kept = List<Link>(), kept_links = Set<Text>()
  for done, link in history {
    invariant kept == only_about(history[..done], kept_entries)
    invariant every id: Text {
      kept_links.has(id) == (any earlier in kept { earlier.id == id })
    }

    parts = link.parts.filter(part => kept_entries.has(part.id) or kept_links.has(part.id))
    if parts.is_empty() { continue }
    _ = kept_links.add(link.id)
    kept.push(Link { id: link.id, parts, values: values_for(link.values, kept_entries) })
  }

  kept
}

pub spec fn only_about(history: [Link], entries: Set<Text>) -> [Link] {
  claim every link in result {
    any was in history { was.id == link.id }
  }

  claim every link in result {
    every part in link.parts {
      entries.has(part.id) or (any made in result { made.id == part.id })
    }
  }

  claim every link in history {
    every part in link.parts {
      if entries.has(part.id) {
        any kept in result { kept.id == link.id and has_part(kept.parts, part.id) }
      }
    }
  }

  last = history.last() else return []
  earlier = only_about(history[..history.size - 1], entries)
  parts = last.parts.filter(part => entries.has(part.id) or earlier.any(link => link.id == part.id))
  values = values_about(last.values, entries)
  if parts.is_empty() { earlier } else { earlier + [Link { id: last.id, parts, values }] }
}

pub spec fn values_about(values: [GivenValue], entries: Set<Text>) -> [GivenValue] {
  claim result.size <= values.size
  claim every value in result {
    any id in value.entry_ids { entries.has(id) }
  }

  claim every value in result {
    any given in values {
      given.valuation == value.valuation and (any id in given.entry_ids { entries.has(id) })
    }
  }

  claim every id: Text {
    given_to(result, id) == if entries.has(id) { given_to(values, id) } else { [] }
  }

  last = values.last() else return []
  earlier = values_about(values[..values.size - 1], entries)
  entry_ids = last.entry_ids.filter(id => entries.has(id))
  if entry_ids.is_empty() { earlier } else { earlier + [GivenValue { ..last, entry_ids }] }
}

spec fn was_given_to(history: [Link], valuation: Valuation, entries: Set<Text>) -> Bool {
  any link in history {
    any value in link.values {
      value.valuation == valuation and (any id in value.entry_ids { entries.has(id) })
    }
  }
}

fn values_for(values: [GivenValue], kept_entries: Set<Text>) -> List<GivenValue> {
  claim result == values_about(values, kept_entries)

  var kept = List<GivenValue>()
  for done, value in values {
    invariant kept == values_about(values[..done], kept_entries)

    entry_ids = value.entry_ids.filter(id => kept_entries.has(id))
    if not entry_ids.is_empty() { kept.push(GivenValue { ..value, entry_ids }) }
  }

  kept
}

// Gives a value to those of the object's entries that its giver sees.
pub fn add_value(edit history: List<Link>, id: Text, recipients: List<Text>, valuation: Valuation) {
  require not history.is_empty()
  spec top = (old history).size - 1
  spec was = (old history)[top]

  // It becomes the last link's latest value, and no link or part's value changes.
  claim history.size == (old history).size and history[..top] == (old history)[..top]
  claim history[top] == Link { ..was, values: history[top].values }
  claim history[top].values.last() is some(value)
    and is_given(value, old history, recipients, valuation)

  claim every entry_id: Text {
    has_entry(history, entry_id) == has_entry(old history, entry_id)
  }

  // Each of the object's other entries keeps the values that it had, and gets no others.
  claim every entry_id: Text {
    if has_entry(old history, entry_id) and not recipients.has(entry_id) {
      given_to(history[top].values, entry_id) == given_to(was.values, entry_id)
    }
  }

  // Unless this one is for every entry, even a value that it replaces has to stay. That may be what
  // replaced a price that this giver couldn't see.
  seen_entries = Set.of(recipients)
  last = history.size - 1
  if entry_ids(history).all(entry_id => seen_entries.has(entry_id)) { history[last].values.clear() }
  seen_ids = values_seen(history, seen_entries)
  history[last].values.push(GivenValue { id, entry_ids: recipients, valuation, seen_ids })
}

// It's for just these entries, and only counts as having seen values that one of them was given.
pub spec fn is_given(
  value: GivenValue,
  history: [Link],
  recipients: [Text],
  valuation: Valuation,
) -> Bool {
  value.entry_ids == recipients
    and value.valuation == valuation
    and value.seen_ids is some(seen_ids)
    and (every id in seen_ids { is_value_for(history, id, Set.of(recipients)) })
}

spec fn is_value_for(history: [Link], value_id: Text, entries: Set<Text>) -> Bool {
  any link in history {
    any value in link.values {
      value.id == value_id and (any id in value.entry_ids { entries.has(id) })
    }
  }
}

// Nobody is shown a value whose entries have all had a later one, so those are left out.
fn values_seen(history: [Link], entries: Set<Text>) -> List<Text> {
  claim every id in result { is_value_for(history, id, entries) }

  values = history.flat_map(link => copy link.values)
  uncovered_ids = Set.of(uncovered(values).map(value => copy value.id))
  values
    .filter(value => uncovered_ids.has(value.id) and value.entry_ids.any(id => entries.has(id)))
    .map(value => copy value.id)
}

// Each value with just the entries that haven't been given a later one, if it has any.
fn uncovered(values: [GivenValue]) -> List<GivenValue> {
  var covered = Set<Text>(), found = List<GivenValue>()
  for value in reverse values {
    entry_ids = value.entry_ids.filter(id => not covered.has(id))
    for id in entry_ids { _ = covered.add(id) }
    if not entry_ids.is_empty() { found.push(GivenValue { ..value, entry_ids }) }
  }

  found.reversed()
}

pub spec fn given_to(values: [GivenValue], entry_id: Text) -> [Valuation] {
  values.filter(value => value.entry_ids.has(entry_id)).map(value => value.valuation)
}

// What each entry was given while it wasn't linked, by its id.
pub type OwnValues = Map<Text, Valuation>

// `source_id` is the id of the given value that its figures came from, or of the entry whose own
// value they are.
pub data Worth { valuation: Valuation, source_id: Text }

fn own_worth(entry_id: Str, own_values: OwnValues) -> Worth {
  Worth { valuation: own_values.get(entry_id) else Valuation {}, source_id: entry_id }
}

fn borrowed_worth(parts: [Worth]) -> Worth {
  require not parts.is_empty()
  claim any part in parts {
    result.source_id == part.source_id
      and valuations.has_figures_of(result.valuation, part.valuation)
  }

  values = parts.map(part => copy part.valuation)
  Worth {
    valuation: valuations.borrowed(values),
    source_id: parts[valuations.lender(values)].source_id,
  }
}

fn giver_could_see(value: GivenValue, source_id: Str) -> Bool {
  seen_ids = value.seen_ids else return true
  seen_ids.has(source_id) or value.entry_ids.has(source_id)
}

// A value doesn't replace a price or a left-off mark that its giver couldn't see.
fn Worth.after(self, value: GivenValue) -> Worth {
  // Nothing else is passed over. `an_unseen_price_is_kept` claims the rule itself.
  claim result == Worth { valuation: value.valuation, source_id: value.id }
    or (result == self
      and (@valuation.price is not none or @valuation.is_left_off)
      and not value.entry_ids.has(@source_id)
      and value.seen_ids is some(seen_ids)
      and not seen_ids.has(@source_id))

  is_decided = @valuation.price is not none or @valuation.is_left_off
  if is_decided and not giver_could_see(value, @source_id) { return self }
  Worth { valuation: value.valuation, source_id: value.id }
}

// Each link borrows from its parts, and is then given its values in turn.
pub fn worth_of_whole(history: [Link], own_values: OwnValues) -> Worth {
  require not history.is_empty()
  claim result == worth(history, history[history.size - 1].id, own_values)

  var of_links = Map<Text, Worth>()
  for done, link in history {
    invariant every id: Text {
      (of_links.get(id) else own_worth(id, own_values)) == worth(history[..done], id, own_values)
    }

    parts = link.parts.map(part => of_links.get(part.id) else own_worth(part.id, own_values))
    borrowed = borrowed_worth(parts)
    var so_far = copy borrowed
    for given, value in link.values {
      invariant so_far == after_all(borrowed, link.values[..given])

      so_far = so_far.after(value)
    }

    of_links[link.id] = so_far
  }

  of_links[history[history.size - 1].id]
}

// What the link or the entry with this id is worth.
pub spec fn worth(history: [Link], id: Str, own_values: OwnValues) -> Worth {
  last = history.last() else return own_worth(id, own_values)
  earlier = history[..history.size - 1]
  if last.id != id { return worth(earlier, id, own_values) }
  if last.parts.is_empty() { return Worth { valuation: Valuation {}, source_id: id } }
  after_all(
    borrowed_worth(last.parts.map(part => worth(earlier, part.id, own_values))),
    last.values,
  )
}

spec fn after_all(borrowed: Worth, values: [GivenValue]) -> Worth {
  claim result == borrowed or (any value in values { result.valuation == value.valuation })

  last = values.last() else return borrowed
  after_all(borrowed, values[..values.size - 1]).after(last)
}

// The values that were given since this one, and didn't replace it. If one of those replaced
// another, only the later one is here.
pub fn passed_over(history: [Link], source_id: Str) -> List<GivenValue> {
  claim every value in result {
    any link in history { link.values.has(value) }
  }

  var holder_id = Text(source_id), found = List<GivenValue>()
  for link in history {
    var has_source = link.parts.any(part => part.id == holder_id)
    for value in link.values {
      if has_source {
        found.retain(earlier => not giver_could_see(value, earlier.id))
        found.push(value)
      }

      if value.id == source_id { has_source = true }
    }

    if has_source { holder_id = link.id }
  }

  found
}

// The id of the last link that still joins anything.
pub fn last_link_id(history: [Link]) -> Text? {
  claim (result is none) == (every link in history { link.parts.size < 2 })
  claim if result is some(id) {
    any at in 0..history.size {
      history[at].id == id
        and history[at].parts.size >= 2
        and (every later in at + 1..history.size { history[later].parts.size < 2 })
    }
  }

  history.last_where(link => link.parts.size >= 2)?.id
}

// The histories that are left once this link is undone, along with the later ones that rest on it.
// An entry that went straight into one of those links is in none.
pub fn undone(history: [Link], link_id: Str) -> List<List<Link>> {
  claim are_histories_in(lasting_links(history, link_id), result)

  split(without_link(history, link_id))
}

fn without_link(history: [Link], link_id: Str) -> List<Link> {
  claim result == lasting_links(history, link_id)

  var gone = Set<Text>(), lasting = List<Link>()
  for done, link in history {
    invariant every id: Text { gone.has(id) == is_undone(history[..done], id, link_id) }
    invariant lasting == lasting_links(history[..done], link_id)

    if link.id == link_id or link.parts.any(part => gone.has(part.id)) {
      _ = gone.add(link.id)
    } else {
      lasting.push(link)
    }
  }

  lasting
}

// Each link goes with the last link that it's under.
fn split(links: [Link]) -> List<List<Link>> {
  claim are_histories_in(links, result)

  var object_ids = Map<Text, Text>(), by_object = Map<Text, List<Link>>()
  for at, link in reverse links {
    invariant every id: Text { (object_ids.get(id) else id) == top_of(links[at..], id) }
    invariant every id: Text {
      (by_object.get(id) else []).reversed() == history_in(links[at..], id)
    }

    invariant every _, found in by_object { not found.is_empty() }

    object_id = object_ids.get(link.id) else link.id
    spec before = object_ids
    for done, part in link.parts {
      invariant every id: Text {
        object_ids.get(id)
          == if has_part(link.parts[..done], id) { some(object_id) } else { before.get(id) }
      }

      object_ids[part.id] = object_id
    }

    by_object.get_or_insert(object_id, []).push(link)
  }

  by_object.values().map(found => found.reversed())
}

// A value that a linked object or one of its parts was given, and how easily it could be lost.
pub data HeldValue {
  valuation: Valuation,
  first_entry_id: Text,
  has_one_entry: Bool,
  is_lost_by_undoing: Bool,
}

pub HeldValue is Json

// This has the values that a later link's value is covering too, since they'd come back.
pub fn held_values(history: [Link]) -> List<HeldValue> {
  link_id = last_link_id(history) else return []
  still_linked = undone(history, link_id).filter(part => entry_ids(part).size >= 2)
  lasting = Set.of(still_linked.flat_map(part => part.map(link => copy link.id)))
  held = history.flat_map(link => uncovered(link.values).map(value => HeldValue {
    valuation: value.valuation,
    first_entry_id: value.entry_ids[0],
    has_one_entry: value.entry_ids.size == 1,
    is_lost_by_undoing: not lasting.has(link.id),
  }))

  // The history's own order depends on which part was ticked first.
  held.sorted_by(value => copy value.first_entry_id)
}
