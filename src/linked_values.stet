// What a linked object is worth, going by its history, and how it's given a new value.
part proofs/linked_values

import ../share/valuations { Valuation }
import ./histories { are_apart, given_to, has_entry, mentions }
import ./older_data
import ./state { GivenValue, Link }

// What each entry was given while it wasn't linked, by its id.
pub type OwnValues = Map<Text, Valuation>

// `source_id` is the id of the given value that its figures came from, or of the entry whose own
// value they are.
pub data Worth { valuation: Valuation, source_id: Text }

fn own_worth(entry_id: Str, own_values: OwnValues) -> Worth {
  Worth { valuation: own_values.get(entry_id) else Valuation {}, source_id: entry_id }
}

fn borrowed_worth(parts: [Worth]) -> Worth {
  require not parts.is_empty()
  claim any part in parts {
    result.source_id == part.source_id
      and valuations.has_figures_of(result.valuation, part.valuation)
  }

  values = parts.map(part => copy part.valuation)
  Worth {
    valuation: valuations.borrowed(values),
    source_id: parts[valuations.lender(values)].source_id,
  }
}

pub fn giver_could_see(value: GivenValue, source_id: Str) -> Bool {
  older_data.replaces_any_earlier(value)
    or (value.seen_ids is some(seen_ids) and seen_ids.has(source_id))
    or value.entry_ids.has(source_id)
}

// A value doesn't replace a price or a left-off mark that its giver couldn't see.
fn Worth.after(self, value: GivenValue) -> Worth {
  // Nothing else is passed over. `an_unseen_price_is_kept` claims the rule itself.
  claim result == Worth { valuation: value.valuation, source_id: value.id }
    or (result == self
      and (@valuation.price is not none or @valuation.is_left_off)
      and not value.entry_ids.has(@source_id)
      and value.seen_ids is some(seen_ids)
      and not seen_ids.has(@source_id))

  is_decided = @valuation.price is not none or @valuation.is_left_off
  if is_decided and not giver_could_see(value, @source_id) { return self }
  Worth { valuation: value.valuation, source_id: value.id }
}

// Each link borrows from its parts, and is then given its values in turn.
pub fn worth_of_whole(history: [Link], own_values: OwnValues) -> Worth {
  require not history.is_empty()
  claim result == worth(history, history[history.size - 1].id, own_values)

  var of_links = Map<Text, Worth>()
  for done, link in history {
    invariant every id: Text {
      (of_links.get(id) else own_worth(id, own_values)) == worth(history[..done], id, own_values)
    }

    parts = link.parts.map(part => of_links.get(part.id) else own_worth(part.id, own_values))
    borrowed = borrowed_worth(parts)
    var so_far = copy borrowed
    for given, value in link.values {
      invariant so_far == after_all(borrowed, link.values[..given])

      so_far = so_far.after(value)
    }

    of_links[link.id] = so_far
  }

  of_links[history[history.size - 1].id]
}

// What the link or the entry with this id is worth.
pub spec fn worth(history: [Link], id: Str, own_values: OwnValues) -> Worth {
  last = history.last() else return own_worth(id, own_values)
  earlier = history[..history.size - 1]
  if last.id != id { return worth(earlier, id, own_values) }
  if last.parts.is_empty() { return Worth { valuation: Valuation {}, source_id: id } }
  after_all(
    borrowed_worth(last.parts.map(part => worth(earlier, part.id, own_values))),
    last.values,
  )
}

spec fn after_all(borrowed: Worth, values: [GivenValue]) -> Worth {
  claim result == borrowed or (any value in values { result.valuation == value.valuation })

  last = values.last() else return borrowed
  after_all(borrowed, values[..values.size - 1]).after(last)
}

// ## Giving a value

// Gives a value to those of the object's entries that its giver sees.
pub fn add_value(edit history: List<Link>, id: Text, recipients: List<Text>, valuation: Valuation) {
  require not history.is_empty()
  spec top = (old history).size - 1
  spec was = (old history)[top]

  // It becomes the last link's latest value, and no link or part's value changes.
  claim history.size == (old history).size and history[..top] == (old history)[..top]
  claim history[top] == Link { ..was, values: history[top].values }
  claim history[top].values.last() is some(value)
    and is_given(value, old history, recipients, valuation)

  claim every entry_id: Text {
    has_entry(history, entry_id) == has_entry(old history, entry_id)
  }

  // Each of the object's other entries keeps the values that it had, and gets no others.
  claim every entry_id: Text {
    if has_entry(old history, entry_id) and not recipients.has(entry_id) {
      given_to(history[top].values, entry_id) == given_to(was.values, entry_id)
    }
  }

  // Unless this one is for every entry, even a value that it replaces has to stay. That may be what
  // replaced a price that this giver couldn't see.
  seen_entries = Set.of(recipients)
  last = history.size - 1
  if histories.entry_ids(history).all(entry_id => seen_entries.has(entry_id)) {
    history[last].values.clear()
  }

  seen_ids = values_seen(history, seen_entries)
  history[last].values.push(GivenValue { id, entry_ids: recipients, valuation, seen_ids })
}

// It's for just these entries, and only counts as having seen values that one of them was given.
pub spec fn is_given(
  value: GivenValue,
  history: [Link],
  recipients: [Text],
  valuation: Valuation,
) -> Bool {
  value.entry_ids == recipients
    and value.valuation == valuation
    and value.seen_ids is some(seen_ids)
    and (every id in seen_ids { is_value_for(history, id, Set.of(recipients)) })
}

spec fn is_value_for(history: [Link], value_id: Text, entries: Set<Text>) -> Bool {
  any link in history {
    any value in link.values {
      value.id == value_id and (any id in value.entry_ids { entries.has(id) })
    }
  }
}

// Nobody is shown a value whose entries have all had a later one, so those are left out.
fn values_seen(history: [Link], entries: Set<Text>) -> List<Text> {
  claim every id in result { is_value_for(history, id, entries) }

  values = history.flat_map(link => copy link.values)
  uncovered_ids = Set.of(uncovered(values).map(value => copy value.id))
  values
    .filter(value => uncovered_ids.has(value.id) and value.entry_ids.any(id => entries.has(id)))
    .map(value => copy value.id)
}

// Each value with just the entries that haven't been given a later one, if it has any.
pub fn uncovered(values: [GivenValue]) -> List<GivenValue> {
  var covered = Set<Text>(), found = List<GivenValue>()
  for value in reverse values {
    entry_ids = value.entry_ids.filter(id => not covered.has(id))
    for id in entry_ids { _ = covered.add(id) }
    if not entry_ids.is_empty() { found.push(GivenValue { ..value, entry_ids }) }
  }

  found.reversed()
}
