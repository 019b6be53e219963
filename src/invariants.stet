// A linked object is kept both in `links` and in `histories`, and these rules say that the two
// agree. They aren't proved, but run after every change, and on all the rows when a new release
// starts.
part of state

fn check_linked_objects(before: State, after: State, edit checks: saved_state.Checks) {
  are_finished = after.links.all_changes(before.links, (key, _, object_id) => {
    object_id is none or (after.entries.get(key) is some(entry) and after.is_finished(key.0, entry))
  })

  checks.guard_rule("only a finished entry is linked", are_finished)
  for (house_id, object_id) in changed_objects(before, after) {
    key = (house_id, object_id)
    entry_ids = after.links.all_with_key(it => it.object, key).keys().map(found => copy found.1)
    checks.guard_rule("a linked object has at least two entries", entry_ids.size != 1)
    checks.guard_rule("a link doesn't have an entry's id", not after.entries.has(key))

    // An older object has none (older_data.stet).
    saved = after.histories.get(key) else continue
    links = saved.history.read(private_rows.read_as(house_id))?.links else []
    has_own_ids = links.all(link => not after.entries.has((house_id, link.id)))
    checks.guard_rule("a link doesn't have an entry's id", has_own_ids)
    checks.guard_rule("a history ends in its own object", links.last()?.id == object_id)
    checks.guard_rule(
      "a history has just its object's entries",
      not entry_ids.is_empty() and histories.entry_ids(links).sorted() == entry_ids,
    )
    checks.guard_rule("each link in a history is a part of one later link", is_one_tree(links))
    checks.guard_rule(
      "a value is only recorded for its object's entries",
      has_own_values(links, Set.of(entry_ids)),
    )
  }
}

// Each by its house and id, and once however many of its rows changed.
fn changed_objects(before: State, after: State) -> Set<(Text, Text)> {
  var changed = Set<(Text, Text)>()
  _ = after.links.all_changes(before.links, (key, old_id, new_id) => {
    if old_id is some(id) { _ = changed.add((key.0, id)) }
    if new_id is some(id) { _ = changed.add((key.0, id)) }
    true
  })

  _ = after.histories.all_changes(before.histories, (key, _, _) => {
    _ = changed.add(key)
    true
  })

  changed
}

fn is_one_tree(links: [Link]) -> Bool {
  var link_ids = Set<Text>(), part_ids = Set<Text>()
  for link in links {
    if link.parts.is_empty() { return false }
    for part in link.parts {
      if part_ids.has(part.id) { return false }
      _ = part_ids.add(part.id)
    }

    if link_ids.has(link.id) or part_ids.has(link.id) { return false }
    _ = link_ids.add(link.id)
  }

  links.count(link => not part_ids.has(link.id)) == 1
}

fn has_own_values(links: [Link], entry_ids: Set<Text>) -> Bool {
  links.all(link => link.values.all(value => {
    not value.entry_ids.is_empty() and value.entry_ids.all(id => entry_ids.has(id))
  }))
}
