// Taking a link out of a history, which leaves the histories of its parts.
part proofs/undoing

import ./histories { are_apart, has_part, mentions }
import ./state { Link }

// The id of the last link that still joins anything.
pub fn last_link_id(history: [Link]) -> Text? {
  claim (result is none) == (every link in history { link.parts.size < 2 })
  claim if result is some(id) {
    any at in 0..history.size {
      history[at].id == id
        and history[at].parts.size >= 2
        and (every later in at + 1..history.size { history[later].parts.size < 2 })
    }
  }

  history.last_where(link => link.parts.size >= 2)?.id
}

// The histories that are left once this link is undone, along with the later ones that rest on it.
// An entry that went straight into one of those links is in none.
pub fn undone(history: [Link], link_id: Str) -> List<List<Link>> {
  claim are_histories_in(lasting_links(history, link_id), result)

  split(without_link(history, link_id))
}

fn without_link(history: [Link], link_id: Str) -> List<Link> {
  claim result == lasting_links(history, link_id)

  var gone = Set<Text>(), lasting = List<Link>()
  for done, link in history {
    invariant every id: Text { gone.has(id) == is_undone(history[..done], id, link_id) }
    invariant lasting == lasting_links(history[..done], link_id)

    if link.id == link_id or link.parts.any(part => gone.has(part.id)) {
      _ = gone.add(link.id)
    } else {
      lasting.push(link)
    }
  }

  lasting
}

// Each link goes with the last link that it's under.
fn split(links: [Link]) -> List<List<Link>> {
  claim are_histories_in(links, result)

  var object_ids = Map<Text, Text>(), by_object = Map<Text, List<Link>>()
  for at, link in reverse links {
    invariant every id: Text { (object_ids.get(id) else id) == top_of(links[at..], id) }
    invariant every id: Text {
      (by_object.get(id) else []).reversed() == history_in(links[at..], id)
    }

    invariant every _, found in by_object { not found.is_empty() }

    object_id = object_ids.get(link.id) else link.id
    spec before = object_ids
    for done, part in link.parts {
      invariant every id: Text {
        object_ids.get(id)
          == if has_part(link.parts[..done], id) { some(object_id) } else { before.get(id) }
      }

      object_ids[part.id] = object_id
    }

    by_object.get_or_insert(object_id, []).push(link)
  }

  by_object.values().map(found => found.reversed())
}
