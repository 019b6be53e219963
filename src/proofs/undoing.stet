// What undoing a link leaves, and rule 15 in NOTES.md: it gives back the histories that went in.
part of undoing

// Whether the link with this id is the one that's undone, or rests on it.
pub spec fn is_undone(history: [Link], id: Str, undone_id: Str) -> Bool {
  last = history.last() else return false
  earlier = history[..history.size - 1]
  is_undone(earlier, id, undone_id) or (last.id == id and goes_too(earlier, last, undone_id))
}

pub spec fn goes_too(earlier: [Link], link: Link, undone_id: Str) -> Bool {
  link.id == undone_id or (any part in link.parts { is_undone(earlier, part.id, undone_id) })
}

pub spec fn lasting_links(history: [Link], undone_id: Str) -> [Link] {
  last = history.last() else return []
  earlier = history[..history.size - 1]
  lasting_links(earlier, undone_id) + if goes_too(earlier, last, undone_id) { [] } else { [last] }
}

// The id of the object that this entry or link ends up in.
pub spec fn top_of(links: [Link], id: Text) -> Text {
  first = links.first() else return id
  top_of(links[1..], if has_part(first.parts, id) { first.id } else { id })
}

// The links that end up in this object.
pub spec fn history_in(links: [Link], object_id: Text) -> [Link] {
  first = links.first() else return []
  later = history_in(links[1..], object_id)
  if top_of(links[1..], first.id) == object_id { [first] + later } else { later }
}

// There's a history for each object that these links make, and no other.
pub spec fn are_histories_in(links: [Link], found: [List<Link>]) -> Bool {
  (every history in found {
    not history.is_empty() and (any id: Text { history == history_in(links, id) })
  })
    and (every id: Text {
      history_in(links, id).is_empty()
        or (any history in found { history == history_in(links, id) })
    })
}

// Each link but the last made a part of a later one.
pub spec fn is_connected(history: [Link]) -> Bool {
  every at in 0..history.size - 1 {
    any later in at + 1..history.size { has_part(history[later].parts, history[at].id) }
  }
}

// If a link is undone straight away, each part that had a history gets that history back, with its
// entries and its values.
pub proof fn undoing_gives_back_each_part(
  earlier: [Link],
  own: [Link],
  later: [Link],
  link: Link,
  left: [List<Link>],
) {
  spec parts = earlier + own + later

  require not own.is_empty() and is_connected(own)
  require are_apart(earlier, own) and are_apart(own, later) and not mentions(parts, link.id)
  require are_histories_in(lasting_links(parts + [link], link.id), left)

  claim lasting_links(parts + [link], link.id) == parts
  claim any history in left { history == own }

  spec object_id = own[own.size - 1].id
  other_links_last(parts, link.id)
  none_end_up_in(later, object_id)
  all_end_up_in_last(own, later)
  earlier_links_stay_out(earlier, own, later)

  // So just the part's own links end up in its object.
  prove history_in(parts, object_id) == own
}

proof fn other_links_last(history: [Link], undone_id: Str) {
  require every link in history { link.id != undone_id }
  claim lasting_links(history, undone_id) == history
  claim every id: Text { not is_undone(history, id, undone_id) }

  if history.size > 0 { other_links_last(history[..history.size - 1], undone_id) }
}

proof fn top_is_a_link(links: [Link], id: Text) {
  claim top_of(links, id) == id or (any link in links { link.id == top_of(links, id) })

  if links.first() is some(first) {
    top_is_a_link(links[1..], id)
    top_is_a_link(links[1..], first.id)
  }
}

proof fn top_goes_on(links: [Link], later: [Link], id: Text) {
  claim top_of(links + later, id) == top_of(later, top_of(links, id))

  if links.first() is some(first) {
    top_goes_on(links[1..], later, id)
    top_goes_on(links[1..], later, first.id)
  }
}

proof fn stranger_stays_alone(links: [Link], id: Text) {
  require not mentions(links, id)
  claim top_of(links, id) == id

  if links.size > 0 { stranger_stays_alone(links[1..], id) }
}

proof fn top_is_last(own: [Link], id: Text) {
  require is_connected(own) and (any link in own { has_part(link.parts, id) })
  claim top_of(own, id) == own[own.size - 1].id

  if own.size > 1 {
    top_is_last(own[1..], if has_part(own[0].parts, id) { own[0].id } else { id })
  }
}

proof fn none_end_up_in(links: [Link], object_id: Text) {
  require every link in links { link.id != object_id }
  claim history_in(links, object_id).is_empty()

  if links.first() is some(first) {
    top_is_a_link(links[1..], first.id)
    none_end_up_in(links[1..], object_id)
  }
}

proof fn all_end_up_in_last(own: [Link], later: [Link]) {
  require not own.is_empty() and is_connected(own)

  spec object_id = own[own.size - 1].id

  require not mentions(later, object_id)

  claim history_in(own + later, object_id) == own + history_in(later, object_id)

  top_goes_on(own[1..], later, own[0].id)
  stranger_stays_alone(later, object_id)
  if own.size > 1 {
    top_is_last(own[1..], own[0].id)
    all_end_up_in_last(own[1..], later)
  }
}

proof fn earlier_links_stay_out(earlier: [Link], own: [Link], later: [Link]) {
  require not own.is_empty() and are_apart(earlier, own)

  spec object_id = own[own.size - 1].id

  require not mentions(later, object_id)

  claim history_in(earlier + own + later, object_id) == history_in(own + later, object_id)

  if earlier.first() is some(first) {
    spec top = top_of(earlier[1..], first.id)
    top_is_a_link(earlier[1..], first.id)
    top_goes_on(earlier[1..], own + later, first.id)
    stranger_stays_alone(own, top)
    top_is_a_link(later, top)
    earlier_links_stay_out(earlier[1..], own, later)
  }
}
