// What linking and valuing do to values, which is rules 14, 16 and 17 in NOTES.md. Linking puts its
// parts' histories one after another, and ends them with the new link.
part of linked_values

// A linked object comes to what one of its parts does, or to nothing.
pub proof fn linking_never_raises_the_total(parts: [Link], link: Link, own_values: OwnValues) {
  require link.values.is_empty()

  spec cents = valuations.cents_claimed(worth(parts + [link], link.id, own_values).valuation)
  claim cents == 0
    or (any part in link.parts {
      cents == valuations.cents_claimed(worth(parts, part.id, own_values).valuation)
    })
}

pub proof fn linking_keeps_a_price(parts: [Link], link: Link, own_values: OwnValues) {
  require link.values.is_empty()
  claim every part in link.parts {
    if is_priced(worth(parts, part.id, own_values).valuation) {
      is_priced(worth(parts + [link], link.id, own_values).valuation)
    }
  }
}

spec fn is_priced(valuation: Valuation) -> Bool {
  valuation.price is not none and not valuation.is_left_off
}

// Among the other parts, each is worth what it was by itself. A single entry's `own` is empty.
pub proof fn a_part_keeps_its_worth(
  earlier: [Link],
  own: [Link],
  later: [Link],
  id: Str,
  own_values: OwnValues,
) {
  require are_apart(earlier, own) and not mentions(earlier, id) and not mentions(later, id)
  claim worth(earlier + own + later, id, own_values) == worth(own, id, own_values)

  earlier_links_are_ignored(earlier, own, id, own_values)
  later_links_are_ignored(earlier + own, later, id, own_values)
}

// `value` is added to the `whole` history. A reader's part of that ended in `was` and now ends in
// `now`, which has the value for those of its entries that they see.
pub proof fn an_unseen_price_is_kept(
  whole: [Link],
  value: GivenValue,
  earlier: [Link],
  was: Link,
  now: Link,
  shown: GivenValue,
  own_values: OwnValues,
) {
  require is_given(value, whole, value.entry_ids, value.valuation)
  require shown == GivenValue { ..value, entry_ids: shown.entry_ids }
  require every id in shown.entry_ids { value.entry_ids.has(id) }
  require now == Link { ..was, values: now.values } and now.values == was.values + [shown]

  spec before = worth(earlier + [was], was.id, own_values)
  spec after = worth(earlier + [now], was.id, own_values)

  claim after == before or after.valuation == value.valuation
  claim if (before.valuation.price is not none or before.valuation.is_left_off)
      and not value.entry_ids.has(before.source_id)
      and not is_value_for(whole, before.source_id, Set.of(value.entry_ids)) {
    after == before
  }
}

pub proof fn nothing_is_made_up(history: [Link], id: Str, own_values: OwnValues) {
  claim is_drawn_from(history, worth(history, id, own_values).valuation, own_values)

  if history.last() is some(last) {
    earlier = history[..history.size - 1]
    nothing_is_made_up(earlier, id, own_values)
    prove every part in last.parts {
      is_drawn_from(history, worth(earlier, part.id, own_values).valuation, own_values)
    } by {
      nothing_is_made_up(earlier, part.id, own_values)
    }
  }
}

// Its figures come together from one value that was written, its description from one too, and so
// does whether it's sent without details.
pub spec fn is_drawn_from(history: [Link], shown: Valuation, own_values: OwnValues) -> Bool {
  (any source: Valuation {
    was_written(history, source, own_values) and shown.description == source.description
  })
    and (any source: Valuation {
      was_written(history, source, own_values) and valuations.has_figures_of(shown, source)
    })
    and (any source: Valuation {
      was_written(history, source, own_values) and shown.omits_details == source.omits_details
    })
}

pub spec fn was_written(history: [Link], valuation: Valuation, own_values: OwnValues) -> Bool {
  valuation == Valuation {}
    or (any id: Text { own_values.get(id) == valuation })
    or (any link in history {
      any value in link.values { valuation == value.valuation }
    })
}

proof fn later_links_are_ignored(own: [Link], later: [Link], id: Str, own_values: OwnValues) {
  require every link in later { link.id != id }
  claim worth(own + later, id, own_values) == worth(own, id, own_values)

  if later.size > 0 {
    later_links_are_ignored(own, later[..later.size - 1], id, own_values)
  }
}

proof fn earlier_links_are_ignored(earlier: [Link], own: [Link], id: Str, own_values: OwnValues) {
  require every link in earlier { link.id != id and not mentions(own, link.id) }
  claim worth(earlier + own, id, own_values) == worth(own, id, own_values)

  if own.last() is some(last) {
    rest = own[..own.size - 1]
    earlier_links_are_ignored(earlier, rest, id, own_values)
    prove every part in last.parts {
      worth(earlier + rest, part.id, own_values) == worth(rest, part.id, own_values)
    } by {
      earlier_links_are_ignored(earlier, rest, part.id, own_values)
    }
  }
}
