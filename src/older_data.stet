// What earlier releases saved in other forms, all of which still opens.
//
// Two things need no code here: whatever is already past a limit, and a date that would now be
// refused. Those are only tested when something is added, or the date is changed.
import ../share/valuations { Valuation }
import ./histories
import ./state { GivenValue, Link, State }

// ## Objects that have no history
//
// The first release saved a linked object as just its rows in `links`. Its value, if it had one,
// was a row of `valuations` under the object's own id, where there are now only entries' values.
//
// Such an object stays in that form until it's next changed. `access.history_to_change` makes up a
// history whenever it's read, and `linking.take_apart` removes its row of `valuations`, since
// whatever is put together again has the value in its history.
//
// So rules.stet lets that row be removed, and invariants.stet lets an object have no history. Two
// more rules see that no new object gets that form: "a new link has a history" and "a history lasts
// as long as its object".

// The object counts as made by one link of single entries, and as valued after that.
pub fn history_for(object_id: Str, entry_ids: List<Text>, given: Valuation?) -> List<Link> {
  var link = Link { id: object_id, parts: entry_ids.map(id => histories.single_part(id)) }
  if given is some(valuation) {
    link.values.push(GivenValue { id: object_id, entry_ids, valuation, seen_ids: none })
  }

  [link]
}

// This does nothing to a newer object, which has no such row.
pub fn remove_value_row(edit db: State, object_key: (Text, Text)) {
  db.valuations.remove(object_key)
}

// ## Values that don't say what their givers could see
//
// Those have no `seen_ids`. They're the ones above, and any in a `LinkV1`, which `Link.upgrade` in
// state.stet converts. Every value then replaced whatever came before it, so these still do.

pub fn replaces_any_earlier(value: GivenValue) -> Bool { value.seen_ids is none }

// ## Accounts that have no tallies
//
// Links, values and turned-down matches from before there were limits aren't counted, since their
// rows don't say who saved them. A house's starter is known by having had no invitation.

pub fn houses_started(db: State, user_id: Str) -> Size {
  places = db.family.all_with_key(it => it.person, user_id).values()
  places.count(place => place.invited_with is none)
}
