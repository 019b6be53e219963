// An organizer describes and prices an object for the claim.
import calls { Edit, Seen }
import server/backend { Tx, User }
import server/private_rows { Private }
import ../share/valuations { Valuation }
import ./access
import ./histories
import ./inventory
import ./limits
import ./linked_values
import ./linking
import ./picking { Pick }
import ./state { Link, SavedValuation, State }

export mutation save(
  user: User,
  edit db: State,
  edit tx: Tx,
  house_id: Text,
  seen: Seen<Pick>,
  change: Edit<Valuation>,
) -> Valuation {
  spec entry_ids = seen.value.entry_ids
  spec object_id = access.object_id_of(old db, house_id, entry_ids.first() else "")

  // Valuing links and unlinks nothing.
  claim if succeeds and linking.is_in_step(old db, house_id) {
    every key: (Text, Text) { db.links.row(key) == (old db).links.row(key) }
  }

  // The value is saved for just the entries that the organizer saw.
  claim if succeeds
      and linking.is_in_step(old db, house_id)
      and result != value_before(old db, user, house_id, seen) {
    if (old db).links.row((house_id, entry_ids.first() else "")) is none {
      db.valuations.row((house_id, object_id))?.valuation == Private(house_id, result)
    } else {
      any links: List<Link> {
        linking.is_saved(db, house_id, links)
          and links.last() is some(last)
          and last.id == object_id
          and last.values.last() is some(value)
          and (any earlier: List<Link> {
            access.is_history_of(old db, house_id, object_id, earlier)
              and linked_values.is_given(value, earlier, entry_ids, result)
          })
      }
    }
  }

  me = access.organizer(db, user, house_id)
  object = picking.find_one(db, me, seen)
  prove object.id == object_id
  proof linking.shows_linked_entries(db, me.house_id, me.id, object)
  current = inventory.valuation_of(db, me, object)
  valuation = change.over(current)

  // A value that's only borrowed from a part has to stay with that part.
  if valuation == current { return valuation }

  limits.count(edit db, me.id, :values, object.memories.size)
  if object.is_linked() {
    var history = linking.take_apart(edit db, me, object)
    linked_values.add_value(edit history, tx.new_id(), object.entry_ids(), valuation)
    prove if linking.is_in_step(old db, house_id) { histories.has_two_entries(history) }
    linking.put_together(edit db, me, history)
  } else {
    db.valuations.put(me.key(object.id), SavedValuation(house_id, valuation))
  }

  valuation
}

spec fn value_before(db: State, user: User, house_id: Text, seen: Seen<Pick>) -> Valuation {
  me = access.organizer(db, user, house_id) catch _ { return Valuation {} }
  inventory.valuation_of(db, me, picking.find_one(db, me, seen) catch _ { return Valuation {} })
}
