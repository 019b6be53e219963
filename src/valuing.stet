// An organizer describes and prices an object for the claim.
import calls { Edit, Seen }
import server/backend { User }
import ./access
import ./histories
import ./inventory { Pick }
import ./linking
import ./state { GivenValue, SavedValuation, State, Valuation }

export mutation save(
  user: User,
  edit db: State,
  house_id: Text,
  seen: Seen<Pick>,
  change: Edit<Valuation>,
) -> Valuation {
  me = access.organizer(db, user, house_id)
  object = inventory.find_one(db, me, seen)
  current = inventory.valuation_of(db, me, object)
  valuation = change.over(current)

  // A value that's only borrowed from a part has to stay with that part.
  if valuation == current { return valuation }

  if object.is_linked() {
    var history = linking.take_apart(edit db, me, object)
    histories.add_value(edit history, GivenValue { entry_ids: object.entry_ids(), valuation })
    linking.put_together(edit db, me, history)
  } else {
    db.valuations.put(me.key(object.id), SavedValuation(house_id, valuation))
  }

  valuation
}
