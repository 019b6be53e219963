// An organizer describes and prices an object for the claim.
import calls { Edit, Seen }
import server/backend { User }
import ./access
import ./inventory { Pick }
import ./state { SavedValuation, State, Valuation }

export mutation save(
  user: User,
  edit db: State,
  house_id: Text,
  seen: Seen<Pick>,
  change: Edit<Valuation>,
) -> Valuation {
  me = access.organizer(db, user, house_id)
  object = inventory.find_one(db, me, seen)
  current = inventory.valuation_of(db, me, object)
  valuation = change.over(current)

  // A value that's only borrowed from an entry has to stay with that entry.
  if valuation != current {
    db.valuations.put(me.key(object.id), SavedValuation(house_id, valuation))
  }

  valuation
}
