// Who is in a house's family, and the invitation link that lets people in.
import calls
import server/backend { Tx, User }
import ./access
import ./account
import ./limits
import ./state { FamilyRole, Membership, State }

pub data Person { key id: Text, name: Text, role: FamilyRole, is_me: Bool, may_change: Bool }

// `invitation_code` is none for anyone but an organizer.
pub data Family { people: List<Person>, invitation_code: Text? }
pub data Invitation { house_name: Text, is_accepted: Bool }

export query list(user: User, db: State, house_id: Text) -> Family {
  claim if succeeds {
    result.invitation_code
      == if db.is_organizer(house_id, user.id) { db.invitation_codes.row(house_id) } else { none }
  }

  me = access.relative(db, user, house_id)
  people = access.family(db, me).map(((id, role)) => Person {
    id,
    name: account.name_of(db, id),
    role,
    is_me: id == me.id,
    may_change: me.is_organizer and id != me.id,
  })

  Family { people, invitation_code: access.invitation_code(db, me) }
}

export query invitation(user: User, db: State, house_id: Text, code: Text) -> Invitation {
  house_name = access.invited_to(db, house_id, code)
  Invitation { house_name, is_accepted: db.is_in_family(house_id, user.id) }
}

export mutation accept(user: User, edit db: State, house_id: Text, code: Text) {
  _ = access.invited_to(db, house_id, code)
  if db.is_in_family(house_id, user.id) { return }
  limits.check_can_join(db, user.id)
  db.family.insert((house_id, user.id), Membership { role: :relative, invited_with: code })
}

export mutation replace_link(user: User, edit db: State, edit tx: Tx, house_id: Text) {
  me = access.organizer(db, user, house_id)
  db.invitation_codes.put(me.house_id, tx.new_id())
}

export mutation set_role(
  user: User,
  edit db: State,
  house_id: Text,
  person_id: Text,
  role: FamilyRole,
) {
  me = access.organizer(db, user, house_id)
  membership = access.someone_else(db, me, person_id)
  db.family.put(me.key(person_id), Membership { ..membership, role })
}

export mutation remove(user: User, edit db: State, edit tx: Tx, house_id: Text, person_id: Text) {
  me = access.organizer(db, user, house_id)
  _ = access.someone_else(db, me, person_id)
  db.family.remove(me.key(person_id))
  tx.withhold_stored_responses(person_id)

  // They still have the link that they came in by.
  db.invitation_codes.put(house_id, tx.new_id())
}
