// What the insurer has paid, and what it still owes.
import calls { Edit }
import server/backend { User }
import ./access { Relative }
import ./sent_lines
import ./state { Money, Paid, State }

// `owed` is negative if the insurer has paid ahead. It would give `sent` away, so both are none
// until the caller may see every recorded instalment.
pub data Balance { sent: Money?, paid: Paid, owed: Money? }

export query balance(user: User, db: State, house_id: Text) -> Balance {
  balance_for(db, access.relative(db, user, house_id))
}

export mutation save(user: User, edit db: State, house_id: Text, change: Edit<Paid>) -> Paid {
  me = access.organizer(db, user, house_id)
  paid = change.over(access.paid(db, me))
  db.payments.put(house_id, paid)
  paid
}

pub fn balance_for(db: State, me: Relative) -> Balance {
  (sent, paid) = (total_sent(db, me), access.paid(db, me))
  Balance { sent, paid, owed: sent.map(amount => amount - paid) }
}

fn total_sent(db: State, me: Relative) -> Money? {
  var total = Money(0)
  for number in 1..=access.instalment_count(db, me) {
    total += sent_lines.amount((try access.statement(db, me, number)).rows)
  }

  total
}
