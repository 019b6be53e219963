// What the insurer has paid, and what it still owes.
import calls { Edit }
import server/backend { User }
import ../share/money { Money }
import ./access { Relative }
import ./sent_lines
import ./state { Paid, State }

// `owed` is negative if the insurer has paid ahead. It would give `sent` away, so both are none
// until the caller may see every recorded instalment.
pub data Balance { sent: Money?, paid: Paid, owed: Money? }

export query balance(user: User, db: State, house_id: Text) -> Balance {
  claim succeeds == db.is_in_family(house_id, user.id)
  claim if succeeds { is_balance_for(db, user, house_id, result) }

  balance_for(db, access.relative(db, user, house_id))
}

export mutation save(user: User, edit db: State, house_id: Text, change: Edit<Paid>) -> Paid {
  // It's saved for just this house.
  claim if succeeds {
    db.payments.row(house_id) == result
      and (every other: Text {
        other == house_id or db.payments.row(other) == (old db).payments.row(other)
      })
  }

  me = access.organizer(db, user, house_id)
  paid = change.over(access.paid(db, me))
  db.payments.put(house_id, paid)
  paid
}

pub fn balance_for(db: State, me: Relative) -> Balance {
  claim is_exact(db, me, result)

  // No figure is made from an instalment that needs a room I haven't finished.
  claim every number in 1..=db.instalments.count_under(me.house_id) {
    if db.instalments.row((me.house_id, number)) is some(saved) {
      every room_id in saved.room_ids {
        (db.passes.row((me.house_id, room_id, me.id)) else 0) >= 1
          or (result.sent is none and result.owed is none)
      }
    }
  }

  (sent, paid) = (total_sent(db, me), access.paid(db, me))
  Balance { sent, paid, owed: sent.map(amount => amount - paid) }
}

fn total_sent(db: State, me: Relative) -> Money? {
  claim (result is not none) == sees_all_sent(db, me)
  claim if result is some(total) {
    total.units == cents_sent(db, me, db.instalments.count_under(me.house_id))
  }

  var total = Money(0)
  for number in 1..=access.instalment_count(db, me) {
    invariant total.units == cents_sent(db, me, number - 1)

    total += sent_lines.amount((try access.statement(db, me, number)).rows)
  }

  total
}

// Both screens' queries claim this, and only one Balance fits it.
pub spec fn is_balance_for(db: State, user: User, house_id: Text, shown: Balance) -> Bool {
  is_exact(db, access.relative(db, user, house_id) catch _ { return false }, shown)
}

spec fn is_exact(db: State, me: Relative, shown: Balance) -> Bool {
  if shown.paid != (db.payments.row(me.house_id) else 0) { return false }
  if not sees_all_sent(db, me) { return shown.sent is none and shown.owed is none }
  shown.sent is some(sent)
    and shown.owed is some(owed)
    and sent.units == cents_sent(db, me, db.instalments.count_under(me.house_id))
    and owed.units == sent.units - shown.paid.units
}

spec fn sees_all_sent(db: State, me: Relative) -> Bool {
  every number in 1..=db.instalments.count_under(me.house_id) {
    access.statement(db, me, number) is not none
  }
}

// The sum of every row's difference, in the instalments up to this one.
spec fn cents_sent(db: State, me: Relative, latest: Int) -> Int {
  if latest < 1 { return 0 }
  statement = access.statement(db, me, latest) else return 0
  cents_sent(db, me, latest - 1) + statement.rows.sum(sent_lines.cents_added)
}
