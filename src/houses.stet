// Starting a house, and the details that head its claim.
import calls { Edit }
import time
import server/backend { Now, Tx, User }
import ../share/money { Currency }
import ../share/room_kinds { RoomKind }
import ./access
import ./limits
import ./payments { Balance }
import ./state { ClaimNumber, House, HouseName, Membership, Room, RoomName, State }

pub data HouseDetails {
  name: HouseName,
  fire_date: time.Date? = none,
  claim_number: ClaimNumber = "",
  currency: Currency = :usd,
}

pub data ShownHouse { key id: Text, details: HouseDetails, is_organizer: Bool }

// `balance` is none if the house has no instalment and nothing paid.
pub data ListedHouse { key id: Text, details: HouseDetails, is_organizer: Bool, balance: Balance? }

pub fn HouseDetails.new(house: House) -> HouseDetails {
  House { name, fire_date, claim_number, currency } = house
  HouseDetails { name, fire_date, claim_number, currency }
}

fn shown(db: State, me: access.Relative) -> ShownHouse {
  details = HouseDetails(access.house(db, me))
  ShownHouse { id: me.house_id, details, is_organizer: me.is_organizer }
}

fn listed(db: State, me: access.Relative) -> ListedHouse {
  ShownHouse { id, details, is_organizer } = shown(db, me)
  has_begun = access.instalment_count(db, me) > 0 or access.paid(db, me) > 0
  balance = if has_begun { payments.balance_for(db, me) } else { none }
  ListedHouse { id, details, is_organizer, balance }
}

export query mine(user: User, db: State) -> List<ListedHouse> {
  claim if succeeds {
    every house in result {
      if house.balance is some(balance) {
        payments.is_balance_for(db, user, house.id, balance)
      } else {
        db.instalments.count_under(house.id) == 0 and (db.payments.row(house.id) else 0) == 0
      }
    }
  }

  access.house_ids(db, user).map(id => listed(db, access.relative(db, user, id)))
}

export query one(user: User, db: State, house_id: Text) -> ShownHouse {
  shown(db, access.relative(db, user, house_id))
}

// The house gets one room of each of these kinds. Returns the new house's id.
export mutation start(
  user: User,
  edit db: State,
  edit tx: Tx,
  name: HouseName,
  kinds: List<RoomKind>,
) -> Text {
  limits.count(edit db, user.id, :houses, 1)
  house_id = tx.new_id()
  db.houses.insert(house_id, House { name })
  db.invitation_codes.insert(house_id, tx.new_id())
  db.family.insert((house_id, user.id), Membership { role: :organizer })
  for kind in RoomKind.all {
    // No room is removed here, or added to another house, which the proof of the rules needs to
    // know.
    invariant every key: (Text, Text) {
      db.rooms.row(key) == (old db).rooms.row(key)
        or (key.0 == house_id and db.rooms.row(key) is not none)
    }

    if not kinds.has(kind) { continue }
    room_name = RoomName.of(kind.label) else panic("a kind's label is short")
    db.rooms.insert((house_id, tx.new_id()), Room { name: room_name, kind })
  }

  house_id
}

export mutation update(
  user: User,
  now: Now,
  edit db: State,
  house_id: Text,
  change: Edit<HouseDetails>,
) -> HouseDetails {
  me = access.organizer(db, user, house_id)
  saved = access.house(db, me)
  details = change.over(HouseDetails(saved))
  HouseDetails { name, fire_date, claim_number, currency } = details
  if fire_date is some(day) and day != saved.fire_date { check_date(day, now, field: "fire_date") }
  if currency != saved.currency and access.instalment_count(db, me) > 0 {
    fail calls.invalid("The currency can't change while there's an instalment.", field: "currency")
  }

  db.houses.put(house_id, House { name, fire_date, claim_number, currency })
  details
}

pub fn check_date(day: time.Date, now: Moment, field: Str) {
  if day.year < 1900 {
    fail calls.invalid("Enter a date from 1900 on.", field: field)
  }

  // The family's clocks may be up to 14 hours ahead of the server's.
  if day > time.date(now + 14h) {
    fail calls.invalid("That date hasn't come yet.", field: field)
  }
}
