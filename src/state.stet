// What the server saves. Rows are held in memory, and each change is synced to a log on disk before
// the reply is sent. rules.stet has the rules that every change has to follow.
part rules

import time
import server/members
import server/saved_state
import server/store
import ../share/room_kinds { RoomKind }
import ./roles { Role }

// A form shows the message that follows each `where`.
pub type UserName = Text
  where not it.is_blank() and it.char_count() <= 100, "Enter a name of up to 100 characters."

// ## Houses and their families

pub type HouseName = Text
  where not it.is_blank() and it.char_count() <= 80, "Name the house, in up to 80 characters."

pub type ClaimNumber = Text where it.char_count() <= 60, "Keep the claim number to 60 characters."
pub type Currency = usd | eur | gbp | cad | aud | nzd | chf

pub data House {
  name: HouseName,
  fire_date: time.Date? = none,
  claim_number: ClaimNumber = "",
  currency: Currency = :usd,
}

// A person's place in one house, which has nothing to do with their account's role on the site.
pub type FamilyRole = relative | organizer

// `invited_with` is the code that they joined by, and is none for whoever started the house.
pub data Membership { role: FamilyRole, invited_with: Text? = none }
pub data MembershipIndexes { person: store.Index<Text> }

pub MembershipIndexes is store.Indexes<(Text, Text), Membership> {
  fn add_keys(edit self, key: (Text, Text), _membership: Membership) { @person.add(key.1) }
}

// ## Rooms

pub type RoomName = Text
  where not it.is_blank() and it.char_count() <= 60, "Name the room, in up to 60 characters."

pub data Room { name: RoomName, kind: RoomKind }

// ## The tables

pub type State {
  // By user id. Show these to others, and not email addresses.
  pub names: store.Table<Text, UserName> = store.Table(),
  pub houses: store.Table<Text, House> = store.Table(),
  pub invitation_codes: store.Table<Text, Text> = store.Table(),  // by house

  // By house and user id.
  pub family: store.Table<(Text, Text), Membership, store.InMemory, MembershipIndexes> =
    store.Table(),

  pub rooms: store.Table<(Text, Text), Room> = store.Table(),  // by house and id
}

pub State is store.Tables

pub const database = saved_state.Database<State>.new()

// Users sign in with an email address that they've shown is theirs. Their session is in a cookie.
pub const store_options: saved_state.Options = saved_state.Options {
  members: members.Options {
    token_transport: :cookie,
    names: :confirmed_emails,
    top_role: Role.admin.rank(),  // so that an admin who leaves can be removed by another
  },
}

pub fn State.is_in_family(self, house_id: Str, person_id: Str) -> Bool {
  // The rules and the code both call this, so only a claim would notice a mistake in it.
  claim result == (@family.row((house_id, person_id)) is not none)

  @family.has((house_id, person_id))
}

pub fn State.is_organizer(self, house_id: Str, person_id: Str) -> Bool {
  claim result == (@family.row((house_id, person_id)) is some(found) and found.role is :organizer)

  @family.get((house_id, person_id))?.role == :organizer
}
