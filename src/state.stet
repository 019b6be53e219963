// What the server saves. Rows are held in memory, and each change is synced to a log on disk before
// the reply is sent. rules.stet has the rules that every change has to follow, and
// invariants.stet has those about how the rows of a linked object agree.
part invariants
part rules

import json { Json }
import time
import server/members
import server/private_rows { Private }
import server/saved_state
import server/store
import ../share/money { Currency, Money }
import ../share/room_kinds { RoomKind }
import ../share/valuations { Price, Quantity, Valuation }
import ./histories
import ./limits
import ./roles { Role }

// A form shows the message that follows each `where`.
pub type UserName = Text
  where not it.is_blank() and it.char_count() <= 100, "Enter a name of up to 100 characters."

// ## Houses and their families

pub type HouseName = Text
  where not it.is_blank() and it.char_count() <= 80, "Name the house, in up to 80 characters."

pub type ClaimNumber = Text where it.char_count() <= 60, "Keep the claim number to 60 characters."

pub data House {
  name: HouseName,
  fire_date: time.Date? = none,
  claim_number: ClaimNumber = "",
  currency: Currency = :usd,
}

// A person's place in one house, which has nothing to do with their account's role on the site.
pub type FamilyRole = relative | organizer

// `invited_with` is the code that they joined by, and is none for whoever started the house.
pub data Membership { role: FamilyRole, invited_with: Text? = none }
pub data MembershipIndexes { person: store.Index<Text> }

pub MembershipIndexes is store.Indexes<(Text, Text), Membership> {
  fn add_keys(edit self, key: (Text, Text), _membership: Membership) { @person.add(key.1) }
}

// ## Rooms

pub type RoomName = Text
  where not it.is_blank() and it.char_count() <= 60, "Name the room, in up to 60 characters."

pub data Room { name: RoomName, kind: RoomKind }

// ## Entries

pub type EntryText = Text
  where not it.is_blank() and it.char_count() <= 200, "Name one thing, in up to 200 characters."

pub type EntryDetails = Text where it.char_count() <= 500, "Keep the details to 500 characters."
pub data Wording { text: EntryText, details: EntryDetails = "" }

// Saved rows and the calls' JSON keep the field's older name.
pub Wording is Json { details as "note" }
pub Wording is store.Row { details as "note" }

// One thing that one person remembered, in the pass with that number. Only `access.wording` can
// read what they wrote.
pub data Entry { room_id: Text, author_id: Text, pass: Int, wording: Private<Wording> }
  where pass >= 1

pub data EntryIndexes { room: store.Index<(Text, Text)>, author: store.Index<Text> }

pub EntryIndexes is store.Indexes<(Text, Text), Entry> {
  fn add_keys(edit self, key: (Text, Text), entry: Entry) {
    @room.add((key.0, entry.room_id))
    @author.add(entry.author_id)
  }
}

pub data LinkIndexes { object: store.Index<(Text, Text)> }

pub LinkIndexes is store.Indexes<(Text, Text), Text> {
  fn add_keys(edit self, key: (Text, Text), object_id: Text) { @object.add((key.0, object_id)) }
}

// ## Values

// The row around a Valuation. Whatever is added to it later won't be sent to the page.
pub data SavedValuation { valuation: Private<Valuation> }

pub fn SavedValuation.new(house_id: Str, valuation: Valuation) -> SavedValuation {
  SavedValuation { valuation: Private(house_id, valuation) }
}

// ## Linked objects

// An object that went into a link. Its id is that of its one entry, or of the link that made it.
// Parts go in the order of their first entries. That depends on which rooms the reader may see, so
// `first_entry_ids` has the first that it had in each room when it was linked, oldest first.
pub data Part { id: Text, first_entry_ids: List<Text> }

// A linked object's value, and those of the entries that it was given to that are still there.
// `seen_ids` names the earlier ones that its giver could see, and is none for an older value
// (older_data.stet).
pub data GivenValue { id: Text, entry_ids: List<Text>, valuation: Valuation, seen_ids: List<Text>? }

// `values` are those that the object was given while this was its last link, oldest first.
pub data Link { id: Text, parts: List<Part>, values: List<GivenValue> = [] }

pub Link is store.Row {
  version = 2

  fn upgrade(take old: LinkV1) -> Link {
    var values = List<GivenValue>()
    for position, value in old.values {
      GivenValueV1 { entry_ids, valuation } = value
      values.push(GivenValue { id: "{old.id}/{position}", entry_ids, valuation, seen_ids: none })
    }

    Link { id: old.id, parts: old.parts, values }
  }
}

// A link as it was saved before its values had ids (older_data.stet).
data LinkV1 { id: Text, parts: List<Part>, values: List<GivenValueV1> = [] }
data GivenValueV1 { entry_ids: List<Text>, valuation: Valuation }
pub LinkV1 is store.Row

// Every link that went into an object, as histories.stet describes.
pub data History { links: List<Link> }
pub data SavedHistory { history: Private<History> }

// ## Instalments

// What the insurer is told of an object. `price` is for one of them.
pub data Item { room: Text, name: Text, details: Text, quantity: Quantity, price: Price }

// The last two withdraw a line.
pub type LineStatus = new | changed | withdrawn | same_as(line: Int)

// What one instalment says of the line with this number, which follows the entry with this id. A
// row that withdraws its line has the item as it was last sent.
pub data SentRow { line: Int, entry_id: Text, status: LineStatus, item: Item, sent_before: Money }

// A copy of all that was sent, so that no later change alters it.
pub data Statement { house: House, rows: List<SentRow> }

// Its `id` tells it from one that's given its number after it's taken back. `room_ids` has the
// rooms that anyone had finished, which a reader has to have finished too. Only `access.statement`
// can read what it says, which is frozen so that getting the row doesn't copy it.
pub data Instalment {
  id: Text,
  sent_on: time.Date,
  recorder_id: Text,
  room_ids: List<Text>,
  statement: Private<Frozen<Statement>>,
}

// These total what each person has recorded, for their limits.
pub data InstalmentIndexes { rows: store.Index<Text>, text_bytes: store.Index<Text> }

pub InstalmentIndexes is store.Indexes<(Text, Int), Instalment> {
  fn add_keys(edit self, _key: (Text, Int), instalment: Instalment) {
    rows = instalment.statement.read_for_index(@rows).rows
    @rows.add_amount(instalment.recorder_id, rows.size)
    bytes = rows.sum(row => row.item.room.size + row.item.name.size + row.item.details.size)
    @text_bytes.add_amount(instalment.recorder_id, bytes)
  }
}

// ## Payments

// All that the insurer has paid on a house's claim.
pub type Paid = Money where 0 <= it <= 10_000_000, "Enter an amount from 0 to 10,000,000."

// ## The tables

pub type State {
  // By user id. Show these to others, and not email addresses.
  pub names: store.Table<Text, UserName> = store.Table(),
  pub houses: store.Table<Text, House> = store.Table(),
  pub invitation_codes: store.Table<Text, Text> = store.Table(),  // by house

  // By house and user id.
  pub family: store.Table<(Text, Text), Membership, store.InMemory, MembershipIndexes> =
    store.Table(),

  // By house and id.
  pub rooms: store.Table<(Text, Text), Room> = store.Table(),
  pub entries: store.Table<(Text, Text), Entry, store.InMemory, EntryIndexes> = store.Table(),

  // How many passes someone has finished, by house, room and user id.
  pub passes: store.Table<(Text, Text, Text), Int> = store.Table(),

  // The id of the object that an entry has been linked into, by house and entry. An entry that
  // isn't here is an object by itself, under its own id.
  pub links: store.Table<(Text, Text), Text, store.InMemory, LinkIndexes> = store.Table(),

  // By house and linked object. An older one has no row (older_data.stet).
  pub histories: store.Table<(Text, Text), SavedHistory> = store.Table(),

  // Suggested matches that an organizer said were different objects, by house and two entries.
  pub turned_down: store.Table<(Text, Text, Text), Bool> = store.Table(),

  // By house and entry. An entry's own row stays here while it's linked. An older linked object may
  // have a row too (older_data.stet).
  pub valuations: store.Table<(Text, Text), SavedValuation> = store.Table(),

  // By house and number.
  pub instalments: store.Table<(Text, Int), Instalment, store.InMemory, InstalmentIndexes> =
    store.Table(),

  // By house. One that has no row has had nothing paid.
  pub payments: store.Table<Text, Paid> = store.Table(),

  // By user id, and the name of a `limits.Tally`.
  pub tallies: store.Table<(Text, Text), Size> = store.Table(),
}

pub State is store.Tables

pub const database = saved_state.Database<State>.new()

// Users sign in with an email address that they've shown is theirs. Their session is in a cookie.
pub const store_options: saved_state.Options = saved_state.Options {
  max_idempotency_keys_per_caller: limits.max_changes_a_day,
  members: members.Options {
    token_transport: :cookie,
    names: :confirmed_emails,
    top_role: Role.admin.rank(),  // so that an admin who leaves can be removed by another
  },
}

pub fn State.is_in_family(self, house_id: Str, person_id: Str) -> Bool {
  // The rules and the code both call this, so only a claim would notice a mistake in it.
  claim result == (@family.row((house_id, person_id)) is not none)

  @family.has((house_id, person_id))
}

pub fn State.is_organizer(self, house_id: Str, person_id: Str) -> Bool {
  claim result == (@family.row((house_id, person_id)) is some(found) and found.role is :organizer)

  @family.get((house_id, person_id))?.role == :organizer
}

pub fn State.passes_finished(self, house_id: Str, room_id: Str, person_id: Str) -> Int {
  claim result == (@passes.row((house_id, room_id, person_id)) else 0)

  @passes.get((house_id, room_id, person_id)) else 0
}

// Whether its author has finished the pass that this entry is in.
pub fn State.is_finished(self, house_id: Str, entry: Entry) -> Bool {
  claim result == (entry.pass <= (@passes.row((house_id, entry.room_id, entry.author_id)) else 0))

  entry.pass <= @passes_finished(house_id, entry.room_id, entry.author_id)
}

// The ids of the rooms that anyone has finished, in the house's order.
pub fn State.finished_rooms(self, house_id: Str) -> List<Text> {
  claim every room_id: Text {
    every person_id: Text {
      if @passes.row((house_id, room_id, person_id)) is not none { result.has(room_id) }
    }
  }

  claim every room_id in result {
    any person_id: Text { @passes.row((house_id, room_id, person_id)) is not none }
  }

  keys = @passes.all().under(house_id).keys()
  prove every key in keys { @passes.row((house_id, key.1, key.2)) is not none }
  Set.of(keys.map(key => copy key.1)).keys()
}

pub fn State.is_begun(self, house_id: Str, room_id: Str) -> Bool {
  claim every id: Text {
    if @entries.row((house_id, id))?.room_id == room_id { result }
  }

  claim every person_id: Text {
    if @passes.row((house_id, room_id, person_id)) is not none { result }
  }

  // Any other room can be removed.
  claim if result {
    (any id: Text { @entries.row((house_id, id))?.room_id == room_id })
      or (any person_id: Text { @passes.row((house_id, room_id, person_id)) is not none })
  }

  @entries.count_by(it => it.room, (house_id, room_id)) > 0
    or @passes.count_under((house_id, room_id)) > 0
}
