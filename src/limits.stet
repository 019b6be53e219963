// What one account can pile up, so that it can't fill the server for everyone else. Each limit only
// stops something from being added, so whatever is already past one still opens.
import calls
import ./older_data
import ./state { State }

pub const max_entries = 10_000
pub const max_rooms = 100
pub const max_houses_to_be_in = 100

// These are for all the instalments that an account has recorded, and that haven't been taken back.
// Each keeps a copy of its rows' words, which for a linked object can be very long.
pub const max_instalments = 500
pub const max_instalment_rows = 100_000
pub const max_instalment_megabytes = 20

// The store keeps each change's reply for a day, to answer a repeat, so these two bound that. The
// repeat of a change with a longer reply is just told that it was saved.
pub const max_changes_a_day = 40_000
pub const max_kept_reply_bytes = 1_024

// What's counted over an account's whole life, since the rows don't say who saved them. A link or a
// value takes more room the more entries it's for, so it counts once for each that the organizer
// sees. Counting hidden ones would give them away. A case's name is saved, as part of a key.
pub table Tally | most: Int | verb: Str   | things: Str {
  houses        | 10        | "start"     | "houses"
  links         | 100_000   | "link"      | "entries in all, counting each every time that it's linked"
  values        | 50_000    | "value"     | "entries in all, counting each every time that it's valued"
  turned_down   | 50_000    | "turn down" | "matches in all"
}

// Adds to the user's tally, unless that would take it past its limit.
pub fn count(edit db: State, user_id: Str, tally: Tally, amount: Size) {
  so_far = counted(db, user_id, tally)
  if amount > tally.most - so_far {
    fail calls.invalid(
      "An account can {tally.verb} up to {tally.most.with_commas()} {tally.things}."
    )
  }

  db.tallies.put((user_id, tally.name), so_far + amount)
}

fn counted(db: State, user_id: Str, tally: Tally) -> Size {
  if db.tallies.get((user_id, tally.name)) is some(saved) { return saved }
  if tally is :houses { older_data.houses_started(db, user_id) } else { 0 }
}

pub fn check_can_add_entry(db: State, user_id: Str) {
  if db.entries.count_by(it => it.author, user_id) >= max_entries {
    fail calls.invalid(
      "An account can have up to {max_entries.with_commas()} entries across all its houses. Removing one that isn't finished frees its place."
    )
  }
}

pub fn check_can_add_room(db: State, house_id: Str) {
  if db.rooms.count_under(house_id) >= max_rooms {
    fail calls.invalid("A house can have up to {max_rooms} rooms.")
  }
}

pub fn check_can_join(db: State, user_id: Str) {
  if db.family.count_by(it => it.person, user_id) >= max_houses_to_be_in {
    fail calls.invalid("An account that's in {max_houses_to_be_in} houses can't join another.")
  }
}

// Call this once the new one has been added.
pub fn check_instalments_fit(db: State, user_id: Str) {
  passed = if db.instalments.count_by(it => it.rows, user_id) > max_instalments {
    "{max_instalments} instalments"
  } else if db.instalments.sum_by(it => it.rows, user_id) > max_instalment_rows {
    "{max_instalment_rows.with_commas()} rows of instalments"
  } else if db.instalments.sum_by(it => it.text_bytes, user_id)
      > max_instalment_megabytes * 1_000_000 {
    "{max_instalment_megabytes} MB of text in instalments"
  } else {
    return
  }

  fail calls.invalid("An account can record up to {passed}, across all its houses.")
}
