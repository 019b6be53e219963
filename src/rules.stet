// The rules about saved data. They run after every change, whichever mutation made it, and nothing
// is saved if one is broken. Each `proved require` has `stet prove` show that none ever is.
part of state

pub State is saved_state.Stored {
  keeps_members = true
  keeps_jobs = true
  staff_role = Role.staff.rank()  // The lowest rank for an export that takes `Staff`.

  fn rules(before: State, after: State, edit tx: saved_state.Tx) {
    // A new table won't compile until it's listed here, as a reminder to give it a rule.
    State {
      names,
      houses: _,
      invitation_codes: _,
      family: _,
      rooms: _,
      entries: _,
      passes: _,
      links: _,
      histories: _,
      turned_down: _,
      valuations: _,
      instalments: _,
      payments: _,
      tallies: _,
    } = after

    me = copy tx.user_id

    only_own_name = names.all_changes(before.names, (person_id, _, _) => person_id == me)
    tx.guard_rule(
      "only staff can set someone else's name",
      only_own_name or tx.role >= Role.staff.rank(),
    )

    kept_house =
      tx.keeps_rule("only an organizer changes the house", organizer_runs_house(before, after, me))
    proved require kept_house

    kept_family = tx.keeps_rule(
      "only an organizer or their invitation changes the family",
      organizer_runs_family(before, after, me),
    )
    proved require kept_family

    kept_organizer =
      tx.keeps_rule("a house always has an organizer", organizer_remains(before, after, me))
    proved require kept_organizer

    kept_own_lists =
      tx.keeps_rule("only I write and finish my list", lists_are_my_own(before, after, me))
    proved require kept_own_lists

    kept_finished =
      tx.keeps_rule("what's finished stays as it is", finished_is_final(before, after))
    proved require kept_finished

    kept_rooms =
      tx.keeps_rule("a room that's begun isn't removed", begun_rooms_remain(before, after))
    proved require kept_rooms

    kept_inventory = tx.keeps_rule(
      "only an organizer puts the lists together",
      organizer_runs_inventory(before, after, me),
    )
    proved require kept_inventory

    kept_own_values =
      tx.keeps_rule("linking leaves an entry's own value alone", own_values_last(before, after, me))
    proved require kept_own_values

    kept_histories = tx.keeps_rule("a new link has a history", links_have_histories(before, after))
    proved require kept_histories

    kept_instalments = tx.keeps_rule(
      "an instalment is only added or taken back at the end",
      instalments_are_final(before, after),
    )
    proved require kept_instalments

    kept_claim = tx.keeps_rule(
      "only an organizer who may see an instalment records it or takes it back",
      organizer_runs_claim(before, after, me),
    )
    proved require kept_claim

    kept_needed_rooms = tx.keeps_rule(
      "a new instalment needs every room that's been finished",
      instalments_need_their_rooms(before, after),
    )
    proved require kept_needed_rooms

    kept_currency =
      tx.keeps_rule("the currency stays while there's an instalment", currency_stays(before, after))
    proved require kept_currency

    kept_dates = tx.keeps_rule(
      "no new date is before 1900, and nothing is sent before the fire",
      dates_are_possible(before, after),
    )
    proved require kept_dates

    kept_payments = tx.keeps_rule(
      "only an organizer changes what has been paid",
      organizer_enters_payments(before, after, me),
    )
    proved require kept_payments

    kept_limits =
      tx.keeps_rule("nothing is added past a limit", is_within_limits(before, after, me))
    proved require kept_limits

    kept_tallies = tx.keeps_rule("what I add is counted", is_counted(before, after, me))
    proved require kept_tallies

    tx.guard_rule("what an organizer adds is counted", is_organizing_counted(before, after, me))

    // Otherwise the object would pass for an older one (older_data.stet), and lose its parts and
    // values.
    is_history_kept = after.histories.all_changes(before.histories, (key, _, history) => {
      history is not none or after.links.count_by(it => it.object, key) == 0
    })

    tx.guard_rule("a history lasts as long as its object", is_history_kept)
  }

  fn invariants(before: State, after: State, edit checks: saved_state.Checks) {
    check_linked_objects(before, after, edit checks)
  }
}

// Whoever starts a house is in charge of it from that same change.
fn is_in_charge(before: State, house_id: Str, me: Str) -> Bool {
  before.is_organizer(house_id, me) or not before.houses.has(house_id)
}

fn organizer_runs_house(before: State, after: State, me: Str) -> Bool {
  after.houses.all_changes(before.houses, (house_id, _, _) => is_in_charge(before, house_id, me))
    and after.invitation_codes.all_changes(before.invitation_codes, (house_id, _, _) => {
      is_in_charge(before, house_id, me)
    })
    and after.rooms.all_changes(before.rooms, (key, _, _) => is_in_charge(before, key.0, me))
}

fn organizer_runs_family(before: State, after: State, me: Str) -> Bool {
  after.family.all_changes(before.family, (key, old_place, new_place) => {
    is_accepting = key.1 == me
      and old_place is none
      and before.invitation_codes.get(key.0) is some(code)
      and new_place == Membership { role: :relative, invited_with: code }

    is_accepting or is_in_charge(before, key.0, me)
  })
}

// Whoever starts a house, or changes an organizer's place in it, has to be an organizer afterward.
fn organizer_remains(before: State, after: State, me: Str) -> Bool {
  after.houses.all_changes(before.houses, (house_id, old_house, _) => {
    old_house is not none or after.is_organizer(house_id, me)
  })
    and after.family.all_changes(before.family, (key, old_place, _) => {
      old_place?.role != :organizer or after.is_organizer(key.0, me)
    })
}

fn lists_are_my_own(before: State, after: State, me: Str) -> Bool {
  after.entries.all_changes(before.entries, (key, old_entry, new_entry) => {
    before.is_in_family(key.0, me)
      and (old_entry is not some(was) or was.author_id == me)
      and (new_entry is not some(now) or now.author_id == me)
  })
    and after.passes.all_changes(before.passes, (key, _, _) => {
      key.2 == me and before.is_in_family(key.0, me)
    })
}

// A finished pass can't be reopened, and none of its entries can be changed, removed or added.
fn finished_is_final(before: State, after: State) -> Bool {
  after.entries.all_changes(before.entries, (key, old_entry, new_entry) => {
    not (old_entry is some(was) and before.is_finished(key.0, was))
      and not (new_entry is some(now) and before.is_finished(key.0, now))
  })
    and after.passes.all_changes(before.passes, (_, old_count, new_count) => {
      (new_count else 0) > (old_count else 0)
    })
}

fn begun_rooms_remain(before: State, after: State) -> Bool {
  after.rooms.all_changes(before.rooms, (key, _, new_room) => {
    new_room is not none or not before.is_begun(key.0, key.1)
  })
}

fn organizer_runs_inventory(before: State, after: State, me: Str) -> Bool {
  after.links.all_changes(before.links, (key, _, _) => before.is_organizer(key.0, me))
    and after.histories.all_changes(before.histories, (key, _, _) => before.is_organizer(key.0, me))
    and after.valuations.all_changes(
      before.valuations,
      (key, _, _) => before.is_organizer(key.0, me),
    )
    and after.turned_down.all_changes(
      before.turned_down,
      (key, _, _) => before.is_organizer(key.0, me),
    )
}

// An entry is only given a value while it's alone, by someone who may see it, and never loses it.
fn own_values_last(before: State, after: State, me: Str) -> Bool {
  after.valuations.all_changes(before.valuations, (key, _, new_value) => {
    if new_value is none { return is_linked_object(before, key) }
    entry = before.entries.get(key) else return false
    (before.links.get(key) else key.1) == key.1
      and before.is_finished(key.0, entry)
      and before.passes_finished(key.0, entry.room_id, me) >= 1
  })
}

// older_data.stet says why one of those may have a row of `valuations` to remove.
fn is_linked_object(db: State, key: (Text, Text)) -> Bool {
  db.links.count_by(it => it.object, key) > 0
}

fn links_have_histories(before: State, after: State) -> Bool {
  after.links.all_changes(before.links, (key, _, new_link) => {
    new_link is not some(object_id) or after.histories.has((key.0, object_id))
  })
}

// So a house's instalments are numbered from 1, and none changes while it's there.
fn instalments_are_final(before: State, after: State) -> Bool {
  after.instalments.all_changes(before.instalments, (key, old_instalment, new_instalment) => {
    latest = before.instalments.count_under(key.0)
    if old_instalment is none {
      key.1 - 1 == latest
    } else {
      new_instalment is none and key.1 == latest
    }
  })
}

fn organizer_runs_claim(before: State, after: State, me: Str) -> Bool {
  after.instalments.all_changes(before.instalments, (key, old_instalment, new_instalment) => {
    before.is_organizer(key.0, me)
      and (old_instalment is not some(was) or has_finished_all(before, key.0, was.room_ids, me))
      and (new_instalment is not some(now)
        or (now.recorder_id == me and has_finished_all(before, key.0, now.room_ids, me)))
  })
}

fn has_finished_all(db: State, house_id: Str, room_ids: [Text], me: Str) -> Bool {
  room_ids.all(room_id => db.passes_finished(house_id, room_id, me) >= 1)
}

fn instalments_need_their_rooms(before: State, after: State) -> Bool {
  after.instalments.all_changes(before.instalments, (key, _, new_instalment) => {
    new_instalment is not some(now)
      or before.finished_rooms(key.0).all(room_id => now.room_ids.has(room_id))
  })
}

fn currency_stays(before: State, after: State) -> Bool {
  after.houses.all_changes(before.houses, (house_id, old_house, new_house) => {
    old_house is not some(was)
      or new_house?.currency == was.currency
      or after.instalments.count_under(house_id) == 0
  })
}

// A date that's already saved may stay, and the fire's can be corrected past an instalment's.
fn dates_are_possible(before: State, after: State) -> Bool {
  after.houses.all_changes(before.houses, (_, old_house, new_house) => {
    new_house?.fire_date is not some(day) or day.year >= 1900 or old_house?.fire_date == day
  })
    and after.instalments.all_changes(before.instalments, (key, _, new_instalment) => {
      new_instalment is not some(now)
        or (now.sent_on.year >= 1900
          and (after.houses.get(key.0)?.fire_date is not some(fire) or fire <= now.sent_on))
    })
}

fn organizer_enters_payments(before: State, after: State, me: Str) -> Bool {
  after.payments.all_changes(before.payments, (house_id, _, _) => before.is_organizer(house_id, me))
}

// A new house has only one room of each kind, and an account can only start a few.
fn is_within_limits(before: State, after: State, me: Str) -> Bool {
  after.entries.all_changes(before.entries, (_, old_entry, _) => {
    old_entry is not none or after.entries.count_by(it => it.author, me) <= limits.max_entries
  })
    and after.rooms.all_changes(before.rooms, (key, old_room, _) => {
      old_room is not none
        or not before.houses.has(key.0)
        or after.rooms.count_under(key.0) <= limits.max_rooms
    })
    and after.family.all_changes(before.family, (key, old_place, _) => {
      old_place is not none
        or not before.houses.has(key.0)
        or after.family.count_by(it => it.person, key.1) <= limits.max_houses_to_be_in
    })
    and after.instalments.all_changes(before.instalments, (_, _, new_instalment) => {
      new_instalment is none
        or (after.instalments.count_by(it => it.rows, me) <= limits.max_instalments
          and after.instalments.sum_by(it => it.rows, me) <= limits.max_instalment_rows
          and after.instalments.sum_by(it => it.text_bytes, me)
            <= limits.max_instalment_megabytes * 1_000_000)
    })
}

// Only I add to my tallies, which never go down or pass their limits.
fn is_counted(before: State, after: State, me: Str) -> Bool {
  after.tallies.all_changes(before.tallies, (key, old_count, new_count) => {
    key.0 == me
      and new_count is some(count)
      and (old_count else 0) <= count
      and limits.Tally.all.any(tally => tally.name == key.1 and count <= tally.most)
  })
    and after.houses.all_changes(before.houses, (_, old_house, _) => {
      old_house is not none or has_risen(before, after, me, :houses)
    })
}

// The rules can't read a history, so limits.tests sees that one grows no faster than the tallies.
fn is_organizing_counted(before: State, after: State, me: Str) -> Bool {
  after.links.all_changes(before.links, (_, old_link, _) => {
    old_link is not none or has_risen(before, after, me, :links)
  })
    and after.valuations.all_changes(before.valuations, (_, _, new_value) => {
      new_value is none or has_risen(before, after, me, :values)
    })
    and after.turned_down.all_changes(before.turned_down, (_, _, _) => {
      has_risen(before, after, me, :turned_down)
    })
}

fn has_risen(before: State, after: State, me: Str, tally: limits.Tally) -> Bool {
  (after.tallies.get((me, tally.name)) else 0) > (before.tallies.get((me, tally.name)) else 0)
}
