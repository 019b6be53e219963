// These tests break each rule in rules.stet and invariants.stet on purpose. The mutations never do,
// so nothing else would notice if a rule were weakened or removed.

// Ann organizes the house "elm", and Bo is her relative. He has finished the entries "kettle",
// "urn", "pot" and "wok" in the kitchen, and has typed "radio" since.
fn sample_state() -> State {
  var sample = State {}
  sample.houses.insert("elm", House { name: "Elm Street" })
  sample.invitation_codes.insert("elm", "the-code")
  sample.tallies.insert(("ann", "houses"), 1)
  set_role(edit sample, "ann", :organizer)
  set_role(edit sample, "bo", :relative)
  for room_id in ["kitchen", "garage"] {
    sample.rooms.insert(("elm", room_id), Room { name: "A room", kind: :other })
  }

  for id in ["kettle", "urn", "pot", "wok"] {
    sample.entries.insert(("elm", id), entry_by("bo", pass: 1))
  }

  sample.passes.insert(("elm", "kitchen", "bo"), 1)
  sample.entries.insert(("elm", "radio"), entry_by("bo", pass: 2))
  sample
}

fn entry_by(author_id: Str, pass: Int = 1, text: EntryText = "Something") -> Entry {
  Entry { room_id: "kitchen", author_id, pass, wording: Private(author_id, Wording { text }) }
}

fn set_role(edit db: State, person_id: Str, role: FamilyRole, house_id: Str = "elm") {
  db.family.put((house_id, person_id), Membership { role })
}

fn is_allowed(user_id: Str, role: Int = 0, make_edit: fn(edit State)) -> Bool {
  before = sample_state()
  var after = copy before, tx = saved_state.fake_tx(user_id, Moment.epoch(), role)
  count_organizing(edit after, user_id)
  make_edit(edit after)
  saved_state.run_rules(before, after, edit tx)
  tx.broken_rule is none
}

// So that an edit to the inventory doesn't break a rule just by being uncounted.
fn count_organizing(edit db: State, user_id: Str) {
  for name in ["links", "values", "turned_down"] { db.tallies.put((user_id, name), 1) }
}

test "only staff can set someone else's name" {
  expect is_allowed("ann", db => db.names.put("ann", "Ann"))
  expect not is_allowed("bo", db => db.names.put("ann", "Ann"))
  expect is_allowed("bo", Role.staff.rank(), db => db.names.put("ann", "Ann"))
}

test "only an organizer changes the house" {
  renamed = House { name: "Home" }
  expect is_allowed("ann", db => db.houses.put("elm", renamed))
  expect not is_allowed("bo", db => db.invitation_codes.put("elm", "bo's-code"))
  den = Room { name: "Den", kind: :living }
  expect is_allowed("ann", db => db.rooms.put(("elm", "den"), den))
  expect not is_allowed("bo", db => db.rooms.put(("elm", "den"), den))
  expect not is_allowed(
    each("bo", "mal", ""),
    Role.admin.rank(),
    db => db.houses.put("elm", renamed),
  )
}

test "only an organizer changes the family" {
  expect is_allowed("ann", db => set_role(edit db, "bo", :organizer))
  expect is_allowed("ann", db => db.family.remove(("elm", "bo")))
  expect not is_allowed("bo", db => set_role(edit db, "bo", :organizer))
  expect not is_allowed("bo", db => set_role(edit db, "mal", :relative))
  expect not is_allowed("mal", db => set_role(edit db, "mal", :relative))
}

test "an invitation lets in only its holder, as a relative, while it's the current one" {
  invited = Membership { role: :relative, invited_with: "the-code" }
  expect is_allowed("di", db => db.family.put(("elm", "di"), invited))
  expect not is_allowed("di", db => db.family.put(("elm", "mal"), invited))
  for wrong in [
    Membership { ..invited, role: :organizer },
    Membership { ..invited, invited_with: "an-old-code" },
  ] {
    expect not is_allowed("di", db => db.family.put(("elm", "di"), wrong))
  }
}

test "a house always has an organizer" {
  expect not is_allowed("ann", db => set_role(edit db, "ann", :relative))
  expect not is_allowed("ann", db => db.family.remove(("elm", "ann")))
  for role in FamilyRole.all {
    is_started = is_allowed("cy", db => {
      db.houses.put("oak", House { name: "Oak Lane" })
      db.tallies.put(("cy", "houses"), 1)
      set_role(edit db, "cy", role, house_id: "oak")
    })

    expect is_started == (role is :organizer)
  }
}

test "only I write and finish my list" {
  expect is_allowed("ann", db => db.entries.put(("elm", "pan"), entry_by("ann")))
  expect not is_allowed("mal", db => db.entries.put(("elm", "pan"), entry_by("mal")))
  expect not is_allowed("bo", db => db.entries.put(("elm", "pan"), entry_by("ann")))
  expect is_allowed("bo", db => db.entries.remove(("elm", "radio")))
  expect not is_allowed("ann", db => db.entries.remove(("elm", "radio")))
  expect not is_allowed("ann", db => db.entries.put(("elm", "radio"), entry_by("ann")))
  expect is_allowed("bo", db => db.passes.put(("elm", "kitchen", "bo"), 2))
  expect not is_allowed("ann", db => db.passes.put(("elm", "kitchen", "bo"), 2))
  expect not is_allowed("mal", db => db.passes.put(("elm", "kitchen", "mal"), 1))
}

test "what's finished stays as it is" {
  expect not is_allowed("bo", db => db.entries.remove(("elm", "kettle")))
  expect not is_allowed("bo", db => db.entries.put(("elm", "kettle"), entry_by("bo", text: "Urn")))
  expect not is_allowed("bo", db => db.entries.put(("elm", "pan"), entry_by("bo", pass: 1)))
  expect is_allowed("bo", db => db.entries.put(("elm", "pan"), entry_by("bo", pass: 2)))
  expect not is_allowed("bo", db => db.passes.remove(("elm", "kitchen", "bo")))
}

test "a room that's begun isn't removed" {
  expect is_allowed("ann", db => db.rooms.remove(("elm", "garage")))
  expect not is_allowed("ann", db => db.rooms.remove(("elm", "kitchen")))
}

test "only an organizer puts the lists together" {
  user_id = each("ann", "bo", "mal")
  may = user_id == "ann"
  expect may == is_allowed(user_id, db => save_object(edit db, [link("1", ["kettle", "urn"])]))
  expect may == is_allowed(user_id, db => db.turned_down.put(("elm", "kettle", "radio"), true))
  expect broken_by(db => give_value(edit db, "pot"), user_id: user_id)
    == if may { "" } else { "only an organizer puts the lists together" }
}

test "nothing is added past a limit" {
  excess = each(0, 1)
  den = Room { name: "Den", kind: :living }
  expect (excess == 0) == is_allowed("ann", db => {
    for i in 0..98 + excess { db.rooms.put(("elm", "den {i}"), den) }
  })

  expect (excess == 0) == is_allowed("ann", db => {
    for i in 0..10_000 + excess { db.entries.put(("elm", "pan {i}"), entry_by("ann")) }
  })

  expect (excess == 0) == is_allowed("ann", db => {
    set_role(edit db, "di", :relative)
    for i in 0..99 + excess {
      db.family.put(("oak {i}", "di"), Membership { role: :relative })
    }
  })
}

test "what I add is counted, in my own tally and up to its limit" {
  expect is_allowed("cy", db => db.tallies.put(("cy", "houses"), 10))
  expect not is_allowed("cy", db => db.tallies.put(("cy", "houses"), 11))
  expect not is_allowed("cy", db => db.tallies.put(("bo", "houses"), 1))
  expect broken_by(db => db.tallies.put(("ann", "houses"), 0)) == "what I add is counted"
  expect broken_by(db => db.tallies.remove(("ann", "houses"))) == "what I add is counted"
  expect not is_allowed("cy", db => {
    db.houses.put("oak", House { name: "Oak Lane" })
    set_role(edit db, "cy", :organizer, house_id: "oak")
  })
}

// ## Linked objects

fn link(id: Str, part_ids: [Str], values: List<GivenValue> = []) -> Link {
  Link { id, parts: part_ids.map(part_id => Part { id: part_id, first_entry_ids: [] }), values }
}

fn value_for(entry_ids: [Text]) -> GivenValue {
  GivenValue { id: "value", entry_ids, valuation: Valuation {}, seen_ids: [] }
}

fn save_history(edit db: State, object_id: Str, links: [Link], owner: Str = "elm") {
  db.histories.put(("elm", object_id), SavedHistory { history: Private(owner, History { links }) })
}

fn save_object(edit db: State, links: [Link]) {
  object_id = links[links.size - 1].id
  for id in histories.entry_ids(links) { db.links.put(("elm", id), object_id) }
  save_history(edit db, object_id, links)
}

fn give_value(edit db: State, id: Str) {
  db.valuations.put(("elm", id), SavedValuation("elm", Valuation { price: 20 }))
}

// The sample, after Ann has finished the kitchen, priced the kettle and linked it to the urn as the
// object "1". She hasn't finished the garage, where Bo has listed "bike".
fn linked_state() -> State {
  var sample = sample_state()
  sample.passes.insert(("elm", "kitchen", "ann"), 1)
  sample.passes.insert(("elm", "garage", "bo"), 1)
  sample.entries.insert(("elm", "bike"), Entry { ..entry_by("bo"), room_id: "garage" })
  give_value(edit sample, "kettle")
  save_object(edit sample, [link("1", ["kettle", "urn"])])
  sample
}

// The name of the rule that this edit to that state would break, or "".
fn broken_by(make_edit: fn(edit State), user_id: Str = "ann") -> Text {
  before = linked_state()
  var after = copy before, tx = saved_state.fake_tx(user_id, Moment.epoch())
  count_organizing(edit after, user_id)
  make_edit(edit after)
  saved_state.run_rules(before, after, edit tx)
  tx.broken_rule.map(name => "{name}") else ""
}

test "only an organizer changes a link or a history" {
  valued = link("1", ["kettle", "urn"], [value_for(["urn"])])
  expect broken_by(db => save_history(edit db, "1", [valued])) == ""
  expect broken_by(db => save_history(edit db, "1", [valued]), user_id: "bo")
    == "only an organizer puts the lists together"
  expect broken_by(db => db.links.put(("elm", "pot"), "1"), user_id: "bo")
    == "only an organizer puts the lists together"
}

test "a link, a value or a turned-down match isn't saved without being counted" {
  uncounted = each("links", "values", "turned_down", "none")
  broken = broken_by(db => {
    save_object(edit db, [link("1", ["kettle", "urn", "pot"])])
    give_value(edit db, "wok")
    db.turned_down.put(("elm", "kettle", "wok"), true)
    db.tallies.remove(("ann", uncounted))
  })

  expect broken == if uncounted == "none" { "" } else { "what an organizer adds is counted" }
}

test "an entry is only valued while it's alone, by someone who sees it, and that's never removed" {
  rule = "linking leaves an entry's own value alone"
  id = each("urn", "radio", "bike", "1", "nothing")
  expect broken_by(db => give_value(edit db, id)) == rule
  expect broken_by(db => db.valuations.remove(("elm", "kettle"))) == rule
}

test "no object is left in the first release's form, without a history" {
  expect broken_by(db => {
    for id in ["pot", "wok"] { db.links.put(("elm", id), "2") }
  }) == "a new link has a history"

  expect broken_by(db => db.histories.remove(("elm", "1")))
    == "a history lasts as long as its object"
}

test "only a finished entry is linked" {
  expect broken_by(db => save_object(edit db, [link("1", ["kettle", "urn", "pot"])])) == ""
  stranger = each("radio", "nothing")
  expect broken_by(db => save_object(edit db, [link("1", ["kettle", "urn", stranger])]))
    == "only a finished entry is linked"
}

test "a linked object has at least two entries, and an id of its own" {
  expect broken_by(db => save_object(edit db, [link("2", ["pot"])]))
    == "a linked object has at least two entries"
  expect broken_by(db => save_object(edit db, [link("radio", ["pot", "wok"])]))
    == "a link doesn't have an entry's id"
  nested = [link("pot", ["kettle", "urn"]), link("1", ["pot"])]
  expect broken_by(db => save_history(edit db, "1", nested)) == "a link doesn't have an entry's id"
}

test "neither links nor a history can change without the other" {
  disagree = "a history has just its object's entries"
  expect broken_by(db => db.links.put(("elm", "pot"), "1")) == disagree
  expect broken_by(db => save_history(edit db, "1", [link("1", ["kettle", "pot"])])) == disagree
  expect broken_by(db => save_history(edit db, "2", [link("2", ["pot", "wok"])])) == disagree
  expect broken_by(db => save_object(edit db, [link("2", ["kettle", "urn"])])) == disagree
}

test "a history is one tree, which ends in its object and is saved under its house" {
  inner = link("0", ["kettle", "urn"])
  expect broken_by(db => save_history(edit db, "1", [inner, link("1", ["0"])])) == ""
  for links in [
    [inner, link("1", [])].list(),
    [link("0", ["kettle"]), link("1", ["urn"])].list(),
    [inner, link("1", ["0", "0"])].list(),
    [inner, link("1", ["0", "1"])].list(),
    [link("0", ["kettle"]), link("0", ["urn"]), link("1", ["0"])].list(),
    [link("2", ["0"]), inner, link("1", ["2"])].list(),
  ] {
    expect broken_by(db => save_history(edit db, "1", links))
      == "each link in a history is a part of one later link"
  }

  elsewhere = "a history ends in its own object"
  expect broken_by(db => save_history(edit db, "1", [inner])) == elsewhere
  expect broken_by(db => save_history(edit db, "1", [link("1", ["kettle", "urn"])], "oak"))
    == elsewhere
}

test "a value is only recorded for its object's entries" {
  entry_ids: List<Text> = if each(false, true) { [] } else { ["urn", "pot"] }
  valued = link("1", ["kettle", "urn"], [value_for(entry_ids)])
  expect broken_by(db => save_history(edit db, "1", [valued]))
    == "a value is only recorded for its object's entries"
}

// ## Instalments

pub fn instalment(
  room_ids: [Text] = ["garage", "kitchen"],
  recorder_id: Str = "ann",
  rows: [SentRow] = [],
) -> Instalment {
  Instalment {
    id: "sent",
    sent_on: time.date(Moment.epoch()),
    recorder_id,
    room_ids,
    statement: Private("elm", Frozen.of(Statement { house: House { name: "Elm" }, rows })),
  }
}

// Its words take three bytes more than its details.
pub fn sent_row(details: Str = "") -> SentRow {
  item = Item { room: "R", name: "é", details, quantity: 1, price: 1 }
  SentRow { line: 1, entry_id: "kettle", status: :new, item, sent_before: 0 }
}

// The same as `broken_by`, once there are two instalments. Ann has finished the garage by then, and
// Cy is an organizer who has finished only the kitchen. Ann has `elsewhere` more in another house.
fn broken_once_sent(make_edit: fn(edit State), user_id: Str = "ann", elsewhere: Int = 0) -> Text {
  var before = linked_state(), tx = saved_state.fake_tx(user_id, Moment.epoch())
  set_role(edit before, "cy", :organizer)
  before.passes.insert(("elm", "garage", "ann"), 1)
  before.passes.insert(("elm", "kitchen", "cy"), 1)
  for number in 1..=2 { before.instalments.insert(("elm", number), instalment()) }
  for number in 1..=elsewhere { before.instalments.insert(("oak", number), instalment()) }
  var after = copy before
  make_edit(edit after)
  saved_state.run_rules(before, after, edit tx)
  tx.broken_rule.map(name => "{name}") else ""
}

test "an instalment is only added or taken back at the end" {
  rule = "an instalment is only added or taken back at the end"
  for number in 0..=4 {
    another = Instalment { ..instalment(), id: "another" }
    expect broken_once_sent(db => db.instalments.put(("elm", number), another))
      == if number == 3 { "" } else { rule }
  }

  expect broken_once_sent(db => db.instalments.remove(("elm", 2))) == ""
  expect broken_once_sent(db => db.instalments.remove(("elm", 1))) == rule
}

test "only an organizer who may see an instalment records it or takes it back" {
  rule = "only an organizer who may see an instalment records it or takes it back"
  user_id = each("bo", "cy", "mal")
  theirs = instalment(recorder_id: user_id)
  expect broken_once_sent(db => db.instalments.put(("elm", 3), theirs), user_id: user_id) == rule
  expect broken_once_sent(db => db.instalments.remove(("elm", 2)), user_id: user_id) == rule
  expect broken_once_sent(db => db.instalments.put(("elm", 3), theirs)) == rule
}

test "a new instalment needs every room that's been finished" {
  expect broken_once_sent(db => db.instalments.put(("elm", 3), instalment(["kitchen"])))
    == "a new instalment needs every room that's been finished"
}

test "the currency stays while there's an instalment" {
  in_euros = House { name: "Elm Street", currency: :eur }
  expect broken_by(db => db.houses.put("elm", in_euros)) == ""
  expect broken_once_sent(db => db.houses.put("elm", House { name: "Home" })) == ""
  expect broken_once_sent(db => db.houses.put("elm", in_euros))
    == "the currency stays while there's an instalment"
}

test "no new date is before 1900, and nothing is sent before the fire" {
  rule = "no new date is before 1900, and nothing is sent before the fire"
  (fire, sent, is_possible) = each(
    ("2026-11-02", "2026-11-02", true),
    ("2026-11-02", "2026-11-01", false),
    ("1900-01-01", "1900-01-01", true),
    ("1899-12-31", "2026-11-02", false),
    ("", "1900-01-01", true),
    ("", "1899-12-31", false),
  )

  house = House { name: "Elm Street", fire_date: time.Date.parse(fire) }
  sent_on = time.Date.parse(sent) else panic("it's a date")
  broken = broken_once_sent(db => {
    db.houses.put("elm", house)
    db.instalments.put(("elm", 3), Instalment { ..instalment(), sent_on })
  })

  expect broken == if is_possible { "" } else { rule }
}

test "no instalment is added past a limit" {
  excess = each(0, 1)
  rule = if excess == 0 { "" } else { "nothing is added past a limit" }
  for rows in [
    List.filled(100_000 + excess, sent_row()),
    [sent_row("x".repeat(20_000_000 - 3 + excess))].list(),
  ] {
    expect broken_once_sent(db => db.instalments.put(("elm", 3), instalment(rows: rows))) == rule
  }

  expect broken_once_sent(
    db => db.instalments.put(("elm", 3), instalment()),
    elsewhere: 497 + excess,
  ) == rule
}

// ## Payments

test "only an organizer changes what has been paid, and only in their own house" {
  rule = "only an organizer changes what has been paid"
  user_id = each("ann", "bo", "mal")
  expect broken_by(db => db.payments.put("elm", 500), user_id: user_id)
    == if user_id == "ann" { "" } else { rule }
  expect broken_by(db => db.payments.put("oak", 500), user_id: user_id) == rule
}

// ## Older rows

test "the values of a link that an earlier release saved each get an id of their own" {
  value = GivenValueV1 { entry_ids: ["urn"], valuation: Valuation { price: 5 } }
  parts = link("1", ["kettle", "urn"]).parts
  upgraded = Link.upgrade(LinkV1 { id: "1", parts, values: [value, value] })
  expect upgraded.parts == parts
    and upgraded.values == ["1/0", "1/1"].map(id => {
      GivenValue { id, entry_ids: ["urn"], valuation: value.valuation, seen_ids: none }
    })
}
