// What a linked object is worth, as it's put together and taken apart.
import test_server
import test_tabs { css, wait }
import server/scenarios { kill, start }
import ../share/valuations { Valuation }
import ./household { Household, make_organizer }
import ./main { play }
import ./spreadsheet
import ./linking

with scenarios

// Links a piano at $9,000 to a table at $80, and returns the ids of Piano, Table, Upright and Oak
// table.
fn link_piano_to_table(home: Household) -> List<Text> {
  ids = home.recall(home.ann, home.kitchen, ["Piano", "Table"])
    + home.recall(home.bo, home.kitchen, ["Upright", "Oak table"])
  (piano, table) = ([ids[0], ids[2]].list(), [ids[1], ids[3]].list())
  home.link(home.ann, [piano[..1], piano[1..]])
  home.value(home.ann, piano, Valuation { description: "Steinway", price: 9_000 })
  home.link(home.ann, [table[..1], table[1..]])
  home.value(home.ann, table, Valuation { price: 80 })
  expect home.amounts(home.ann) == ["Steinway 9000.00", "Table 80.00", "Total 9080.00"]
  home.link(home.ann, if each(true, false) { [piano, table] } else { [table, piano] })
  ids
}

test "undoing a link brings back its parts with their values, through a restart" {
  play(() => {
    home = Household()
    ids = link_piano_to_table(home)
    expect home.amounts(home.ann) == ["Steinway 9000.00", "Total 9000.00"]
    kill()
    start([])
    home.undo(home.ann, ids)
    expect home.amounts(home.ann) == ["Steinway 9000.00", "Table 80.00", "Total 9080.00"]
    expect home.objects(home.ann, home.kitchen).all(object => object.people == ["Ann", "Bo"])
  })
}

test "an entry that was unlinked stays out when the link is undone" {
  play(() => {
    home = Household()
    ids = link_piano_to_table(home)
    home.unlink(home.ann, ids, ids[..1])
    home.undo(home.ann, ids[1..])
    expect home.amounts(home.ann) == ["Piano", "Table 80.00", "Upright", "Total 80.00"]
  })
}

test "an undo that arrives again undoes nothing more, even if the entries were linked anew" {
  play(() => {
    home = Household()
    ids = link_piano_to_table(home)
    undoing = Server.linking.undo(home.id, home.seen_linked(home.ann, ids))
    home.ann.send(undoing)
    if each(false, true) { home.link(home.ann, [[ids[0], ids[2]], [ids[1], ids[3]]]) }
    before = home.amounts(home.ann)
    expect home.ann.send(undoing) fails e and e.code == "changed_elsewhere"
    expect home.amounts(home.ann) == before
  })
}

test "a value leaves with its entries, and the rest get theirs back" {
  play(() => {
    home = Household()
    ids = link_piano_to_table(home)
    home.unlink(home.ann, ids, ids[..1])
    expect home.amounts(home.ann) == ["Piano", "Steinway 9000.00", "Total 9000.00"]
    home.unlink(home.ann, ids[1..], ids[2..3])
    expect home.amounts(home.ann) == ["Piano", "Table 80.00", "Upright", "Total 80.00"]
  })
}

test "an object with a description and no price doesn't hide another's price" {
  play(() => {
    home = Household()
    tables = home.recall(home.ann, home.kitchen, ["Table"])
      + home.recall(home.bo, home.kitchen, ["Oak table"])
    cys = home.recall(home.cy, home.kitchen, ["Dining table"])
    home.link(home.ann, [tables[..1], tables[1..]])
    home.value(home.ann, tables, Valuation { description: "Oak dining table" })
    home.value(home.ann, cys, Valuation { price: 900 })
    home.link(home.ann, [tables, cys])
    expect home.amounts(home.ann) == ["Oak dining table 900.00", "Total 900.00"]
    home.undo(home.ann, tables + cys)
    expect home.amounts(home.ann) == ["Oak dining table", "Dining table 900.00", "Total 900.00"]
  })
}

test "a value that was given only to entries that I may not see isn't shown to me" {
  play(() => {
    home = Household()
    rings = home.recall(home.ann, home.kitchen, ["Gold ring", "Wedding band"])
    home.link(home.ann, [rings[..1], rings[1..]])
    home.value(home.ann, rings, Valuation { description: "Diamond ring", price: 5_000 })
    _ = home.recall(home.ann, home.garage, [])
    bos = home.recall(home.bo, home.garage, ["Ring"])
    unlinked = home.objects(home.bo, home.garage)
    home.link(home.ann, [rings, bos])
    expect home.amounts(home.ann) == ["Diamond ring 5000.00", "Total 5000.00"]
    expect home.amounts(home.bo) == ["Ring", "Total 0.00"]
    expect home.objects(home.bo, home.garage) == unlinked
    sheet = home.bo.send(Server.spreadsheet.of_claim(home.id))
    expect sheet.contains("Garage,Ring,,Bo,1,,\r\n,Total,,,,,0.00")

    _ = home.recall(home.bo, home.kitchen, [])
    expect home.objects(home.bo, home.garage) == home.objects(home.ann, home.garage)
  })
}

test "organizers who each see one entry of an object neither see nor erase each other's value" {
  play(() => {
    home = Household()
    for room in [copy home.kitchen, copy home.garage] { _ = home.recall(home.ann, room, []) }
    bos = home.recall(home.bo, home.kitchen, ["Ladder"])
    cys = home.recall(home.cy, home.garage, ["Steps"])
    home.link(home.ann, [bos, cys])
    for (client, ids, valuation) in [
      (home.bo, bos, Valuation { description: "Loft ladder", price: 60 }),
      (home.cy, cys, Valuation { price: 50 }),
    ] {
      make_organizer(home.ann, home.id, client)
      home.value(client, ids, valuation)
    }

    expect home.amounts(home.bo) == ["Loft ladder 60.00", "Total 60.00"]
    expect home.amounts(home.cy) == ["Steps 50.00", "Total 50.00"]
    expect home.amounts(home.ann) == ["Loft ladder 60.00", "Total 60.00"]
  })
}

test "undoing passes over a link that I can't see, and refuses as if there were none" {
  play(() => {
    home = Household()
    make_organizer(home.ann, home.id, home.bo)
    rings = home.recall(home.ann, home.kitchen, ["Gold ring", "Wedding band"])
    home.link(home.ann, [rings[..1], rings[1..]])
    home.value(home.ann, rings, Valuation { description: "Diamond ring", price: 5_000 })
    _ = home.recall(home.ann, home.garage, [])
    bos = home.recall(home.bo, home.garage, ["Ring", "Band"])
    home.link(home.ann, [bos[..1], bos[1..]])
    home.link(home.ann, [rings, bos])
    home.undo(home.bo, bos)
    expect home.amounts(home.bo) == ["Ring", "Band", "Total 0.00"]
    expect home.amounts(home.ann) == ["Ring", "Band", "Diamond ring 5000.00", "Total 5000.00"]

    home.link(home.ann, [rings, bos[..1]])
    expect home.undo(home.bo, bos[..1]) fails e and e.message.contains("isn't linked")
  })
}

test "nothing is taken apart from a screen that hadn't heard of a value" {
  play(() => {
    home = Household()
    ids = home.recall(home.ann, home.kitchen, ["Kettle", "Urn"])
    home.link(home.ann, [ids[..1], ids[1..]])
    stale = home.seen_linked(home.ann, ids)
    home.value(home.ann, ids, Valuation { price: 80 })
    for call in [Server.linking.unlink(home.id, stale, ids), Server.linking.undo(home.id, stale)] {
      expect home.ann.send(call) fails e and e.code == "changed_elsewhere"
    }
  })
}

// ## Through the page

fn kitchen_of(home: Household) -> Text { "/houses/{home.id}/rooms/{home.kitchen}" }

test "the page asks before unlinking a value's last entry, even if another value covers it"
    with test_tabs {
  play(() => {
    home = Household()
    _ = link_piano_to_table(home)
    (first, second, lost, left) = each(
      ("Piano", "Upright", "“Steinway” ($9,000.00)", "Piano; Table 80.00; Upright; Total 80.00"),
      (
        "Table",
        "Oak table",
        "“Oak table” ($80.00)",
        "Steinway 9000.00; Table; Oak table; Total 9000.00",
      ),
    )

    tab = home.ann.open_tab(kitchen_of(home))
    tab.click("Unlink {first} (Ann)")
    expect tab.count(css(".object")) == 2 and not tab.is_visible("Cancel")
    tab.click("Unlink {second} (Bo)")
    expect tab.has_text(css("dialog"), "This may discard what was entered for {lost}.")
    tab.click("Cancel")
    expect tab.count(css(".object")) == 2
    tab.click("Unlink {second} (Bo)")
    tab.click("Unlink")
    expect home.amounts(home.ann).join("; ") == left
  })
}

test "unlinking all of an object's entries names each value that would go" with test_tabs {
  play(() => {
    home = Household()
    _ = link_piano_to_table(home)
    tab = home.ann.open_tab(kitchen_of(home))
    tab.click("Unlink all of Steinway")
    expect tab.has_text(css("dialog"), "for “Steinway” ($9,000.00) and “Table” ($80.00).")
    tab.click("Unlink")
    expect home.amounts(home.ann) == ["Piano", "Table", "Upright", "Oak table", "Total 0.00"]
  })
}

test "a value for the whole outlasts unlinking, but undoing asks and then discards it"
    with test_tabs {
  play(() => {
    home = Household()
    ids = home.recall(home.ann, home.kitchen, ["Table"])
      + home.recall(home.bo, home.kitchen, ["Oak table"])
      + home.recall(home.cy, home.kitchen, ["Stool"])
    home.link(home.ann, [ids[..1], ids[1..2]])
    home.link(home.ann, [ids[..2], ids[2..]])
    home.value(home.ann, ids, Valuation { price: 120 })
    tab = home.ann.open_tab(kitchen_of(home))
    is_unlinked = each(false, true)
    if is_unlinked {
      tab.click("Unlink Stool (Cy)")
      expect home.amounts(home.ann) == ["Table 120.00", "Stool", "Total 120.00"]
    }

    tab.click("Undo last link of Table")
    expect tab.has_text(css("dialog"), "This may discard what was entered for “Table” ($120.00).")
    tab.click("Cancel")
    expect home.amounts(home.ann).last() == "Total 120.00"
    tab.click("Undo last link of Table")
    tab.click("Undo link")

    // If the stool has gone, its link joins nothing, and was passed over.
    if not is_unlinked {
      expect home.amounts(home.ann) == ["Table", "Stool", "Total 0.00"]
      tab.click("Undo last link of Table")
    }

    expect home.amounts(home.ann) == ["Table", "Oak table", "Stool", "Total 0.00"]
    expect tab.texts(css(".recall")) == ["Only Bo", "Only Cy", "Only Ann"]
    expect tab.count(css(".object button")) == 0
  })
}

test "undoing asks first if a valued part would come back as a single entry" with test_tabs {
  play(() => {
    home = Household()
    ids = link_piano_to_table(home)
    home.unlink(home.ann, ids, ids[..1])
    tab = home.ann.open_tab(kitchen_of(home))
    tab.click("Undo last link of Steinway")
    expect tab.has_text(css("dialog"), "what was entered for “Steinway” ($9,000.00).")
  })
}

test "the warning is true, and the same, whether or not a hidden link keeps the value"
    with test_tabs {
  play(() => {
    home = Household()
    make_organizer(home.ann, home.id, home.bo)
    hidden = home.recall(home.ann, home.garage, ["Diamond ring"])
    _ = home.recall(home.ann, home.kitchen, [])
    bos = home.recall(home.bo, home.kitchen, ["Ring", "Band"])
    home.link(home.ann, [bos[..1], bos[1..]])
    home.value(home.ann, bos, Valuation { price: 5 })
    has_hidden_link = each(false, true)
    if has_hidden_link { home.link(home.ann, [hidden, bos]) }
    tab = home.bo.open_tab(kitchen_of(home))
    tab.click("Unlink Band (Bo)")
    expect tab.has_text(css("dialog"), "This may discard what was entered for “Ring” ($5.00).")
    tab.click("Unlink")
    expect home.amounts(home.bo)[0] == if has_hidden_link { "Ring 5.00" } else { "Ring" }
  })
}

test "if an undo's reply is lost and she presses again, only one link is undone" with test_tabs {
  play(() => {
    home = Household()
    _ = link_piano_to_table(home)
    expect home.bo.open_tab(kitchen_of(home)).count(css(".object button")) == 0

    // Nothing reaches her screen, so it still shows the one object.
    tab = home.ann.open_tab(kitchen_of(home))
    tab.set_network(:lost_reply(test_server.every_time), only: "/_calls/")
    tab.click("Undo last link of Steinway")
    wait(each(1s, 2m))
    expect tab.texts(css(".object-name")) == ["Steinway"]
    tab.click("Undo last link of Steinway")
    tab.set_network(:ok)
    wait(2m)
    expect tab.texts(css(".object-name")) == ["Steinway", "Table"]
    expect home.amounts(home.ann) == ["Steinway 9000.00", "Table 80.00", "Total 9080.00"]
  })
}
