import test_tabs { css }
import server/scenarios { becomes_true, consistently }
import ./household { Household, make_organizer, pick }
import ./gaps
import ./main { play }
import ./passes
import ./row_readers { rows_in }
import ./state { EntryDetails, EntryText, Wording }

with scenarios

fn prices(home: Household) -> List<Text> {
  home.objects(home.ann, home.kitchen).map(object => "{object.amount else 0}")
}

test "unlinking gives each entry back the value that it had" {
  play(() => {
    home = Household()
    ids = home.recall(home.ann, home.kitchen, ["Kettle", "Urn"])
    home.value(home.ann, ids[..1], Valuation { price: 30 })
    home.value(home.ann, ids[1..], Valuation { description: "Tea urn", price: 45 })
    originals = home.objects(home.ann, home.kitchen)
    home.link(home.ann, [ids[..1], ids[1..]])
    expect prices(home) == ["30.00"]
    home.value(home.ann, ids, Valuation { description: "Copper kettle", price: 80 })
    expect prices(home) == ["80.00"]
    home.unlink(home.ann, ids, [ids[each(0, 1)]])
    expect home.objects(home.ann, home.kitchen) == originals
  })
}

test "an entry that was linked by mistake leaves none of its value behind" {
  play(() => {
    home = Household()
    ids = home.recall(home.ann, home.kitchen, ["Kettle", "Urn", "Piano"])
    home.link(home.ann, [ids[..1], ids[1..2]])
    if each(false, true) { home.value(home.ann, ids[..2], Valuation { price: 80 }) }
    home.value(home.ann, ids[2..], Valuation { description: "Steinway", price: 9_000 })
    originals = home.objects(home.ann, home.kitchen)
    home.link(home.ann, [ids[2..], ids[..2]])

    // "Save and next" saves the dialog even if nothing in it was changed.
    home.value(home.ann, ids, home.objects(home.ann, home.kitchen)[0].valuation)
    home.unlink(home.ann, ids, ids[2..])
    expect home.objects(home.ann, home.kitchen) == originals
  })
}

test "a safe that survived stays off the claim when it's linked, unless the other entry is priced" {
  play(() => {
    home = Household()
    anns = home.recall(home.ann, home.kitchen, ["Safe"])
    home.value(home.ann, anns, Valuation { price: 500, is_left_off: true })
    bos = home.recall(home.bo, home.kitchen, ["Safe"])
    is_priced = each(false, true)
    if is_priced { home.value(home.ann, bos, Valuation { price: 450 }) }
    home.link(home.ann, [anns, bos])
    whole = home.ann.send(Server.inventory.whole(home.id))
    expect whole.objects.map(object => object.valuation.is_left_off) == [not is_priced]
    expect whole.total == if is_priced { 450 } else { 0 }
  })
}

test "an object that's left off the claim is out of the ranking" {
  play(() => {
    home = Household()
    ids = home.recall(home.ann, home.kitchen, ["Kettle", "Safe"])
    home.value(home.ann, ids[1..], Valuation { is_left_off: true })
    expect home.ann.send(Server.gaps.by_room(home.id)).ranked[0].objects == 1
  })
}

test "a value isn't saved by a relative, over a newer one, or on an object that has changed" {
  play(() => {
    home = Household()
    ids = home.recall(home.bo, home.kitchen, ["Kettle", "Urn"])
    _ = home.recall(home.ann, home.kitchen, [])
    change = Edit.of(Valuation {}, Valuation { price: 5 })
    saving = Server.valuing.save(home.id, Seen.of(pick(ids[..1])), change)
    expect home.bo.send(saving) fails e and e.kind is :forbidden

    if each(false, true) {
      home.value(home.ann, ids[..1], Valuation { price: 30 })
    } else {
      home.link(home.ann, [ids[..1], ids[1..]])
    }

    expect home.ann.send(saving) fails e and e.code == "changed_elsewhere"
  })
}

// ## Through the page

test "the organizer values one object after another, and the totals add up" with test_tabs {
  play(() => {
    home = Household()
    _ = home.recall(home.ann, home.kitchen, ["Chairs", "Safe", "Radio", "Wok"])
    _ = home.recall(home.ann, home.garage, ["Bike"])
    tab = home.ann.open_tab("/houses/{home.id}/inventory")
    expect tab.texts(css(".stats dd")) == ["5", "$0.00", "5"]

    tab.click("Add values")
    answers = [("2", "600.50"), ("4", "19.99"), ("1", "500"), ("1", ""), ("1", "25")]
    for (quantity, price) in answers {
      tab.type("Quantity", quantity)
      tab.type("Value of each (USD)", price)
      if price == "500" { tab.click("Leave it off the claim") }
      tab.press_in("Value of each (USD)", "enter")
    }

    // The kitchen comes to 4 × 19.99 + 25, and the garage to 2 × 600.50.
    expect tab.texts(css(".line-name")) == ["Bike", "Chairs", "Radio", "Wok"]
    expect tab.texts(css(".price")) == ["$600.50", "$19.99", "–", "$25.00"]
    expect tab.texts(css(".amount")) == ["$1,201.00", "$79.96", "–", "$25.00"]
    expect tab.texts(css(".subtotal")) == ["$1,201.00", "$104.96"]
    expect tab.texts(css(".stats dd")) == ["4", "$1,305.96", "1"]
    expect tab.texts(css(".left-off span")) == ["Safe"]

    tab.click("Change Safe")
    tab.click("Leave it off the claim")
    tab.click("Save")
    expect tab.texts(css(".stats dd")) == ["5", "$1,805.96", "1"]
  })
}

test "an object awaits a price on every screen, unless it's left off or priced, even at 0"
    with test_tabs {
  play(() => {
    home = Household()
    ids = home.recall(home.ann, home.kitchen, ["Wok", "Safe", "Jar", "Kettle"])
    home.value(home.ann, [ids[1]], Valuation { is_left_off: true })
    home.value(home.ann, [ids[2]], Valuation { price: 0 })
    tab = home.ann.open_tab("/houses/{home.id}/claim")
    expect tab.texts(css(".not-included p")) == ["2 objects await a price."]
    expect rows_in(tab) == ["1|New|Kitchen|Jar||1|$0.00|$0.00|$0.00|$0.00"]

    tab.click("Inventory")
    expect tab.texts(css(".stats > div")) == ["Objects 3", "Total value $0.00", "Not valued yet 2"]
    tab.click("Add values")
    expect tab.texts(css("dialog h2")) == ["Wok"]
    tab.type("Value of each (USD)", "20")
    tab.click("Save and next")
    expect tab.texts(css("dialog h2")) == ["Kettle"]
    expect tab.texts(css("dialog footer button")) == ["Save", "Cancel"]
  })
}

test "a price that makes no sense is explained" with test_tabs {
  play(() => {
    home = Household()
    _ = home.recall(home.ann, home.kitchen, ["Kettle"])
    tab = home.ann.open_tab("/houses/{home.id}/inventory")
    tab.click("Value Kettle")
    tab.type("Value of each (USD)", "-5")
    tab.click("Save")
    expect tab.is_visible("Enter an amount from 0 to 10,000,000.")
  })
}

// Makes Bo an organizer who has finished the kitchen.
fn bring_in_bo(home: Household) {
  make_organizer(home.ann, home.id, home.bo)
  _ = home.recall(home.bo, home.kitchen, [])
}

test "a dialog that someone else's link has closed stays closed when that's undone" with test_tabs {
  play(() => {
    home = Household()
    ids = home.recall(home.ann, home.kitchen, ["Kettle", "Urn"])
    tab = home.ann.open_tab("/houses/{home.id}/inventory")
    tab.click("Value Urn")
    bring_in_bo(home)
    home.link(home.bo, [ids[..1], ids[1..]])
    expect becomes_true(5s, () => not tab.is_visible("Value of each (USD)"))
    home.undo(home.bo, ids)
    expect becomes_true(5s, () => tab.texts(css(".stats dd"))[0] == "2")
    expect consistently(2s, () => not tab.is_visible("Value of each (USD)"))
    tab.click("Value Urn")
    expect tab.is_visible("Value of each (USD)")
  })
}

test "a thousand long entries are finished on the page, and a dialog among them stays closed"
    with test_tabs {
  set_time_limit(5m)
  play(() => {
    home = Household()
    names = List.filled_by(1_000, i => "{"壺".repeat(199)}{Char(u32(0x4e00 + i))}")
    ids = names.map(name => {
      wording = Wording { text: EntryText(name), details: EntryDetails("銅".repeat(500)) }
      home.cy.send(Server.passes.add(home.id, home.kitchen, wording))
    })

    pass = home.cy.open_tab("/houses/{home.id}/rooms/{home.kitchen}/pass")
    for target in ["That's all I remember", "Finish"] { pass.click(target) }
    expect becomes_true(20s, () => pass.is_visible("1,000 objects"))
    pass.close()
    _ = home.recall(home.ann, home.kitchen, [])
    tab = home.ann.open_tab("/houses/{home.id}/inventory")
    expect tab.texts(css(".stats dd"))[0] == "1,000"
    tab.click("Value {names[1]}")
    bring_in_bo(home)
    home.link(home.bo, [ids[..1], ids[1..2]])
    expect becomes_true(20s, () => tab.texts(css("dialog h2")).is_empty())
    home.undo(home.bo, ids[..2])
    expect becomes_true(20s, () => tab.texts(css(".stats dd"))[0] == "1,000")
    expect consistently(2s, () => tab.texts(css("dialog h2")).is_empty())
  })
}

// Each of these has a line leave Ann's inventory and come back. `hidden_link` is one that she only
// learns of by finishing another room.
type Absence = undone | unlinked | hidden_link

test "however a dialog was opened, it doesn't come back with its object" with test_tabs {
  set_time_limit(2m)
  play(() => {
    home = Household()
    bring_in_bo(home)
    absence = each(Absence.all)
    room = if absence is :hidden_link { copy home.garage } else { copy home.kitchen }
    ids = home.recall(home.bo, room, ["Kettle"])
      + home.recall(home.ann, home.kitchen, ["Wok", "Urn"])
    presses: List<Text> = each(["Value Urn"], ["Value Wok", "Save and next"], ["Change Urn"])
    if presses[0] == "Change Urn" {
      home.value(home.ann, ids[2..], Valuation { is_left_off: true })
    }

    tab = home.ann.open_tab("/houses/{home.id}/inventory")
    for target in presses { tab.click(target) }
    expect tab.texts(css("dialog h2")) == ["Urn"]

    both = ids[..1].list() + ids[2..].list()
    home.link(home.bo, [ids[..1], ids[2..]])
    if absence is :hidden_link { _ = home.recall(home.ann, home.garage, []) }
    expect becomes_true(5s, () => tab.texts(css("dialog h2")).is_empty())
    if absence is :unlinked {
      home.unlink(home.bo, both, ids[2..])
    } else {
      home.undo(home.bo, both)
    }

    expect becomes_true(5s, () => tab.is_visible("Urn"))
    expect consistently(2s, () => tab.texts(css("dialog h2")).is_empty())
  })
}

test "an object that's listed in two rooms is claimed once after it's linked" with test_tabs {
  play(() => {
    home = Household()
    home.value(home.ann, home.recall(home.ann, home.kitchen, ["Ladder"]), Valuation { price: 60 })
    _ = home.recall(home.ann, home.garage, [])
    home.value(home.ann, home.recall(home.bo, home.garage, ["Steps"]), Valuation { price: 50 })
    tab = home.ann.open_tab("/houses/{home.id}/inventory")
    for target in ["Select Ladder", "Select Steps", "Link as one object", "Link"] {
      tab.click(target)
    }

    expect tab.texts(css(".stats dd")) == ["1", "$60.00", "0"]
    tab.type("Search the inventory", "steps")
    expect tab.texts(css(".line-name")) == ["Ladder"] and tab.is_visible("Ann and Bo")

    tab.visit("/houses/{home.id}/rooms/{home.garage}")
    expect tab.is_visible("Counted under Kitchen")
    expect tab.texts(css("h2 .badge")) == ["0 objects", "and 1 not counted here"]
    tab.click("Unlink Steps (Bo)")
    tab.click("Unlink")
    tab.click("Inventory")
    expect tab.texts(css(".stats dd")) == ["2", "$110.00", "0"]
  })
}
