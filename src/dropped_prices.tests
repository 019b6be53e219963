// A link keeps one price, and the organizer has to agree to what the others take off the total.
import test_tabs { BrowserTab, css }
import server/scenarios { wait }
import ./family
import ./household { Household, person_id }
import ./inventory
import ./main { play }
import ./state { Money, Valuation }

with scenarios, test_tabs

const fridge = "Samsung stainless steel refrigerator with French doors and ice maker"

fn total_of(home: Household) -> Money { home.ann.send(Server.inventory.whole(home.id)).total }

fn question_in(tab: BrowserTab) -> List<Text> { tab.texts(css("dialog p")) }

test "a ring that's ticked by mistake is counted and asked about, and cancelling keeps the ticks" {
  play(() => {
    home = Household()
    ids = home.recall(home.ann, home.kitchen, [fridge, "Ring"])
    _ = home.recall(home.bo, home.kitchen, ["Big fridge"])
    home.value(ids[..1], Valuation { price: 2_000 })
    home.value(ids[1..], Valuation { price: 5_000 })
    (screen, boxes) = each(
      ("inventory", ["Select Ring", "Select Big fridge", "Select {fridge}"]),
      ("rooms/{home.kitchen}", ["Tick Ring (Ann)", "Tick Big fridge (Bo)", "Tick {fridge} (Ann)"]),
    )

    tab = home.ann.open_tab("/houses/{home.id}/{screen}")
    tab.resize(390, 800)
    for box in boxes { tab.click(box) }
    tab.click("Link as one object")
    expect question_in(tab)
      == ["Only the $2,000.00 of “{fridge}” stays, so the total falls by $5,000.00."]
    tab.click("Cancel")
    expect tab.is_visible("3 ticked") and boxes.all(box => tab.is_checked(box))
    expect total_of(home) == 7_000 and home.objects(home.ann, home.kitchen).size == 3

    for target in [copy boxes[0], "Link as one object"] { tab.click(target) }
    expect question_in(tab).is_empty()
    expect total_of(home) == 7_000 and home.objects(home.ann, home.kitchen).size == 2
  })
}

test "a price that's raised while I'm being asked isn't dropped on the strength of the old one" {
  play(() => {
    home = Household()
    home.ann.send(Server.family.set_role(home.id, person_id(home.bo, home.id), :organizer))
    home.value(home.recall(home.ann, home.kitchen, ["Oak table"]), Valuation { price: 900 })
    table = home.recall(home.bo, home.kitchen, ["Table"])
    home.value(table, Valuation { price: 1_200 })
    tab = home.ann.open_tab("/houses/{home.id}/rooms/{home.kitchen}")
    tab.click("Same object: Oak table and Table")
    falls_by = "Only the $900.00 of “Oak table” stays, so the total falls by"
    expect question_in(tab) == ["{falls_by} $1,200.00."]

    Household { ..home, ann: home.bo }.value(table, Valuation { price: 1_500 })
    wait(each(0s, 2s))  // By then her screen has followed.
    tab.click("Link")
    expect total_of(home) == 2_400 and tab.screen().contains("A price has changed")

    tab.click("Same object: Oak table and Table")
    expect question_in(tab) == ["{falls_by} $1,500.00."]
    tab.click("Link")
    expect total_of(home) == 900
  })
}
