// A link keeps one price, and the organizer has to agree to what the others take off the total.
import random
import test_tabs { BrowserTab, css }
import server/scenarios { wait }
import ../share/money { Money }
import ../share/valuations { Valuation }
import ./bench { entry_ids, random_value }
import ./household { Household, make_organizer }
import ./inventory { ShownObject }
import ./main { play }

with scenarios, test_tabs

const fridge = "Samsung stainless steel refrigerator with French doors and ice maker"

fn total_of(home: Household) -> Money { home.ann.send(Server.inventory.whole(home.id)).total }

fn question_in(tab: BrowserTab) -> List<Text> { tab.texts(css("dialog p")) }

test "a ring that's ticked by mistake is counted and asked about, and cancelling keeps the ticks" {
  play(() => {
    home = Household()
    ids = home.recall(home.ann, home.kitchen, [fridge, "Ring"])
    _ = home.recall(home.bo, home.kitchen, ["Big fridge"])
    home.value(home.ann, ids[..1], Valuation { price: 2_000 })
    home.value(home.ann, ids[1..], Valuation { price: 5_000 })
    (screen, boxes) = each(
      ("inventory", ["Select Ring", "Select Big fridge", "Select {fridge}"]),
      ("rooms/{home.kitchen}", ["Tick Ring (Ann)", "Tick Big fridge (Bo)", "Tick {fridge} (Ann)"]),
    )

    tab = home.ann.open_tab("/houses/{home.id}/{screen}")
    tab.resize(390, 800)
    for box in boxes { tab.click(box) }
    tab.click("Link as one object")
    expect question_in(tab)
      == ["Only the $2,000.00 of “{fridge}” stays, so the total falls by $5,000.00."]
    tab.click("Cancel")
    expect tab.is_visible("3 ticked") and boxes.all(box => tab.is_checked(box))
    expect total_of(home) == 7_000 and home.objects(home.ann, home.kitchen).size == 3

    for target in [copy boxes[0], "Link as one object"] { tab.click(target) }
    expect question_in(tab).is_empty()
    expect total_of(home) == 7_000 and home.objects(home.ann, home.kitchen).size == 2
  })
}

test "a price that's raised while I'm being asked isn't dropped on the strength of the old one" {
  play(() => {
    home = Household()
    make_organizer(home.ann, home.id, home.bo)
    home.value(home.ann, home.recall(home.ann, home.kitchen, ["Oak table"]), Valuation {
      price: 900,
    })

    table = home.recall(home.bo, home.kitchen, ["Table"])
    home.value(home.ann, table, Valuation { price: 1_200 })
    tab = home.ann.open_tab("/houses/{home.id}/rooms/{home.kitchen}")
    tab.click("Same object: Oak table and Table")
    falls_by = "Only the $900.00 of “Oak table” stays, so the total falls by"
    expect question_in(tab) == ["{falls_by} $1,200.00."]

    home.value(home.bo, table, Valuation { price: 1_500 })
    wait(each(0s, 2s))  // By then her screen has followed.
    tab.click("Link")
    expect total_of(home) == 2_400 and tab.screen().contains("A price has changed")

    tab.click("Same object: Oak table and Table")
    expect question_in(tab) == ["{falls_by} $1,500.00."]
    tab.click("Link")
    expect total_of(home) == 900
  })
}

test "a link that asked nothing doesn't drop a price that overtakes it" {
  play(() => {
    home = Household()
    ids = home.recall(home.ann, home.kitchen, ["Oak table", "Table"])
    home.value(home.ann, ids[..1], Valuation { price: 900 })
    tab = home.ann.open_tab("/houses/{home.id}/rooms/{home.kitchen}")
    tab.set_network(:late_request(3s), only: "/_calls/linking/link")
    for target in ["Tick Oak table (Ann)", "Tick Table (Ann)", "Link as one object"] {
      tab.click(target)
    }

    home.value(home.ann, ids[1..], Valuation { price: 1_200 })
    wait(5s)
    expect total_of(home) == 2_100 and tab.screen().contains("A price has changed")
    expect tab.is_visible("2 ticked")
  })
}

test "the price that stays is the first one that's on the claim, whatever order they're ticked in" {
  play(() => {
    home = Household()
    ids = home.recall(home.ann, home.kitchen, ["Safe", "Chairs", "Seats"])
    home.value(home.ann, [ids[0]], Valuation { price: 500, is_left_off: true })
    home.value(home.ann, [ids[1]], Valuation { price: 85, quantity: 6 })
    home.value(home.ann, [ids[2]], Valuation { price: 600 })
    tab = home.ann.open_tab("/houses/{home.id}/rooms/{home.kitchen}")
    for name in ["Seats", "Safe", "Chairs"] { tab.click("Tick {name} (Ann)") }
    tab.click("Link as one object")
    expect question_in(tab)
      == ["Only the $510.00 of “Chairs” stays, so the total falls by $600.00."]
    tab.click("Link")
    expect home.objects(home.ann, home.kitchen).map(it => (copy it.name, copy it.valuation))
      == [("Safe", Valuation { price: 85, quantity: 6 })]
  })
}

test "a price of 0 stays like any other, and a link is still made if its fall has shrunk" {
  play(() => {
    home = Household()
    ids = home.recall(home.ann, home.kitchen, ["Jar", "Vase", "Pot"])
    for id in [copy ids[0], copy ids[2]] { home.value(home.ann, [id], Valuation { price: 0 }) }
    home.value(home.ann, [ids[1]], Valuation { price: 300 })
    tab = home.ann.open_tab("/houses/{home.id}/inventory")
    for target in ["Select Vase", "Select Pot", "Link as one object"] { tab.click(target) }
    expect question_in(tab).is_empty() and tab.texts(css(".stats dd")) == ["2", "$300.00", "0"]

    for target in ["Select Vase", "Select Jar", "Link as one object"] { tab.click(target) }
    expect question_in(tab) == ["Only the $0.00 of “Jar” stays, so the total falls by $300.00."]
    home.value(home.ann, ids[1..], Valuation { price: 200 })
    wait(each(0s, 2s))  // By then her screen has followed.
    tab.click("Link")
    expect tab.texts(css(".line-name")) == ["Jar"] and tab.texts(css(".amount")) == ["$0.00"]
  })
}

// Two or three of these, in any order.
fn some_of(objects: [ShownObject], edit rng: random.Rng) -> List<ShownObject> {
  var shuffled = objects.list()
  rng.shuffle(edit shuffled)
  shuffled[..2 + rng.below(2)].list()
}

// Bo ticks these in the kitchen, links them, and agrees to whatever he's asked. The amounts stay
// under $1,000, so they have no commas.
fn link_and_check(home: Household, tab: BrowserTab, ticked: [ShownObject]) {
  before = home.bo.send(Server.inventory.whole(home.id))
  for object in ticked { tab.click(css("#tick-{object.id}")) }
  tab.click("Link as one object")
  question = question_in(tab)
  if not question.is_empty() { tab.click("Link") }

  after = home.bo.send(Server.inventory.whole(home.id))
  expect after.objects.size == before.objects.size - ticked.size + 1
  fall = before.total - after.total
  expect question.is_empty() == (fall == 0)
  if fall == 0 { return }

  // No two values have the same price, so the one that stayed says whose it was.
  price = after.objects.first_where(it => entry_ids(it).has(ticked[0].id))?.valuation.price
  kept = ticked.first_where(it => it.valuation.price == price) else panic("one price stays")
  expect question
    == ["Only the ${kept.amount else 0} of “{kept.name}” stays, so the total falls by ${fall}."]
}

// Ann values and links across both rooms, and Bo sees only the kitchen.
test "whatever objects are worth, I'm told just what a link does to my total" (seed: u16) {
  set_time_limit(2m)
  play(() => {
    var rng = random.new(seed)
    home = Household()
    make_organizer(home.ann, home.id, home.bo)
    _ = home.recall(home.ann, home.garage, ["Saw", "Bike", "Ladder"])
    _ = home.recall(
      home.ann,
      home.kitchen,
      "Wok Urn Pan Jug Cup Pot Mug Tin Rug Fan Mop".words().list(),
    )
    _ = home.recall(home.bo, home.kitchen, [])
    for turn in 0..16 {
      chosen = some_of(home.ann.send(Server.inventory.whole(home.id)).objects, edit rng)
      if turn % 4 == 1 {
        home.link(home.ann, chosen[..2].map(entry_ids))
      } else {
        home.value(home.ann, entry_ids(chosen[0]), random_value(edit rng, turn))
      }
    }

    tab = home.bo.open_tab("/houses/{home.id}/rooms/{home.kitchen}")
    while home.objects(home.bo, home.kitchen).size >= 3 {
      link_and_check(home, tab, some_of(home.objects(home.bo, home.kitchen), edit rng))
    }
  })
}
