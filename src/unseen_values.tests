// A value doesn't replace a price or a left-off mark that its giver couldn't see.
import random
import test_tabs { css }
import server/scenarios { TestClient, kill, start }
import ../share/valuations { Price, Valuation }
import ./bench { Bench, Move, Person, entry_ids, random_move, random_value }
import ./household { Household, make_organizer }
import ./inventory { ShownObject }
import ./main { play }
import ./state { Room }

const diamond_ring = Valuation { description: "Diamond ring", price: 5_000 }

// Ann has finished both rooms, and has valued her ring in the kitchen and then linked it to Bo's in
// the garage. He's an organizer too, who has finished only the garage.
data RingInTwoRooms { home: Household, bos: List<Text>, both: List<Text> }

fn RingInTwoRooms.new(anns_value: Valuation) -> RingInTwoRooms {
  home = Household()
  make_organizer(home.ann, home.id, home.bo)
  anns = home.recall(home.ann, home.kitchen, ["Ring"])
  _ = home.recall(home.ann, home.garage, [])
  bos = home.recall(home.bo, home.garage, ["Ring"])
  home.value(home.ann, anns, anns_value)
  home.link(home.ann, [anns, bos])
  RingInTwoRooms { both: anns + bos, home, bos }
}

test "an organizer can't cut a price until they can see it" with scenarios {
  play(() => {
    RingInTwoRooms { home, bos, both } = RingInTwoRooms(diamond_ring)
    home.value(home.bo, bos, Valuation { price: 5 })
    if each(false, true) {
      kill()
      start([])
    }

    expect home.amounts(home.bo) == ["Ring 5.00", "Total 5.00"]
    expect home.amounts(home.ann) == ["Diamond ring 5000.00", "Total 5000.00"]

    _ = home.recall(home.bo, home.kitchen, [])
    expect home.objects(home.bo, home.garage) == home.objects(home.ann, home.garage)
    expect home.amounts(home.bo) == ["Diamond ring 5000.00", "Total 5000.00"]
    home.value(home.bo, both, Valuation { ..diamond_ring, price: 4_000 })
    for viewer in [copy home.ann, copy home.bo] {
      expect home.amounts(viewer) == ["Diamond ring 4000.00", "Total 4000.00"]
    }
  })
}

test "a left-off mark is kept too, but a description alone is replaced" with scenarios {
  play(() => {
    (anns_value, anns_amounts) = each(
      (Valuation { is_left_off: true }, "Ring; Total 0.00"),
      (Valuation { description: "Diamond ring" }, "Ring 5.00; Total 5.00"),
    )

    RingInTwoRooms { home, bos, .. } = RingInTwoRooms(anns_value)
    home.value(home.bo, bos, Valuation { price: 5 })
    expect home.amounts(home.bo) == ["Ring 5.00", "Total 5.00"]
    expect home.amounts(home.ann).join("; ") == anns_amounts
    expect home.objects(home.ann, home.kitchen)[0].valuation.is_left_off == anns_value.is_left_off
  })
}

test "a price that they saw is theirs to change, and to change again" with scenarios {
  play(() => {
    RingInTwoRooms { home, bos, both } = RingInTwoRooms(diamond_ring)
    home.value(home.ann, both, Valuation { ..diamond_ring, price: 6_000 })
    expect home.amounts(home.bo) == ["Diamond ring 6000.00", "Total 6000.00"]
    for price in [Price(5_500), 5_400] {
      home.value(home.bo, bos, Valuation { ..diamond_ring, price })
      for viewer in [copy home.ann, copy home.bo] {
        expect home.amounts(viewer) == ["Diamond ring {price}", "Total {price}"]
      }
    }
  })
}

// What this person's dialog says was passed over.
fn passed_over(home: Household, viewer: TestClient, name: Str) -> List<Text> {
  tab = viewer.open_tab("/houses/{home.id}/inventory")
  tab.click("Value {name}")
  tab.texts(css("dialog .passed-over"))
}

test "the dialog names the latest value that was passed over, until the object is valued again"
    with scenarios, test_tabs {
  play(() => {
    RingInTwoRooms { home, bos, both } = RingInTwoRooms(diamond_ring)
    why = "was passed over, as whoever entered it couldn't see this value."
    home.value(home.bo, bos, Valuation {
      description: "Brass ring",
      quantity: 2,
      is_left_off: true,
    })

    expect passed_over(home, home.ann, "Diamond ring")
      == ["“Brass ring” (no price, quantity 2, left off the claim) {why}"]

    home.value(home.bo, bos, Valuation { omits_details: true })
    expect passed_over(home, home.ann, "Diamond ring")
      == ["“Ring” (no price, without relatives' details) {why}"]

    home.value(home.bo, bos, Valuation { price: 5 })
    expect passed_over(home, home.ann, "Diamond ring") == ["“Ring” ($5.00) {why}"]
    expect passed_over(home, home.bo, "Ring").is_empty()

    _ = home.recall(home.bo, home.kitchen, [])
    expect passed_over(home, home.bo, "Diamond ring") == ["“Ring” ($5.00) {why}"]
    home.value(home.bo, both, Valuation { ..diamond_ring, price: 4_000 })
    for viewer in [copy home.ann, copy home.bo] {
      expect passed_over(home, viewer, "Diamond ring").is_empty()
    }
  })
}

test "the dialog says who will see a value, if I see the object in several rooms"
    with scenarios, test_tabs {
  play(() => {
    home = RingInTwoRooms(diamond_ring).home
    (viewer, name, is_told) = each((home.ann, "Diamond ring", true), (home.bo, "Ring", false))
    tab = viewer.open_tab("/houses/{home.id}/inventory")
    tab.click("Value {name}")
    expect tab.is_visible("Anyone who has finished one of these rooms will see this.") == is_told
  })
}

// ## Whoever has finished whichever rooms

const room_ids: List<Text> = ["kitchen", "garage", "attic"]

fn three_rooms() -> Bench {
  var house = Bench()
  house.db.rooms.insert(("elm", "attic"), Room { name: "Attic", kind: :storage })
  house.db.passes.insert(("elm", "attic", "ann"), 1)
  for id in ["c", "f", "i"] {
    _ = house.db.entries.update(("elm", id), entry => { entry.room_id = "attic" })
  }

  house
}

// Makes this person stand for someone who has finished just the rooms whose bits are set.
fn with_rooms(original: Bench, person: Person, bits: Int) -> Bench {
  var house = copy original
  for i, room_id in room_ids {
    key = ("elm", room_id, person.name)
    if ((bits >> i) & 1) == 1 { house.db.passes.put(key, 1) } else { house.db.passes.remove(key) }
  }

  house
}

fn have_an_entry_in_common(ids: [Text], object: ShownObject) -> Bool {
  object.entries.any(entry => ids.has(entry.id))
}

// Links a, b and c, which are in the three rooms, and gives each price from those rooms in turn.
// Returns the price that someone who has finished `readers_rooms` is left with.
fn price_after(prices: [(Int, Price)], readers_rooms: Int = 0b111) -> Price? {
  var house = three_rooms()
  house.make(:ann, :link([0, 1, 2]))
  for (bits, price) in prices {
    house = with_rooms(house, :bo, bits)
    house.make(:bo, :value(0, Valuation { price }))
  }

  with_rooms(house, :cy, readers_rooms).objects(:cy)[0].valuation.price
}

test "it's what a giver could see that counts, even through an entry that I can't" {
  expect price_after([(0b101, 1), (0b110, 2)], readers_rooms: 0b011) == 2
}

test "a price doesn't come back because the one that replaced it has been replaced too" {
  expect price_after([(0b101, 1), (0b011, 2), (0b010, 3), (0b001, 4)]) == 3
  expect price_after([(0b101, 1), (0b011, 2), (0b010, 3), (0b001, 4)], readers_rooms: 0b110) == 3
}

test "a part's price stays replaced, however often the whole is priced" {
  var house = Bench()
  house.make(:ann, :link([0, 1]))
  house.make(:ann, :value(0, Valuation { price: 1 }))
  house.make(:ann, :link([0, 1]))
  for price in [Price(2), 3] { house.make(:ann, :value(0, Valuation { price })) }
  expect house.objects(:ann)[0].valuation.price == 3
}

// README.md gives this as a known limit.
test "a link takes the first part's price, even if whoever made it couldn't see the other" {
  // Bo sees b and d, and Ann has linked d to e.
  var house = Bench()
  house.make(:ann, :value(4, diamond_ring))
  house.make(:ann, :link([3, 4]))
  house.make(:bo, :value(0, Valuation { price: 5 }))
  house.make(:bo, :link([0, 1]))
  expect house.shown_to(:ann).whole.total == 5
  house.make(:ann, :undo(0))
  expect house.shown_to(:ann).whole.total == 5_005
}

// This owes nothing to the model. No two values have the same price, so a price says which it is.
test "a value replaces a price or a left-off mark just where its giver could see that" (seed: u16) {
  set_time_limit(2m)
  var rng = random.new(seed), house = three_rooms(), given_to = Map<Int, List<Text>>()
  for turn in 0..40 {
    house = with_rooms(house, :bo, 1 + rng.below(7))
    move = if rng.below(2) == 0 {
      Move.value(rng.below(256), random_value(edit rng, turn))
    } else {
      random_move(edit rng, turn)
    }

    before = copy house
    house.make(:bo, move)
    :value(_, given) = move else continue
    valued = copy before.chosen(:bo, move)[0]
    given_to[1 + turn] = entry_ids(valued)
    for bits in 1..=7 {
      objects = with_rooms(house, :cy, bits).objects(:cy)
      expect with_rooms(house, :bo, bits).objects(:bo) == objects
      for i, was in with_rooms(before, :cy, bits).objects(:cy) {
        now = objects[i].valuation
        source = was.valuation.price.map(price => copy given_to[price.units])
        if not have_an_entry_in_common(entry_ids(valued), was) {
          expect now == was.valuation
        } else if source is some(ids) and not have_an_entry_in_common(ids, valued) {
          expect now == was.valuation
        } else if source is none or was.valuation.price == valued.valuation.price {
          expect now == given
        } else {
          expect now == given or now == was.valuation
        }
      }
    }
  }
}
