import random
import test_tabs { css }
import server/scenarios { becomes_true, wait }
import ../share/valuations { Valuation }
import ./bench { Bench, Person, random_move }
import ./gaps
import ./household { Household, pick }
import ./main { play }

with scenarios

test "the organizer accepts one match and turns down another, for good" with test_tabs {
  play(() => {
    home = Household()
    _ = home.recall(home.ann, home.living_room, ["Sofa", "Floor lamp", "Piano"])
    _ = home.recall(home.bo, home.living_room, ["Couch", "Desk lamp"])
    _ = home.recall(home.ann, home.garage, ["Sofa"])
    ranking = home.bo.open_tab("/houses/{home.id}/missing")
    expect ranking.has_text(css(".ranking"), "2 possible matches")

    tab = home.ann.open_tab("/houses/{home.id}/rooms/{home.living_room}")
    expect tab.texts(css(".candidate")) == ["Sofa", "Couch", "Floor lamp", "Desk lamp"]
    expect tab.texts(css(".share")) == ["100%"]
    tab.click("Same object: Sofa and Couch")
    wait(1s)
    tab.click("Different: Floor lamp and Desk lamp")
    tab.reload()
    expect tab.count(css(".match")) == 0 and tab.texts(css(".share")) == ["75%"]
    expect tab.texts(css(".object-name")) == ["Desk lamp", "Floor lamp", "Piano", "Sofa"]
    expect not ranking.has_text(css(".ranking"), "possible match")
  })
}

test "a room's list and its matches show each price that a link could drop" with test_tabs {
  play(() => {
    home = Household()
    ids = home.recall(home.ann, home.kitchen, ["Table", "Chairs", "Safe", "Kettle"])
      + home.recall(home.bo, home.kitchen, ["Oak table"])
    home.value(home.ann, [ids[0]], Valuation { price: 900 })
    home.value(home.ann, [ids[1]], Valuation { price: 85, quantity: 6 })
    home.value(home.ann, [ids[2]], Valuation { price: 0, is_left_off: true })
    home.value(home.ann, [ids[4]], Valuation { price: 800 })
    address = "/houses/{home.id}/rooms/{home.kitchen}"
    tab = home.ann.open_tab(address)
    expect tab.texts(css(".match .price-tag")) == ["$900.00", "$800.00"]
    expect tab.texts(css(".object-name")) == ["Chairs", "Kettle", "Oak table", "Safe", "Table"]
    expect tab.texts(css(".object .price-tag")) == ["6 × $85.00", "$800.00", "$0.00", "$900.00"]

    for target in ["Same object: Table and Oak table", "Link"] { tab.click(target) }
    expect home.bo.open_tab(address).texts(css(".price-tag")) == ["6 × $85.00", "$0.00", "$900.00"]
  })
}

test "a match that's turned down goes for everyone, even if it's linked to a room they can't see" {
  play(() => {
    home = Household()
    hidden = home.recall(home.ann, home.kitchen, ["Light"])
    _ = home.recall(home.ann, home.garage, [])
    lamps = home.recall(home.bo, home.garage, ["Floor lamp", "Desk lamp"])
    home.link(home.ann, [hidden, lamps[..1]])
    ranking = Server.gaps.by_room(home.id)
    expect home.bo.send(ranking).ranked[0].open_matches == 1

    picks = [pick(hidden + lamps[..1]), pick(lamps[1..])]
    home.ann.send(Server.matches.turn_down(home.id, Seen.of(picks)))
    expect home.ann.send(Server.matches.in_room(home.id, home.garage)).count == 0
    expect home.bo.send(ranking).ranked[0].open_matches == 0
  })
}

test "matches are only for an organizer who has finished the room" {
  play(() => {
    home = Household()
    ids = home.recall(home.bo, home.kitchen, ["Kettle", "Red kettle"])
    asking = Server.matches.in_room(home.id, home.kitchen)
    turning_down = Server.matches.turn_down(home.id, Seen.of([pick(ids[..1]), pick(ids[1..])]))
    expect home.bo.send(asking) fails e and e.kind is :forbidden
    expect home.bo.send(turning_down) fails e and e.kind is :forbidden
    expect home.ann.send(asking).count == 0
    _ = home.recall(home.ann, home.kitchen, [])
    expect home.ann.send(asking).count == 1
  })
}

test "the matches are all counted, though only three are shown" with test_tabs {
  play(() => {
    home = Household()
    _ = home.recall(home.ann, home.kitchen, ["Kettle", "Wok", "Radio", "Clock"])
    _ = home.recall(home.bo, home.kitchen, ["Kettle", "Wok", "Radio", "Clock"])
    tab = home.ann.open_tab("/houses/{home.id}/rooms/{home.kitchen}")
    expect tab.texts(css(".match-count")) == ["4"] and tab.count(css(".match")) == 3
  })
}

test "something that survived is offered as a match, and stays off the claim" with test_tabs {
  play(() => {
    home = Household()
    home.value(home.ann, home.recall(home.ann, home.kitchen, ["Safe"]), Valuation {
      is_left_off: true,
    })

    bos = home.recall(home.bo, home.kitchen, ["Safe"])
    tab = home.ann.open_tab("/houses/{home.id}/rooms/{home.kitchen}")
    expect tab.texts(css(".match-count")) == ["1"]
    expect tab.texts(css(".match p:has(.badge) small")) == ["Ann"]
    expect tab.texts(css(".match .badge")) == ["Left off the claim"]
    if each(false, true) {
      home.value(home.ann, bos, Valuation { is_left_off: true })
      expect becomes_true(5s, () => tab.count(css(".match")) == 0)
      return
    }

    tab.click("Same object: Safe and Safe")
    expect home.objects(home.ann, home.kitchen).map(it => it.valuation.is_left_off) == [true]
  })
}

// On the bench every entry is like every other, so any two objects in a room are a match.
test "whatever objects are worth, a match is only dropped if both are left off" (seed: u16) {
  var rng = random.new(seed), house = Bench()
  for turn in 0..30 {
    move = random_move(edit rng, turn)
    if move is not :turn_down(_, _) { house.make(Person.all[rng.below(3)], move) }
    for person in Person.all {
      shown = house.shown_to(person)
      for i, room in ["Kitchen", "Garage"] {
        here = shown.whole.objects.filter(object => object.entries.any(it => it.room == room))
        left_off = here.count(object => object.valuation.is_left_off)
        expected = pairs_among(here.size) - pairs_among(left_off)
        expect shown.suggested[i].count == expected
        expect shown.gaps.ranked.all(
          it => it.room.details.name != room or it.open_matches == expected
        )
      }
    }
  }
}

fn pairs_among(count: Int) -> Int { count * (count - 1) / 2 }
