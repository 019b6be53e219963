import calls
import random
import test_tabs { css }
import server/backend
import server/private_rows { Private }
import server/saved_state
import server/scenarios
import ../share/valuations { Valuation }
import ./account { joined }
import ./bench { Bench, Move, Person, random_move }
import ./family
import ./household { Household, let_in, make_organizer, person_id }
import ./houses
import ./main { play }
import ./passes
import ./rooms { RoomDetails }
import ./state { Entry, House, Membership, Room, RoomName, Wording, instalment, sent_row }

test "an account can start ten houses, and a house can have a hundred rooms"
    with scenarios, test_tabs {
  play(() => {
    mal = joined("Mal")
    house_ids = List.filled_by(10, _ => mal.send(Server.houses.start("Elm Street", [])))
    tab = mal.open_tab("/")
    tab.click("Start a list for another house")
    tab.type("Name of the house", "Oak Lane")
    tab.click("Start the list")
    expect tab.is_visible("An account can start up to 10 houses.")
    expect tab.value("Name of the house") == "Oak Lane"
      and mal.send(Server.houses.mine()).size == 10

    for number in 1..=100 {
      _ = mal.send(Server.rooms.add(house_ids[0], RoomDetails { name: RoomName("Room {number}") }))
    }

    tab.visit("/houses/{house_ids[0]}/details")
    tab.type("Another room", "Attic")
    tab.click("Add room")
    expect tab.is_visible("A house can have up to 100 rooms.")
    expect tab.value("Another room") == "Attic" and tab.count(css(".room-name")) == 100
    for target in ["Remove Room 1", "Add room"] { tab.click(target) }
    expect tab.texts(css(".room-name")).last() == "Attic"
  })
}

test "an account can have ten thousand entries, and another family goes on adding theirs"
    with scenarios, test_tabs {
  set_time_limit(10m)
  play(() => {
    (home, mal, kettle) = (Household(), joined("Mal"), Wording { text: "Kettle" })
    places = List.filled_by(10, _ => {
      house_id = mal.send(Server.houses.start("Oak Lane", [:kitchen]))
      (copy house_id, copy mal.send(Server.rooms.list(house_id))[0].id)
    })

    var last_id = ""
    for i in 0..10_000 {
      (house_id, room_id) = places[i % 2]
      last_id = mal.send(Server.passes.add(house_id, room_id, kettle))
      if i % 2_500 == 0 { _ = home.jot(home.ann, home.kitchen, ["Wok"]) }
    }

    for (house_id, room_id) in places {
      expect mal.send(Server.passes.add(house_id, room_id, kettle)) fails e
        and e.message.contains("up to 10,000 entries")
    }

    tab = mal.open_tab("/houses/{places[9].0}/rooms/{places[9].1}/pass")
    tab.type("What do you remember?", "Radio")
    tab.click("Add")
    expect tab.has_text(css("main"), "An account can have up to 10,000 entries")
    expect tab.value("What do you remember?") == "Radio" and tab.is_visible("0 things")
    _ = home.jot(home.ann, home.kitchen, ["Wok"])

    removed = passes.OwnEntry { id: last_id, wording: kettle }
    mal.send(Server.passes.remove(places[1].0, calls.Seen.of(removed)))
    tab.click("Add")
    expect tab.texts(css(".entries span")) == ["Radio"]
    expect mal.send(Server.passes.add(places[0].0, places[0].1, kettle)) fails e
      and e.message.contains("up to 10,000 entries")
  })
}

test "being removed from a house doesn't let its starter start another" with scenarios {
  play(() => {
    mal = joined("Mal")
    house_ids = List.filled_by(10, _ => mal.send(Server.houses.start("Oak Lane", [])))
    house_id = house_ids[0]
    helper = let_in(mal, house_id, "Bo")
    make_organizer(mal, house_id, helper)
    helper.send(Server.family.remove(house_id, person_id(mal, house_id)))
    expect mal.send(Server.houses.start("Oak Lane", [])) fails e and e.message.contains("10 houses")

    // A house that he only joined isn't one of his ten.
    for _ in 0..10 { _ = helper.send(Server.houses.start("Elm Street", [])) }
  })
}

// The bench's house, with Ann in this many others that were saved before there were limits.
fn with_houses(count: Int, place: Membership) -> State {
  var db = Bench().db
  for i in 0..count {
    db.houses.insert("oak {i}", House { name: "Oak Lane" })
    db.family.insert(("oak {i}", "ann"), place)
  }

  db
}

test "the houses that were started before there was a limit count toward it" {
  var db = with_houses(8, Membership { role: :organizer })
  var tx = saved_state.fake_tx("ann", Moment.epoch())
  _ = houses.start(backend.fake_user("ann"), edit db, edit tx, "Tenth", [])
  expect houses.start(
    backend.fake_user("ann"),
    edit db,
    edit tx,
    "Eleventh",
    [],
  ) fails calls.CallError(e) and e.message == "An account can start up to 10 houses."
}

test "an account that's in a hundred houses can't join another" {
  var db = with_houses(98, Membership { role: :relative, invited_with: "code" })
  for house_id in ["fir", "yew"] {
    db.houses.insert(house_id, House { name: "Another" })
    db.invitation_codes.insert(house_id, "code")
  }

  for _ in 0..2 {
    family.accept(backend.fake_user("ann"), edit db, "fir", "code")
  }

  expect family.accept(backend.fake_user("ann"), edit db, "yew", "code") fails calls.CallError(e)
    and e.message == "An account that's in 100 houses can't join another."
}

test "what's already past a limit still opens, and can be corrected, finished or removed" {
  ann = backend.fake_user("ann")
  var db = with_houses(120, Membership { role: :organizer })
  var tx = saved_state.fake_tx("ann", Moment.epoch())
  for i in 0..110 {
    db.rooms.insert(("elm", "den {i}"), Room { name: RoomName("Den {i}"), kind: :other })
  }

  wording = Wording { text: "Kettle" }
  entry = Entry { room_id: "den 0", author_id: "ann", pass: 1, wording: Private("ann", wording) }
  for i in 0..10_010 { db.entries.insert(("elm", "kettle {i}"), entry) }
  expect passes.add(ann, edit db, edit tx, "elm", "den 1", wording) fails calls.CallError(e)
    and e.kind is :invalid
  expect houses.mine(ann, db).size == 121 and rooms.list(ann, db, "elm").size == 112

  before = copy db
  den = RoomDetails { name: "Den 1" }
  _ = rooms.update(ann, edit db, "elm", "den 1", calls.Edit.of(den, RoomDetails { name: "Study" }))
  _ = passes.update(ann, edit db, "elm", "kettle 0", calls.Edit.of(wording, Wording {
    text: "Urn",
  }))

  passes.remove(ann, edit db, "elm", calls.Seen.of(passes.OwnEntry { id: "kettle 1", wording }))
  passes.finish(ann, edit db, "elm", calls.Seen.of(passes.current(ann, db, "elm", "den 0").mark))
  saved_state.run_rules(before, db, edit tx)
  expect tx.broken_rule is none
}

// ## Links, values and matches

fn tallied(house: Bench, tally: Tally) -> Int {
  Person.all.sum(person => house.db.tallies.get((person.name, tally.name)) else 0)
}

test "whatever organizers do, what's saved stays within what they've been counted for" (seed: u16) {
  var rng = random.new(seed), house = Bench()
  for turn in 0..60 {
    house.make(Person.all[rng.below(3)], random_move(edit rng, turn))
    links = house.db.histories.all().values().flat_map(saved => {
      saved.history.read(private_rows.read_as("elm"))?.links else panic("it's the one house")
    })

    values = links.flat_map(link => copy link.values)
    expect links.sum(link => link.parts.size) <= tallied(house, :links)
    expect house.db.valuations.size() + values.sum(value => value.entry_ids.size)
      <= tallied(house, :values)
    expect house.db.turned_down.size() <= tallied(house, :turned_down)

    // With two rooms, no more than two of an entry's values still count for anyone.
    expect values.sum(value => (value.seen_ids else []).size) <= 2 * tallied(house, :values)
  }
}

test "an organizer is refused at each limit, and can still take things apart" {
  (tally, move, amount, refusal) = each(
    (Tally.links, Move.link([0, 1]), 3, "An account can link up to 100,000 entries in all"),
    (
      Tally.values,
      Move.value(0, Valuation { price: 5 }),
      2,
      "can value up to 50,000 entries in all",
    ),
    (Tally.turned_down, Move.turn_down(0, 1), 1, "can turn down up to 50,000 matches in all."),
  )

  // Bo sees b and d, but not a, and that one isn't counted.
  var house = Bench()
  house.make(:ann, :link([0, 1, 3]))
  var at_limit = copy house
  at_limit.db.tallies.put(("bo", tally.name), tally.most - amount)
  at_limit.make(:bo, move)
  at_limit.make(:bo, :undo(0))

  house.db.tallies.put(("bo", tally.name), tally.most - amount + 1)
  expect house.make(:bo, move) fails calls.CallError(e) and e.message.contains(refusal)
  house.make(:ann, :value(0, Valuation { price: 6 }))
}

// ## Instalments

test "an organizer is refused at each limit on instalments, and taking one back frees its share" {
  (elsewhere, refusal) = each(
    (List.filled(499, instalment()), "up to 500 instalments"),
    ([instalment(rows: List.filled(99_999, sent_row()))].list(), "up to 100,000 rows"),

    // This leaves room for just "Kitchen" and "Gold ring a".
    ([instalment(rows: [sent_row("x".repeat(20_000_000 - 3 - 18))])].list(), "up to 20 MB of text"),
  )

  var house = Bench()
  for at, other in elsewhere {
    house.db.instalments.insert(("oak", at + 1), other)
    house.db.instalments.insert(("fir", at + 1), state.Instalment { ..other, recorder_id: "bo" })
  }

  house.make(:ann, :value(0, Valuation { price: 5 }))
  house.record()
  house.make(:ann, :value(0, Valuation { price: 6 }))
  expect house.record() fails calls.CallError(e) and e.message.contains(refusal)
  house.take_back()
  house.record()
}
