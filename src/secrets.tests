// Each test plays a scene twice, changing only a secret, and fails if any route then sends an
// outsider something different.
import calls { Edit, Seen }
import server/scenarios { Reply, TestClient }
import server/two_worlds
import ../share/valuations { Valuation }
import ./account { joined, signed_in }
import ./family
import ./household { Household, day, make_organizer, person_id, pick }
import ./instalments
import ./linking
import ./main { play }
import ./matches
import ./passes
import ./payments
import ./priced_kitchen { PricedKitchen }
import ./state { EntryText, Wording }
import ./valuing

with scenarios

fn add_all(home: Household, author: TestClient, texts: [Str]) -> Reply {
  replies = texts.map(text => {
    author.post_call(Server.passes.add(home.id, home.kitchen, Wording { text: EntryText(text) }))
  })

  copy replies[0]
}

fn finish_with(home: Household, author: TestClient, texts: [Str]) -> Reply {
  _ = add_all(home, author, texts)
  pass = author.send(Server.passes.current(home.id, home.kitchen))
  author.post_call(Server.passes.finish(home.id, Seen.of(pass.mark)))
}

test "until I finish a room, I can't tell what or how much anyone listed there" {
  set_time_limit(5m)
  two_worlds.run(
    play,
    worlds => {
      home = Household()
      for person in [copy home.ann, copy home.cy] {
        _ = home.recall(person, home.garage, ["Kettle"])
        _ = home.jot(person, home.kitchen, ["Kettle"])
      }

      _ = worlds.secretly_either(
        owner: home.bo,
        outsiders: [home.ann, home.cy],
        () => finish_with(home, home.bo, ["Kettle"]),
        () => finish_with(home, home.bo, ["Wok", "Radio"]),
      )
    },
    except: ["POST /_calls/passes/finish"],  // That's meant to reveal them.
  )
}

test "nobody can tell what or how much I've typed in a pass that I haven't finished" {
  set_time_limit(5m)
  is_second_pass = each(false, true)
  two_worlds.run(play, worlds => {
    home = Household()
    for person in [copy home.ann, copy home.cy] {
      _ = home.recall(person, home.kitchen, ["Kettle"])
    }

    if is_second_pass { _ = home.recall(home.bo, home.kitchen, ["Pan"]) }
    _ = worlds.secretly_either(
      owner: home.bo,
      outsiders: [home.ann, home.cy],
      () => add_all(home, home.bo, ["Kettle"]),
      () => add_all(home, home.bo, ["Wok", "Radio"]),
    )
  })
}

test "an organizer can't tell that a hidden object was linked to theirs" {
  set_time_limit(5m)
  two_worlds.run(
    play,
    worlds => {
      home = Household()
      make_organizer(home.ann, home.id, home.bo)
      hidden = home.recall(home.ann, home.kitchen, ["Gold ring", "Wedding band"])
      home.link(home.ann, [hidden[..1], hidden[1..]])
      home.value(home.ann, hidden, Valuation { description: "Diamond ring", price: 5_000 })
      _ = home.recall(home.ann, home.garage, [])
      bos = home.recall(home.bo, home.garage, ["Ring", "Band"])
      home.link(home.ann, [bos[..1], bos[1..]])
      linking_both = Server.linking.link(home.id, Seen.of([pick(hidden), pick(bos)]))
      _ = worlds.secretly(
        owner: home.ann,
        outsiders: [home.bo],
        () => home.ann.post_call(linking_both),
      )
    },
    except: ["POST /_calls/passes/finish"],  // That's meant to reveal it.
  )
}

// Ann has finished both rooms, and has linked her two rings in the kitchen to each other, and then
// to Bo's two in the garage. Bo and Cy are organizers too, who have finished just one room each.
data TwoLinkedPairs { home: Household, hidden: List<Text>, bos: List<Text> }

fn TwoLinkedPairs.new() -> TwoLinkedPairs {
  home = Household()
  for person in [copy home.bo, copy home.cy] { make_organizer(home.ann, home.id, person) }

  hidden = home.recall(home.ann, home.kitchen, ["Gold ring", "Wedding ring"])
  _ = home.recall(home.ann, home.garage, [])
  _ = home.recall(home.cy, home.kitchen, [])
  bos = home.recall(home.bo, home.garage, ["Ring", "Small ring"])
  home.link(home.ann, [hidden[..1], hidden[1..]])
  home.link(home.ann, [bos[..1], bos[1..]])
  home.value(home.ann, bos, Valuation { description: "Brass ring", price: 5 })
  home.link(home.ann, [hidden, bos])
  TwoLinkedPairs { home, hidden, bos }
}

type HiddenChange = value | unlink | undo

test "an organizer can't tell that the hidden part of their object was valued, unlinked or undone" {
  set_time_limit(5m)
  change = each(HiddenChange.all)
  two_worlds.run(
    play,
    worlds => {
      TwoLinkedPairs { home, hidden, bos } = TwoLinkedPairs()
      whole = home.seen_linked(home.ann, hidden + bos)
      priced = Edit.of(Valuation {}, Valuation { description: "Diamond ring", price: 5_000 })
      _ = worlds.secretly(owner: home.ann, outsiders: [home.bo], () => match change {
        :value => home.cy.post_call(Server.valuing.save(home.id, Seen.of(pick(hidden)), priced))
        :unlink => home.ann.post_call(Server.linking.unlink(home.id, whole, hidden[..1]))
        :undo => home.ann.post_call(Server.linking.undo(home.id, whole))
      })
    },
    except: ["POST /_calls/passes/finish"],  // That's meant to reveal it.
  )
}

test "an organizer can't tell that a match with a hidden entry was turned down" {
  set_time_limit(5m)
  two_worlds.run(
    play,
    worlds => {
      TwoLinkedPairs { home, hidden, bos } = TwoLinkedPairs()
      other_hidden = home.recall(home.ann, home.kitchen, ["Silver ring"])
      _ = home.recall(home.bo, home.garage, ["Key ring"])
      picks = [pick(hidden + bos), pick(other_hidden)].list()
      _ = worlds.secretly(
        owner: home.ann,
        outsiders: [home.bo],
        () => home.ann.post_call(Server.matches.turn_down(home.id, Seen.of(picks))),
      )
    },
    except: ["POST /_calls/passes/finish"],  // That's meant to reveal it.
  )
}

test "a stranger, the site's admin and someone who was removed can't tell what's listed" {
  set_time_limit(5m)
  two_worlds.run(play, worlds => {
    home = Household()
    _ = home.recall(home.cy, home.kitchen, [])
    home.ann.send(Server.family.remove(home.id, person_id(home.cy, home.id)))
    _ = worlds.secretly(
      owner: home.bo,
      outsiders: [joined("Mal"), signed_in("admin"), home.cy],
      () => finish_with(home, home.bo, ["Kettle"]),
    )
  })
}

// Bo is an organizer who sees the first instalment, and Cy has finished nothing. In one world the
// second has a saw from the garage, and in the other it has two more things. So once it's sent, the
// insurer has paid ahead in one, and still owes in the other.
test "I can't tell what's in an instalment that needs a room I haven't finished, sent or not" {
  set_time_limit(5m)
  is_recorded = each(false, true)
  two_worlds.run(
    play,
    worlds => {
      home = PricedKitchen.sent_once().home
      _ = home.recall(home.bo, home.kitchen, [])
      ids = home.recall(home.ann, home.garage, ["Saw", "Drill", "Bike"])
      home.enter_paid(home.ann, 2_300)
      _ = worlds.secretly_either(
        owner: home.ann,
        outsiders: [home.bo, home.cy],
        () => price_and_send(home, ids[..1], is_recorded),
        () => price_and_send(home, ids, is_recorded),
      )
    },
    except: ["POST /_calls/passes/finish"],  // That's meant to reveal it.
  )
}

fn price_and_send(home: Household, entry_ids: [Text], is_recorded: Bool) -> Reply {
  priced = Edit.of(Valuation {}, Valuation { price: 40 })
  replies = entry_ids.map(id => {
    home.ann.post_call(Server.valuing.save(home.id, Seen.of(pick([id])), priced))
  })

  if not is_recorded { return copy replies[0] }
  home.ann.post_call(
    Server.instalments.record(
      home.id,
      Seen.of(home.next_instalment(home.ann).mark),
      day("2027-03-01"),
    )
  )
}

test "a stranger, the site's admin and someone who was removed can't tell what has been paid" {
  set_time_limit(5m)
  two_worlds.run(play, worlds => {
    home = Household()
    home.ann.send(Server.family.remove(home.id, person_id(home.cy, home.id)))
    _ = worlds.secretly(
      owner: home.ann,
      outsiders: [joined("Mal"), signed_in("admin"), home.cy],
      () => home.ann.post_call(Server.payments.save(home.id, Edit.of(0, 1_000))),
    )
  })
}
