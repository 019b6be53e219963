import tasks
import test_tabs { css }
import server/scenarios { kill, start }
import ./household { Household, make_organizer, pick }
import ./main { play }

with scenarios

test "the organizer links entries into one object, and unlinking restores them" with test_tabs {
  play(() => {
    home = Household()
    _ = home.recall(home.ann, home.kitchen, ["Kettle", "Radio"])
    _ = home.recall(home.bo, home.kitchen, ["Teapot", "Urn"])
    originals = home.objects(home.ann, home.kitchen)
    tab = home.ann.open_tab("/houses/{home.id}/rooms/{home.kitchen}")
    tab.click("Tick Kettle (Ann)")
    expect tab.is_disabled("Link as one object")
    for target in ["Tick Teapot (Bo)", "Tick Urn (Bo)", "Link as one object"] { tab.click(target) }
    expect tab.texts(css(".object-name")) == ["Kettle", "Radio"]
    expect tab.texts(css(".recall")) == ["Ann and Bo", "Only Ann"]
    expect tab.texts(css(".source")) == ["Ann: “Kettle”", "Bo: “Teapot”", "Bo: “Urn”"]
    expect not tab.is_visible("Link as one object")

    // What's left is one person's two entries.
    tab.click("Unlink Kettle (Ann)")
    expect tab.texts(css(".object-name")) == ["Kettle", "Radio", "Teapot"]
    expect tab.texts(css(".recall")) == ["Only Ann", "Only Ann", "Only Bo"]
    tab.click("Unlink Urn (Bo)")
    expect home.objects(home.ann, home.kitchen) == originals
  })
}

test "many entries that were linked by mistake come apart in one press" with test_tabs {
  play(() => {
    home = Household()
    ids = home.recall(home.ann, home.kitchen, ["Kettle", "Radio", "Wok", "Clock"])
    originals = home.objects(home.ann, home.kitchen)
    home.link(home.ann, ids.map(id => [copy id].list()))
    home.ann.open_tab("/houses/{home.id}/rooms/{home.kitchen}").click("Unlink all of Kettle")
    expect home.objects(home.ann, home.kitchen) == originals
  })
}

test "linking two linked objects keeps all of their entries, through a restart" {
  play(() => {
    home = Household()
    ids = home.recall(home.ann, home.kitchen, ["A", "B", "C", "D", "E"])
    home.link(home.ann, [ids[0..1], ids[2..3]])
    home.link(home.ann, [ids[1..2], ids[3..4]])
    home.link(home.ann, [[ids[0], ids[2]], [ids[1], ids[3]]])
    kill()
    start([])
    expect home.objects(home.ann, home.kitchen).map(object => object.entries.size) == [4, 1]
  })
}

test "a relative isn't offered linking, and is refused it" with test_tabs {
  play(() => {
    home = Household()
    _ = home.recall(home.ann, home.kitchen, [])
    ids = home.recall(home.bo, home.kitchen, ["Kettle", "Urn", "Radio"])
    home.link(home.ann, [ids[0..1], ids[1..2]])
    tab = home.bo.open_tab("/houses/{home.id}/rooms/{home.kitchen}")
    expect tab.count(css(".object")) == 2 and tab.count(css(".object input, .object button")) == 0
    for call in [
      Server.linking.link(home.id, Seen.of([pick(ids[..2]), pick(ids[2..])])),
      Server.linking.unlink(home.id, home.seen_linked(home.ann, ids[..2]), ids),
      Server.linking.undo(home.id, home.seen_linked(home.ann, ids[..2])),
    ] {
      expect home.bo.send(call) fails e and e.kind is :forbidden
    }
  })
}

test "the organizer can't link what's hidden from them, or an object to itself" {
  play(() => {
    home = Household()
    own = home.recall(home.ann, home.kitchen, ["Kettle"])
    unfinished = home.jot(home.bo, home.kitchen, ["Urn"])
    elsewhere = home.recall(home.bo, home.garage, ["Old kettle"])
    for hidden in [unfinished, elsewhere, ["no-such-entry"], []] {
      expect home.link(home.ann, [own, hidden]) fails e and e.kind is :not_found
    }

    expect home.link(home.ann, [own, own]) fails e and e.message.contains("two different objects")
    expect home.unlink(home.ann, own, own) fails e and e.message.contains("isn't linked")
    expect home.undo(home.ann, own) fails e and e.message.contains("isn't linked")
    again = home.recall(home.ann, home.kitchen, ["Tea kettle"])
    home.link(home.ann, [own, again])
    expect home.unlink(home.ann, own + again, elsewhere) fails e and e.kind is :not_found
  })
}

test "a link to a room that I haven't finished shows me nothing of that room" {
  play(() => {
    home = Household()
    in_kitchen = home.recall(home.ann, home.kitchen, ["Ladder"])
    in_garage = home.recall(home.ann, home.garage, ["Steps"])
    own = home.recall(home.bo, home.garage, ["Stool"])
    unlinked = home.objects(home.bo, home.garage)
    home.link(home.ann, [in_kitchen, in_garage])
    expect home.objects(home.bo, home.garage) == unlinked
    expect home.objects(home.ann, home.garage)[0].room == "Kitchen"

    // If Bo becomes an organizer, his links keep the entry that he can't see.
    make_organizer(home.ann, home.id, home.bo)
    home.bo.send(Server.linking.link(home.id, Seen.of([pick(in_garage), pick(own)])))
    expect home.objects(home.ann, home.kitchen)[0].entries.size == 3
  })
}

test "if two organizers link the same entry at once, the second is told that it has changed" {
  play(() => {
    home = Household()
    ids = home.recall(home.ann, home.kitchen, ["Pot", "Kettle", "Planter"])
    _ = home.recall(home.bo, home.kitchen, [])
    make_organizer(home.ann, home.id, home.bo)
    organizers = [copy home.ann, copy home.bo]
    replies = tasks.map_index(2, i => {
      picks = [pick([ids[0]]), pick([ids[i + 1]])]
      organizers[i].post_call(Server.linking.link(home.id, Seen.of(picks)))
    })

    expect replies.count(reply => reply.contains("changed_elsewhere")) == 1
    expect home.objects(home.ann, home.kitchen).map(object => object.entries.size) == [2, 1]
  })
}
