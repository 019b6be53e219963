import server/scenarios
import ./household { Household, pick }
import ./gaps
import ./main { play }

with scenarios

fn prices(home: Household) -> List<Text> {
  home.objects(home.ann, home.kitchen).map(object => "{object.amount else 0}")
}

test "unlinking gives each entry back the value that it had" {
  play(() => {
    home = Household()
    ids = home.recall(home.ann, home.kitchen, ["Kettle", "Urn"])
    home.value(ids[..1], Valuation { price: 30 })
    home.value(ids[1..], Valuation { description: "Tea urn", price: 45 })
    originals = home.objects(home.ann, home.kitchen)
    home.link([ids[..1], ids[1..]])
    expect prices(home) == ["30.00"]
    home.value(ids, Valuation { description: "Copper kettle", price: 80 })
    expect prices(home) == ["80.00"]
    home.unlink(ids, [ids[each(0, 1)]])
    expect home.objects(home.ann, home.kitchen) == originals
  })
}

test "an entry that was linked by mistake leaves none of its value behind" {
  play(() => {
    home = Household()
    ids = home.recall(home.ann, home.kitchen, ["Kettle", "Urn", "Piano"])
    home.link([ids[..1], ids[1..2]])
    if each(false, true) { home.value(ids[..2], Valuation { price: 80 }) }
    home.value(ids[2..], Valuation { description: "Steinway", price: 9_000 })
    originals = home.objects(home.ann, home.kitchen)
    home.link([ids[2..], ids[..2]])
    home.unlink(ids, ids[2..])
    expect home.objects(home.ann, home.kitchen) == originals
  })
}

test "an object that's left off the claim is out of the ranking" {
  play(() => {
    home = Household()
    ids = home.recall(home.ann, home.kitchen, ["Kettle", "Safe"])
    home.value(ids[1..], Valuation { is_left_off: true })
    expect home.ann.send(Server.gaps.by_room(home.id)).ranked[0].objects == 1
  })
}

test "a value isn't saved by a relative, over a newer one, or on an object that has changed" {
  play(() => {
    home = Household()
    ids = home.recall(home.bo, home.kitchen, ["Kettle", "Urn"])
    _ = home.recall(home.ann, home.kitchen, [])
    change = Edit.of(Valuation {}, Valuation { price: 5 })
    saving = Server.valuing.save(home.id, Seen.of(pick(ids[..1])), change)
    expect home.bo.send(saving) fails e and e.kind is :forbidden

    if each(false, true) {
      home.value(ids[..1], Valuation { price: 30 })
    } else {
      home.link([ids[..1], ids[1..]])
    }

    expect home.ann.send(saving) fails e and e.code == "changed_elsewhere"
  })
}
