// A value doesn't replace a price or a left-off mark that its giver couldn't see.
import server/scenarios { TestClient, kill, start }
import ./family
import ./household { Household, person_id }
import ./inventory
import ./main { play }
import ./state { Valuation }

const diamond_ring = Valuation { description: "Diamond ring", price: 5_000 }

// Ann has finished both rooms, and has valued her ring in the kitchen and then linked it to Bo's in
// the garage. He's an organizer too, who has finished only the garage.
data Rings { home: Household, run_by_bo: Household, bos: List<Text>, both: List<Text> }

fn Rings.new(anns_value: Valuation) -> Rings {
  home = Household()
  home.ann.send(Server.family.set_role(home.id, person_id(home.bo, home.id), :organizer))
  anns = home.recall(home.ann, home.kitchen, ["Ring"])
  _ = home.recall(home.ann, home.garage, [])
  bos = home.recall(home.bo, home.garage, ["Ring"])
  home.value(anns, anns_value)
  home.link([anns, bos])
  Rings { run_by_bo: Household { ..home, ann: home.bo }, both: anns + bos, home, bos }
}

// The one object's name, and the total.
fn claim_of(home: Household, viewer: TestClient) -> Text {
  whole = viewer.send(Server.inventory.whole(home.id))
  [ring] = whole.objects else panic("the rings are linked")
  "{ring.name} {whole.total}"
}

test "an organizer can't cut a price until they can see it" with scenarios {
  play(() => {
    Rings { home, run_by_bo, bos, both } = Rings(diamond_ring)
    run_by_bo.value(bos, Valuation { price: 5 })
    if each(false, true) {
      kill()
      start([])
    }

    expect claim_of(home, home.bo) == "Ring 5.00"
    expect claim_of(home, home.ann) == "Diamond ring 5000.00"

    _ = home.recall(home.bo, home.kitchen, [])
    expect home.objects(home.bo, home.garage) == home.objects(home.ann, home.garage)
    expect claim_of(home, home.bo) == "Diamond ring 5000.00"
    run_by_bo.value(both, Valuation { ..diamond_ring, price: 4_000 })
    for viewer in [copy home.ann, copy home.bo] {
      expect claim_of(home, viewer) == "Diamond ring 4000.00"
    }
  })
}

test "a left-off mark is kept too, but a description alone is replaced" with scenarios {
  play(() => {
    (anns_value, anns_claim) = each(
      (Valuation { is_left_off: true }, "Ring 0.00"),
      (Valuation { description: "Diamond ring" }, "Ring 5.00"),
    )

    Rings { home, run_by_bo, bos, .. } = Rings(anns_value)
    run_by_bo.value(bos, Valuation { price: 5 })
    expect claim_of(home, home.bo) == "Ring 5.00"
    expect claim_of(home, home.ann) == anns_claim
    expect home.objects(home.ann, home.kitchen)[0].valuation.is_left_off == anns_value.is_left_off
  })
}

test "a price that they saw is theirs to change, and to change again" with scenarios {
  play(() => {
    Rings { home, run_by_bo, bos, both } = Rings(diamond_ring)
    home.value(both, Valuation { ..diamond_ring, price: 6_000 })
    expect claim_of(home, home.bo) == "Diamond ring 6000.00"
    for price in [state.Price(5_500), 5_400] {
      run_by_bo.value(bos, Valuation { ..diamond_ring, price })
      for viewer in [copy home.ann, copy home.bo] {
        expect claim_of(home, viewer) == "Diamond ring {price}"
      }
    }
  })
}
