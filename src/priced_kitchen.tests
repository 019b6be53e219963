// The house that the scenes about instalments and payments start from.
import calls { Seen }
import ../share/valuations { Valuation }
import ./household { Household, day, make_organizer }
import ./houses { HouseDetails }
import ./rooms

// Ann and Bo are organizers, and there's no living room. Ann has finished the kitchen, and priced
// all but the kettle. Each of the other fields has one entry's id.
pub data PricedKitchen {
  home: Household,
  table: List<Text>,
  safe: List<Text>,
  mixer: List<Text>,
  kettle: List<Text>,
}

pub fn PricedKitchen.new() -> PricedKitchen {
  home = Household()
  home.ann.send(Server.rooms.remove(home.id, Seen.of(home.ann.send(Server.rooms.list(home.id))[0])))
  make_organizer(home.ann, home.id, home.bo)
  home.set_details(home.ann, it => HouseDetails {
    ..it,
    claim_number: "HX-1",
    fire_date: day("2026-11-02"),
  })

  ids = home.recall(home.ann, home.kitchen, ["Table", "Safe", "Chairs", "Mixer", "Kettle"])
  home.value(home.ann, [ids[0]], Valuation { price: 900 })
  home.value(home.ann, [ids[1]], Valuation { price: 500 })
  home.value(home.ann, [ids[2]], Valuation { price: 85, quantity: 6 })
  home.value(home.ann, [ids[3]], Valuation { price: 300 })
  PricedKitchen { home, table: [ids[0]], safe: [ids[1]], mixer: [ids[3]], kettle: [ids[4]] }
}

// The same, once Ann has recorded those prices as instalment 1, which comes to $2,210.
pub fn PricedKitchen.sent_once() -> PricedKitchen {
  kitchen = PricedKitchen()
  expect kitchen.home.record(kitchen.home.ann, "2026-12-01") == 1
  kitchen
}
