// The house that the scenes about instalments start from.
import calls { Edit, Seen }
import csv
import time
import server/scenarios { TestClient }
import ../share/money { Money }
import ../share/valuations { Valuation }
import ./household { Household, make_organizer }
import ./houses { HouseDetails }
import ./instalments { Claim, Next, Sent, Sheet }
import ./payments { Balance }
import ./rooms
import ./spreadsheet
import ./state { Paid }

pub fn day(text: Str) -> time.Date { time.Date.parse(text) else panic("it's a date") }

// Ann and Bo are organizers, and there's no living room. Ann has finished the kitchen, and priced
// all but the kettle. Each of the other fields has one entry's id.
pub data Claimants {
  home: Household,
  table: List<Text>,
  safe: List<Text>,
  mixer: List<Text>,
  kettle: List<Text>,
}

pub fn Claimants.new() -> Claimants {
  home = Household()
  home.ann.send(Server.rooms.remove(home.id, Seen.of(home.ann.send(Server.rooms.list(home.id))[0])))
  make_organizer(home.ann, home.id, home.bo)
  set_details(home, it => HouseDetails { ..it, claim_number: "HX-1", fire_date: day("2026-11-02") })
  ids = home.recall(home.ann, home.kitchen, ["Table", "Safe", "Chairs", "Mixer", "Kettle"])
  home.value(home.ann, [ids[0]], Valuation { price: 900 })
  home.value(home.ann, [ids[1]], Valuation { price: 500 })
  home.value(home.ann, [ids[2]], Valuation { price: 85, quantity: 6 })
  home.value(home.ann, [ids[3]], Valuation { price: 300 })
  Claimants { home, table: [ids[0]], safe: [ids[1]], mixer: [ids[3]], kettle: [ids[4]] }
}

// The same, once Ann has recorded the first instalment.
pub fn the_start() -> Claimants {
  claimants = Claimants()
  expect record_as(claimants.home, claimants.home.ann, "2026-12-01") == 1
  claimants
}

pub fn set_details(home: Household, change: fn(HouseDetails) -> HouseDetails) {
  details = home.ann.send(Server.houses.one(home.id)).details
  _ = home.ann.send(Server.houses.update(home.id, Edit.of(details, change(details))))
}

pub fn claim_for(home: Household, viewer: TestClient) -> Claim {
  viewer.send(Server.instalments.of_house(home.id))
}

// The next instalment, as Ann sees it.
pub fn next_in(home: Household) -> Next { claim_for(home, home.ann).next else panic("she sees it") }

// Returns the instalment's number. A scene begins on 2027-03-01.
pub fn record_as(home: Household, organizer: TestClient, date: Str = "2027-03-01") -> Int {
  organizer.send(Server.instalments.record(home.id, Seen.of(next_in(home).mark), day(date)))
}

// The instalment with this number, as Ann sees it now.
pub fn seen_sent(home: Household, number: Int) -> Seen<Sent> {
  Seen.of(claim_for(home, home.ann).recorded[number - 1].sent else panic("she sees it"))
}

// The amount of each recorded instalment, if the viewer may see it.
pub fn amounts(home: Household, viewer: TestClient) -> List<Money?> {
  claim_for(home, viewer).recorded.map(listed => listed.sent?.amount)
}

// Each row as it would be in the download.
pub fn row_texts(sheet: Sheet) -> List<Text> {
  sheet.rows.map(it => {
    words = "{it.line},{it.status},{it.room},{it.name},{it.details}"
    "{words},{it.quantity},{it.price},{it.total},{it.sent_before},{it.difference}"
  })
}

// Each row of an instalment's download, without the empty cells at its end.
pub fn sheet_rows(download: Str) -> List<Text> {
  csv.rows(download, ',').map(row => {
    last = row.find_last_where(cell => cell != "") else 0
    row[..last + 1].join(",")
  })
}

pub fn download(home: Household, viewer: TestClient, number: Int) -> Text {
  viewer.send(Server.spreadsheet.of_instalment(home.id, number))
}

pub fn balance(home: Household, viewer: TestClient) -> Balance {
  viewer.send(Server.payments.balance(home.id))
}

pub fn enter_paid(home: Household, organizer: TestClient, amount: Paid) {
  change = Edit.of(balance(home, organizer).paid, amount)
  _ = organizer.send(Server.payments.save(home.id, change))
}
