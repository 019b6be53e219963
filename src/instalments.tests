import tasks
import test_tabs { css }
import server/scenarios { kill }
import ../share/valuations { Valuation }
import ./account { joined }
import ./household { Household, day }
import ./priced_kitchen { PricedKitchen }
import ./rooms { RoomDetails }
import ./main { play }
import ./passes
import ./row_readers { row_texts, sheet_rows }
import ./state { Wording }

with scenarios

test "the first instalment has each priced object, and can't be recorded twice" {
  play(() => {
    home = PricedKitchen().home
    first = home.next_instalment(home.ann)
    expect row_texts(first.sheet) == [
      "1,New,Kitchen,Table,,1,900.00,900.00,0.00,900.00",
      "2,New,Kitchen,Safe,,1,500.00,500.00,0.00,500.00",
      "3,New,Kitchen,Chairs,,6,85.00,510.00,0.00,510.00",
      "4,New,Kitchen,Mixer,,1,300.00,300.00,0.00,300.00",
    ]

    expect home.record(home.ann, "2027-03-02") fails e and e.message.contains("hasn't come yet")
    expect home.record(home.ann, "2026-12-01") == 1
    expect home.instalments(home.ann).recorded[0].sent_on == day("2026-12-01")
    expect home.amounts_sent(home.ann) == [2_210]
    expect home.next_instalment(home.ann).sheet
      == InstalmentSheet { number: 2, currency: :usd, rows: [], amount: 0, so_far: 2_210 }
    expect home.next_instalment(home.ann).awaiting_price == 1
    expect home.record(home.ann) fails e and e.message == "There's nothing to send."
    again = Server.instalments.record(home.id, Seen.of(first.mark), day("2026-12-01"))
    expect home.ann.post_call(again).contains("changed_elsewhere")
  })
}

test "an object that was sent twice keeps its lower line, and is new again if the link is undone" {
  play(() => {
    PricedKitchen { home, table, .. } = PricedKitchen.sent_once()
    oak = home.recall(home.bo, home.kitchen, ["Oak table"])
    home.value(home.ann, oak, Valuation { price: 800 })
    expect row_texts(home.next_instalment(home.ann).sheet)
      == ["5,New,Kitchen,Oak table,,1,800.00,800.00,0.00,800.00"]
    expect home.record(home.ann) == 2 and home.next_instalment(home.ann).sheet.so_far == 3_010

    home.link(home.ann, [table, oak])
    expect row_texts(home.next_instalment(home.ann).sheet)
      == ["5,Same as line 1,Kitchen,Oak table,,0,800.00,0.00,800.00,-800.00"]
    home.undo(home.ann, table + oak)
    expect home.next_instalment(home.ann).sheet.rows.is_empty()

    home.link(home.ann, [table, oak])
    expect sheet_rows(home.instalment_file(home.ann, home.record(home.ann)))[6]
      == "5,Same as line 1,Kitchen,Oak table,,0,800.00,0.00,800.00,-800.00"
    home.undo(home.ann, table + oak)
    expect row_texts(home.next_instalment(home.ann).sheet)
      == ["6,New,Kitchen,Oak table,,1,800.00,800.00,0.00,800.00"]
  })
}

test "a line stays with its own entry when a linked object comes apart" {
  play(() => {
    PricedKitchen { home, mixer, .. } = PricedKitchen.sent_once()
    blender = home.recall(home.bo, home.kitchen, ["Blender"])
    home.link(home.ann, [mixer, blender])
    home.value(home.ann, mixer + blender, Valuation { price: 350 })
    expect row_texts(home.next_instalment(home.ann).sheet)
      == ["4,Changed,Kitchen,Mixer,,1,350.00,350.00,300.00,50.00"]
    expect home.record(home.ann) == 2

    home.unlink(home.ann, mixer + blender, blender)
    home.value(home.ann, blender, Valuation { price: 70 })
    expect row_texts(home.next_instalment(home.ann).sheet) == [
      "4,Changed,Kitchen,Mixer,,1,300.00,300.00,350.00,-50.00",
      "5,New,Kitchen,Blender,,1,70.00,70.00,0.00,70.00",
    ]

    expect home.record(home.ann) == 3 and home.next_instalment(home.ann).sheet.so_far == 2_280
  })
}

test "if two organizers record at once, or take back at once, it's done once" {
  play(() => {
    PricedKitchen { home, kettle, .. } = PricedKitchen.sent_once()
    _ = home.recall(home.bo, home.kitchen, [])
    home.value(home.ann, kettle, Valuation { price: 35 })
    organizers = [copy home.ann, copy home.bo]
    recording = Server.instalments.record(
      home.id,
      Seen.of(home.next_instalment(home.ann).mark),
      day("2027-03-01"),
    )
    replies = tasks.map_index(2, i => organizers[i].post_call(recording))
    expect replies.count(reply => reply.contains("changed_elsewhere")) == 1
    expect home.amounts_sent(home.ann) == [2_210, 35]

    taking_back = Server.instalments.take_back(home.id, home.seen_instalment(home.ann, 2))
    answers = tasks.map_index(2, i => organizers[i].post_call(taking_back))
    expect answers.count(reply => reply.contains("no longer the latest")) == 1
    expect home.amounts_sent(home.ann) == [2_210]
  })
}

test "only the latest instalment that was shown is taken back, and not another with its number" {
  play(() => {
    PricedKitchen { home, kettle, .. } = PricedKitchen.sent_once()
    home.value(home.ann, kettle, Valuation { price: 35 })
    before = home.instalments(home.ann)
    expect home.record(home.ann) == 2
    (first, second) = (home.seen_instalment(home.ann, 1), home.seen_instalment(home.ann, 2))
    home.ann.send(Server.instalments.take_back(home.id, second))
    expect home.instalments(home.ann) == before

    expect home.record(home.ann) == 2
    for stale in [first, second] {
      expect home.ann.send(Server.instalments.take_back(home.id, stale)) fails e
        and e.message == "That's no longer the latest instalment."
    }

    expect home.amounts_sent(home.ann) == [2_210, 35]
  })
}

test "the currency can't change until every instalment is taken back" with test_tabs {
  play(() => {
    home = PricedKitchen.sent_once().home
    tab = home.ann.open_tab("/houses/{home.id}/details")
    tab.type("Currency", "eur")
    tab.click("Save details")
    expect tab.has_text(css("main"), "The currency can't change while there's an instalment.")
    expect home.next_instalment(home.ann).sheet.currency is :usd

    home.ann.send(Server.instalments.take_back(home.id, home.seen_instalment(home.ann, 1)))
    in_dollars = Seen.of(home.next_instalment(home.ann).mark)
    tab.click("Save details")
    expect tab.is_visible("The details are saved.")
      and home.next_instalment(home.ann).sheet.currency is :eur

    // The same figures are no longer the same amounts.
    recording = Server.instalments.record(home.id, in_dollars, day("2027-03-01"))
    expect home.ann.post_call(recording).contains("changed_elsewhere")
  })
}

// ## Opening and downloading

test "the download is headed by the house, and ends with both sums" {
  play(() => {
    home = PricedKitchen.sent_once().home
    expect sheet_rows(home.instalment_file(home.ann, 1)) == [
      "House,Elm Street",
      "Claim number,HX-1",
      "Date of fire,2026-11-02",
      "Instalment,1",
      "Date sent,2026-12-01",
      "Line,Status,Room,Object,Details,Quantity,Each (USD),Total (USD),Sent before (USD),Difference (USD)",
      "1,New,Kitchen,Table,,1,900.00,900.00,0.00,900.00",
      "2,New,Kitchen,Safe,,1,500.00,500.00,0.00,500.00",
      "3,New,Kitchen,Chairs,,6,85.00,510.00,0.00,510.00",
      "4,New,Kitchen,Mixer,,1,300.00,300.00,0.00,300.00",
      ",,,This instalment,,,,,,2210.00",
      ",,,Claim so far,,,,,,2210.00",
    ]

    expect home.instalment_file(home.ann, each(-1, 0, 2)) fails e and e.kind is :not_found
  })
}

test "nothing that was typed can run as a formula, or be turned into a number" {
  play(() => {
    home = PricedKitchen().home
    home.set_details(home.ann, _ => HouseDetails {
      name: "=1+1",
      claim_number: "007",
      currency: :eur,
    })

    room_id = home.ann.send(Server.rooms.add(home.id, RoomDetails { name: "@Den" }))
    id = home.ann.send(Server.passes.add(home.id, room_id, Wording {
      text: "=2+2",
      details: "+A1",
    }))

    _ = home.recall(home.ann, room_id, [])
    home.value(home.ann, [id], Valuation { price: 0 })
    rows = sheet_rows(home.instalment_file(home.ann, home.record(home.ann)))
    expect rows[..3] == ["House,'=1+1", "Claim number,'007", "Date of fire"]
    expect rows[5].ends_with("Difference (EUR)")
    expect rows[6] == "1,New,'@Den,'=2+2,'+A1,1,0.00,0.00,0.00,0.00"
  })
}

test "a second instalment changes, withdraws and adds lines, and the first keeps its own sums" {
  play(() => {
    PricedKitchen { home, table, safe, mixer, kettle } = PricedKitchen.sent_once()
    first = home.instalment_file(home.ann, 1)
    bos = home.recall(home.bo, home.kitchen, ["Oak table", "Radio"])
    home.link(home.ann, [table, bos[..1]])
    expect home.next_instalment(home.ann).sheet.rows.is_empty()

    home.value(home.ann, table + bos[..1], Valuation {
      description: "Oak dining table",
      price: 900,
    })

    home.value(home.ann, safe, Valuation { price: 500, is_left_off: true })
    home.value(home.ann, mixer, Valuation { price: 450 })
    home.value(home.ann, kettle, Valuation { price: 30 })
    home.value(home.ann, bos[1..], Valuation { price: 60 })
    expect home.record(home.ann, "2027-03-08") fails e and e.message.contains("hasn't come yet")
    expect sheet_rows(home.instalment_file(home.ann, home.record(home.ann)))[6..] == [
      "1,Changed,Kitchen,Oak dining table,,1,900.00,900.00,900.00,0.00",
      "2,Withdrawn,Kitchen,Safe,,0,500.00,0.00,500.00,-500.00",
      "4,Changed,Kitchen,Mixer,,1,450.00,450.00,300.00,150.00",
      "5,New,Kitchen,Kettle,,1,30.00,30.00,0.00,30.00",
      "6,New,Kitchen,Radio,,1,60.00,60.00,0.00,60.00",
      ",,,This instalment,,,,,,-260.00",
      ",,,Claim so far,,,,,,1950.00",
    ]

    home.value(home.ann, safe, Valuation { price: 500 })
    expect row_texts(home.next_instalment(home.ann).sheet)
      == ["7,New,Kitchen,Safe,,1,500.00,500.00,0.00,500.00"]
    expect home.instalment_file(home.ann, 1) == first
  })
}

test "an instalment reads the same after renaming and a restart, until it's taken back" {
  play(() => {
    PricedKitchen { home, table, .. } = PricedKitchen.sent_once()
    (as_sent, opened) =
      (home.instalment_file(home.ann, 1), home.ann.send(Server.instalments.one(home.id, 1)))
    home.set_details(home.ann, it => HouseDetails {
      ..it,
      name: "Home",
      claim_number: "HX-2",
      fire_date: none,
    })

    kitchen = RoomDetails { name: "Kitchen", kind: :kitchen }
    renamed = calls.Edit.of(kitchen, RoomDetails { name: "Galley" })
    _ = home.ann.send(Server.rooms.update(home.id, home.kitchen, renamed))
    expect home.next_instalment(home.ann).sheet.rows.is_empty()

    home.value(home.ann, table, Valuation { description: "Oak table", price: 900 })
    kill()
    scenarios.start([])
    expect home.instalment_file(home.ann, 1) == as_sent
    expect home.ann.send(Server.instalments.one(home.id, 1)) == opened

    home.ann.send(Server.instalments.take_back(home.id, home.seen_instalment(home.ann, 1)))
    sheet = home.next_instalment(home.ann).sheet
    expect sheet.number == 1
      and sheet.rows.map(row => "{row.line} {row.status} {row.name}")
        == ["1 New Oak table", "2 New Safe", "3 New Chairs", "4 New Mixer"]
    home.set_details(home.ann, it => HouseDetails { ..it, currency: :eur })
  })
}

fn names(listed: [ShownRoom]) -> List<Text> { listed.map(room => Text(room.details.name)) }

test "an instalment needs the rooms that had been finished, and the next one needs them all" {
  play(() => {
    home = PricedKitchen.sent_once().home
    Household { id, ann, bo, cy, .. } = home
    locked = home.instalments(cy)
    expect locked.next is none and names(locked.rooms_to_finish) == ["Kitchen"]
    expect locked.recorded == [
      ListedInstalment {
        number: 1,
        sent_on: day("2026-12-01"),
        rooms_to_finish: locked.rooms_to_finish,
        sent: none,
      },
    ]

    expect home.instalment_file(cy, 1) fails e
      and e.message == "To see instalment 1, first finish: Kitchen."
    expect cy.send(Server.instalments.one(id, 1)) fails e and e.kind is :forbidden

    stale = Seen.of(home.next_instalment(home.ann).mark)
    saw = home.recall(cy, home.garage, ["Saw"])
    expect home.instalments(ann).next is none
      and names(home.instalments(ann).rooms_to_finish) == ["Garage"]
    expect ann.send(Server.instalments.one(id, 1)).sheet.amount == 2_210
    expect ann.send(Server.instalments.record(id, stale, day("2027-03-01"))) fails e
      and e.kind is :forbidden

    _ = home.recall(ann, home.garage, [])
    home.value(home.ann, saw, Valuation { price: 40 })
    expect home.record(ann) == 2
    _ = home.recall(bo, home.kitchen, [])
    expect home.amounts_sent(bo) == [2_210, none]
      and home.instalment_file(bo, 1) == home.instalment_file(ann, 1)
    expect home.instalment_file(bo, 2) fails e
      and e.message == "To see instalment 2, first finish: Garage."

    _ = home.recall(cy, home.kitchen, [])
    expect home.amounts_sent(cy) == [2_210, 40]
      and home.instalment_file(cy, 2) == home.instalment_file(ann, 2)
    home.value(home.ann, saw, Valuation { price: 45 })
    mal = joined("Mal")
    for (person, status) in [(copy bo, 403), (copy cy, 403), (copy mal, 404)] {
      recording = Server.instalments.record(
        id,
        Seen.of(home.next_instalment(home.ann).mark),
        day("2027-03-01"),
      )
      expect person.post_call(recording).status() == status
      for number in 1..=2 {
        taking_back = Server.instalments.take_back(id, home.seen_instalment(home.ann, number))
        expect person.post_call(taking_back).status() == status
      }
    }

    expect home.instalments(mal) fails e and e.kind is :not_found
    expect home.instalment_file(mal, 1) fails e and e.kind is :not_found
    expect mal.send(Server.instalments.one(id, 1)) fails e and e.kind is :not_found
  })
}
