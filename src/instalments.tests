import server/scenarios
import ./claimants { Claimants, claim_for, day, next_in, record_as, row_texts, the_start }
import ./main { play }
import ./state { Valuation }

with scenarios

test "the first instalment has each priced object, and can't be recorded twice" {
  play(() => {
    home = Claimants().home
    first = next_in(home)
    expect row_texts(first.sheet) == [
      "1,New,Kitchen,Table,,1,900.00,900.00,0.00,900.00",
      "2,New,Kitchen,Safe,,1,500.00,500.00,0.00,500.00",
      "3,New,Kitchen,Chairs,,6,85.00,510.00,0.00,510.00",
      "4,New,Kitchen,Mixer,,1,300.00,300.00,0.00,300.00",
    ]

    expect record_as(home, home.ann, "2027-03-02") fails e and e.message.contains("hasn't come yet")
    expect record_as(home, home.ann, "2026-12-01") == 1
    expect claim_for(home, home.ann).recorded
      == [Listed { number: 1, sent_on: day("2026-12-01"), rooms_to_finish: [], amount: 2_210 }]
    expect next_in(home).sheet
      == Sheet { number: 2, currency: :usd, rows: [], amount: 0, so_far: 2_210 }
    expect next_in(home).awaiting_price == 1
    expect record_as(home, home.ann) fails e and e.message == "There's nothing to send."
    again = Server.instalments.record(home.id, Seen.of(first.mark), day("2026-12-01"))
    expect home.ann.post_call(again).contains("changed_elsewhere")
  })
}

test "an object that was sent twice keeps its lower line, and is new again if the link is undone" {
  play(() => {
    Claimants { home, table, .. } = the_start()
    oak = home.recall(home.bo, home.kitchen, ["Oak table"])
    home.value(oak, Valuation { price: 800 })
    expect row_texts(next_in(home).sheet)
      == ["5,New,Kitchen,Oak table,,1,800.00,800.00,0.00,800.00"]
    expect record_as(home, home.ann) == 2 and next_in(home).sheet.so_far == 3_010

    home.link([table, oak])
    expect row_texts(next_in(home).sheet)
      == ["5,Same as line 1,Kitchen,Oak table,,0,800.00,0.00,800.00,-800.00"]
    home.undo(table + oak)
    expect next_in(home).sheet.rows.is_empty()

    home.link([table, oak])
    expect record_as(home, home.ann) == 3
    home.undo(table + oak)
    expect row_texts(next_in(home).sheet)
      == ["6,New,Kitchen,Oak table,,1,800.00,800.00,0.00,800.00"]
  })
}

test "a line stays with its own entry when a linked object comes apart" {
  play(() => {
    Claimants { home, mixer, .. } = the_start()
    blender = home.recall(home.bo, home.kitchen, ["Blender"])
    home.link([mixer, blender])
    home.value(mixer + blender, Valuation { price: 350 })
    expect row_texts(next_in(home).sheet)
      == ["4,Changed,Kitchen,Mixer,,1,350.00,350.00,300.00,50.00"]
    expect record_as(home, home.ann) == 2

    home.unlink(mixer + blender, blender)
    home.value(blender, Valuation { price: 70 })
    expect row_texts(next_in(home).sheet) == [
      "4,Changed,Kitchen,Mixer,,1,300.00,300.00,350.00,-50.00",
      "5,New,Kitchen,Blender,,1,70.00,70.00,0.00,70.00",
    ]

    expect record_as(home, home.ann) == 3 and next_in(home).sheet.so_far == 2_280
  })
}
