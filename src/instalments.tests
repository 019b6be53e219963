import tasks
import test_tabs { css }
import server/scenarios
import ./claimants {
  Claimants, amounts, claim_for, day, next_in, record_as, row_texts, seen_sent, the_start,
}
import ./main { play }
import ./state { Valuation }

with scenarios

test "the first instalment has each priced object, and can't be recorded twice" {
  play(() => {
    home = Claimants().home
    first = next_in(home)
    expect row_texts(first.sheet) == [
      "1,New,Kitchen,Table,,1,900.00,900.00,0.00,900.00",
      "2,New,Kitchen,Safe,,1,500.00,500.00,0.00,500.00",
      "3,New,Kitchen,Chairs,,6,85.00,510.00,0.00,510.00",
      "4,New,Kitchen,Mixer,,1,300.00,300.00,0.00,300.00",
    ]

    expect record_as(home, home.ann, "2027-03-02") fails e and e.message.contains("hasn't come yet")
    expect record_as(home, home.ann, "2026-12-01") == 1
    expect claim_for(home, home.ann).recorded[0].sent_on == day("2026-12-01")
    expect amounts(home, home.ann) == [2_210]
    expect next_in(home).sheet
      == Sheet { number: 2, currency: :usd, rows: [], amount: 0, so_far: 2_210 }
    expect next_in(home).awaiting_price == 1
    expect record_as(home, home.ann) fails e and e.message == "There's nothing to send."
    again = Server.instalments.record(home.id, Seen.of(first.mark), day("2026-12-01"))
    expect home.ann.post_call(again).contains("changed_elsewhere")
  })
}

test "an object that was sent twice keeps its lower line, and is new again if the link is undone" {
  play(() => {
    Claimants { home, table, .. } = the_start()
    oak = home.recall(home.bo, home.kitchen, ["Oak table"])
    home.value(oak, Valuation { price: 800 })
    expect row_texts(next_in(home).sheet)
      == ["5,New,Kitchen,Oak table,,1,800.00,800.00,0.00,800.00"]
    expect record_as(home, home.ann) == 2 and next_in(home).sheet.so_far == 3_010

    home.link([table, oak])
    expect row_texts(next_in(home).sheet)
      == ["5,Same as line 1,Kitchen,Oak table,,0,800.00,0.00,800.00,-800.00"]
    home.undo(table + oak)
    expect next_in(home).sheet.rows.is_empty()

    home.link([table, oak])
    expect record_as(home, home.ann) == 3
    home.undo(table + oak)
    expect row_texts(next_in(home).sheet)
      == ["6,New,Kitchen,Oak table,,1,800.00,800.00,0.00,800.00"]
  })
}

test "a line stays with its own entry when a linked object comes apart" {
  play(() => {
    Claimants { home, mixer, .. } = the_start()
    blender = home.recall(home.bo, home.kitchen, ["Blender"])
    home.link([mixer, blender])
    home.value(mixer + blender, Valuation { price: 350 })
    expect row_texts(next_in(home).sheet)
      == ["4,Changed,Kitchen,Mixer,,1,350.00,350.00,300.00,50.00"]
    expect record_as(home, home.ann) == 2

    home.unlink(mixer + blender, blender)
    home.value(blender, Valuation { price: 70 })
    expect row_texts(next_in(home).sheet) == [
      "4,Changed,Kitchen,Mixer,,1,300.00,300.00,350.00,-50.00",
      "5,New,Kitchen,Blender,,1,70.00,70.00,0.00,70.00",
    ]

    expect record_as(home, home.ann) == 3 and next_in(home).sheet.so_far == 2_280
  })
}

test "if two organizers record at once, or take back at once, it's done once" {
  play(() => {
    Claimants { home, kettle, .. } = the_start()
    _ = home.recall(home.bo, home.kitchen, [])
    home.value(kettle, Valuation { price: 35 })
    organizers = [copy home.ann, copy home.bo]
    recording = Server.instalments.record(home.id, Seen.of(next_in(home).mark), day("2027-03-01"))
    replies = tasks.map_index(2, i => organizers[i].post_call(recording))
    expect replies.count(reply => reply.contains("changed_elsewhere")) == 1
    expect amounts(home, home.ann) == [2_210, 35]

    taking_back = Server.instalments.take_back(home.id, seen_sent(home, 2))
    answers = tasks.map_index(2, i => organizers[i].post_call(taking_back))
    expect answers.count(reply => reply.contains("no longer the latest")) == 1
    expect amounts(home, home.ann) == [2_210]
  })
}

test "only the latest instalment that was shown is taken back, and not another with its number" {
  play(() => {
    Claimants { home, kettle, .. } = the_start()
    home.value(kettle, Valuation { price: 35 })
    before = claim_for(home, home.ann)
    expect record_as(home, home.ann) == 2
    (first, second) = (seen_sent(home, 1), seen_sent(home, 2))
    home.ann.send(Server.instalments.take_back(home.id, second))
    expect claim_for(home, home.ann) == before

    expect record_as(home, home.ann) == 2
    for stale in [first, second] {
      expect home.ann.send(Server.instalments.take_back(home.id, stale)) fails e
        and e.message == "That's no longer the latest instalment."
    }

    expect amounts(home, home.ann) == [2_210, 35]
  })
}

test "the currency can't change until every instalment is taken back" with test_tabs {
  play(() => {
    home = the_start().home
    tab = home.ann.open_tab("/houses/{home.id}/details")
    tab.type("Currency", "eur")
    tab.click("Save details")
    expect tab.has_text(css("main"), "The currency can't change while there's an instalment.")
    expect next_in(home).sheet.currency is :usd

    home.ann.send(Server.instalments.take_back(home.id, seen_sent(home, 1)))
    in_dollars = Seen.of(next_in(home).mark)
    tab.click("Save details")
    expect tab.is_visible("The details are saved.") and next_in(home).sheet.currency is :eur

    // The same figures are no longer the same amounts.
    recording = Server.instalments.record(home.id, in_dollars, day("2027-03-01"))
    expect home.ann.post_call(recording).contains("changed_elsewhere")
  })
}
