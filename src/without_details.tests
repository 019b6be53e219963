// The option "Send without relatives' details".
import calls { Seen }
import test_tabs { BrowserTab, css }
import server/scenarios { TestClient }
import ../share/valuations { Valuation }
import ./household { Household, day }
import ./instalments
import ./main { play }
import ./passes
import ./row_readers { row_texts, sheet_rows }
import ./spreadsheet
import ./state { EntryDetails, EntryText, Wording }

with scenarios, test_tabs

const option = "Send without relatives' details"

// Finishes a pass in the kitchen with one entry, and returns its id.
fn list_with(
  home: Household,
  author: TestClient,
  text: EntryText,
  details: EntryDetails,
) -> List<Text> {
  id = author.send(Server.passes.add(home.id, home.kitchen, Wording { text, details }))
  _ = home.recall(author, home.kitchen, [])
  [id]
}

// Each object's name and details, on the screen or on paper.
fn listed(tab: BrowserTab) -> List<Text> { tab.texts(css(".wording:has(.line-name)")) }

test "a relative's aside stays in the family, until the option is turned off" {
  play(() => {
    home = Household()
    anns = home.recall(home.ann, home.kitchen, ["Necklace"])
    home.link(home.ann, [anns, list_with(home, home.bo, "Gold necklace", "Probably fake? Ask Mum")])
    tab = home.ann.open_tab("/houses/{home.id}/inventory")
    tab.click("Value Necklace")
    expect not tab.is_checked(option)
    tab.type("Description for the claim", "18 ct gold necklace")
    tab.type("Value of each (USD)", "3000")
    for target in [option, "Save"] { tab.click(target) }
    sent = home.instalment_file(home.ann, home.record(home.ann))
    expect sheet_rows(sent)[6]
      == "1,New,Kitchen,18 ct gold necklace,,1,3000.00,3000.00,0.00,3000.00"
    for file in [copy sent, home.ann.send(Server.spreadsheet.of_claim(home.id))] {
      expect not file.contains("Probably fake")
    }

    for screen in ["claim/1", "inventory"] {
      tab.visit("/houses/{home.id}/{screen}")
      for is_printing in [true, false] {
        tab.set_printing(is_printing)
        expect tab.screen().contains("18 ct") and not tab.screen().contains("Probably fake")
      }
    }

    sources: List<Text> = ["Ann: “Necklace”", "Bo: “Gold necklace”, Probably fake? Ask Mum"]
    in_kitchen = home.ann.open_tab("/houses/{home.id}/rooms/{home.kitchen}")
    expect in_kitchen.texts(css(".source")) == sources
    tab.click("Value 18 ct gold necklace")
    expect tab.texts(css(".source")) == sources and tab.is_checked(option)

    for target in [option, "Save"] { tab.click(target) }
    expect listed(tab) == ["18 ct gold necklace Line 1 Probably fake? Ask Mum"]
    expect home.next_instalment(home.ann).sheet.rows.is_empty()
      and home.instalment_file(home.ann, 1) == sent
  })
}

test "the option isn't a change, and only reaches the insurer with one" {
  play(() => {
    home = Household()
    clock = list_with(home, home.ann, "Clock", "Dad's, broken?")
    home.value(home.ann, clock, Valuation { price: 200 })
    sent = home.instalment_file(home.ann, home.record(home.ann))
    home.value(home.ann, clock, Valuation { price: 200, omits_details: true })
    expect home.next_instalment(home.ann).sheet.rows.is_empty()
    expect home.instalment_file(home.ann, 1) == sent and sent.contains("Dad's, broken?")
    in_kitchen = home.ann.open_tab("/houses/{home.id}/rooms/{home.kitchen}")
    expect in_kitchen.texts(css(".object small")) == ["Dad's, broken?"]

    home.value(home.ann, clock, Valuation { price: 250, omits_details: true })
    expect row_texts(home.next_instalment(home.ann).sheet)
      == ["1,Changed,Kitchen,Clock,,1,250.00,250.00,200.00,50.00"]
    home.value(home.ann, clock, Valuation { is_left_off: true, omits_details: true })
    expect row_texts(home.next_instalment(home.ann).sheet)
      == ["1,Withdrawn,Kitchen,Clock,Dad's, broken?,0,200.00,0.00,200.00,-200.00"]
  })
}

test "a linked object's details are trimmed and joined, and stay on the row that withdraws it" {
  play(() => {
    home = Household()
    desks = [EntryDetails(" Oak "), "  ", "Wobbly"].map(
      details => list_with(home, home.ann, "Desk", details)
    )
    desk = desks.flat_map(ids => copy ids)
    home.link(home.ann, desks)
    home.value(home.ann, desk, Valuation { price: 400 })
    expect sheet_rows(home.instalment_file(home.ann, home.record(home.ann)))[6]
      == "1,New,Kitchen,Desk,Oak; Wobbly,1,400.00,400.00,0.00,400.00"

    home.value(home.ann, desk, Valuation { price: 400, omits_details: true, is_left_off: true })
    expect sheet_rows(home.instalment_file(home.ann, home.record(home.ann)))[6..] == [
      "1,Withdrawn,Kitchen,Desk,Oak; Wobbly,0,400.00,0.00,400.00,-400.00",
      ",,,This instalment,,,,,,-400.00",
      ",,,Claim so far,,,,,,0.00",
    ]
  })
}

test "a linked object has the option if any part does, and each part gets its own back" {
  play(() => {
    home = Household()
    desk = list_with(home, home.ann, "Desk", "Oak")
    writing_desk = list_with(home, home.bo, "Writing desk", "Wobbly")
    home.value(home.ann, desk, Valuation { price: 400 })
    home.value(home.ann, writing_desk, Valuation { omits_details: true })
    tab = home.ann.open_tab("/houses/{home.id}/inventory")
    for target in ["Select Desk", "Select Writing desk", "Link as one object"] { tab.click(target) }
    expect listed(tab) == ["Desk"] and tab.texts(css(".amount")) == ["$400.00"]
    expect home.object(home.ann, desk).valuation == Valuation { price: 400, omits_details: true }

    tab.visit("/houses/{home.id}/rooms/{home.kitchen}")
    for target in ["Undo last link of Desk", "Inventory"] { tab.click(target) }
    expect listed(tab) == ["Desk Oak", "Writing desk"]
    expect tab.texts(css(".amount")) == ["$400.00", "–"]
    expect home.object(home.ann, writing_desk).valuation == Valuation { omits_details: true }
  })
}

test "a row that was shown with details isn't recorded once the option is on" {
  play(() => {
    home = Household()
    clock = list_with(home, home.ann, "Clock", "Dad's, broken?")
    home.value(home.ann, clock, Valuation { price: 200 })
    recording = Server.instalments.record(
      home.id,
      Seen.of(home.next_instalment(home.ann).mark),
      day("2027-03-01"),
    )
    home.value(home.ann, clock, Valuation { price: 200, omits_details: true })
    expect home.ann.send(recording) fails e and e.code == "changed_elsewhere"
  })
}

test "both forms that take details say that the insurer may read them" {
  play(() => {
    home = Household()
    _ = home.jot(home.bo, home.kitchen, ["Wok"])
    tab = home.bo.open_tab("/houses/{home.id}/rooms/{home.kitchen}/pass")
    tab.click("Edit Wok")
    expect tab.texts(css("form small"))
      == List.filled(2, Text("The insurer may read these details."))
  })
}
