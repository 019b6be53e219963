import test_tabs { BrowserTab, css }
import server/scenarios { becomes_true, wait }
import ../share/valuations { Valuation }
import ./household { day }
import ./houses { HouseDetails }
import ./instalments
import ./main { play }
import ./priced_kitchen { PricedKitchen }
import ./row_readers { rows_in }

with scenarios, test_tabs

test "an organizer records the first instalment, and can take it back after confirming" {
  play(() => {
    home = PricedKitchen().home
    _ = home.jot(home.cy, home.garage, ["Saw"])
    _ = home.jot(home.bo, home.kitchen, ["Wok"])
    tab = home.ann.open_tab("/houses/{home.id}/rooms")
    tab.click("Claim")
    expect tab.is_visible("No instalment has been recorded yet.")
    expect tab.texts(css(".not-included p"))
      == ["1 object awaits a price.", "These lists aren't finished: Kitchen (Bo); Garage (Cy)."]
    expect rows_in(tab) == [
      "1|New|Kitchen|Table||1|$900.00|$900.00|$0.00|$900.00",
      "2|New|Kitchen|Safe||1|$500.00|$500.00|$0.00|$500.00",
      "3|New|Kitchen|Chairs||6|$85.00|$510.00|$0.00|$510.00",
      "4|New|Kitchen|Mixer||1|$300.00|$300.00|$0.00|$300.00",
    ]

    on_screen = rows_in(tab)
    tab.set_printing(true)
    expect rows_in(tab) == on_screen
    tab.set_printing(false)

    tab.type("Date sent", "2026-12-01")
    tab.click("Record as sent")
    expect tab.has_text(css(".recorded"), "Sent on Dec 1, 2026")
    expect tab.texts(css(".recorded .amount")) == ["$2,210.00"]
    expect tab.texts(css(".next .stats dd")) == ["$0.00", "$2,210.00"]
    expect tab.is_visible("There's nothing to send.") and tab.is_disabled("Record as sent")
    expect tab.value("Date sent") == "2027-03-01"

    for target in ["Take back instalment 1", "Cancel"] { tab.click(target) }
    expect home.amounts_sent(home.ann) == [2_210]
    for target in ["Take back instalment 1", "Take back"] { tab.click(target) }
    expect tab.is_visible("Next: instalment 1") and rows_in(tab).size == 4
  })
}

test "the date is today where the organizer is, even on a screen that was left open" {
  set_time_limit(2m)
  play(() => {
    home = PricedKitchen().home
    tab = home.ann.open_tab("/houses/{home.id}/claim")

    // By now it's tomorrow somewhere, so the server would take that date.
    wait(14h)
    for date in ["2027-03-02", "2027-03-08"] {
      tab.type("Date sent", date)
      tab.click("Record as sent")
      expect tab.is_visible("That date hasn't come yet.") and home.amounts_sent(home.ann).is_empty()
    }

    tab.close()
    untouched = home.ann.open_tab("/houses/{home.id}/claim")
    wait(2h)
    untouched.click("Record as sent")
    expect home.instalments(home.ann).recorded[0].sent_on == day("2027-03-02")
  })
}

test "a price that changes just before the press isn't recorded unseen" {
  play(() => {
    PricedKitchen { home, kettle, .. } = PricedKitchen.sent_once()
    _ = home.recall(home.bo, home.kitchen, [])
    home.value(home.ann, kettle, Valuation { price: 30 })
    tab = home.ann.open_tab("/houses/{home.id}/claim")
    expect rows_in(tab) == ["5|New|Kitchen|Kettle||1|$30.00|$30.00|$0.00|$30.00"]

    home.value(home.bo, kettle, Valuation { price: 35 })
    wait(each(0s, 2s))  // By then her screen has followed.
    tab.click("Record as sent")
    expect home.amounts_sent(home.ann) == [2_210]

    both = [copy tab, home.bo.open_tab("/houses/{home.id}/claim")]
    for own in both {
      expect rows_in(own) == ["5|New|Kitchen|Kettle||1|$35.00|$35.00|$0.00|$35.00"]
    }

    for own in both {
      own.set_network(:late_request(3s), only: "/_calls/instalments/record")
    }

    for own in both { own.click("Record as sent") }
    wait(10s)
    expect home.amounts_sent(home.ann) == [2_210, 35]

    for own in both { own.click("Take back instalment 2") }
    for own in both {
      own.set_network(:late_request(3s), only: "/_calls/instalments/take_back")
    }

    for own in both { own.click("Take back") }
    wait(10s)
    expect home.amounts_sent(home.ann) == [2_210]
  })
}

test "a question about taking back doesn't pass to an instalment that's recorded meanwhile" {
  play(() => {
    PricedKitchen { home, kettle, .. } = PricedKitchen.sent_once()
    _ = home.recall(home.bo, home.kitchen, [])
    tab = home.bo.open_tab("/houses/{home.id}/claim")
    tab.click("Take back instalment 1")
    if each(false, true) {
      home.ann.send(Server.instalments.take_back(home.id, home.seen_instalment(home.ann, 1)))
    }

    home.value(home.ann, kettle, Valuation { price: 30 })
    _ = home.record(home.ann)
    recorded = home.amounts_sent(home.ann)
    wait(5s)
    if tab.count(css("dialog")) > 0 { tab.click(css("dialog button", text: "Take back")) }
    expect home.amounts_sent(home.ann) == recorded
  })
}

test "the screen says which rooms to finish, and has only the buttons that I may use" {
  play(() => {
    home = PricedKitchen.sent_once().home
    address = "/houses/{home.id}/claim"
    cys = home.cy.open_tab(address)
    expect cys.texts(css(".recorded li"))
      == ["Instalment 1 Sent on Dec 1, 2026 To see this, first finish: Kitchen"]
    expect cys.texts(css(".next > :not(h2)")) == ["To see this, first finish: Kitchen"]
    expect cys.count(css("main button")) == 0
    expect not cys.received_text().contains("Table") and not cys.received_text().contains("2210")

    saw = home.recall(home.cy, home.garage, ["Saw"])
    anns = home.ann.open_tab(address)
    expect anns.texts(css(".next > :not(h2)")) == ["To see this, first finish: Garage"]
    expect anns.texts(css("main button")) == ["Save", "Take back", "Download"]
    expect becomes_true(5s, () => cys.texts(css(".next a")) == ["Kitchen"])

    _ = home.recall(home.ann, home.garage, [])
    home.value(home.ann, saw, Valuation { price: 40 })
    _ = home.record(home.ann)
    for person in [copy home.bo, copy home.cy] { _ = home.recall(person, home.kitchen, []) }
    bos = home.bo.open_tab(address)
    expect bos.texts(css(".recorded .amount")) == ["$2,210.00"]
      and bos.texts(css("main button")) == ["Save", "Download"]
    cys.reload()
    expect cys.texts(css(".recorded .amount")) == ["$2,210.00", "$40.00"]
    expect cys.texts(css("main button")) == ["Download", "Download"]
  })
}

test "a relative opens an instalment, and prints or downloads all of it as it was" {
  play(() => {
    PricedKitchen { home, safe, kettle, .. } = PricedKitchen.sent_once()
    home.value(home.ann, safe, Valuation { price: 500, is_left_off: true })
    home.value(home.ann, kettle, Valuation { price: 30 })
    _ = home.record(home.ann)
    home.set_details(home.ann, _ => HouseDetails { name: "Home", claim_number: "HX-2" })
    tab = home.cy.open_tab("/houses/{home.id}/claim/2")
    expect tab.is_visible("To see instalment 2, first finish: Kitchen.")

    _ = home.recall(home.cy, home.kitchen, [])
    tab.visit("/houses/{home.id}/claim")
    tab.click("Instalment 2")
    rows: List<Text> = [
      "2|Withdrawn|Kitchen|Safe||0|$500.00|$0.00|$500.00|-$500.00",
      "5|New|Kitchen|Kettle||1|$30.00|$30.00|$0.00|$30.00",
    ]

    expect rows_in(tab) == rows
    tab.type("Search the rows", "kettle")
    expect rows_in(tab) == rows[1..]
    tab.click("Download")
    file = copy tab.downloads()[0]
    expect file.name == "instalment-2.csv" and file.body == home.instalment_file(home.ann, 2).bytes

    tab.click("Print")
    tab.set_printing(true)
    expect tab.texts(css("hgroup > *"))
      == ["Instalment 2", "Elm Street · Fire on Nov 2, 2026 · Claim HX-1 · Sent on Mar 1, 2027"]
    expect rows_in(tab) == rows
    expect tab.texts(css(".stats > div")) == ["This instalment -$470.00", "Claim so far $1,740.00"]
  })
}

test "the screen says how to get the insurer's file, and reminds organizers to link duplicates" {
  play(() => {
    home = PricedKitchen.sent_once().home
    _ = home.recall(home.cy, home.kitchen, [])
    tabs = [copy home.ann, copy home.cy].map(person => person.open_tab("/houses/{home.id}/claim"))
    for tab in tabs {
      expect tab.has_text(css("hgroup"), "record the instalment first, and then download it.")
      expect not tab.screen().contains("twice")
    }

    expect tabs.map(tab => tab.screen().contains("Link any duplicates before recording."))
      == [true, false]
  })
}

// This is what the release before payments gave.
const first_download = "\u{feff}"
  + [
    "House,Elm Street,,,,,,,,",
    "Claim number,HX-1,,,,,,,,",
    "Date of fire,2026-11-02,,,,,,,,",
    "Instalment,1,,,,,,,,",
    "Date sent,2026-12-01,,,,,,,,",
    "Line,Status,Room,Object,Details,Quantity,Each (USD),Total (USD),Sent before (USD),Difference (USD)",
    "1,New,Kitchen,Table,,1,900.00,900.00,0.00,900.00",
    "2,New,Kitchen,Safe,,1,500.00,500.00,0.00,500.00",
    "3,New,Kitchen,Chairs,,6,85.00,510.00,0.00,510.00",
    "4,New,Kitchen,Mixer,,1,300.00,300.00,0.00,300.00",
    ",,,This instalment,,,,,,2210.00",
    ",,,Claim so far,,,,,,2210.00",
    "",
  ].join("\r\n")

test "a relative downloads each instalment from the list, with no payment in it" {
  play(() => {
    PricedKitchen { home, kettle, .. } = PricedKitchen.sent_once()
    _ = home.recall(home.cy, home.kitchen, [])
    home.value(home.ann, kettle, Valuation { price: 30 })
    _ = home.record(home.ann)
    home.enter_paid(home.ann, 1_000)
    tab = home.cy.open_tab("/houses/{home.id}/claim")
    for number in 1..=2 { tab.click("Download instalment {number}") }
    files = tab.downloads()
    expect files.map(file => copy file.name) == ["instalment-1.csv", "instalment-2.csv"]
    expect files[0].body == first_download.bytes
    expect files[1].body == home.instalment_file(home.ann, 2).bytes
  })
}

test "on a laptop, a status stays on one line" {
  play(() => {
    PricedKitchen { home, table, safe, .. } = PricedKitchen.sent_once()
    home.link(home.ann, [table, safe])
    tab = home.ann.open_tab("/houses/{home.id}/claim")
    tab.resize(1280, 800)
    status = tab.bounding_box(css("div.sheet .wording", text: "Same as line 1"))
    expect status.height == tab.bounding_box(css("div.sheet .wording", text: "Safe")).height
    expect not tab.overflows_horizontally(css("div.sheet"))
  })
}
