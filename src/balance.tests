// What has been paid and what's still owed, as the Claim screen and "Your houses" show it.
import test_tabs { BrowserTab, css }
import server/scenarios { TestClient, wait }
import ../share/valuations { Valuation }
import ./family
import ./household { Household, person_id }
import ./houses { HouseDetails }
import ./main { play }
import ./priced_kitchen { PricedKitchen }
import ./rooms
import ./state { HouseName }

with scenarios, test_tabs

// Instalment 1 has been recorded, and Bo and Cy have finished the kitchen too.
fn all_finished() -> PricedKitchen {
  kitchen = PricedKitchen.sent_once()
  home = kitchen.home
  for person in [copy home.bo, copy home.cy] { _ = home.recall(person, home.kitchen, []) }
  kitchen
}

fn figures(tab: BrowserTab) -> List<Text> { tab.texts(css(".balance .stats > div")) }

fn save_paid(tab: BrowserTab, typed: Str, currency: Str = "USD") {
  tab.type("Paid so far ({currency})", typed)
  tab.click("Save")
}

// One person's Claim screen and "Your houses", which are never reloaded.
data Screens { claim_tab: BrowserTab, houses_tab: BrowserTab }

fn Screens.new(home: Household, viewer: TestClient) -> Screens {
  Screens {
    claim_tab: viewer.open_tab("/houses/{home.id}/claim"),
    houses_tab: viewer.open_tab("/"),
  }
}

// The three figures, and then any that's on "Your houses", once both screens have followed.
fn Screens.read(self) -> Text {
  wait(2s)
  (figures(@claim_tab) + @houses_tab.texts(css(".owed"))).join(" | ")
}

fn Screens.take_back(self, number: Int) {
  for target in ["Take back instalment {number}", "Take back"] { @claim_tab.click(target) }
}

test "the family sees a payment without reloading, and only organizers have the form" {
  play(() => {
    home = all_finished().home
    people = [copy home.ann, copy home.bo, copy home.cy]
    screens = people.map(person => Screens(home, person))
    for own in screens {
      expect own.read()
        == "Sent $2,210.00 | Paid so far $0.00 | Still owed $2,210.00 | Still owed: $2,210.00"
    }

    save_paid(screens[0].claim_tab, "1000.50")
    for own in screens {
      expect own.read()
        == "Sent $2,210.00 | Paid so far $1,000.50 | Still owed $1,209.50 | Still owed: $1,209.50"
    }

    expect screens.map(own => own.claim_tab.count(css(".balance form"))) == [1, 1, 0]
    expect screens[1].claim_tab.value("Paid so far (USD)") == "1000.50"
  })
}

test "only recorded instalments count as sent, and taking one back leaves the payment" {
  play(() => {
    PricedKitchen { home, kettle, .. } = all_finished()
    home.enter_paid(home.ann, 1_000)
    home.value(home.ann, kettle, Valuation { price: 30 })
    anns = Screens(home, home.ann)
    before = "Sent $2,210.00 | Paid so far $1,000.00 | Still owed $1,210.00 | Still owed: $1,210.00"
    expect anns.read() == before
    anns.claim_tab.click("Record as sent")
    expect anns.read()
      == "Sent $2,240.00 | Paid so far $1,000.00 | Still owed $1,240.00 | Still owed: $1,240.00"
    anns.take_back(2)
    expect anns.read() == before
    save_paid(anns.claim_tab, "2210")
    expect anns.read()
      == "Sent $2,210.00 | Paid so far $2,210.00 | Still owed $0.00 | Still owed: $0.00"
  })
}

test "a withdrawal can leave the insurer paid ahead" {
  play(() => {
    PricedKitchen { home, safe, .. } = all_finished()
    home.enter_paid(home.ann, 2_000)
    anns = Screens(home, home.ann)
    home.value(home.ann, safe, Valuation { price: 500, is_left_off: true })
    _ = home.record(home.ann)
    expect anns.read()
      == "Sent $1,710.00 | Paid so far $2,000.00 | Paid ahead $290.00 | Paid ahead: $290.00"
    for number in [2, 1] { anns.take_back(number) }
    expect anns.read()
      == "Sent $0.00 | Paid so far $2,000.00 | Paid ahead $2,000.00 | Paid ahead: $2,000.00"
  })
}

test "an advance needs no instalment, and isn't converted when the currency changes" {
  play(() => {
    home = PricedKitchen().home
    anns = Screens(home, home.ann)
    expect anns.read() == "Sent $0.00 | Paid so far $0.00 | Still owed $0.00"
    save_paid(anns.claim_tab, "5000")
    expect anns.read()
      == "Sent $0.00 | Paid so far $5,000.00 | Paid ahead $5,000.00 | Paid ahead: $5,000.00"
    home.set_details(home.ann, it => HouseDetails { ..it, currency: :eur })
    expect anns.read()
      == "Sent €0.00 | Paid so far €5,000.00 | Paid ahead €5,000.00 | Paid ahead: €5,000.00"
    save_paid(anns.claim_tab, "0", currency: "EUR")
    expect anns.read() == "Sent €0.00 | Paid so far €0.00 | Still owed €0.00"
  })
}

test "each of my houses has its own balance, even one whose instalments come to nothing" {
  play(() => {
    home = PricedKitchen.sent_once().home
    others = ["Oak Lane", "Ash Road", "Fir Close"].map(name => {
      Household { ..home, id: home.ann.send(Server.houses.start(HouseName(name), [:garage])) }
    })

    others[0].set_details(home.ann, it => HouseDetails { ..it, currency: :gbp })
    others[0].enter_paid(home.ann, 0.01)
    garage = home.ann.send(Server.rooms.list(others[1].id))[0].id
    others[1].value(home.ann, others[1].recall(home.ann, garage, ["Rag"]), Valuation { price: 0 })
    _ = others[1].record(home.ann)
    expect home.ann.open_tab("/").texts(css(".list .wording > :not(small)")) == [
      "Elm Street", "Still owed: $2,210.00",
      "Oak Lane", "Paid ahead: £0.01",
      "Ash Road", "Still owed: $0.00",
      "Fir Close",
    ]
  })
}

test "anything but an amount from 0 to 10,000,000 with two decimals at most is refused" {
  play(() => {
    home = all_finished().home
    tab = home.ann.open_tab("/houses/{home.id}/claim")
    out_of_range = "Enter an amount from 0 to 10,000,000."
    not_plain = "Enter a plain number such as 1.50, with at most 2 decimal places."
    for (typed, why) in [
      ("-1", out_of_range),
      ("10000000.01", out_of_range),
      ("12.345", not_plain),
      ("abc", not_plain),
      ("", "This is required."),
    ] {
      save_paid(tab, typed)
      expect tab.texts(css(".field-error")) == [why]
      expect figures(tab)[1] == "Paid so far $0.00" and home.balance(home.ann).paid == 0
    }
  })
}

test "if another organizer saves while I'm typing, mine is refused and I'm shown theirs" {
  play(() => {
    home = all_finished().home
    tab = home.ann.open_tab("/houses/{home.id}/claim")
    tab.type("Paid so far (USD)", "700")
    home.enter_paid(home.bo, 500)
    wait(each(0s, 2s))  // By then her screen has followed.
    tab.click("Save")
    expect home.balance(home.ann).paid == 500 and figures(tab)[1] == "Paid so far $500.00"
    expect tab.has_text(css(".field-error"), "This changed to “500.00” while you were editing.")

    tab.click(each("Keep mine", "Use theirs"))
    save_paid(tab, "10000000")
    expect figures(tab)
      == ["Sent $2,210.00", "Paid so far $10,000,000.00", "Paid ahead $9,997,790.00"]
  })
}

test "until I've finished an instalment's rooms, I'm asked to, and sent no figure from them" {
  play(() => {
    home = PricedKitchen.sent_once().home
    home.enter_paid(home.ann, 1_000)
    cys = Screens(home, home.cy)
    expect cys.read() == "Paid so far $1,000.00 | Finish more rooms to see the balance"
    expect cys.claim_tab.texts(css(".balance p")) == ["To see the balance, first finish: Kitchen"]
    for tab in [cys.claim_tab, cys.houses_tab] {
      for hidden in ["2210.00", "1210.00"] { expect not tab.received_text().contains(hidden) }
    }

    _ = home.recall(home.cy, home.kitchen, [])
    expect cys.read()
      == "Sent $2,210.00 | Paid so far $1,000.00 | Still owed $1,210.00 | Still owed: $1,210.00"
    expect cys.claim_tab.count(css(".balance p")) == 0
  })
}

test "a house leaves my list without an error if I'm removed while it's open" {
  play(() => {
    home = all_finished().home
    tab = home.cy.open_tab("/")
    home.ann.send(Server.family.remove(home.id, person_id(home.cy, home.id)))
    wait(2s)
    expect tab.is_visible("We're sorry about your home") and tab.count(css(".owed")) == 0
  })
}
