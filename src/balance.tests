// The ticket's scenes about what's still owed, as the screens show it.
import test_tabs { BrowserTab, css }
import server/scenarios { becomes_true, wait }
import ./claimants { Claimants, balance, enter_paid, the_start }
import ./main { play }

with scenarios, test_tabs

// The start, once Bo and Cy have finished the kitchen too.
fn all_finished() -> Claimants {
  claimants = the_start()
  home = claimants.home
  for person in [copy home.bo, copy home.cy] { _ = home.recall(person, home.kitchen, []) }
  claimants
}

fn figures(tab: BrowserTab) -> List<Text> { tab.texts(css(".balance .stats > div")) }

fn save_paid(tab: BrowserTab, typed: Str, currency: Str = "USD") {
  tab.type("Paid so far ({currency})", typed)
  tab.click("Save")
}

test "the family sees a payment without reloading, and only organizers have the form" {
  play(() => {
    home = all_finished().home
    people = [copy home.ann, copy home.bo, copy home.cy]
    claims = people.map(person => person.open_tab("/houses/{home.id}/claim"))
    for tab in claims {
      expect figures(tab) == ["Sent $2,210.00", "Paid so far $0.00", "Still owed $2,210.00"]
    }

    save_paid(claims[0], "1000.50")
    wait(2s)
    for tab in claims {
      expect figures(tab) == ["Sent $2,210.00", "Paid so far $1,000.50", "Still owed $1,209.50"]
    }

    expect claims.map(tab => tab.count(css(".balance form"))) == [1, 1, 0]
    expect claims[1].value("Paid so far (USD)") == "1000.50"
  })
}

test "anything but an amount from 0 to 10,000,000 with two decimals at most is refused" {
  play(() => {
    home = all_finished().home
    tab = home.ann.open_tab("/houses/{home.id}/claim")
    out_of_range = "Enter an amount from 0 to 10,000,000."
    not_plain = "Enter a plain number such as 1.50, with at most 2 decimal places."
    for (typed, why) in [
      ("-1", out_of_range),
      ("10000000.01", out_of_range),
      ("12.345", not_plain),
      ("abc", not_plain),
      ("", "This is required."),
    ] {
      save_paid(tab, typed)
      expect tab.texts(css(".field-error")) == [why]
      expect figures(tab)[1] == "Paid so far $0.00" and balance(home, home.ann).paid == 0
    }
  })
}

test "if another organizer saves while I'm typing, mine is refused and I'm shown theirs" {
  play(() => {
    home = all_finished().home
    tab = home.ann.open_tab("/houses/{home.id}/claim")
    tab.type("Paid so far (USD)", "700")
    enter_paid(home, home.bo, 500)
    wait(each(0s, 2s))  // By then her screen has followed.
    tab.click("Save")
    expect balance(home, home.ann).paid == 500 and figures(tab)[1] == "Paid so far $500.00"
    expect tab.has_text(css(".field-error"), "This changed to “500.00” while you were editing.")

    tab.click(each("Keep mine", "Use theirs"))
    save_paid(tab, "10000000")
    expect figures(tab)
      == ["Sent $2,210.00", "Paid so far $10,000,000.00", "Paid ahead $9,997,790.00"]
  })
}

test "until I've finished an instalment's rooms, I'm asked to, and sent no figure from them" {
  play(() => {
    home = the_start().home
    enter_paid(home, home.ann, 1_000)
    tab = home.cy.open_tab("/houses/{home.id}/claim")
    expect tab.texts(css(".balance"))
      == ["Paid so far $1,000.00 To see the balance, first finish: Kitchen"]
    for hidden in ["2210.00", "1210.00"] { expect not tab.received_text().contains(hidden) }

    _ = home.recall(home.cy, home.kitchen, [])
    expect becomes_true(5s, () => {
      tab.texts(css(".balance")) == ["Sent $2,210.00 Paid so far $1,000.00 Still owed $1,210.00"]
    })
  })
}
