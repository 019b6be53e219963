import test_tabs { css, open_tab }
import server/scenarios { anonymous, kill }
import ./account { join_by_form, joined, signed_in }
import ./main { play }

test "someone joins, starts a house and fills in its details" with scenarios, test_tabs {
  play(() => {
    tab = open_tab("/")
    join_by_form(tab, "Ann")
    tab.type("Name of the house", "Elm Street")
    tab.click("Start the list")
    tab.type("Date of the fire", "2027-02-14")
    tab.type("Claim number", "HX-204")
    tab.type("Currency", "eur")
    tab.click("Save details")
    tab.reload()
    expect tab.value("Claim number") == "HX-204" and tab.value("Currency") == "eur"
    tab.click("Inventory")
    expect tab.is_visible("Elm Street · Fire on Feb 14, 2027 · Claim HX-204")
    expect tab.texts(css(".stats dd")) == ["0", "€0.00", "0"]
    tab.visit("/")
    expect tab.texts(css(".list strong")) == ["Elm Street"]
  })
}

test "a house is started once, even if the call is sent again after a crash" with scenarios {
  play(() => {
    ann = joined("Ann")
    same_call = ann.with_header("idempotency-key", "first-house")
    house_id = same_call.send(Server.houses.start("Elm Street", []))
    kill()
    scenarios.start([])
    expect same_call.send(Server.houses.start("Elm Street", [])) == house_id
    expect ann.send(Server.houses.mine()).size == 1
  })
}

test "neither a stranger nor the site's admin can find a house" with scenarios {
  play(() => {
    house_id = joined("Ann").send(Server.houses.start("Elm Street", []))
    expect anonymous().send(Server.houses.one(house_id)) fails e and e.kind is :signed_out
    for outsider in [joined("Mal"), signed_in("admin")] {
      expect outsider.send(Server.houses.mine()).is_empty()
      expect outsider.send(Server.houses.one(house_id)) fails e and e.kind is :not_found
    }
  })
}

test "signing out takes the house off every tab" with scenarios, test_tabs {
  play(() => {
    tab = open_tab("/")
    join_by_form(tab, "Ann")
    tab.type("Name of the house", "Elm Street")
    tab.click("Start the list")
    other_tab = open_tab("/")
    other_tab.click("Your account")
    other_tab.click("Sign out")
    expect tab.is_visible("Sign in") and not tab.is_visible("Elm Street")
  })
}
