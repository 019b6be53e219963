// The two dates that head the insurer's file.
import calls { Edit, Seen }
import test_tabs { css, open_blank_tab }
import time
import server/backend
import server/saved_state
import server/scenarios { wait }
import ../share/valuations { Valuation }
import ./account { sign_in_by_form }
import ./bench { Bench }
import ./household { day }
import ./houses { HouseDetails }
import ./instalments
import ./main { play }
import ./priced_kitchen { PricedKitchen }
import ./state { House }

with scenarios

test "an instalment isn't dated before the fire, which can still be corrected" with test_tabs {
  play(() => {
    home = PricedKitchen().home
    tab = home.ann.open_tab("/houses/{home.id}/claim")
    for date in ["2026-11-01", "2026-03-01"] {
      tab.type("Date sent", date)
      tab.click("Record as sent")
      expect tab.texts(css(".field-error")) == ["That's before the fire."]
      expect home.instalments(home.ann).recorded.is_empty()
    }

    tab.type("Date sent", "2026-11-02")
    tab.click("Record as sent")
    sent = home.instalment_file(home.ann, 1)
    expect sent.contains("Date of fire,2026-11-02") and sent.contains("Date sent,2026-11-02")
    tab.click("Details")
    tab.type("Date of the fire", "2026-11-05")
    tab.click("Save details")
    expect tab.is_visible("The details are saved.") and home.instalment_file(home.ann, 1) == sent
  })
}

test "with no fire date, an instalment can have any date since 1900" with test_tabs {
  play(() => {
    home = PricedKitchen().home
    home.set_details(home.ann, it => HouseDetails { ..it, fire_date: none })
    tab = home.ann.open_tab("/houses/{home.id}/claim")
    for (date, why) in [
      ("0027-01-09", "Enter the year in full."),
      ("1899-12-31", "Enter a date from 1900 on."),
    ] {
      tab.type("Date sent", date)
      tab.click("Record as sent")
      expect tab.texts(css(".field-error")) == [why]
    }

    expect home.record(home.ann, "0027-01-09") fails e and e.field == "sent_on"
    tab.type("Date sent", "2026-03-01")
    tab.click("Record as sent")
    expect home.instalments(home.ann).recorded.map(it => it.sent_on) == [day("2026-03-01")]
  })
}

test "the fire was between 1900 and today, by the device's calendar" with test_tabs {
  play(() => {
    home = PricedKitchen().home
    wait(6h)  // It's now 15:00 in UTC, and 04:00 the next day in Auckland.
    (zone, today, tomorrow) =
      each(("UTC", "2027-03-01", "2027-03-02"), ("Pacific/Auckland", "2027-03-02", "2027-03-03"))
    tab = open_blank_tab()
    tab.set_time_zone(zone)
    tab.visit("/houses/{home.id}/details")
    sign_in_by_form(tab, "Ann", "a-password")
    for (date, why) in [
      (tomorrow, "That date hasn't come yet."),
      ("2027-03-08", "That date hasn't come yet."),
      ("1899-12-31", "Enter a date from 1900 on."),
    ] {
      tab.type("Date of the fire", date)
      tab.click("Save details")
      expect tab.texts(css(".field-error")) == [why]
      expect home.ann.send(Server.houses.one(home.id)).details.fire_date == day("2026-11-02")
    }

    tab.type("Date of the fire", today)
    tab.click("Save details")
    expect tab.is_visible("The details are saved.")
    expect home.ann.send(Server.houses.one(home.id)).details.fire_date == day(today)
  })
}

test "a fire date from a time zone that's ahead doesn't hold up the other details" with test_tabs {
  play(() => {
    home = PricedKitchen().home
    wait(6h)
    home.set_details(home.ann, it => HouseDetails { ..it, fire_date: day("2027-03-02") })
    tab = home.ann.open_tab("/houses/{home.id}/details")
    for number in ["HX-2", "HX-3"] {
      tab.type("Claim number", number)
      tab.click("Save details")
      expect home.ann.send(Server.houses.one(home.id)).details.claim_number == number
    }
  })
}

// Calling the exports directly lets the house start with a date that would now be refused.
test "whatever fire date is saved, just the possible dates are taken" {
  dates = ["0027-01-09", "1899-12-31", "1900-01-01", "2026-11-01", "2026-11-02", "2027-03-02"]
  (saved, typed) = (time.Date.parse(each(dates.list() + [""])), day(each(dates)))
  (ann, now) = (backend.fake_user("ann"), time.parse("2027-03-01T09:00:00Z") else panic("it is"))
  is_possible = day("1900-01-01") <= typed <= day("2027-03-01")
  var house = Bench(), tx = saved_state.fake_tx("ann", now)
  house.db.houses.put("elm", House { name: "Elm Street", fire_date: saved })
  house.make(:ann, :value(0, Valuation { price: 1 }))
  before = copy house.db
  if each(false, true) {
    seen = Seen.of(instalments.of_house(ann, before, "elm").next?.mark else panic("she sees it"))
    number = instalments.record(ann, now, edit house.db, edit tx, "elm", seen, typed) catch _ { 0 }
    expect (number == 1) == (is_possible and (saved else typed) <= typed)
  } else {
    was = houses.one(ann, before, "elm").details
    change = Edit.of(was, HouseDetails { ..was, fire_date: typed, claim_number: "HX-1" })
    details = houses.update(ann, now, edit house.db, "elm", change) catch _ { copy was }
    expect (details.claim_number == "HX-1") == (is_possible or typed == saved)
  }

  saved_state.run_rules(before, house.db, edit tx)
  expect tx.broken_rule is none
}
