// The two dates that head the insurer's file.
import test_tabs { css, open_blank_tab }
import server/scenarios { wait }
import ./account { sign_in_by_form }
import ./claimants { Claimants, claim_for, day, download, record_as, set_details }
import ./houses { HouseDetails }
import ./main { play }

with scenarios

test "an instalment isn't dated before the fire, which can still be corrected" with test_tabs {
  play(() => {
    home = Claimants().home
    tab = home.ann.open_tab("/houses/{home.id}/claim")
    for date in ["2026-11-01", "2026-03-01"] {
      tab.type("Date sent", date)
      tab.click("Record as sent")
      expect tab.texts(css(".field-error")) == ["That's before the fire."]
      expect claim_for(home, home.ann).recorded.is_empty()
    }

    tab.type("Date sent", "2026-11-02")
    tab.click("Record as sent")
    sent = download(home, home.ann, 1)
    expect sent.contains("Date of fire,2026-11-02") and sent.contains("Date sent,2026-11-02")
    tab.click("Details")
    tab.type("Date of the fire", "2026-11-05")
    tab.click("Save details")
    expect tab.is_visible("The details are saved.") and download(home, home.ann, 1) == sent
  })
}

test "with no fire date, an instalment can have any date since 1900" with test_tabs {
  play(() => {
    home = Claimants().home
    set_details(home, it => HouseDetails { ..it, fire_date: none })
    tab = home.ann.open_tab("/houses/{home.id}/claim")
    for (date, why) in [
      ("0027-01-09", "Enter the year in full."),
      ("1899-12-31", "Enter a date from 1900 on."),
    ] {
      tab.type("Date sent", date)
      tab.click("Record as sent")
      expect tab.texts(css(".field-error")) == [why]
    }

    expect record_as(home, home.ann, "0027-01-09") fails e and e.field == "sent_on"
    tab.type("Date sent", "2026-03-01")
    tab.click("Record as sent")
    expect claim_for(home, home.ann).recorded.map(it => it.sent_on) == [day("2026-03-01")]
  })
}

test "the fire was between 1900 and today, by the device's calendar" with test_tabs {
  play(() => {
    home = Claimants().home
    wait(6h)  // It's now 15:00 in UTC, and 04:00 the next day in Auckland.
    (zone, today, tomorrow) =
      each(("UTC", "2027-03-01", "2027-03-02"), ("Pacific/Auckland", "2027-03-02", "2027-03-03"))
    tab = open_blank_tab()
    tab.set_time_zone(zone)
    tab.visit("/houses/{home.id}/details")
    sign_in_by_form(tab, "Ann", "a-password")
    for (date, why) in [
      (tomorrow, "That date hasn't come yet."),
      ("1899-12-31", "Enter a date from 1900 on."),
    ] {
      tab.type("Date of the fire", date)
      tab.click("Save details")
      expect tab.texts(css(".field-error")) == [why]
      expect home.ann.send(Server.houses.one(home.id)).details.fire_date == day("2026-11-02")
    }

    tab.type("Date of the fire", today)
    tab.click("Save details")
    expect home.ann.send(Server.houses.one(home.id)).details.fire_date == day(today)
  })
}
