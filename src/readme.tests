// The example in README.md, press by press.
import test_tabs { BrowserTab, css, open_tab }
import server/scenarios { wait }
import ./account { join_by_form }
import ./main { play }
import ./row_readers { sheet_rows }

fn go_through(tab: BrowserTab, room: Str, things: [Str]) {
  for link in ["Rooms", room] { tab.click(link) }
  for thing in things {
    tab.type("What do you remember?", thing)
    tab.click("Add")
  }

  for target in ["That's all I remember", "Finish"] { tab.click(target) }
}

test "two new accounts get to a ranking and a first instalment" with scenarios, test_tabs {
  set_time_limit(2m)
  play(() => {
    ann = open_tab("/")
    join_by_form(ann, "Ann")
    ann.type("Name of the house", "Elm Street")
    for target in ["Start the list", "Family", "Copy link"] { ann.click(target) }
    invitation = ann.copied()?.cut_text("/join/").1 else panic("she copied the link")
    bo = open_tab("/join/{invitation}", browser: "private")
    join_by_form(bo, "Bo")
    bo.click("Join the family")

    go_through(ann, "Kitchen", ["Kettle", "Table"])
    go_through(ann, "Living room", ["Sofa"])
    go_through(bo, "Kitchen", ["Red kettle"])
    go_through(bo, "Living room", ["Piano"])
    wait(2s)
    for target in ["Rooms", "Kitchen", "Same object: Kettle and Red kettle", "Missing"] {
      ann.click(target)
    }

    expect ann.texts(css(".ranking h2")) == ["Living room", "Kitchen"]
    expect ann.texts(css(".share")) == ["100%", "50%"]

    for target in ["Inventory", "Add values"] { ann.click(target) }
    for (name, price) in [("Kettle", "30"), ("Table", "200"), ("Sofa", "800"), ("Piano", "2000")] {
      expect ann.texts(css("dialog h2")) == [name]
      ann.type("Value of each (USD)", price)
      ann.click(if name == "Piano" { "Save" } else { "Save and next" })
    }

    for target in ["Claim", "Record as sent", "Download instalment 1"] { ann.click(target) }
    expect ann.texts(css(".balance .stats > div")).last() == "Still owed $3,030.00"
    expect ann.downloads()[0].name == "instalment-1.csv"
    expect sheet_rows(ann.downloads()[0].text())[6..10] == [
      "1,New,Kitchen,Kettle,,1,30.00,30.00,0.00,30.00",
      "2,New,Kitchen,Table,,1,200.00,200.00,0.00,200.00",
      "3,New,Living room,Sofa,,1,800.00,800.00,0.00,800.00",
      "4,New,Living room,Piano,,1,2000.00,2000.00,0.00,2000.00",
    ]
  })
}
