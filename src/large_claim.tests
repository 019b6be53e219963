// Pricing 4,800 objects one by one would take a scene many minutes, so this one swaps in a server
// that prices a whole house at once. slow/large_claim.py does it the long way.
import settings
import test_tabs { BrowserTab, css }
import server/http
import server/saved_state
import server/scenarios { becomes_true, kill }
import server/verbs { Verbs }
import ../share/money { Money }
import ../share/valuations { Valuation }
import ./household { Household }
import ./main { real_main, scene_settings }
import ./routes
import ./row_readers { rows_in, sheet_rows }
import ./state { SavedValuation, database }

fn either_main() -> u8 {
  if Env.get("PRICING") != "yes" { return real_main() }
  serve_pricing() catch _ { return 1 }
  0
}

fn serve_pricing() {
  with saved_state.Store = database.open(state.store_options) {
    http.serve(
      "127.0.0.1",
      settings.port("PORT") else panic("a scene sets it"),
      routes.config(),
      routes.identify,
      routes.error_response,
      store: database.upkeep(),
      router => { router.write("POST /prices/:cents", price_everything) },
    )
  }
}

fn price_everything(
  caller: http.SignedIn<Text>,
  request: http.Request,
  cents: Int,
) -> http.Response {
  database.write(request, caller, (db, tx) => {
    db.tallies.put((tx.user_id, "values"), (db.tallies.get((tx.user_id, "values")) else 0) + 4_800)
    for key in db.entries.all().keys() {
      db.valuations.put(key, SavedValuation(key.0, Valuation { price: Money.units(cents) }))
    }

    http.empty(204)
  })
}

fn price_all_at(home: Household, dollars: Int) {
  kill()
  scenarios.start(["PRICING=yes"])
  expect home.ann.post("/prices/{dollars * 100}", "").status() == 204
  kill()
  scenarios.start(["PRICING=no"])
}

// The screen draws only the rows that are in view.
fn scroll_through(tab: BrowserTab, rows: [Text]) {
  expect rows_in(tab).first() == rows.first()
  tab.scroll_by(css("html"), 0.0, 1_000_000.0)
  expect becomes_true(5s, () => rows_in(tab).last() == rows.last())
}

test "an instalment of 4,800 rows has them all on the screen, on paper and in its download"
    with scenarios, test_tabs {
  set_time_limit(10m)
  scenarios.run(either_main, settings: scene_settings(), () => {
    home = Household()
    for number in 1..=4_800 { _ = home.jot(home.ann, home.kitchen, ["Thing {number}"]) }
    _ = home.recall(home.ann, home.kitchen, [])
    for (number, status, price, before) in [(1, "New", 10, 0), (2, "Changed", 12, 10)] {
      price_all_at(home, price)
      figures = [price, price, before, price - before].map(dollars => "{dollars}.00")
      shown = List.filled_by(
        4_800,
        at => "{at + 1}|{status}|Kitchen|Thing {at + 1}||1|${figures.join("|$")}",
      )

      tab = home.ann.open_tab("/houses/{home.id}/claim")
      scroll_through(tab, shown)
      for target in ["Record as sent", "Instalment {number}"] { tab.click(target) }
      scroll_through(tab, shown)

      tab.click("Download")
      expect sheet_rows(tab.downloads()[number - 1].text())[6..4_806]
        == shown.map(row => row.replace("|", ",").replace("$", ""))

      // A real browser prints only what's drawn already, though the one in a test draws more.
      expect tab.count(css(".printout tbody tr")) == 4_800
      tab.set_printing(true)
      expect rows_in(tab) == shown
      tab.set_printing(false)

      tab.resize(390, 800)
      tab.reload()
      scroll_through(tab, shown.map(row => "Line {row}"))
      tab.resize(1280, 800)  // The next tab opens at this size.
      tab.close()
    }
  })
}

// Showing the object that they'd make takes more steps than a scene allows a request, so
// test/large_house.py makes such a link on the built server.
test "4,800 ticks last through a search, and linking them all is asked about"
    with scenarios, test_tabs {
  set_time_limit(10m)
  scenarios.run(either_main, settings: scene_settings(), () => {
    home = Household()
    for number in 1..=4_800 { _ = home.jot(home.ann, home.kitchen, ["Thing {number}"]) }
    _ = home.recall(home.ann, home.kitchen, [])
    price_all_at(home, 10)
    tab = home.ann.open_tab("/houses/{home.id}/inventory")
    tab.resize(360, 800)
    tab.click("Select all rows shown")
    tab.scroll_by(css("html"), 0.0, 1_000_000.0)
    expect becomes_true(5s, () => tab.texts(css(".line-name")).last() == "Thing 4800")
    tab.type("Search the inventory", "4800")
    tab.click("Select Thing 4800")
    expect tab.is_visible("4,799 ticked")
    tab.click("Link as one object")
    expect tab.has_text(css("dialog"), "“Thing 1” stays, so the total falls by $47,980.00.")
    tab.click("Cancel")
    expect tab.is_visible("4,799 ticked")
  })
}
