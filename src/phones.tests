// The screens on a phone. Nothing scrolls sideways, down to 360 wide.
import test_tabs { BrowserTab, css, in_row }
import server/scenarios
import ../share/valuations { Description, Valuation }
import ./household { Household, let_in }
import ./houses { HouseDetails }
import ./main { play }
import ./passes
import ./priced_kitchen { PricedKitchen }
import ./rooms { RoomDetails }
import ./row_readers { rows_in }
import ./state { ClaimNumber, EntryDetails, EntryText, HouseName, RoomName, Wording }

with scenarios, test_tabs

// ## The inventory

fn right_edge(tab: BrowserTab, target: Str) -> F64 {
  box = tab.bounding_box(target)
  box.x + box.width
}

test "a long name wraps, with its pencil, and is still on the first screen" {
  play(() => {
    home = Household()
    fridge = "Samsung stainless steel refrigerator with French doors and ice maker"
    home.value(home.ann, home.recall(home.ann, home.kitchen, [fridge]), Valuation { price: 2_000 })
    _ = home.recall(home.ann, home.kitchen, ["Ring"])
    tab = home.ann.open_tab("/houses/{home.id}/inventory")
    for width in [390, 360] {
      tab.resize(width, 800)
      for part in ["html", "div.inventory"] { expect not tab.overflows_horizontally(css(part)) }
      for target in ["Value {fridge}", in_row(fridge, css(".line-name > svg"))] {
        expect right_edge(tab, target) <= F64(width)
      }

      first = tab.bounding_box("Value {fridge}")
      expect first.y + first.height < tab.bounding_box(css("nav")).y
    }
  })
}

test "on a phone, the inventory's first object is on the first screen, and the claim fits across" {
  play(() => {
    PricedKitchen { home, kettle, .. } = PricedKitchen.sent_once()

    // The notice is longest with a half-typed list too.
    if each(false, true) { _ = home.jot(home.cy, home.kitchen, ["Wok"]) }
    tab = home.ann.open_tab("/houses/{home.id}/inventory")
    expect tab.has_text(css(".omissions"), "Garage")
    for width in [360, 390] {
      tab.resize(width, 800)
      first = tab.bounding_box("Value Table")
      expect first.y + first.height < tab.bounding_box(css("nav")).y
    }

    home.value(home.ann, kettle, Valuation {
      description: Description("W".repeat(200)),
      quantity: 9_999,
      price: 10_000_000,
    })

    for link in ["Claim", "Instalment 1"] {
      tab.click(link)
      for part in ["html", "nav", "div.sheet"] { expect not tab.overflows_horizontally(css(part)) }
    }

    tab.resize(780, 800)
    expect not tab.overflows_horizontally(css("html"))
  })
}

// Each of these could hide what's wider than itself, or scroll to it.
fn expect_to_fit(tab: BrowserTab) {
  for part in ["html", "main", "div.inventory", "div.inventory td", ".link-bar", "dialog"] {
    if tab.is_visible(css(part)) { expect not tab.overflows_horizontally(css(part)) }
  }
}

fn filled(word: Str, size: Size) -> Text { Text(word.repeat(size).first_bytes(size).trim()) }

test "the inventory fits with the longest words and figures, for an organizer or a relative" {
  set_time_limit(2m)
  play(() => {
    home = Household()
    word = each("W", "Oak ")
    home.set_details(home.ann, _ => HouseDetails {
      name: HouseName(filled(word, 80)),
      claim_number: ClaimNumber(filled(word, 60)),
      currency: :chf,
    })

    room =
      home.ann.send(Server.rooms.add(home.id, RoomDetails { name: RoomName(filled(word, 60)) }))
    relative = let_in(home.ann, home.id, "W".repeat(60))
    wording = Wording {
      text: EntryText(filled(word, 200)),
      details: EntryDetails(filled(word, 500)),
    }

    ids = [1, 2, 3].map(_ => relative.send(Server.passes.add(home.id, room, wording)))
    for person in [copy relative, copy home.ann] { _ = home.recall(person, room, []) }
    _ = home.jot(relative, room, ["Wok"])
    for at, id in ids {
      home.value(home.ann, [id], Valuation {
        quantity: 9_999,
        price: 10_000_000,
        is_left_off: at == 2,
      })
    }

    _ = home.record(home.ann)
    tabs = [copy relative, copy home.ann].map(it => it.open_tab("/houses/{home.id}/inventory"))
    for width in [360, 390, 600, 768, 780, 960, 1100, 1280] {
      for tab in tabs {
        tab.resize(width, 800)
        expect_to_fit(tab)
      }
    }

    tabs[1].resize(360, 800)
    for target in ["Select all rows shown", "Link as one object"] {
      tabs[1].click(target)
      expect_to_fit(tabs[1])
    }
  })
}

// ## The claim

// How many lines of text fit in each row, going by the height of a line number.
fn lines_per_row(tab: BrowserTab) -> List<F64> {
  line_height = tab.bounding_boxes(css("div.sheet td"))[0].height
  tab.bounding_boxes(css("div.sheet td")).chunks(10).map(cells => {
    top = cells.map(cell => cell.y).min() else panic("it has cells")
    bottom = cells.map(cell => cell.y + cell.height).max() else panic("it has cells")
    ((bottom - top) / line_height).round()
  })
}

test "on a phone, the largest payment fits across, and a row takes five lines at most" {
  play(() => {
    PricedKitchen { home, mixer, .. } = PricedKitchen.sent_once()
    home.enter_paid(home.ann, 10_000_000)
    tab = home.ann.open_tab("/")
    tab.resize(390, 800)
    expect tab.is_visible("Paid ahead: $9,997,790.00")
    for link in ["Open Elm Street", "Claim", "Instalment 1"] {
      expect not tab.overflows_horizontally(css("html"))
      tab.click(link)
    }

    expect rows_in(tab) == [
      "Line 1|New|Kitchen|Table||1|$900.00|$900.00|$0.00|$900.00",
      "Line 2|New|Kitchen|Safe||1|$500.00|$500.00|$0.00|$500.00",
      "Line 3|New|Kitchen|Chairs||6|$85.00|$510.00|$0.00|$510.00",
      "Line 4|New|Kitchen|Mixer||1|$300.00|$300.00|$0.00|$300.00",
    ]

    expect lines_per_row(tab) == [4.0, 4.0, 4.0, 4.0]

    // The next instalment has the longest figures, and a row with details.
    home.value(home.ann, mixer, Valuation { quantity: 9_999, price: 10_000_000 })
    wording = Wording { text: "Dresser", details: "Pine, from Gran" }
    dresser = home.ann.send(Server.passes.add(home.id, home.kitchen, wording))
    _ = home.recall(home.ann, home.kitchen, [])
    home.value(home.ann, [dresser], Valuation { price: 1_250 })
    tab.click("Claim")
    expect lines_per_row(tab) == [5.0, 4.0]

    _ = home.record(home.ann)
    home.set_details(home.ann, it => HouseDetails { ..it, name: HouseName("W".repeat(80)) })
    for address in ["/houses/{home.id}/claim", "/"] {
      tab.visit(address)
      expect tab.screen().contains("$99,980,003,160.00")
      expect not tab.overflows_horizontally(css("html"))
    }
  })
}
