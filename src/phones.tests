// Nothing scrolls sideways, down to 360 wide.
import test_tabs { BrowserTab, css, in_row }
import server/scenarios
import ../share/valuations { Valuation }
import ./household { Household, let_in }
import ./houses { HouseDetails }
import ./main { play }
import ./passes
import ./rooms { RoomDetails }
import ./state { ClaimNumber, EntryText, HouseName, Note, RoomName, Wording }

with scenarios, test_tabs

fn right_edge(tab: BrowserTab, target: Str) -> F64 {
  box = tab.bounding_box(target)
  box.x + box.width
}

test "a long name wraps, with its pencil, and is still on the first screen" {
  play(() => {
    home = Household()
    fridge = "Samsung stainless steel refrigerator with French doors and ice maker"
    home.value(home.ann, home.recall(home.ann, home.kitchen, [fridge]), Valuation { price: 2_000 })
    _ = home.recall(home.ann, home.kitchen, ["Ring"])
    tab = home.ann.open_tab("/houses/{home.id}/inventory")
    for width in [390, 360] {
      tab.resize(width, 800)
      for part in ["html", "div.inventory"] { expect not tab.overflows_horizontally(css(part)) }
      for target in ["Value {fridge}", in_row(fridge, css(".line-name > svg"))] {
        expect right_edge(tab, target) <= F64(width)
      }

      first = tab.bounding_box("Value {fridge}")
      expect first.y + first.height < tab.bounding_box(css("nav")).y
    }
  })
}

// Each of these could hide what's wider than itself, or scroll to it.
fn expect_to_fit(tab: BrowserTab) {
  for part in ["html", "main", "div.inventory", "div.inventory td", ".link-bar", "dialog"] {
    if tab.is_visible(css(part)) { expect not tab.overflows_horizontally(css(part)) }
  }
}

fn filled(word: Str, size: Size) -> Text { Text(word.repeat(size).first_bytes(size).trim()) }

test "the inventory fits with the longest words and figures, for an organizer or a relative" {
  set_time_limit(2m)
  play(() => {
    home = Household()
    word = each("W", "Oak ")
    home.set_details(home.ann, _ => HouseDetails {
      name: HouseName(filled(word, 80)),
      claim_number: ClaimNumber(filled(word, 60)),
      currency: :chf,
    })

    room =
      home.ann.send(Server.rooms.add(home.id, RoomDetails { name: RoomName(filled(word, 60)) }))
    relative = let_in(home.ann, home.id, "W".repeat(60))
    wording = Wording { text: EntryText(filled(word, 200)), note: Note(filled(word, 500)) }
    ids = [1, 2, 3].map(_ => relative.send(Server.passes.add(home.id, room, wording)))
    for person in [copy relative, copy home.ann] { _ = home.recall(person, room, []) }
    _ = home.jot(relative, room, ["Wok"])
    for at, id in ids {
      home.value(home.ann, [id], Valuation {
        quantity: 9_999,
        price: 10_000_000,
        is_left_off: at == 2,
      })
    }

    _ = home.record(home.ann)
    tabs = [copy relative, copy home.ann].map(it => it.open_tab("/houses/{home.id}/inventory"))
    for width in [360, 390, 600, 768, 780, 960, 1100, 1280] {
      for tab in tabs {
        tab.resize(width, 800)
        expect_to_fit(tab)
      }
    }

    tabs[1].resize(360, 800)
    for target in ["Select all rows shown", "Link as one object"] {
      tabs[1].click(target)
      expect_to_fit(tabs[1])
    }
  })
}
