// Ticks in the inventory last while it's searched, sorted and folded.
import random
import test_tabs { BrowserTab, css }
import server/scenarios { becomes_true, wait }
import ../share/money { Money }
import ../share/valuations { Valuation }
import ./household { Household }
import ./main { play }

with scenarios, test_tabs

const select_all = "Select all rows shown"

fn shown_in(tab: BrowserTab) -> List<Text> { tab.texts(css(".line-name")) }
fn bar_in(tab: BrowserTab) -> List<Text> { tab.texts(css(".link-bar p")) }

test "two objects that are found by different searches are linked" {
  play(() => {
    home = Household()
    _ = home.recall(home.ann, home.living_room, ["Sofa", "Lamp"])
    _ = home.recall(home.ann, home.garage, ["Davenport"])
    tab = home.ann.open_tab("/houses/{home.id}/inventory")
    tab.type("Search the inventory", "sofa")
    tab.click("Select Sofa")
    tab.type("Search the inventory", "davenport")
    tab.click(select_all)
    expect bar_in(tab) == ["2 ticked: Davenport + Sofa"]

    tab.click("Link as one object")
    tab.type("Search the inventory", "")
    expect shown_in(tab) == ["Sofa", "Lamp"]
    expect bar_in(tab).is_empty() and tab.count(css("input:checked")) == 0
  })
}

// Each run takes several seconds, in a real browser.
type Seed = Int where 0 <= it < 16

test "whatever is searched for, sorted or folded, the ticks are those that I made" (seed: Seed) {
  set_time_limit(2m)
  play(() => {
    var rng = random.new(seed), ticked = Set<Text>()
    home = Household()
    ids = home.recall(home.ann, home.kitchen, ["Red pan", "Blue pan", "Red mug"])
    _ = home.recall(home.ann, home.garage, ["Red bike", "Blue saw"])
    tab = home.ann.open_tab("/houses/{home.id}/inventory")
    for turn in 0..25 {
      shown = shown_in(tab)
      match rng.below(13) {
        0..=3 => tab.type("Search the inventory", ["", "red", "blue", "pan", "piano"][rng.below(5)])
        4 => tab.click(css("thead button", showing: "Object"))
        5 => if tab.count(css("table button[aria-expanded]", showing: "Kitchen")) == 1 {
          tab.click(css("table button[aria-expanded]", showing: "Kitchen"))
        }
        6 => if ticked.size > 0 {
          tab.click(css(".link-bar button", text: "Clear"))
          ticked = Set()
        }
        7 | 8 => if not shown.is_empty() {
          tab.click(select_all)
          were_ticked = shown.all(name => ticked.has(name))
          for name in shown {
            _ = if were_ticked { ticked.swap_remove(name) } else { ticked.add(name) }
          }
        }
        9 => {
          home.value(home.ann, [ids[turn % 3]], Valuation { price: Money.units(turn) })
          wait(2s)
        }
        else => if not shown.is_empty() {
          name = shown[rng.below(shown.size)]
          tab.click("Select {name}")
          _ = if ticked.has(name) { ticked.swap_remove(name) } else { ticked.add(name) }
        }
      }

      for name in shown_in(tab) { expect tab.is_checked("Select {name}") == ticked.has(name) }
      bar = bar_in(tab).first() else "0 ticked"
      expect bar.starts_with("{ticked.size} ticked") and ticked.keys().all(it => bar.contains(it))
    }
  })
}

test "Shift ticks a run of the rows that are shown" {
  play(() => {
    home = Household()
    _ = home.recall(home.ann, home.kitchen, ["Red pan", "Blue pan", "Red mug", "Red jug"])
    tab = home.ann.open_tab("/houses/{home.id}/inventory")
    tab.type("Search the inventory", "red")
    tab.click("Select Red pan")
    tab.key_down("shift")
    tab.click("Select Red jug")
    expect bar_in(tab) == ["3 ticked: Red pan + Red mug + Red jug"]
  })
}

test "an object that leaves the claim loses its tick, even while a search hides it" {
  play(() => {
    home = Household()
    ids = home.recall(home.ann, home.kitchen, ["Safe", "Wok"])
    tab = home.ann.open_tab("/houses/{home.id}/inventory")
    tab.click(select_all)
    tab.type("Search the inventory", "wok")
    expect tab.is_visible("2 ticked")
    for is_left_off in [true, false] {
      home.value(home.ann, ids[..1], Valuation { is_left_off })
      expect becomes_true(5s, () => tab.is_visible("Left off the claim") == is_left_off)
      expect tab.is_visible("1 ticked")
    }
  })
}
