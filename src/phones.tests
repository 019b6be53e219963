// Nothing scrolls sideways, down to 360 wide.
import test_tabs { BrowserTab, css, in_row }
import server/scenarios
import ./household { Household }
import ./main { play }
import ./state { Valuation }

with scenarios, test_tabs

fn right_edge(tab: BrowserTab, target: Str) -> F64 {
  box = tab.bounding_box(target)
  box.x + box.width
}

test "a long name wraps, with its pencil, and is still on the first screen" {
  play(() => {
    home = Household()
    fridge = "Samsung stainless steel refrigerator with French doors and ice maker"
    home.value(home.recall(home.ann, home.kitchen, [fridge]), Valuation { price: 2_000 })
    _ = home.recall(home.ann, home.kitchen, ["Ring"])
    tab = home.ann.open_tab("/houses/{home.id}/inventory")
    for width in [390, 360] {
      tab.resize(width, 800)
      for part in ["html", "div.inventory"] { expect not tab.overflows_horizontally(css(part)) }
      for target in ["Value {fridge}", in_row(fridge, css(".line-name > svg"))] {
        expect right_edge(tab, target) <= F64(width)
      }

      first = tab.bounding_box("Value {fridge}")
      expect first.y + first.height < tab.bounding_box(css("nav")).y
    }
  })
}
