// Ticks in the inventory last while it's searched, sorted and folded.
import test_tabs { BrowserTab, css }
import server/scenarios
import ./household { Household }
import ./main { play }

with scenarios, test_tabs

fn bar_in(tab: BrowserTab) -> List<Text> { tab.texts(css(".link-bar p")) }

test "two objects that are found by different searches are linked" {
  play(() => {
    home = Household()
    _ = home.recall(home.ann, home.living_room, ["Sofa", "Lamp"])
    _ = home.recall(home.ann, home.garage, ["Davenport"])
    tab = home.ann.open_tab("/houses/{home.id}/inventory")
    tab.type("Search the inventory", "sofa")
    tab.click("Select Sofa")
    tab.type("Search the inventory", "davenport")
    tab.click(css("thead input[type=checkbox]"))
    expect bar_in(tab) == ["2 ticked: Davenport + Sofa"]

    tab.click("Link as one object")
    tab.type("Search the inventory", "")
    expect tab.texts(css(".line-name")) == ["Sofa", "Lamp"]
    expect bar_in(tab).is_empty() and tab.count(css("input:checked")) == 0
  })
}
