// People cut addresses short, by hand or in a message that wraps.
import test_tabs { css }
import server/scenarios
import ./household { Household, invitation_code }
import ./main { play }

with scenarios

test "however much is cut off a screen's address, the page has a heading" with test_tabs {
  play(() => {
    home = Household()
    tab = home.ann.open_tab("/")
    for address in [
      "houses/{home.id}/rooms/{home.kitchen}/pass",
      "join/{home.id}/{invitation_code(home.ann, home.id)}",
    ] {
      var path = ""
      for segment in address.split('/') {
        path.add("/{segment}")
        for ending in ["", "/"] {
          tab.visit("{path}{ending}")
          expect tab.count(css("h1")) == 1
        }
      }
    }
  })
}
