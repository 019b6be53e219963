// The page. Each screen is a view with an address, in one of the files that's imported here.
import calls { CallError }
import site
import ./layout { Layout }
import ./account_screen
import ./claim_screen
import ./details_screen
import ./family_screen
import ./gaps_screen
import ./houses_screen
import ./instalment_screen
import ./inventory_screen
import ./join_screen
import ./pass_screen
import ./people_screen
import ./reset_screens
import ./room_screen
import ./rooms_screen
import ./welcome { Welcome }

// The page's settings, which an ordinary app leaves as they are.
const config = site.Config {}

// This takes a screen's place if there's no such address, or if a query that the screen awaits is
// refused.
view ErrorPage(error: CallError) at else in Layout {
  // If a session has just ended, the layout is already offering a sign-in.
  if error.kind is :signed_out and not Server.session_ended {
    <Welcome/>
  } else {
    <div class="empty">
      <h1>{error.message}</h1>
      <a href="/">"Go to your houses"</a>
    </div>
  }
}
