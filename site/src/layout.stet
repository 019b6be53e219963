// The frames that go around the screens.
import avatar { Avatar }
import icons { Icon }
import router
import widgets/dialog
import widgets/menus
import widgets/toasts
import ../../src/account
import ../../src/houses
import ./sign_in { SignInAgain }

// Goes around every screen.
pub view Layout(children: view()) {
  <title>"What Was in the Room"</title>
  if Server.session_ended { <SignInAgain/> }

  // An invisible screen keeps its typing and its scroll position.
  <div class.signed-out={Server.session_ended}>
    children()
    <dialog.ConfirmDialog/>
    <toasts.ToastList/>
  </div>

  // The last title wins, and the screen's may be private.
  if Server.session_ended { <title>"Sign in again"</title> }
}

// For the screens that need no account.
pub view VisitorLayout(children: view()) in Layout { <main class="flow narrow">children()</main> }

// For the screens that need an account, but aren't about one house.
pub view AccountLayout(children: view()) in Layout {
  live name = await Server.account.my_name()

  <div class="shell">
    <header>
      <a class="brand" href="/"><Icon name={icons.house_heart}/>"What Was in the Room"</a>
      <AccountMenu name={@name}/>
    </header>
    <main class="flow narrow">children()</main>
  </div>
}

pub view HouseLayout(house_id: Text, children: view()) at "/houses/{house_id}" in Layout {
  live name = await Server.account.my_name()
  live house = await Server.houses.one(house_id)

  // Shows what the rest of the family does meanwhile.
  task live { await Server.follow_changes() }

  <div class="shell">
    <header>
      <a class="brand" href="/">
        <Icon name={icons.house_heart}/>
        <span class="house-name">{@house.details.name}</span>
      </a>
      <nav aria-label="This house">
        <Section house_id={house_id} path="rooms" icon={icons.door_open} label="Rooms"/>
        <Section house_id={house_id} path="missing" icon={icons.scan_search} label="Missing"/>
        <Section
          house_id={house_id}
          path="inventory"
          icon={icons.clipboard_list}
          label="Inventory"
        />
        <Section house_id={house_id} path="claim" icon={icons.send} label="Claim"/>
        <Section house_id={house_id} path="family" icon={icons.users} label="Family"/>
        if @house.is_organizer {
          <Section house_id={house_id} path="details" icon={icons.settings_2} label="Details"/>
        }
      </nav>
      <AccountMenu name={@name}/>
    </header>
    <main class="flow">children()</main>
  </div>
}

view Section(house_id: Str, path: Str, icon: icons.Drawing, label: Str) {
  live is_current = router.segments().get(2) == path

  <a href="/houses/{house_id}/{path}" aria-current={if @is_current { "page" }}>
    <Icon name={icon}/>
    {label}
  </a>
}

view AccountMenu(name: Str) {
  <div class="row account">
    <menus.Menu class="ghost" aria-label="Your account">
      view label() {
        <Avatar name={name}/> <span class="wide-only own-name">{name}</span>
      }
      <menus.MenuLink href="/">"Your houses"</menus.MenuLink>
      <menus.MenuLink href="/account">"Password"</menus.MenuLink>
      <menus.MenuItem on.click={Server.sign_out("/")}>"Sign out"</menus.MenuItem>
    </menus.Menu>
  </div>
}

// An input and its label. If what's typed is refused, Stet puts the reason after the label, inside
// the div.
pub view Field(label: Str, ...input) {<div><label>{label} <input .../></label></div>}
