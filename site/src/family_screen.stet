// The people who are remembering a house, and the link that invites more.
import avatar { Avatar }
import browser { window }
import icons { Icon }
import widgets/dialog
import widgets/menus
import widgets/toasts
import ../../src/family { Person }
import ./layout { HouseLayout }

view FamilyScreen(house_id: Text) at "/houses/{house_id}/family" in HouseLayout {
  live everyone = await Server.family.list(house_id)

  <title>"Family"</title>
  <hgroup>
    <h1>"Family"</h1>
    <p>"Everyone remembers different things, so ask anyone who knew the house well."</p>
  </hgroup>
  <div class="columns">
    <ul class="list people">
      for person in @everyone.people { <PersonRow house_id={house_id} person={person}/> }
    </ul>
    <div>
      if @everyone.invitation_code is some(code) {
        <InvitationCard house_id={house_id} code={code}/>
      } else {
        <p class="card muted">
          "To bring someone else in, ask an organizer to send them the link."
        </p>
      }
    </div>
  </div>
}

view PersonRow(house_id: Text, person: Person) {
  <li>
    <Avatar name={person.name}/>
    <div>
      <strong>
        {person.name} if person.is_me { " (you)" }
      </strong>
      <small>
        if person.role is :organizer { "Organizer" } else { "Relative" }
      </small>
    </div>
    if person.may_change { <PersonMenu house_id={house_id} person={person}/> }
  </li>
}

view PersonMenu(house_id: Text, person: Person) {
  action remove() {
    skip if running

    detail = "The lists that they've finished stay in the inventory. The invitation link will be replaced, so that they can't use it again."
    if await dialog.confirm(
      "Remove {person.name}?",
      detail,
      accept: "Remove",
      is_destructive: true,
    ) {
      await Server.family.remove(house_id, person.id)
    }
  }

  <menus.Menu class="ghost icon" aria-label="Options for {person.name}">
    view label() { <Icon name={icons.ellipsis}/> }
    if person.role is :organizer {
      <menus.MenuItem on.click={Server.family.set_role(house_id, person.id, :relative)}>
        "Make an ordinary relative"
      </menus.MenuItem>
    } else {
      <menus.MenuItem on.click={Server.family.set_role(house_id, person.id, :organizer)}>
        "Make an organizer too"
      </menus.MenuItem>
    }
    <menus.MenuItem on.click={remove()}>"Remove from this house"</menus.MenuItem>
  </menus.Menu>
}

view InvitationCard(house_id: Text, code: Text) {
  var origin = ""
  live link = "{@origin}/join/{house_id}/{code}"

  task read_origin { @origin = window.location.origin }

  action copy_link() {
    skip if running

    if await Clipboard.write(@link) {
      toasts.show("The link is copied.", kind: :success)
    } else {
      toasts.show("The link couldn't be copied. Select it and copy it yourself.", kind: :warning)
    }
  }

  action replace_link() {
    skip if running

    detail = "The old one will stop working. Everyone who has joined stays."
    if await dialog.confirm("Replace the link?", detail, accept: "Replace") {
      await Server.family.replace_link(house_id)
    }
  }

  <div class="card stack">
    <h2>"Invite a relative"</h2>
    <p class="muted">"Anyone who has this link can join, so send it only to the family."</p>
    <input aria-label="Invitation link" readonly value={@link} data-never-store=""/>
    <div class="row">
      <button class="primary" on.click={copy_link()}><Icon name={icons.link}/>"Copy link"</button>
      <button class="ghost" on.click={replace_link()}>"Replace link"</button>
    </div>
  </div>
}
