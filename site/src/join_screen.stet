// Where an invitation link leads.
import icons { Icon }
import router
import ../../src/family
import ./layout { AccountLayout }

view JoinScreen(house_id: Text, code: Text) at "/join/{house_id}/{code}" in AccountLayout {
  live invitation = await Server.family.invitation(house_id, code)

  <title>"Your invitation"</title>
  <div class="card stack">
    <span class="emblem"><Icon name={icons.house}/></span>
    <h1>"Help remember {@invitation.house_name}"</h1>
    <p>
      "You'll go through the rooms on your own, typing whatever you remember. Once you finish a room, you'll see what the others remembered there. You can stop and come back at any time."
    </p>
    <div class="row">
      <button
        class="primary"
        on.click={
          await Server.family.accept(house_id, code)
          router.replace("/houses/{house_id}/rooms")
        }
      >
        if @invitation.is_accepted { "Open the house" } else { "Join the family" }
      </button>
    </div>
  </div>
}
