// What a visitor sees in place of any screen that needs an account.
import icons { Icon }
import router
import ./sign_in { SignInForm }

pub view Welcome() {
  <main class="welcome">
    <div class="stack">
      <span class="emblem"><Icon name={icons.house_heart}/></span>
      <h1>"What was in the room?"</h1>
      <p class="lead">
        "After a fire, the insurer asks for a list of everything. Nobody can remember it all, but a family can come close."
      </p>
      <ol>
        <li>
          <strong>"Remember alone."</strong>
          "Each of you goes through the rooms and types what comes to mind."
        </li>
        <li>
          <strong>"Put the lists together."</strong>
          "The organizer links the entries that mean the same thing."
        </li>
        <li>
          <strong>"See what's still missing."</strong>
          "Where your lists barely overlap, there's probably more to remember."
        </li>
      </ol>
    </div>
    <div class="stack">
      if router.segments().first() == "join" {
        <p class="alert primary sign-in">
          "You've been invited to help. Create an account, or sign in if you have one."
        </p>
      }
      <SignInForm/>
    </div>
  </main>
}
