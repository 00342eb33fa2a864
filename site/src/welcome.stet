// What someone sees before they've signed in.
import ../../share/designs { DesignSize }
import ./hand { Hand }
import ./sign_in { SignInForm }

pub view Welcome() {
  <Doorway>
    view greeting() {
      <h1>"Henna for Every Guest"</h1>
      <p>
        "A sitting list for the bride's henna night. Her time is kept whole, and when the evening fills up, the largest guest designs step down a size so that everyone gets a turn."
      </p>
    }
    <SignInForm/>
  </Doorway>
}

// A greeting on a green panel, beside the way in.
pub view Doorway(greeting: view(), children: view()) {
  <main class="doorway">
    <div class="festive greeting">
      <div class="hands">
        for size in DesignSize.all key size {
          <div style.flex-grow="{size.rank() + 4}"><Hand size={size}/></div>
        }
      </div>
      greeting()
    </div>
    <div>children()</div>
  </main>
}
