// What a visitor sees, at any address that needs an account.
import icons { Icon }
import ./sign_in { SignInForm }

pub view Welcome() {
  <main class="welcome">
    <div class="stack">
      <span class="kind-icon"><Icon name={icons.shield_check}/></span>
      <h1>"Which part is still covered?"</h1>
      <p>
        "Every part that we fit has a warranty of its own. Report a fault, see what's free and why, and decide before any work is done."
      </p>
      <p>"New here? Create an account with the email address that you gave at the shop."</p>
    </div>
    <SignInForm/>
  </main>
}
