// The first screen.
import icons { Icon }
import ./appliance_card { ApplianceCard }
import ../../src/account
import ../../src/appliances
import ./layout { Shell }

view HomeScreen() at "/" in Shell {
  live me = await Server.account.me()
  live own = await Server.appliances.mine()

  <header>
    <h1>"Your appliances"</h1>
    if @me.duties.has(:sell) {
      <a class="button primary" href="/appliances/new"><Icon name={icons.plus}/>"Record a sale"</a>
    }
  </header>
  if @own.is_empty() {
    <p class="empty">
      "No sale is recorded for {@me.email}. If you gave the shop another address, sign in with that one, or ask them to correct it."
    </p>
  }
  <div class="cards">
    for appliance in @own { <ApplianceCard appliance={appliance}/> }
  </div>
}
