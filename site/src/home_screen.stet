// The first screen.
import icons { Icon }
import ../../src/account
import ../../src/appliances
import ./layout { Shell }

view HomeScreen() at "/" in Shell {
  live me = await Server.account.me()
  live own = await Server.appliances.mine()

  <header>
    <h1>"Your appliances"</h1>
    if @me.duties.has(:sell) {
      <a class="button primary" href="/appliances/new"><Icon name={icons.plus}/>"Record a sale"</a>
    }
  </header>
  <ul class="list">
    for appliance in @own { <li>{appliance.sale.model}</li> }
  </ul>
}
