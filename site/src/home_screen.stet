// The first screen: the open repairs for staff, and anyone's own appliances.
import icons { Icon }
import ../../src/account
import ../../src/appliances
import ../../src/repairs
import ./appliance_card { ApplianceCard }
import ./board { Board }
import ./layout { Shell }
import ./repair_list { RepairList }

view HomeScreen() at "/" in Shell {
  live me = await Server.account.me()
  live own = await Server.appliances.mine()
  live under_way = await Server.repairs.mine_open()

  if @me.duties.has(:serve) {
    <header>
      <hgroup>
        <h1>"Open repairs"</h1><p>"The oldest report is at the top of each column."</p>
      </hgroup>
      if @me.duties.has(:sell) {
        <a class="button primary" href="/appliances/new">
          <Icon name={icons.plus}/>"Record a sale"
        </a>
      }
    </header>
    if @me.duties.has(:manage) and @me.is_new_desk {
      <p class="alert">
        <span>
          "Before you begin, choose your name, time zone and currency in "
          <a href="/settings">"the settings"</a> "."
        </span>
      </p>
    }
    <Board/>
    if not @own.is_empty() { <h2>"Your own appliances"</h2> }
  } else {
    <header>
      <hgroup>
        <h1>"Your appliances"</h1><p>"Open one to see its warranties and its past repairs."</p>
      </hgroup>
    </header>
    if @own.is_empty() {
      <p class="empty">
        "No sale is recorded for {@me.email}. If you gave the shop another address, sign in with that one, or ask them to correct it."
      </p>
    }
  }

  if not @under_way.is_empty() {
    <div class="card stack"><h2>"Repairs under way"</h2><RepairList repairs={@under_way}/></div>
  }
  <div class="cards">
    for appliance in @own { <ApplianceCard appliance={appliance}/> }
  </div>
}
