// One repair: its fault, its quote and its history.
import locale
import ../../src/account
import ../../src/repairs
import ./appliance_card { KindIcon }
import ./layout { Shell }
import ./next_step { NextStep }
import ./quote_versions { QuoteVersions }
import ./repair_history { MessageForm, RepairHistory }

view RepairScreen(id: Text) at "/repairs/{id}" in Shell {
  live me = await Server.account.me()
  live repair = await Server.repairs.one(id)
  live sale = @repair.basis.sale
  var earlier_version: Int? = none

  <title>"Repair of {@sale.model}"</title>
  <header>
    <div class="titled">
      <KindIcon kind={@sale.kind}/>
      <hgroup>
        <h1>"Repair of " <a href="/appliances/{@repair.appliance_id}">{@sale.model}</a></h1>
        <p>"{@sale.owner_name} · {@sale.kind.label} · {@sale.serial}"</p>
      </hgroup>
    </div>
  </header>
  <NextStep repair={@repair} is_looking_back={@earlier_version is not none}/>
  <div class="with-aside">
    <div class="stack">
      <div class="card stack">
        <hgroup>
          <h2>"The fault"</h2>
          <p>
            "Reported on {locale.date(@repair.basis.day)}. Cover is judged on that day, however long the repair takes."
          </p>
        </hgroup>
        <p class="typed">{@repair.fault}</p>
      </div>
      if not @repair.quotes.is_empty() {
        <div class="card stack">
          <QuoteVersions repair={@repair} earlier={edit @earlier_version}/>
        </div>
      }
    </div>
    <aside class="card stack">
      <h2>"History"</h2>
      <RepairHistory events={@repair.events} time_zone={@me.time_zone}/>
      if @repair.stage.is_open { <MessageForm repair_id={id}/> }
    </aside>
  </div>
}
