// One appliance, and what's still covered in it.
import locale
import ../../src/account
import ../../src/appliances
import ../../src/repairs
import ./appliance_card { KindIcon }
import ./appliance_history { ApplianceHistory }
import ./cover_chart { CoverChart }
import ./extra_list { ExtraList }
import ./layout { Shell }
import ./repair_list { RepairList }
import ./report_dialog { ReportDialog }

view ApplianceScreen(id: Text) at "/appliances/{id}" in Shell {
  live me = await Server.account.me()
  live appliance = await Server.appliances.one(id)
  live reported = await Server.repairs.of_appliance(id)
  live sale = @appliance.sale
  var is_reporting = false

  <title>{@sale.model}</title>
  <header>
    <div class="titled">
      <KindIcon kind={@sale.kind}/>
      <hgroup><h1>{@sale.model}</h1><p>{@sale.kind.label}</p></hgroup>
    </div>
    if @me.duties.has(:sell) {
      <a class="button" href="/appliances/{id}/correct">"Correct the sale"</a>
    }
    <button class="primary" on.click={@is_reporting = true}>"Report a fault"</button>
  </header>
  if @is_reporting {
    <ReportDialog appliance_id={id} model={@sale.model} on.close={@is_reporting = false}/>
  }
  <dl class="facts">
    <div><dt>"Owner"</dt><dd>{@sale.owner_name}</dd></div>
    <div><dt>"Email"</dt><dd>"{@sale.owner_email}"</dd></div>
    <div><dt>"Serial number"</dt><dd>{@sale.serial}</dd></div>
    <div><dt>"Sold on"</dt><dd>{locale.date(@sale.sold_on)}</dd></div>
  </dl>
  <div class="card stack">
    <h2>"What's still covered"</h2>
    <CoverChart appliance={@appliance}/>
  </div>
  <ExtraList appliance={@appliance} may_change={@me.duties.has(:sell)}/>
  <div class="card stack">
    <h2>"Repairs"</h2>
    if @reported.is_empty() {
      <p class="muted">"No fault has been reported."</p>
    } else {
      <RepairList repairs={@reported}/>
    }
  </div>
  <ApplianceHistory
    appliance={@appliance}
    time_zone={@me.time_zone}
    may_change={@me.duties.has(:sell)}
  />
}
