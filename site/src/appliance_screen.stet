// One appliance, and what's still covered in it.
import locale
import ../../src/account
import ../../src/appliances { ShownAppliance }
import ../../src/history { ExtraChange, ExtraStep }
import ../../src/repairs
import ./appliance_card { KindIcon }
import ./cover_chart { CoverChart }
import ./extra_list { ExtraList, PutBackButton }
import ./layout { Shell }
import ./repair_list { RepairList }
import ./report_dialog { ReportDialog }
import ./wording

view ApplianceScreen(id: Text) at "/appliances/{id}" in Shell {
  live me = await Server.account.me()
  live appliance = await Server.appliances.one(id)
  live reported = await Server.repairs.of_appliance(id)
  live sale = @appliance.sale
  var is_reporting = false

  <title>{@sale.model}</title>
  <header>
    <div class="titled">
      <KindIcon kind={@sale.kind}/>
      <hgroup><h1>{@sale.model}</h1><p>{@sale.kind.label}</p></hgroup>
    </div>
    if @me.duties.has(:sell) {
      <a class="button" href="/appliances/{id}/correct">"Correct the sale"</a>
    }
    <button class="primary" on.click={@is_reporting = true}>"Report a fault"</button>
  </header>
  if @is_reporting {
    <ReportDialog appliance_id={id} model={@sale.model} on.close={@is_reporting = false}/>
  }
  <dl class="facts">
    <div><dt>"Owner"</dt><dd>{@sale.owner_name}</dd></div>
    <div><dt>"Email"</dt><dd>"{@sale.owner_email}"</dd></div>
    <div><dt>"Serial number"</dt><dd>{@sale.serial}</dd></div>
    <div><dt>"Sold on"</dt><dd>{locale.date(@sale.sold_on)}</dd></div>
  </dl>
  <div class="card stack">
    <h2>"What's still covered"</h2>
    <CoverChart appliance={@appliance}/>
  </div>
  <ExtraList appliance={@appliance} may_change={@me.duties.has(:sell)}/>
  <div class="card stack">
    <h2>"Repairs"</h2>
    if @reported.is_empty() {
      <p class="muted">"No fault has been reported."</p>
    } else {
      <RepairList repairs={@reported}/>
    }
  </div>
  <History appliance={@appliance} time_zone={@me.time_zone} may_change={@me.duties.has(:sell)}/>
}

data Entry { at: Moment, sentence: Text, detail: Text? = none, change: ExtraChange? = none }

table verb(step: ExtraStep) -> Str {
  :added     => "added"
  :withdrawn => "withdrew"
  :put_back  => "put back"
}

fn entries(appliance: ShownAppliance) -> List<Entry> {
  corrections = appliance.corrections.map(it => {
    Entry { at: it.at, sentence: "{it.who} changed {locale.list(it.changes)}." }
  })

  extras = appliance.extra_changes.map(it => Entry {
    at: it.at,
    sentence: "{it.who} {verb(it.what)} {it.terms.name}.",
    detail: wording.extra_terms(it.terms),
    change: it,
  })

  (corrections + extras).sorted_by(entry => entry.at)
}

view History(appliance: ShownAppliance, time_zone: Str, may_change: Bool) {
  live all = entries(appliance)

  if @all.is_empty() { return }
  <div class="card stack">
    <h2>"History"</h2>
    <ul class="list corrections">
      for i, entry in @all key i {
        <li>
          <div>
            <span>{entry.sentence}</span>
            if entry.detail is some(detail) { <small>{detail}</small> }
            <small>{locale.date_time(entry.at, zone: time_zone)}</small>
          </div>
          if may_change and entry.change is some(change) and change.to_put_back is some(index) {
            <PutBackButton appliance_id={appliance.id} index={index} terms={change.terms}/>
          }
        </li>
      }
    </ul>
  </div>
}
