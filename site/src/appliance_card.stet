// An appliance in brief, for its owner's first screen.
import icons { Icon }
import locale
import ../../share/sale { Kind }
import ../../src/appliances { ShownAppliance }
import ./cover_chart { CoverStatus, tracks }
import ./report_dialog { ReportDialog }

table icon_for(kind: Kind) -> icons.Drawing {
  :washer     => icons.washing_machine
  :dryer      => icons.wind
  :dishwasher => icons.utensils
  :fridge     => icons.refrigerator
  :oven       => icons.cooking_pot
  :microwave  => icons.microwave
  :other      => icons.plug
}

pub view KindIcon(kind: Kind) {
  <span class="kind-icon"><Icon name={icon_for(kind)}/></span>
}

pub view ApplianceCard(appliance: ShownAppliance) {
  live sale = appliance.sale
  var is_reporting = false

  <article class="card stack appliance-card">
    <div class="titled">
      <KindIcon kind={@sale.kind}/>
      <hgroup>
        <h3><a class="whole-card" href="/appliances/{appliance.id}">{@sale.model}</a></h3>
        <p>"{@sale.kind.label}, bought {locale.date(@sale.sold_on)}"</p>
      </hgroup>
    </div>
    <dl class="ledger">
      for i, track in tracks(appliance) key i {
        <div>
          <dt>{track.label}</dt>
          <dd><CoverStatus outlook={track.outlook}/></dd>
        </div>
      }
    </dl>
    <button aria-label="Report a fault in {@sale.model}" on.click={@is_reporting = true}>
      "Report a fault"
    </button>
  </article>
  if @is_reporting {
    <ReportDialog appliance_id={appliance.id} model={@sale.model} on.close={@is_reporting = false}/>
  }
}
