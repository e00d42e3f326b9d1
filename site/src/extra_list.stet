// The extra warranties that stand on an appliance.
import locale
import widgets/dialog
import ../../share/sale { Sale }
import ../../src/appliances { ShownAppliance, StandingExtra }
import ../../src/extras
import ./wording

pub view ExtraList(appliance: ShownAppliance, may_change: Bool) {
  <div class="card stack">
    <h2>"Extra warranties"</h2>
    if appliance.extras.is_empty() {
      <p class="muted">"There's no longer warranty from the maker, and no plan."</p>
    } else {
      <ul class="list extras">
        for standing in appliance.extras {
          <li>
            <ExtraDetails standing={standing} sale={appliance.sale}/>
            if may_change { <WithdrawButton appliance_id={appliance.id} standing={standing}/> }
          </li>
        }
      </ul>
    }
  </div>
}

view ExtraDetails(standing: StandingExtra, sale: Sale) {
  live warranty = standing.terms.warranty(sale)

  <div>
    <strong>{standing.terms.name}</strong>
    <span>"{locale.date(@warranty.first_day)} through {locale.date(@warranty.last_day)}"</span>
    <small>{wording.extra_terms(standing.terms)}</small>
  </div>
}

view WithdrawButton(appliance_id: Text, standing: StandingExtra) {
  fn withdraw() {
    is_sure = await dialog.confirm(
      "Withdraw {standing.terms.name}?",
      detail: "It will cover nothing, not even faults that are already reported. An open quote that changes will need accepting again. This can't be undone.",
      accept: "Yes, withdraw it",
      is_destructive: true,
    )

    if is_sure { await Server.extras.withdraw(appliance_id, standing.index) }
  }

  <button class="ghost small" aria-label="Withdraw {standing.terms.name}" on.click={await withdraw()}>
    "Withdraw"
  </button>
}
