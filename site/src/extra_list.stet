// The extra warranties that stand on an appliance, and the buttons that withdraw and put back one.
import icons { Icon }
import locale
import widgets/dialog
import ../../share/extra { Extra }
import ../../share/sale { Sale }
import ../../src/appliances { ShownAppliance, StandingExtra }
import ../../src/extras
import ./extra_dialog { ExtraDialog }
import ./wording

pub view ExtraList(appliance: ShownAppliance, may_change: Bool) {
  var is_adding = false

  <div class="card stack">
    <div class="row">
      <h2>"Extra warranties"</h2>
      if may_change {
        <button class="end" on.click={@is_adding = true}>
          <Icon name={icons.plus}/>"Add a warranty"
        </button>
      }
    </div>
    if appliance.extras.is_empty() {
      <p class="muted">"No maker's warranty or plan stands on this appliance."</p>
    } else {
      <ul class="list extras">
        for standing in appliance.extras {
          <li>
            <ExtraDetails standing={standing} sale={appliance.sale}/>
            if may_change {
              <WithdrawButton appliance_id={appliance.id} standing={standing}/>
            }
          </li>
        }
      </ul>
    }
  </div>
  if @is_adding {
    <ExtraDialog appliance={appliance} on.close={@is_adding = false}/>
  }
}

view ExtraDetails(standing: StandingExtra, sale: Sale) {
  live warranty = standing.terms.warranty(sale)

  <div>
    <strong>{standing.terms.name}</strong>
    <span>"{locale.date(@warranty.first_day)} through {locale.date(@warranty.last_day)}"</span>
    <small>{wording.extra_terms(standing.terms)}</small>
  </div>
}

view WithdrawButton(appliance_id: Text, standing: StandingExtra) {
  fn withdraw() {
    is_sure = await dialog.confirm(
      "Withdraw {standing.terms.name}?",
      detail: "It will cover nothing, not even faults that are already reported. An open quote that changes will need accepting again.",
      accept: "Yes, withdraw it",
      is_destructive: true,
    )

    if is_sure { await Server.extras.withdraw(appliance_id, standing.index) }
  }

  <button
    class="ghost small"
    aria-label="Withdraw {standing.terms.name}"
    on.click={await withdraw()}
  >
    "Withdraw"
  </button>
}

pub view PutBackButton(appliance_id: Text, index: Size, terms: Extra) {
  fn put_back() {
    is_sure = await dialog.confirm(
      "Put back {terms.name}?",
      detail: "It will stand as it did before, and also cover faults that were reported while it was withdrawn. An open quote that changes will need accepting again.",
      accept: "Yes, put it back",
    )

    if is_sure { await Server.extras.put_back(appliance_id, index) }
  }

  <button class="ghost small" aria-label="Put back {terms.name}" on.click={await put_back()}>
    "Put back"
  </button>
}
