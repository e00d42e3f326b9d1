// Where a repair stands, and the buttons that move it on.
import calls
import ../../src/answers
import ../../src/repairs { ShownRepair }
import ./step_buttons { CancelButton, CompleteButton, DeclineButton }
import ./wording { amount }

fn guidance(repair: ShownRepair) -> Text {
  version = repair.quotes.size
  acceptance: Text = if repair.steps.has(:accept) {
    "you accept"
  } else {
    "{repair.basis.sale.owner_name} accepts"
  }

  price = if repair.quotes.last() is some(quote) {
    amount(quote.to_pay(), quote.currency)
  } else {
    ""
  }

  match repair.stage {
    :reported => "A technician lists the parts and the work next."
    :quoted => "Quote {version} leaves {price} to pay. No work starts until {acceptance} it."
    :accepted =>
      "Quote {version} is accepted, with {price} to pay. A technician can now do the work."
    :declined => "Quote {version} can still be accepted or revised, until the repair is canceled."
    :completed => "The work in quote {version} is done, and its price is {price}."
    :canceled => "No work was done, and there's nothing to pay."
  }
}

// Nothing can be decided while an earlier quote is on the screen in place of the latest.
pub view NextStep(repair: ShownRepair, is_looking_back: Bool) {
  live decision = calls.deciding_on(Int(repair.quotes.size))

  <div class="next-step stage-{repair.stage.name}">
    <hgroup role="status"><h2>{repair.stage.label}</h2><p>{guidance(repair)}</p></hgroup>
    <div class="row">
      if repair.steps.has(:cancel) {
        <CancelButton repair={repair}/>
      }
      if repair.steps.has(:quote) {
        <a
          class="button"
          class.primary={repair.quotes.is_empty()}
          href="/repairs/{repair.id}/quote"
        >
          if repair.quotes.is_empty() { "Write a quote" } else { "Revise the quote" }
        </a>
      }
      if repair.steps.has(:decline) {
        <DeclineButton repair={repair} version={@decision.seen} disabled={is_looking_back}/>
      }
      if repair.steps.has(:accept) {
        <button
          class="primary"
          disabled={is_looking_back}
          on.click={await Server.answers.accept(repair.id, @decision.seen)}
        >
          "Accept the quote"
        </button>
      }
      if repair.steps.has(:complete) {
        <CompleteButton repair={repair} version={@decision.seen} disabled={is_looking_back}/>
      }
    </div>
  </div>
}
