// Where a repair stands, and the buttons that move it on.
import calls
import ../../src/access { Step }
import ../../src/workshop
import ../../src/answers
import ./note_dialog { NoteDialog }
import ./wording { amount }
import ../../src/repairs { ShownRepair }

fn guidance(repair: ShownRepair) -> Text {
  version = repair.quotes.size
  acceptance: Text = if repair.steps.has(:accept) {
    "you accept"
  } else {
    "{repair.basis.sale.owner_name} accepts"
  }

  price = if repair.quotes.last() is some(quote) {
    amount(quote.to_pay(), quote.currency)
  } else {
    ""
  }

  match repair.stage {
    :reported => "A technician lists the parts and the work next."
    :quoted => "Quote {version} leaves {price} to pay. No work starts until {acceptance} it."
    :accepted =>
      "Quote {version} is accepted, with {price} to pay. A technician can now do the work."
    :declined => "Quote {version} can still be accepted or revised, until the repair is canceled."
    :completed => "The work in quote {version} is done, and its price is {price}."
    :canceled => "No work was done, and there's nothing to pay."
  }
}

// Nothing can be decided while an earlier quote is on the screen in place of the latest.
pub view NextStep(repair: ShownRepair, is_looking_back: Bool) {
  live decision = calls.deciding_on(Int(repair.quotes.size))
  live cancellation = calls.deciding_on(repair.stage)
  var asking: Step? = none

  <div class="next-step stage-{repair.stage.name}">
    <hgroup role="status"><h2>{repair.stage.label}</h2><p>{guidance(repair)}</p></hgroup>
    <div class="row">
      if repair.steps.has(:cancel) {
        <button class="ghost" on.click={@asking = :cancel}>"Cancel the repair"</button>
      }
      if repair.steps.has(:quote) {
        <a
          class="button"
          class.primary={repair.quotes.is_empty()}
          href="/repairs/{repair.id}/quote"
        >
          if repair.quotes.is_empty() { "Write a quote" } else { "Revise the quote" }
        </a>
      }
      if repair.steps.has(:decline) {
        <button disabled={is_looking_back} on.click={@asking = :decline}>"Decline"</button>
      }
      if repair.steps.has(:accept) {
        <button
          class="primary"
          disabled={is_looking_back}
          on.click={await Server.answers.accept(repair.id, @decision.seen)}
        >
          "Accept the quote"
        </button>
      }
      if repair.steps.has(:complete) {
        <button class="primary" disabled={is_looking_back} on.click={@asking = :complete}>
          "Complete the repair"
        </button>
      }
    </div>
  </div>

  if @asking == :decline {
    <NoteDialog
      title="Decline this quote?"
      label="Your reason (optional)"
      accept="Decline the quote"
      on.accept={await Server.answers.decline(repair.id, @decision.seen, value)}
      on.close={@asking = none}
    >
      <p>"No work will be done, even what's covered. A technician may send you another quote."</p>
    </NoteDialog>
  }

  if @asking == :cancel {
    <NoteDialog
      title="Cancel this repair?"
      label="The reason (optional)"
      accept="Yes, cancel it"
      on.accept={await Server.repairs.cancel(repair.id, @cancellation.seen, value)}
      on.close={@asking = none}
    >
      <p>
        "It can't be reopened. If the fault is reported again, its cover will be judged on that later day."
      </p>
    </NoteDialog>
  }

  if @asking == :complete {
    <NoteDialog
      title="Is all the work in quote {repair.quotes.size} done?"
      label="A note for the owner (optional)"
      accept="Yes, it's done"
      on.accept={await Server.workshop.complete(repair.id, @decision.seen, value)}
      on.close={@asking = none}
    >
      <p>"This can't be undone. If the work turned out differently, revise the quote first."</p>
      <ul>
        for part in repair.quotes.last()?.parts() else [] {
          <li>"{part.name} starts its {part.warranty_days}-day warranty today."</li>
        }
      </ul>
    </NoteDialog>
  }
}
