// Where a repair stands, and the buttons that move it on.
import calls
import ../../share/quote { Note }
import ../../src/answers
import ../../src/repairs { ShownRepair }
import ../../src/workshop
import ./known_quotes { known_quote }
import ./step_buttons { CancelButton, CompleteButton, DeclineButton }
import ./wording { amount }

fn guidance(repair: ShownRepair) -> Text {
  version = repair.quotes.size
  acceptance: Text = if repair.steps.has(:accept) {
    "you accept"
  } else {
    "{repair.basis.sale.owner_name} accepts"
  }

  price = if repair.quotes.last() is some(quote) {
    amount(quote.to_pay(), quote.currency)
  } else {
    ""
  }

  match repair.stage {
    :reported => "A technician lists the parts and the work next."
    :quoted => "Quote {version} leaves {price} to pay. No work starts until {acceptance} it."
    :accepted =>
      "Quote {version} is accepted, with {price} to pay. A technician can now do the work."
    :declined => "Quote {version} can still be accepted or revised, until the repair is canceled."
    :completed => "The work in quote {version} is done, and its price is {price}."
    :canceled => "No work was done, and there's nothing to pay."
  }
}

type Decision = accept | decline(Note) | complete(Note) | cancel(Note)

// A quote can't be answered or completed while an earlier one is on the screen in its place.
pub view NextStep(repair: ShownRepair, is_looking_back: Bool) {
  // `deciding_on` alone wouldn't stop a press if the screen had started over, or if the new quote
  // came with the reply to a save of the person's own.
  live known = known_quote(repair)
  live version = calls.deciding_on(@known.version)
  live stage = calls.deciding_on(repair.stage)

  fn decide(decision: Decision) {
    {
      match decision {
        :accept => await Server.answers.accept(repair.id, @version.seen)
        :decline(reason) => await Server.answers.decline(repair.id, @version.seen, reason)
        :complete(note) => await Server.workshop.complete(repair.id, @version.seen, note)
        :cancel(reason) =>
          await Server.repairs.cancel(repair.id, @stage.seen, @version.seen, reason)
      }
    } catch error {
      if error.code == "changed_elsewhere" {
        // The refusal can reach the page before the new quote does.
        @known.move_on((await Server.repairs.one(repair.id)).quotes.size)
      }

      fail error
    }
  }

  <div class="next-step stage-{repair.stage.name}">
    <hgroup role="status"><h2>{repair.stage.label}</h2><p>{guidance(repair)}</p></hgroup>
    <div class="row">
      if repair.steps.has(:cancel) {
        <CancelButton on.confirm={await decide(:cancel(value))}/>
      }
      if repair.steps.has(:quote) {
        <a
          class="button"
          class.primary={repair.quotes.is_empty()}
          href="/repairs/{repair.id}/quote"
        >
          if repair.quotes.is_empty() { "Write a quote" } else { "Revise the quote" }
        </a>
      }
      if repair.steps.has(:decline) {
        <DeclineButton disabled={is_looking_back} on.confirm={await decide(:decline(value))}/>
      }
      if repair.steps.has(:accept) {
        <button class="primary" disabled={is_looking_back} on.click={await decide(:accept)}>
          "Accept the quote"
        </button>
      }
      if repair.steps.has(:complete) {
        <CompleteButton
          repair={repair}
          disabled={is_looking_back}
          on.confirm={await decide(:complete(value))}
        />
      }
    </div>
  </div>
}
