// Where a repair stands, and the buttons that move it on.
import ../../src/repairs { ShownRepair }

fn guidance(repair: ShownRepair) -> Text {
  (owner, version) = (repair.basis.sale.owner_name, repair.quotes.size)
  match repair.stage {
    :reported => "A technician lists the parts and the work next."
    :quoted => "Nothing is repaired until {owner} accepts quote {version}."
    :accepted => "Quote {version} is accepted, so a technician can do the work."
    :declined => "Quote {version} can still be accepted or revised, until the repair is canceled."
    :completed => "The work in quote {version} is done."
    :canceled => "No work was done, and there's nothing to pay."
  }
}

pub view NextStep(repair: ShownRepair) {
  <div class="next-step stage-{repair.stage.name}">
    <hgroup role="status"><h2>{repair.stage.label}</h2><p>{guidance(repair)}</p></hgroup>
    <div class="row">
      if repair.steps.has(:quote) {
        <a
          class="button"
          class.primary={repair.quotes.is_empty()}
          href="/repairs/{repair.id}/quote"
        >
          if repair.quotes.is_empty() { "Write a quote" } else { "Revise the quote" }
        </a>
      }
    </div>
  </div>
}
