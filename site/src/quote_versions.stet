// A repair's latest quote, with a tab for each version before it.
import widgets/tabs
import ../../src/repairs { ShownRepair }
import ./quote_sheet { QuoteSheet }
import ./wording

// `earlier` is the version that the person has turned back to, if they have.
pub view QuoteVersions(repair: ShownRepair, edit earlier: Int?) {
  live latest = repair.quotes.size
  live shown = @earlier else @latest

  if @latest == 1 {
    <h2>"Quote 1"</h2>
    <QuoteSheet quote={repair.quotes[0]} reported_on={repair.basis.day}/>
  } else {
    <tabs.Tabs
      id="versions"
      aria-label="Versions of the quote"
      items={List.filled_by(@latest, i => Int(@latest - i))}
      selected={@shown}
      on.select={@earlier = if value < @latest { value } else { none }}
    >
      view label(version) { "Quote {version}" }
    </tabs.Tabs>
    <tabs.Panel id="versions" class="stack">
      if @shown < @latest {
        <p class="alert">"This quote has been replaced, and no answer to it counts any more."</p>
      } else if repair.stage is :quoted | :declined {
        <Changes repair={repair}/>
      }
      <QuoteSheet quote={repair.quotes[@shown - 1]} reported_on={repair.basis.day}/>
    </tabs.Panel>
  }
}

// The owner may have missed some versions, so this is the last that they answered, if any.
fn version_to_compare(repair: ShownRepair) -> Int {
  answered = repair.events.filter_map(entry => match entry.what {
    :accepted(version) | :declined(version) if version < repair.quotes.size => some(version)
    else => none
  })

  answered.max() else (repair.quotes.size - 1)
}

view Changes(repair: ShownRepair) {
  live since = version_to_compare(repair)
  live changes = wording.changes(repair.quotes[@since - 1], repair.quotes[repair.quotes.size - 1])

  <div class="alert warning">
    <div class="changes">
      <strong>"This replaces quote {@since}, and needs its own acceptance."</strong>
      <ul>
        for i, change in @changes key i { <li>{change}</li> }
      </ul>
    </div>
  </div>
}
