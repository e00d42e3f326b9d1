// The corrections to an appliance's sale and the changes to its extras, and who made them.
import locale
import ../../src/appliances { ShownAppliance }
import ../../src/history { ExtraChange, ExtraStep }
import ./extra_list { PutBackButton }
import ./wording

data Entry { at: Moment, sentence: Text, detail: Text? = none, change: ExtraChange? = none }

table verb(step: ExtraStep) -> Str {
  :added     => "added"
  :withdrawn => "withdrew"
  :put_back  => "put back"
}

fn entries(appliance: ShownAppliance) -> List<Entry> {
  corrections = appliance.corrections.map(it => {
    Entry { at: it.at, sentence: "{it.who} changed {locale.list(it.changes)}." }
  })

  extras = appliance.extra_changes.map(it => Entry {
    at: it.at,
    sentence: "{it.who} {verb(it.what)} {it.terms.name}.",
    detail: wording.extra_terms(it.terms),
    change: it,
  })

  (corrections + extras).sorted_by(entry => entry.at)
}

pub view ApplianceHistory(appliance: ShownAppliance, time_zone: Str, may_change: Bool) {
  live all = entries(appliance)

  if @all.is_empty() { return }
  <div class="card stack">
    <h2>"History"</h2>
    <ul class="list appliance-history">
      for i, entry in @all key i {
        <li>
          <div>
            <span>{entry.sentence}</span>
            if entry.detail is some(detail) { <small>{detail}</small> }
            <small>{locale.date_time(entry.at, zone: time_zone)}</small>
          </div>
          if may_change and entry.change is some(change) and change.to_put_back is some(index) {
            <PutBackButton appliance_id={appliance.id} index={index} terms={change.terms}/>
          }
        </li>
      }
    </ul>
  </div>
}
