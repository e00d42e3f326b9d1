// A repair in brief, for lists.
import fields
import time { Date }
import server/backend { User }
import ../share/money { Currency, Money }
import ../share/stage { Stage }
import ./access
import ./history
import ./state { State }

// The amounts are none before the first quote, and after a repair is canceled.
pub data RepairSummary {
  key id: Text,
  model: Text,
  serial: Text,
  owner: Text,
  fault: Text,
  reported_on: Date,
  stage: Stage,
  covered: Money?,
  to_pay: Money?,
  currency: Currency,
  owner_wrote_last: Bool,
}

pub RepairSummary is fields.Fields

pub fn RepairSummary.new(db: State, user: User, id: Str) -> RepairSummary {
  repair = access.repair(db, user, id)
  appliance = access.appliance(db, user, repair.report.appliance_id)
  sale = appliance.sale
  quote = if repair.stage() is :canceled { none } else { repair.latest?.quote }
  RepairSummary {
    id,
    model: sale.model,
    serial: sale.serial,
    owner: sale.owner_name,
    fault: history.fault(db, user, appliance, repair.report),
    reported_on: repair.report.day,
    stage: repair.stage(),
    covered: quote?.covered(),
    to_pay: quote?.to_pay(),
    currency: quote?.currency else db.dealer.currency,
    owner_wrote_last: repair.messages.last() is some(message)
      and db.owns(message.user_id, repair.report.appliance_id),
  }
}
