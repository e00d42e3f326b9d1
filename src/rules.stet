// The rules on saved data, which `State.rules` lists. They're in rules/, by subject, and this file
// has what they share.
//
// Each rule is a function that compares the data before a change and after it, and nothing is saved
// unless it holds. One that ends in `keeps_rule` and `proved require` is also proved of every
// mutation, and one that ends in `guard_rule` is only checked. A rule's helper is public if a
// mutation's proof cites it.
part rules/accounts
part rules/desk
part rules/sales
part rules/extras
part rules/repairs
part rules/quotes
part rules/answers
part rules/fittings

import time { Date }
import server/private_rows { Private }
import server/saved_state { Checks, Tx }
import ./appliance { Appliance, RecordedExtra, Reversal }
import ./notices
import ./repair { Repair, Stamp }
import ./roles
import ./state { State }

// A rule has to read every owner's rows. The claim in main.stet stops any export from using this.
fn opened<T>(stored: Private<T>) -> read T {
  from stored

  stored.read(private_rows.read_as(stored.owner)) else never
}

fn appliance_in(state: State, id: Str) -> Appliance? { copy opened(try state.appliances.get(id)) }

// Tests each repair that was added or edited. A new one is compared with its bare report.
fn all_steps(before: State, after: State, is_allowed: fn(Repair, Repair) -> Bool) -> Bool {
  after.repairs.all_changes(before.repairs, (_, was, now) => {
    new_row = now else return true
    repair = opened(new_row)
    match was {
      some(old_row) => is_allowed(opened(old_row), repair)
      none => is_allowed(Repair { report: repair.report }, repair)
    }
  })
}
