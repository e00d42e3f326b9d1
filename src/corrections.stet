// Correcting a sale. A wrong warranty period is often noticed only when a quote arrives, so open
// quotes are judged again.
import calls { Edit }
import server/backend { Tx, User }
import ../share/sale { Sale }
import ./access
import ./appliance { Correction }
import ./notices
import ./repair { Repair, Stamp }
import ./rules
import ./sales
import ./state { State }

export mutation correct_sale(
  user: User,
  edit db: State,
  edit tx: Tx,
  id: Text,
  sale: Edit<Sale>,
) -> Sale {
  access.permit(user, :sell)
  var appliance = access.appliance(db, user, id)
  corrected = sale.over(appliance.sale)
  if corrected == appliance.sale { return corrected }

  has_new_owner = corrected.owner_email != appliance.sale.owner_email
  if has_new_owner { access.permit_move(db, user, "{corrected.owner_email}") }
  sales.check_sale(db, id, corrected, db.dealer.day_at(tx.now))
  for repair_id in db.repair_ids(id) {
    check_agrees(access.repair(db, user, repair_id), appliance.sale, corrected)
  }

  appliance.corrections.push(Correction { was: appliance.sale, made: Stamp(tx) })
  appliance.sale = corrected
  db.put_appliance(id, appliance)
  if has_new_owner { notices.tell_owner(db, edit tx, :sale, id) }
  stamp = Stamp(tx, "The sale's record was corrected.")
  for repair_id in reissue_quotes(user, edit db, id, has_new_owner, stamp) {
    notices.tell_owner(db, edit tx, :quote, repair_id)
  }

  corrected
}

fn check_agrees(repair: Repair, was: Sale, corrected: Sale) {
  if repair.stage() is :canceled { return }
  if corrected.sold_on != was.sold_on and corrected.sold_on > repair.report.day {
    fail calls.invalid("A fault was reported before that day.", field: "sold_on")
  }

  if corrected.kind != was.kind and not repair.work().parts.is_empty() {
    fail calls.invalid("Parts have been quoted for it, so its kind can't change.", field: "kind")
  }
}

// Returns the ids of the repairs that have a new quote.
fn reissue_quotes(
  user: User,
  edit db: State,
  appliance_id: Str,
  has_new_owner: Bool,
  stamp: Stamp,
) -> List<Text> {
  claim db.differs_only_in_repairs(old db)
  claim if succeeds { rules.only_reissues(old db, db) }

  updates = db.repair_ids(appliance_id)
    .filter_map(id => some((copy id, try reissued(db, user, id, has_new_owner, stamp))))
  spec start = db
  prove every update in updates { rules.is_reissue(start, update.0, update.1) }
  for (id, repair) in updates {
    invariant rules.only_reissues(start, db)

    db.put_repair(id, repair)
  }

  updates.map(update => update.0)
}

// A new owner hasn't seen the quote, so they get a new version even if no line changes.
fn reissued(db: State, user: User, id: Str, has_new_owner: Bool, stamp: Stamp) -> Repair? {
  claim if succeeds and result is some(made) { rules.is_reissue(db, id, made) }

  var repair = access.repair(db, user, id)
  if repair.ending is not none { return none }
  latest = try repair.latest
  basis = access.appliance(db, user, repair.report.appliance_id).basis_for(repair.report)
  judged = basis.judge_again(latest.quote)
  if judged == latest.quote and not has_new_owner { return none }

  repair.offer(judged, stamp)
  repair
}
