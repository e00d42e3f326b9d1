// Correcting a sale. A wrong warranty period is often noticed only when a quote arrives, so open
// quotes are judged again.
import calls { Edit }
import server/backend { Tx, User }
import ../share/sale { Sale }
import ./access
import ./appliance { Correction }
import ./notices
import ./repair { Repair, Stamp }
import ./rules
import ./sales
import ./state { State }

export mutation correct_sale(
  user: User,
  edit db: State,
  edit tx: Tx,
  id: Text,
  sale: Edit<Sale>,
) -> Sale {
  spec start = db
  access.permit(user, :sell)
  var appliance = access.appliance(db, user, id)
  spec was = appliance
  corrected = sale.over(appliance.sale)
  if corrected == appliance.sale { return corrected }

  has_new_owner = corrected.owner_email != appliance.sale.owner_email
  if has_new_owner { access.permit_move(db, user, "{corrected.owner_email}") }
  sales.check_sale(db, id, corrected, db.dealer.day_at(tx.now), saved_date: appliance.sale.sold_on)
  for repair_id in db.repair_ids(id) {
    check_agrees(access.repair(db, user, repair_id), appliance.sale, corrected)
  }

  if corrected.kind != appliance.sale.kind and appliance.names_any_part() {
    fail calls.invalid(
      "An extra warranty names its parts, so its kind can't change.",
      field: "kind",
    )
  }

  former_address = "{appliance.sale.owner_email}"
  made = db.stamp(tx, id)
  appliance.corrections.push(Correction { was: appliance.sale, made })
  appliance.sale = corrected
  prove rules.is_recorded(was, appliance, tx.user_id)
  db.put_appliance(id, appliance)
  if has_new_owner {
    notices.tell_former_owner(db, edit tx, former_address)
    notices.tell_owner(db, edit tx, :sale, id)
  }

  stamp = Stamp { ..made, note: "The sale's record was corrected." }
  for repair_id in reissue_quotes(user, edit db, id, has_new_owner, stamp) {
    notices.tell_owner(db, edit tx, :quote, repair_id)
  }

  // The rules about appliances are proved from this.
  prove rules.has_current_quotes(db, id, corrected.owner_email != was.sale.owner_email)
  prove db.appliances.differs_only_at(start.appliances, id)
  prove rules.is_correction(start, db, id, tx.user_id)
  prove not rules.is_moved_to(
    start.appliances.row(id),
    db.appliances.row(id),
    start.address_of(user.id),
  )
  corrected
}

fn check_agrees(repair: Repair, was: Sale, corrected: Sale) {
  if repair.stage() is :canceled { return }
  if corrected.sold_on != was.sold_on and corrected.sold_on > repair.report.day {
    fail calls.invalid("A fault was reported before that day.", field: "sold_on")
  }

  if corrected.kind != was.kind
      and repair.latest is some(latest)
      and not latest.quote.parts().is_empty() {
    fail calls.invalid("Parts have been quoted for it, so its kind can't change.", field: "kind")
  }
}

// Judges the appliance's open quotes again. Returns the ids of the repairs that have a new one.
pub fn reissue_quotes(
  user: User,
  edit db: State,
  appliance_id: Str,
  has_new_owner: Bool,
  stamp: Stamp,
) -> List<Text> {
  claim db.differs_only_in_repairs(old db)
  claim if succeeds { rules.only_reissues(old db, db) }
  claim if succeeds { rules.has_current_quotes(db, appliance_id, has_new_owner) }

  updates = all_reissued(db, user, appliance_id, has_new_owner, stamp)
  spec start = db
  prove every update in updates { rules.is_reissue(start, update.0, update.1) }
  prove every update in updates { rules.is_current_in(start, update.1, has_new_owner) }
  for done, (id, repair) in updates {
    invariant rules.only_reissues(start, db)
    invariant every other: Text {
      db.repairs.row(other)?.owner != appliance_id
        or rules.needs_no_reissue(db, other, has_new_owner)
        or any i in done..updates.size { updates[i].0 == other }
    }

    db.put_repair(id, repair)
  }

  updates.map(update => update.0)
}

fn all_reissued(
  db: State,
  user: User,
  appliance_id: Str,
  has_new_owner: Bool,
  stamp: Stamp,
) -> List<(Text, Repair)> {
  claim if succeeds {
    every update in result { rules.is_reissue(db, update.0, update.1) }
  }

  claim if succeeds {
    every id: Text {
      db.repairs.row(id)?.owner != appliance_id
        or rules.needs_no_reissue(db, id, has_new_owner)
        or any update in result { update.0 == id }
    }
  }

  ids = db.repair_ids(appliance_id)
  var updates = List<(Text, Repair)>()
  for done, id in ids {
    invariant every update in updates { rules.is_reissue(db, update.0, update.1) }
    invariant every i in 0..done {
      rules.needs_no_reissue(db, ids[i], has_new_owner)
        or any update in updates { update.0 == ids[i] }
    }

    if reissued(db, user, id, has_new_owner, stamp) is some(repair) { updates.push((id, repair)) }
  }

  updates
}

// A new owner hasn't seen the quote, so they get a new version even if no line changes.
fn reissued(db: State, user: User, id: Str, has_new_owner: Bool, stamp: Stamp) -> Repair? {
  claim if succeeds and result is some(made) { rules.is_reissue(db, id, made) }
  claim if succeeds and result is none { rules.needs_no_reissue(db, id, has_new_owner) }

  var repair = access.repair(db, user, id)
  if repair.ending is not none { return none }
  latest = try repair.latest
  basis = access.appliance(db, user, repair.report.appliance_id).basis_for(repair.report)
  judged = basis.judge_again(latest.quote)
  if judged == latest.quote and not has_new_owner { return none }

  repair.offer(judged, stamp)
  repair
}
