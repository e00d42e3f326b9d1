// Correcting a sale. A wrong warranty period is often noticed only when a quote arrives, so open
// quotes are judged again.
import calls { Edit }
import server/backend { Tx, User }
import ../share/sale { Sale }
import ./access
import ./appliance { Correction }
import ./notices
import ./reissuing { Cause, reissue_quotes }
import ./repair { Repair }
import ./rules
import ./sales
import ./state { State }

export mutation correct_sale(
  user: User,
  edit db: State,
  edit tx: Tx,
  id: Text,
  sale: Edit<Sale>,
) -> Sale {
  spec start = db
  access.permit(user, :sell)
  var appliance = access.appliance(db, user, id)
  spec was = appliance
  corrected = sale.over(appliance.sale)
  if corrected == appliance.sale { return corrected }

  has_new_owner = corrected.owner_email != appliance.sale.owner_email
  if has_new_owner { access.permit_move(db, user, "{corrected.owner_email}") }
  sales.check_sale(db, id, corrected, db.dealer.day_at(tx.now), saved_date: appliance.sale.sold_on)
  for repair_id in db.repair_ids(id) {
    check_agrees(access.repair(db, user, repair_id), appliance.sale, corrected)
  }

  if corrected.kind != appliance.sale.kind and appliance.names_any_part() {
    fail calls.invalid(
      "An extra warranty names its parts, so its kind can't change.",
      field: "kind",
    )
  }

  former_address = "{appliance.sale.owner_email}"
  appliance.corrections.push(Correction { was: appliance.sale, made: db.stamp(tx, id) })
  appliance.sale = corrected
  prove rules.is_recorded(was, appliance, tx.user_id)
  db.put_appliance(id, appliance)
  if has_new_owner {
    notices.tell_former_owner(db, edit tx, former_address)
    notices.tell_owner(db, edit tx, :sale, id)
  }

  cause: Cause = if has_new_owner { :move(former_address) } else { :correction }
  reissue_quotes(user, edit db, edit tx, id, cause)

  // The rules about appliances are proved from this.
  prove rules.has_current_quotes(db, id, corrected.owner_email != was.sale.owner_email)
  prove db.appliances.differs_only_at(start.appliances, id)
  prove start.saved_appliance(id) is some(saved) and identical(saved, was)
  prove db.saved_appliance(id) is some(saved) and identical(saved, appliance)
  prove is_correction(start, db, id, tx.user_id)
  prove not rules.is_moved_to(
    start.appliances.row(id),
    db.appliances.row(id),
    start.address_of(user.id),
  )
  corrected
}

fn check_agrees(repair: Repair, was: Sale, corrected: Sale) {
  if repair.stage() is :canceled { return }
  if corrected.sold_on != was.sold_on and corrected.sold_on > repair.report.day {
    fail calls.invalid("A fault was reported before that day.", field: "sold_on")
  }

  if corrected.kind != was.kind
      and repair.latest is some(latest)
      and not latest.quote.parts().is_empty() {
    fail calls.invalid("Parts have been quoted for it, so its kind can't change.", field: "kind")
  }
}

// Just this appliance has changed, and only by a correction that's recorded.
spec fn is_correction(before: State, after: State, id: Str, user_id: Str) -> Bool {
  was = before.saved_appliance(id) else return false
  now = after.saved_appliance(id) else return false
  after.appliances.differs_only_at(before.appliances, id)
    and after.appliances.row(id)?.owner == "{now.sale.owner_email}"
    and identical(now.fittings, was.fittings)
    and identical(now.extras, was.extras)
    and (now.sale.sold_on == was.sale.sold_on or now.sale.sold_on.year >= 1970)
    and rules.is_recorded(was, now, user_id)
    and rules.has_current_quotes(after, id, now.sale.owner_email != was.sale.owner_email)
}
