// Sales, corrections and moves.
part of rules

// Access, mail and the indexes go by the owner that a row is filed under, and not by its contents.
pub fn appliances_are_filed_by_address(before: State, after: State, edit checks: Checks) {
  holds = after.appliances.all_changes(before.appliances, (_, _, now) => {
    stored = now else return true
    stored.owner == "{opened(stored).sale.owner_email}"
  })

  kept = checks.keeps_rule("an appliance belongs to the address on its sale", holds)
  proved require kept
}

pub fn only_clerks_record_sales(before: State, after: State, edit tx: Tx) {
  holds = after.appliances.all_new_values(
    before.appliances,
    stored => opened(stored).sale,
    _ => roles.may(tx.role, :sell),
  )

  kept = tx.keeps_rule("only a clerk or a manager records a sale", holds)
  proved require kept
}

// A date that's already saved may be earlier, so this can't be a `where` on Sale.
pub fn new_sale_dates_are_likely(before: State, after: State, edit tx: Tx) {
  holds = after.appliances.all_new_values(
    before.appliances,
    stored => opened(stored).sale.sold_on,
    sold_on => sold_on.year >= 1970,
  )

  kept = tx.keeps_rule("no sale is given a date before 1970", holds)
  proved require kept
}

pub fn corrections_are_recorded(before: State, after: State, edit tx: Tx) {
  holds = after.appliances.all_changes(before.appliances, (_, was, now) => {
    old_row = was else return true
    new_row = now else return true
    is_recorded(opened(old_row), opened(new_row), tx.user_id)
  })

  kept = tx.keeps_rule("each correction of a sale is recorded", holds)
  proved require kept
}

pub fn is_recorded(was: Appliance, now: Appliance, user_id: Str) -> Bool {
  if now.sale == was.sale { return now.corrections == was.corrections }
  count = was.corrections.size
  now.corrections.size == count + 1
    and now.corrections[..count] == was.corrections
    and now.corrections[count].was == was.sale
    and now.corrections[count].made.user_id == user_id
}

pub fn nobody_takes_an_appliance(before: State, after: State, edit tx: Tx) {
  own_address = before.address_of(tx.user_id)
  holds = after.appliances.all_changes(
    before.appliances,
    (_, was, now) => not is_moved_to(was, now, own_address),
  )

  kept = tx.keeps_rule("nobody moves an appliance to their own address", holds)
  proved require kept
}

pub fn is_moved_to(was: Private<Appliance>?, now: Private<Appliance>?, address: Text?) -> Bool {
  old_row = was else return false
  new_row = now else return false
  address == new_row.owner and opened(new_row).sale.owner_email != opened(old_row).sale.owner_email
}

pub fn former_owners_are_mailed(before: State, after: State, edit tx: Tx) {
  holds = after.appliances.all_changes(before.appliances, (_, was, now) => {
    old_row = was else return true
    now?.owner == old_row.owner
      or before.address_of(tx.user_id) == old_row.owner
      or notices.is_loss_queued(tx, old_row.owner)
  })

  tx.guard_rule("nobody loses an appliance by another's hand without being mailed", holds)
}
