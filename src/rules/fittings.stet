// Completing a repair, and the warranties of the parts that it fits.
part of rules

fn is_completion(was: Repair, now: Repair) -> Bool {
  was.ending is none and now.ending is some(:completed(_))
}

pub fn only_accepted_work_is_completed(before: State, after: State, edit tx: Tx) {
  holds = all_steps(before, after, (was, now) => {
    not is_completion(was, now)
      or (roles.may(tx.role, :repair)
        and was.latest?.accepted is not none
        and now.latest == was.latest)
  })

  kept = tx.keeps_rule("only accepted work is completed, and by a technician", holds)
  proved require kept
}

pub fn fitted_parts_get_warranties(before: State, after: State, edit tx: Tx) {
  holds = all_steps(before, after, (was, now) => {
    if not is_completion(was, now) { return true }
    latest = now.latest else return false
    old_appliance = appliance_in(before, now.report.appliance_id) else return false
    new_appliance = appliance_in(after, now.report.appliance_id) else return false
    fitted = latest.quote.fittings(before.dealer.day_at(tx.now))
    new_appliance.sale == old_appliance.sale
      and new_appliance.fittings == old_appliance.fittings + fitted
  })

  kept = tx.keeps_rule("every fitted part starts a warranty", holds)
  proved require kept
}

// The rule above then says which warranties those are.
pub fn only_completions_start_warranties(before: State, after: State, edit tx: Tx) {
  holds = after.appliances.all_changes(before.appliances, (id, was, now) => {
    fitting_count(now) <= fitting_count(was) or completes_a_repair(before, after, id)
  })

  kept = tx.keeps_rule("only a completed repair starts a part's warranty", holds)
  proved require kept
}

fn completes_a_repair(before: State, after: State, appliance_id: Str) -> Bool {
  claim result == any id: Text {
    before.repairs.row(id) is some(was)
      and after.repairs.row(id) is some(now)
      and now.owner == appliance_id
      and is_completion(opened(was), opened(now))
  }

  after.repair_ids(appliance_id).any(id => {
    before.repairs.get(id) is some(was)
      and after.repairs.get(id) is some(now)
      and is_completion(opened(was), opened(now))
  })
}

fn fitting_count(row: Private<Appliance>?) -> Size {
  if row is some(stored) { opened(stored).fittings.size } else { 0 }
}

// With cover.replacing_never_shortens_cover, this means that no repair can take any cover away.
pub fn fittings_are_kept(before: State, after: State, edit tx: Tx) {
  holds = after.appliances.all_changes(before.appliances, (_, was, now) => {
    old_row = was else return true
    new_row = now else return false
    (kept, all) = (opened(old_row).fittings, opened(new_row).fittings)
    kept.size <= all.size and all[..kept.size] == kept
  })

  kept = tx.keeps_rule("a fitted part's warranty is never changed or removed", holds)
  proved require kept
}

// Only its own kind's parts can be quoted for an appliance, so a new kind would strand their cover.
pub fn fitted_appliances_keep_their_kind(before: State, after: State, edit tx: Tx) {
  holds = after.appliances.all_changes(before.appliances, (_, was, now) => {
    old_row = was else return true
    new_row = now else return true
    opened(old_row).fittings.is_empty() or opened(new_row).sale.kind == opened(old_row).sale.kind
  })

  tx.guard_rule("an appliance keeps its kind once a part is fitted", holds)
}
