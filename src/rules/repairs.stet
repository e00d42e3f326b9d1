// Reports, messages and the stamps on them, and who may touch a repair at all.
part of rules

pub fn repairs_are_filed_by_appliance(before: State, after: State, edit checks: Checks) {
  holds = after.repairs.all_changes(before.repairs, (_, _, now) => {
    stored = now else return true
    stored.owner == opened(stored).report.appliance_id
  })

  kept = checks.keeps_rule("a repair belongs to the appliance in its report", holds)
  proved require kept
}

pub fn only_owner_or_staff_edits(before: State, after: State, edit tx: Tx) {
  holds = roles.may(tx.role, :serve)
    or all_steps(before, after, (was, _) => before.owns(tx.user_id, was.report.appliance_id))

  kept = tx.keeps_rule("only its owner and the staff can touch a repair", holds)
  proved require kept
}

// This tests each new report, and the next rule keeps it as it is.
pub fn reports_are_dated_today(before: State, after: State, edit tx: Tx) {
  holds = after.repairs.all_changes(before.repairs, (_, was, now) => {
    (none, some(stored)) = (was, now) else return true
    report = opened(stored).report
    report.day == before.dealer.day_at(tx.now)
      and appliance_in(before, report.appliance_id) is some(appliance)
      and report.fitting_count == appliance.fittings.size
      and report.extra_count == appliance.extras.size
  })

  kept = tx.keeps_rule("nobody chooses the day of a report", holds)
  proved require kept
}

pub fn reports_are_kept(before: State, after: State, edit tx: Tx) {
  holds = after.repairs.all_changes(before.repairs, (_, was, now) => {
    old_row = was else return true
    now is some(new_row) and opened(new_row).report == opened(old_row).report
  })

  kept = tx.keeps_rule("a report is never changed or removed", holds)
  proved require kept
}

pub fn messages_are_kept(before: State, after: State, edit tx: Tx) {
  holds = all_steps(before, after, (was, now) => {
    count = was.messages.size
    now.messages == was.messages
      or (now.messages.size == count + 1
        and now.messages[..count] == was.messages
        and now.messages[count].user_id == tx.user_id)
  })

  kept = tx.keeps_rule("a message names its writer, and is never changed or removed", holds)
  proved require kept
}

// Which owner may read something goes by the address in its stamp.
pub fn stamps_have_the_address(before: State, after: State, edit tx: Tx) {
  are_reports_right = after.repairs.all_new_values(
    before.repairs,
    stored => opened(stored).report,
    report => report.made.address == before.appliances.get(report.appliance_id)?.owner,
  )

  holds = are_reports_right and all_steps(before, after, (was, now) => {
    address = before.appliances.get(was.report.appliance_id)?.owner
    (now.messages == was.messages or now.messages.last()?.address == address)
      and is_old_or_has(was.latest?.declined, now.latest?.declined, address)
      and is_old_or_has(was.latest?.accepted, now.latest?.accepted, address)
      and is_old_or_has(ending_stamp(was), ending_stamp(now), address)
  })

  kept = tx.keeps_rule("what's written is stamped with the appliance's address", holds)
  proved require kept
}

fn is_old_or_has(was: Stamp?, now: Stamp?, address: Text?) -> Bool {
  now is none or now == was or now?.address == address
}

fn ending_stamp(repair: Repair) -> Stamp? {
  match try repair.ending {
    :completed(stamp) | :canceled(stamp) => stamp
  }
}

pub fn endings_are_final(before: State, after: State, edit tx: Tx) {
  holds = all_steps(before, after, (was, now) => was.ending is none or now == was)

  kept = tx.keeps_rule("a repair that has ended never changes", holds)
  proved require kept
}
