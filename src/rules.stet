// The tests behind `State.rules`. Each compares the saved data before a change and after it.
import time { Date }
import server/private_rows { Private }
import server/saved_state { Tx }
import ./appliance { Appliance, RecordedExtra, Reversal }
import ./notices
import ./repair { Repair, Stamp }
import ./roles
import ./state { State }

// A rule has to read every owner's rows. The claim in main.stet stops any export from using this.
fn opened<T>(stored: Private<T>) -> read T {
  from stored

  stored.read(private_rows.read_as(stored.owner)) else never
}

fn appliance_in(state: State, id: Str) -> Appliance? { copy opened(try state.appliances.get(id)) }

// Tests each repair that was added or edited. A new one is compared with its bare report.
fn all_steps(before: State, after: State, is_allowed: fn(Repair, Repair) -> Bool) -> Bool {
  after.repairs.all_changes(before.repairs, (_, was, now) => {
    new_row = now else return true
    repair = opened(new_row)
    match was {
      some(old_row) => is_allowed(opened(old_row), repair)
      none => is_allowed(Repair { report: repair.report }, repair)
    }
  })
}

// ## Whose rows are whose

// Access, mail and the indexes go by the owner that a row is filed under, and not by its contents.
pub fn appliances_are_filed_by_address(before: State, after: State) -> Bool {
  after.appliances.all_changes(before.appliances, (_, _, now) => {
    stored = now else return true
    stored.owner == "{opened(stored).sale.owner_email}"
  })
}

pub fn repairs_are_filed_by_appliance(before: State, after: State) -> Bool {
  after.repairs.all_changes(before.repairs, (_, _, now) => {
    stored = now else return true
    stored.owner == opened(stored).report.appliance_id
  })
}

// ## Invitations

pub fn inviters_are_recorded(before: State, after: State, tx: Tx) -> Bool {
  are_new_ones_recorded = after.names.all_changes(
    before.names,
    (id, _, _) => not is_invited(tx, id) or after.inviters.get(id) == tx.user_id,
  )

  are_new_ones_recorded
    and after.inviters.all_changes(before.inviters, (id, _, now) => if is_invited(tx, id) {
      now == tx.user_id
    } else {
      now is none
    })
}

fn is_invited(tx: Tx, id: Str) -> Bool { tx.members.get(id)?.invited == true }

// Only a manager can demote or disable one, so other people's changes are spared the search.
pub fn inviters_are_managers(after: State, tx: Tx) -> Bool {
  not roles.may(tx.role, :manage) or Set.of(after.inviters.all().values()).all(id => {
    tx.members.get(id) is some(sender) and roles.may(sender.role, :manage) and not sender.disabled
  })
}

// ## The parts list

// Cover follows a part's id, so a part that was listed again under another would lose it.
pub fn quoted_parts_stay_listed(before: State, after: State) -> Bool {
  after.parts.all_changes(before.parts, (id, was, now) => {
    old_part = was else return true
    if now is some(new_part) { new_part.kind == old_part.kind } else { not is_quoted(after, id) }
  })
}

fn is_quoted(state: State, part_id: Str) -> Bool {
  claim result == any id: Text { repair_quotes(state, id, part_id) }

  state.repairs.all().keys().any(id => {
    state.repairs.get(id) is some(stored) and opened(stored).quotes_part(part_id)
  })
}

pub spec fn repair_quotes(state: State, id: Str, part_id: Str) -> Bool {
  state.repairs.row(id) is some(stored) and opened(stored).quotes_part(part_id)
}

// ## Appliances

pub fn only_clerks_record_sales(before: State, after: State, tx: Tx) -> Bool {
  after.appliances.all_new_values(
    before.appliances,
    stored => opened(stored).sale,
    _ => roles.may(tx.role, :sell),
  )
}

// A date that's already saved may be earlier, so this can't be a `where` on Sale.
pub fn new_sale_dates_are_likely(before: State, after: State) -> Bool {
  after.appliances.all_new_values(
    before.appliances,
    stored => opened(stored).sale.sold_on,
    sold_on => sold_on.year >= 1970,
  )
}

pub fn corrections_are_recorded(before: State, after: State, tx: Tx) -> Bool {
  after.appliances.all_changes(before.appliances, (_, was, now) => {
    old_row = was else return true
    new_row = now else return true
    is_recorded(opened(old_row), opened(new_row), tx.user_id)
  })
}

pub fn is_recorded(was: Appliance, now: Appliance, user_id: Str) -> Bool {
  if now.sale == was.sale { return now.corrections == was.corrections }
  count = was.corrections.size
  now.corrections.size == count + 1
    and now.corrections[..count] == was.corrections
    and now.corrections[count].was == was.sale
    and now.corrections[count].made.user_id == user_id
}

pub fn nobody_takes_an_appliance(before: State, after: State, tx: Tx) -> Bool {
  own_address = before.address_of(tx.user_id)
  after.appliances.all_changes(
    before.appliances,
    (_, was, now) => not is_moved_to(was, now, own_address),
  )
}

pub fn is_moved_to(was: Private<Appliance>?, now: Private<Appliance>?, address: Text?) -> Bool {
  old_row = was else return false
  new_row = now else return false
  address == new_row.owner and opened(new_row).sale.owner_email != opened(old_row).sale.owner_email
}

pub fn former_owners_are_mailed(before: State, after: State, tx: Tx) -> Bool {
  after.appliances.all_changes(before.appliances, (_, was, now) => {
    old_row = was else return true
    now?.owner == old_row.owner
      or before.address_of(tx.user_id) == old_row.owner
      or notices.is_loss_queued(tx, old_row.owner)
  })
}

// With cover.replacing_never_shortens_cover, this means that no repair can take any cover away.
pub fn fittings_are_kept(before: State, after: State) -> Bool {
  after.appliances.all_changes(before.appliances, (_, was, now) => {
    old_row = was else return true
    new_row = now else return false
    (kept, all) = (opened(old_row).fittings, opened(new_row).fittings)
    kept.size <= all.size and all[..kept.size] == kept
  })
}

// Only its own kind's parts can be quoted for an appliance, so a new kind would strand their cover.
pub fn fitted_appliances_keep_their_kind(before: State, after: State) -> Bool {
  after.appliances.all_changes(before.appliances, (_, was, now) => {
    old_row = was else return true
    new_row = now else return true
    opened(old_row).fittings.is_empty() or opened(new_row).sale.kind == opened(old_row).sale.kind
  })
}

// ## Extra warranties

// Tests each appliance whose extras have changed. A new one is compared with having none.
fn all_extra_changes(
  before: State,
  after: State,
  is_allowed: fn(Str, [RecordedExtra], [RecordedExtra]) -> Bool,
) -> Bool {
  after.appliances.all_changes(before.appliances, (_, was, now) => {
    new_row = now else return true
    extras = opened(new_row).extras
    old_row = was else return extras.is_empty() or is_allowed(new_row.owner, [], extras)
    extras == opened(old_row).extras or is_allowed(old_row.owner, opened(old_row).extras, extras)
  })
}

pub fn only_clerks_change_extras(before: State, after: State, tx: Tx) -> Bool {
  roles.may(tx.role, :sell) or all_extra_changes(before, after, (_, _, _) => false)
}

// A report counts the extras that came before it, so none may ever change its place.
pub fn extras_are_kept(before: State, after: State, tx: Tx) -> Bool {
  all_extra_changes(before, after, (address, was, now) => {
    made = stamp_of(tx, address)
    is_addition(was, now, made) or keeps_places(was, now, made)
  })
}

pub fn stamp_of(tx: Tx, address: Str) -> Stamp {
  Stamp { user_id: tx.user_id, at: tx.now, address }
}

fn is_addition(was: [RecordedExtra], now: [RecordedExtra], made: Stamp) -> Bool {
  count = was.size
  now.size == count + 1
    and now[..count] == was
    and now[count].withdrawn is none
    and now[count].reversals.is_empty()
    and now[count].added == made
}

pub fn keeps_places(was: [RecordedExtra], now: [RecordedExtra], made: Stamp) -> Bool {
  claim result
    == (now.size == was.size and every i in 0..was.size { keeps_history(was[i], now[i], made) })

  if now.size != was.size { return false }
  for i in 0..was.size {
    invariant every j in 0..i { keeps_history(was[j], now[j], made) }

    if not keeps_history(was[i], now[i], made) { return false }
  }

  true
}

// The extra is left alone, or else `made` withdraws it or puts it back.
fn keeps_history(was: RecordedExtra, now: RecordedExtra, made: Stamp) -> Bool {
  if now == was { return true }
  if now.terms != was.terms or now.added != was.added { return false }
  withdrawn = was.withdrawn else return now.withdrawn == made and now.reversals == was.reversals
  now.withdrawn is none
    and now.reversals == was.reversals + [Reversal { withdrawn, put_back: made }]
}

pub fn new_plans_are_not_backdated(before: State, after: State, tx: Tx) -> Bool {
  all_extra_changes(before, after, (_, was, now) => {
    now.size <= was.size or starts_no_sooner(now[was.size], before.dealer.day_at(tx.now))
  })
}

fn starts_no_sooner(added: RecordedExtra, today: Date) -> Bool {
  if added.terms.origin is :plan(first_day) { first_day >= today } else { true }
}

// Only a listed part of its own kind can be quoted for an appliance, so any other's cover is lost.
pub fn chosen_parts_stay_listed(before: State, after: State) -> Bool {
  are_listed = after.appliances.all_changes(before.appliances, (_, _, now) => {
    stored = now else return true
    opened(stored).standing_extras().all(terms => {
      terms.chosen_parts().all(it => after.parts.get(it.part_id)?.kind == opened(stored).sale.kind)
    })
  })

  are_listed and after.parts.all_changes(before.parts, (part_id, _, now) => {
    now is not none or not after.appliances.all().keys().any(id => {
      after.appliances.get(id) is some(stored) and opened(stored).names_part(part_id)
    })
  })
}

pub fn open_quotes_follow_the_extras(before: State, after: State) -> Bool {
  after.appliances.all_changes(before.appliances, (id, was, now) => {
    old_row = was else return true
    new_row = now else return true
    opened(new_row).extras == opened(old_row).extras or all_are_current(after, id, false)
  })
}

// ## Reports

pub fn only_owner_or_staff_edits(before: State, after: State, tx: Tx) -> Bool {
  roles.may(tx.role, :serve)
    or all_steps(before, after, (was, _) => before.owns(tx.user_id, was.report.appliance_id))
}

// This tests each new report, and the next rule keeps it as it is.
pub fn reports_are_dated_today(before: State, after: State, tx: Tx) -> Bool {
  after.repairs.all_changes(before.repairs, (_, was, now) => {
    (none, some(stored)) = (was, now) else return true
    report = opened(stored).report
    report.day == before.dealer.day_at(tx.now)
      and appliance_in(before, report.appliance_id) is some(appliance)
      and report.fitting_count == appliance.fittings.size
      and report.extra_count == appliance.extras.size
  })
}

pub fn reports_are_kept(before: State, after: State) -> Bool {
  after.repairs.all_changes(before.repairs, (_, was, now) => {
    old_row = was else return true
    now is some(new_row) and opened(new_row).report == opened(old_row).report
  })
}

// ## Quotes

pub fn only_technicians_list_work(before: State, after: State, tx: Tx) -> Bool {
  roles.may(tx.role, :repair) or all_steps(before, after, (was, now) => {
    now.latest?.quote.items() == was.latest?.quote.items()
      and now.latest?.quote.findings == was.latest?.quote.findings
      and now.latest?.quote.currency == was.latest?.quote.currency
  })
}

pub fn quotes_follow_the_cover(before: State, after: State) -> Bool {
  all_steps(
    before,
    after,
    (was, now) => now.latest?.quote == was.latest?.quote
      or is_judged_rightly(now, after.appliances.get(now.report.appliance_id)),
  )
}

pub fn open_quotes_follow_the_sale(before: State, after: State) -> Bool {
  after.appliances.all_changes(before.appliances, (id, was, now) => {
    old_row = was else return true
    new_row = now else return true
    old_sale = opened(old_row).sale
    new_sale = opened(new_row).sale
    new_sale == old_sale or all_are_current(after, id, new_sale.owner_email != old_sale.owner_email)
  })
}

// This covers the other changes to an appliance too, such as a part that another repair fits.
pub fn open_quotes_stay_right(before: State, after: State) -> Bool {
  after.appliances.all_changes(before.appliances, (id, _, _) => all_are_current(after, id, false))
}

fn all_are_current(state: State, appliance_id: Str, has_new_owner: Bool) -> Bool {
  claim result == has_current_quotes(state, appliance_id, has_new_owner)

  state.repair_ids(appliance_id).all(id => {
    stored = state.repairs.get(id) else return true
    repair = opened(stored)
    is_current(repair, state.appliances.get(repair.report.appliance_id), has_new_owner)
  })
}

pub spec fn has_current_quotes(state: State, appliance_id: Str, has_new_owner: Bool) -> Bool {
  rows_are_current(
    state.repairs.contents(),
    state.appliances.contents(),
    appliance_id,
    has_new_owner,
  )
}

spec fn rows_are_current(
  repairs: SpecMap<Text, Private<Repair>>,
  appliances: SpecMap<Text, Private<Appliance>>,
  appliance_id: Str,
  has_new_owner: Bool,
) -> Bool {
  opaque

  every id: Text {
    if repairs.get(id) is some(stored) and stored.owner == appliance_id {
      is_current(opened(stored), appliances.get(opened(stored).report.appliance_id), has_new_owner)
    }
  }
}

pub fn is_current(repair: Repair, appliance: Private<Appliance>?, has_new_owner: Bool) -> Bool {
  has_anothers_answer = has_new_owner and repair.stage() is :accepted | :declined
  repair.ending is not none or (is_judged_rightly(repair, appliance) and not has_anothers_answer)
}

pub fn is_judged_rightly(repair: Repair, appliance: Private<Appliance>?) -> Bool {
  latest = repair.latest else return true
  stored = appliance else return false
  basis = opened(stored).basis_for(repair.report)
  latest.quote.lines.all(line => line == basis.judge(line.item))
}

fn is_same_version(was: Repair, now: Repair) -> Bool {
  now.earlier == was.earlier and now.latest?.quote == was.latest?.quote
}

pub fn versions_are_kept(before: State, after: State) -> Bool {
  all_steps(before, after, (was, now) => {
    is_same_version(was, now) or (now.earlier == was.versions() and now.latest is not none)
  })
}

// ## Answers

pub fn new_versions_are_unanswered(before: State, after: State) -> Bool {
  all_steps(before, after, (was, now) => {
    is_same_version(was, now) or (now.latest?.accepted is none and now.latest?.declined is none)
  })
}

pub fn only_the_owner_answers(before: State, after: State, tx: Tx) -> Bool {
  all_steps(before, after, (was, now) => {
    is_answer = is_same_version(was, now) and now.latest != was.latest
    not is_answer or before.owns(tx.user_id, was.report.appliance_id)
  })
}

pub fn answers_are_kept(before: State, after: State) -> Bool {
  all_steps(before, after, (was, now) => {
    if not is_same_version(was, now) { return true }
    if was.latest?.accepted is not none { return now.latest == was.latest }
    was.latest?.declined is none or now.latest?.declined == was.latest?.declined
  })
}

// Reissuing the same quote would get an owner out of it as surely as canceling would.
pub fn only_staff_undo_an_acceptance(before: State, after: State, tx: Tx) -> Bool {
  roles.may(tx.role, :serve) or all_steps(before, after, (was, now) => {
    was.latest?.accepted is none
      or (now.latest == was.latest and now.ending is not some(:canceled(_)))
  })
}

// ## Messages

pub fn messages_are_kept(before: State, after: State, tx: Tx) -> Bool {
  all_steps(before, after, (was, now) => {
    count = was.messages.size
    now.messages == was.messages
      or (now.messages.size == count + 1
        and now.messages[..count] == was.messages
        and now.messages[count].user_id == tx.user_id)
  })
}

// ## Whose words are whose

// Which owner may read something goes by the address in its stamp.
pub fn stamps_have_the_address(before: State, after: State) -> Bool {
  are_reports_right = after.repairs.all_new_values(
    before.repairs,
    stored => opened(stored).report,
    report => report.made.address == before.appliances.get(report.appliance_id)?.owner,
  )

  are_reports_right and all_steps(before, after, (was, now) => {
    address = before.appliances.get(was.report.appliance_id)?.owner
    (now.messages == was.messages or now.messages.last()?.address == address)
      and is_old_or_has(was.latest?.declined, now.latest?.declined, address)
      and is_old_or_has(was.latest?.accepted, now.latest?.accepted, address)
      and is_old_or_has(ending_stamp(was), ending_stamp(now), address)
  })
}

fn is_old_or_has(was: Stamp?, now: Stamp?, address: Text?) -> Bool {
  now is none or now == was or now?.address == address
}

fn ending_stamp(repair: Repair) -> Stamp? {
  match try repair.ending {
    :completed(stamp) | :canceled(stamp) => stamp
  }
}

// ## Endings

fn is_completion(was: Repair, now: Repair) -> Bool {
  was.ending is none and now.ending is some(:completed(_))
}

pub fn only_accepted_work_is_completed(before: State, after: State, tx: Tx) -> Bool {
  all_steps(before, after, (was, now) => {
    not is_completion(was, now)
      or (roles.may(tx.role, :repair)
        and was.latest?.accepted is not none
        and now.latest == was.latest)
  })
}

pub fn fitted_parts_get_warranties(before: State, after: State, tx: Tx) -> Bool {
  all_steps(before, after, (was, now) => {
    if not is_completion(was, now) { return true }
    latest = now.latest else return false
    old_appliance = appliance_in(before, now.report.appliance_id) else return false
    new_appliance = appliance_in(after, now.report.appliance_id) else return false
    fitted = latest.quote.fittings(before.dealer.day_at(tx.now))
    new_appliance.sale == old_appliance.sale
      and new_appliance.fittings == old_appliance.fittings + fitted
  })
}

// The rule above then says which warranties those are.
pub fn only_completions_start_warranties(before: State, after: State) -> Bool {
  after.appliances.all_changes(before.appliances, (id, was, now) => {
    fitting_count(now) <= fitting_count(was) or completes_a_repair(before, after, id)
  })
}

fn completes_a_repair(before: State, after: State, appliance_id: Str) -> Bool {
  claim result == any id: Text {
    before.repairs.row(id) is some(was)
      and after.repairs.row(id) is some(now)
      and now.owner == appliance_id
      and is_completion(opened(was), opened(now))
  }

  after.repair_ids(appliance_id).any(id => {
    before.repairs.get(id) is some(was)
      and after.repairs.get(id) is some(now)
      and is_completion(opened(was), opened(now))
  })
}

fn fitting_count(row: Private<Appliance>?) -> Size {
  if row is some(stored) { opened(stored).fittings.size } else { 0 }
}

pub fn endings_are_final(before: State, after: State) -> Bool {
  all_steps(before, after, (was, now) => was.ending is none or now == was)
}
