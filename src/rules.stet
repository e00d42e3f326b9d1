// The rules on saved data, which `State.rules` lists. Each is a function that compares the data
// before a change and after it, and nothing is saved if it doesn't hold.
//
// A rule that ends in `keeps_rule` and `proved require` is also proved of every mutation. One that
// ends in `guard_rule` is only checked. A rule's helpers follow it, and are public if a mutation's
// proof cites them.
import time { Date }
import server/private_rows { Private }
import server/saved_state { Checks, Tx }
import ./appliance { Appliance, RecordedExtra, Reversal }
import ./notices
import ./repair { Repair, Stamp }
import ./roles
import ./state { State }

// A rule has to read every owner's rows. The claim in main.stet stops any export from using this.
fn opened<T>(stored: Private<T>) -> read T {
  from stored

  stored.read(private_rows.read_as(stored.owner)) else never
}

fn appliance_in(state: State, id: Str) -> Appliance? { copy opened(try state.appliances.get(id)) }

// Tests each repair that was added or edited. A new one is compared with its bare report.
fn all_steps(before: State, after: State, is_allowed: fn(Repair, Repair) -> Bool) -> Bool {
  after.repairs.all_changes(before.repairs, (_, was, now) => {
    new_row = now else return true
    repair = opened(new_row)
    match was {
      some(old_row) => is_allowed(opened(old_row), repair)
      none => is_allowed(Repair { report: repair.report }, repair)
    }
  })
}

// ## Whose rows are whose

// Access, mail and the indexes go by the owner that a row is filed under, and not by its contents.
pub fn appliances_are_filed_by_address(before: State, after: State, edit checks: Checks) {
  holds = after.appliances.all_changes(before.appliances, (_, _, now) => {
    stored = now else return true
    stored.owner == "{opened(stored).sale.owner_email}"
  })

  kept = checks.keeps_rule("an appliance belongs to the address on its sale", holds)
  proved require kept
}

pub fn repairs_are_filed_by_appliance(before: State, after: State, edit checks: Checks) {
  holds = after.repairs.all_changes(before.repairs, (_, _, now) => {
    stored = now else return true
    stored.owner == opened(stored).report.appliance_id
  })

  kept = checks.keeps_rule("a repair belongs to the appliance in its report", holds)
  proved require kept
}

// ## Accounts

pub fn only_managers_set_up_accounts(before: State, after: State, edit tx: Tx) {
  is_own_account = after.names.all_changes(before.names, (id, _, _) => id == tx.user_id)
    and after.addresses.all_changes(
      before.addresses,
      (id, was, _) => id == tx.user_id and was is none,
    )
  holds = is_own_account or roles.may(tx.role, :manage)

  tx.guard_rule("only a manager can set up someone else's account", holds)
}

// Whoever could change one would own that address's appliances. The rule above lets managers
// through.
pub fn addresses_never_change(before: State, after: State, edit tx: Tx) {
  holds = after.addresses.all_changes(before.addresses, (_, was, now) => was is none or now is none)

  tx.guard_rule("an account's address never changes", holds)
}

pub fn inviters_are_recorded(before: State, after: State, edit tx: Tx) {
  are_new_ones_recorded = after.names.all_changes(
    before.names,
    (id, _, _) => not is_invited(tx, id) or after.inviters.get(id) == tx.user_id,
  )

  holds = are_new_ones_recorded
    and after.inviters.all_changes(before.inviters, (id, _, now) => if is_invited(tx, id) {
      now == tx.user_id
    } else {
      now is none
    })

  tx.guard_rule("an invitation records its sender until it's accepted or withdrawn", holds)
}

fn is_invited(tx: Tx, id: Str) -> Bool { tx.members.get(id)?.invited == true }

// Only a manager can demote or disable one, so other people's changes are spared the search.
pub fn inviters_are_managers(after: State, edit tx: Tx) {
  holds = not roles.may(tx.role, :manage) or Set.of(after.inviters.all().values()).all(id => {
    tx.members.get(id) is some(sender) and roles.may(sender.role, :manage) and not sender.disabled
  })

  tx.guard_rule("no invitation outlasts its sender's time as a manager", holds)
}

// ## The settings and the parts list

pub fn only_managers_change_settings(before: State, after: State, edit tx: Tx) {
  holds = after.dealer == before.dealer or roles.may(tx.role, :manage)

  kept = tx.keeps_rule("only a manager changes the settings", holds)
  proved require kept
}

pub fn only_technicians_list_parts(before: State, after: State, edit tx: Tx) {
  holds = after.parts.all_changes(before.parts, (_, _, _) => false) or roles.may(tx.role, :repair)

  kept = tx.keeps_rule("only a technician or a manager keeps the parts list", holds)
  proved require kept
}

// Cover follows a part's id, so a part that was listed again under another would lose it.
pub fn quoted_parts_stay_listed(before: State, after: State, edit tx: Tx) {
  holds = after.parts.all_changes(before.parts, (id, was, now) => {
    old_part = was else return true
    if now is some(new_part) { new_part.kind == old_part.kind } else { not is_quoted(after, id) }
  })

  kept = tx.keeps_rule("a part keeps its kind, and stays listed while it's on a quote", holds)
  proved require kept
}

fn is_quoted(state: State, part_id: Str) -> Bool {
  claim result == any id: Text { repair_quotes(state, id, part_id) }

  state.repairs.all().keys().any(id => {
    state.repairs.get(id) is some(stored) and opened(stored).quotes_part(part_id)
  })
}

pub spec fn repair_quotes(state: State, id: Str, part_id: Str) -> Bool {
  state.repairs.row(id) is some(stored) and opened(stored).quotes_part(part_id)
}

// ## Appliances

pub fn only_clerks_record_sales(before: State, after: State, edit tx: Tx) {
  holds = after.appliances.all_new_values(
    before.appliances,
    stored => opened(stored).sale,
    _ => roles.may(tx.role, :sell),
  )

  kept = tx.keeps_rule("only a clerk or a manager records a sale", holds)
  proved require kept
}

// A date that's already saved may be earlier, so this can't be a `where` on Sale.
pub fn new_sale_dates_are_likely(before: State, after: State, edit tx: Tx) {
  holds = after.appliances.all_new_values(
    before.appliances,
    stored => opened(stored).sale.sold_on,
    sold_on => sold_on.year >= 1970,
  )

  kept = tx.keeps_rule("no sale is given a date before 1970", holds)
  proved require kept
}

pub fn corrections_are_recorded(before: State, after: State, edit tx: Tx) {
  holds = after.appliances.all_changes(before.appliances, (_, was, now) => {
    old_row = was else return true
    new_row = now else return true
    is_recorded(opened(old_row), opened(new_row), tx.user_id)
  })

  kept = tx.keeps_rule("each correction of a sale is recorded", holds)
  proved require kept
}

pub fn is_recorded(was: Appliance, now: Appliance, user_id: Str) -> Bool {
  if now.sale == was.sale { return now.corrections == was.corrections }
  count = was.corrections.size
  now.corrections.size == count + 1
    and now.corrections[..count] == was.corrections
    and now.corrections[count].was == was.sale
    and now.corrections[count].made.user_id == user_id
}

pub fn nobody_takes_an_appliance(before: State, after: State, edit tx: Tx) {
  own_address = before.address_of(tx.user_id)
  holds = after.appliances.all_changes(
    before.appliances,
    (_, was, now) => not is_moved_to(was, now, own_address),
  )

  kept = tx.keeps_rule("nobody moves an appliance to their own address", holds)
  proved require kept
}

pub fn is_moved_to(was: Private<Appliance>?, now: Private<Appliance>?, address: Text?) -> Bool {
  old_row = was else return false
  new_row = now else return false
  address == new_row.owner and opened(new_row).sale.owner_email != opened(old_row).sale.owner_email
}

pub fn former_owners_are_mailed(before: State, after: State, edit tx: Tx) {
  holds = after.appliances.all_changes(before.appliances, (_, was, now) => {
    old_row = was else return true
    now?.owner == old_row.owner
      or before.address_of(tx.user_id) == old_row.owner
      or notices.is_loss_queued(tx, old_row.owner)
  })

  tx.guard_rule("nobody loses an appliance by another's hand without being mailed", holds)
}

// With cover.replacing_never_shortens_cover, this means that no repair can take any cover away.
pub fn fittings_are_kept(before: State, after: State, edit tx: Tx) {
  holds = after.appliances.all_changes(before.appliances, (_, was, now) => {
    old_row = was else return true
    new_row = now else return false
    (kept, all) = (opened(old_row).fittings, opened(new_row).fittings)
    kept.size <= all.size and all[..kept.size] == kept
  })

  kept = tx.keeps_rule("a fitted part's warranty is never changed or removed", holds)
  proved require kept
}

// Only its own kind's parts can be quoted for an appliance, so a new kind would strand their cover.
pub fn fitted_appliances_keep_their_kind(before: State, after: State, edit tx: Tx) {
  holds = after.appliances.all_changes(before.appliances, (_, was, now) => {
    old_row = was else return true
    new_row = now else return true
    opened(old_row).fittings.is_empty() or opened(new_row).sale.kind == opened(old_row).sale.kind
  })

  tx.guard_rule("an appliance keeps its kind once a part is fitted", holds)
}

// ## Extra warranties

// Tests each appliance whose extras have changed. A new one is compared with having none.
fn all_extra_changes(
  before: State,
  after: State,
  is_allowed: fn(Str, [RecordedExtra], [RecordedExtra]) -> Bool,
) -> Bool {
  after.appliances.all_changes(before.appliances, (_, was, now) => {
    new_row = now else return true
    extras = opened(new_row).extras
    old_row = was else return extras.is_empty() or is_allowed(new_row.owner, [], extras)
    extras == opened(old_row).extras or is_allowed(old_row.owner, opened(old_row).extras, extras)
  })
}

pub fn only_clerks_change_extras(before: State, after: State, edit tx: Tx) {
  holds = roles.may(tx.role, :sell) or all_extra_changes(before, after, (_, _, _) => false)

  kept = tx.keeps_rule("only a clerk or a manager adds, withdraws or puts back an extra", holds)
  proved require kept
}

// A report counts the extras that came before it, so none may ever change its place.
pub fn extras_are_kept(before: State, after: State, edit tx: Tx) {
  holds = all_extra_changes(before, after, (address, was, now) => {
    made = stamp_of(tx, address)
    is_addition(was, now, made) or keeps_places(was, now, made)
  })

  kept = tx.keeps_rule("an extra is never edited, and records who changed it and when", holds)
  proved require kept
}

pub fn stamp_of(tx: Tx, address: Str) -> Stamp {
  Stamp { user_id: tx.user_id, at: tx.now, address }
}

fn is_addition(was: [RecordedExtra], now: [RecordedExtra], made: Stamp) -> Bool {
  count = was.size
  now.size == count + 1
    and now[..count] == was
    and now[count].withdrawn is none
    and now[count].reversals.is_empty()
    and now[count].added == made
}

pub fn keeps_places(was: [RecordedExtra], now: [RecordedExtra], made: Stamp) -> Bool {
  claim result
    == (now.size == was.size and every i in 0..was.size { keeps_history(was[i], now[i], made) })

  if now.size != was.size { return false }
  for i in 0..was.size {
    invariant every j in 0..i { keeps_history(was[j], now[j], made) }

    if not keeps_history(was[i], now[i], made) { return false }
  }

  true
}

// The extra is left alone, or else `made` withdraws it or puts it back.
fn keeps_history(was: RecordedExtra, now: RecordedExtra, made: Stamp) -> Bool {
  if now == was { return true }
  if now.terms != was.terms or now.added != was.added { return false }
  withdrawn = was.withdrawn else return now.withdrawn == made and now.reversals == was.reversals
  now.withdrawn is none
    and now.reversals == was.reversals + [Reversal { withdrawn, put_back: made }]
}

pub fn new_plans_are_not_backdated(before: State, after: State, edit tx: Tx) {
  holds = all_extra_changes(before, after, (_, was, now) => {
    now.size <= was.size or starts_no_sooner(now[was.size], before.dealer.day_at(tx.now))
  })

  kept = tx.keeps_rule("a plan is never backdated", holds)
  proved require kept
}

fn starts_no_sooner(added: RecordedExtra, today: Date) -> Bool {
  if added.terms.origin is :plan(first_day) { first_day >= today } else { true }
}

// Only a listed part of its own kind can be quoted for an appliance, so any other's cover is lost.
pub fn chosen_parts_stay_listed(before: State, after: State, edit tx: Tx) {
  are_listed = after.appliances.all_changes(before.appliances, (_, _, now) => {
    stored = now else return true
    opened(stored).standing_extras().all(terms => {
      terms.chosen_parts().all(it => after.parts.get(it.part_id)?.kind == opened(stored).sale.kind)
    })
  })

  holds = are_listed and after.parts.all_changes(before.parts, (part_id, _, now) => {
    now is not none or not after.appliances.all().keys().any(id => {
      after.appliances.get(id) is some(stored) and opened(stored).names_part(part_id)
    })
  })

  tx.guard_rule("a part that a standing extra names is listed for the appliance's kind", holds)
}

// ## Reports

pub fn only_owner_or_staff_edits(before: State, after: State, edit tx: Tx) {
  holds = roles.may(tx.role, :serve)
    or all_steps(before, after, (was, _) => before.owns(tx.user_id, was.report.appliance_id))

  kept = tx.keeps_rule("only its owner and the staff can touch a repair", holds)
  proved require kept
}

// This tests each new report, and the next rule keeps it as it is.
pub fn reports_are_dated_today(before: State, after: State, edit tx: Tx) {
  holds = after.repairs.all_changes(before.repairs, (_, was, now) => {
    (none, some(stored)) = (was, now) else return true
    report = opened(stored).report
    report.day == before.dealer.day_at(tx.now)
      and appliance_in(before, report.appliance_id) is some(appliance)
      and report.fitting_count == appliance.fittings.size
      and report.extra_count == appliance.extras.size
  })

  kept = tx.keeps_rule("nobody chooses the day of a report", holds)
  proved require kept
}

pub fn reports_are_kept(before: State, after: State, edit tx: Tx) {
  holds = after.repairs.all_changes(before.repairs, (_, was, now) => {
    old_row = was else return true
    now is some(new_row) and opened(new_row).report == opened(old_row).report
  })

  kept = tx.keeps_rule("a report is never changed or removed", holds)
  proved require kept
}

// ## Quotes

pub fn only_technicians_list_work(before: State, after: State, edit tx: Tx) {
  holds = roles.may(tx.role, :repair) or all_steps(before, after, (was, now) => {
    now.latest?.quote.items() == was.latest?.quote.items()
      and now.latest?.quote.findings == was.latest?.quote.findings
      and now.latest?.quote.currency == was.latest?.quote.currency
  })

  kept = tx.keeps_rule("only a technician or a manager lists work", holds)
  proved require kept
}

pub fn quotes_follow_the_cover(before: State, after: State, edit tx: Tx) {
  holds = all_steps(
    before,
    after,
    (was, now) => now.latest?.quote == was.latest?.quote
      or is_judged_rightly(now, after.appliances.get(now.report.appliance_id)),
  )

  kept = tx.keeps_rule("cover is judged on the day of the report", holds)
  proved require kept
}

// Whatever changes the sale or the extras has to call reissuing.reissue_quotes.
pub fn open_quotes_follow_the_sale_and_extras(before: State, after: State, edit tx: Tx) {
  holds = after.appliances.all_changes(before.appliances, (id, was, now) => {
    old_row = was else return true
    new_row = now else return true
    old_sale = opened(old_row).sale
    new_sale = opened(new_row).sale
    (new_sale == old_sale and opened(new_row).extras == opened(old_row).extras)
      or all_are_current(after, id, new_sale.owner_email != old_sale.owner_email)
  })

  kept = tx.keeps_rule("open quotes follow a corrected sale, and the extras that stand", holds)
  proved require kept
}

// This covers the changes that judge nothing again too, such as a part that another repair fits.
// After one of those, a quote is only right if it was right before. A proof can't assume that of
// the saved rows, so this is checked, and is kept apart from the rule above, which is proved.
pub fn no_open_quote_is_left_misjudged(before: State, after: State, edit tx: Tx) {
  holds =
    after.appliances.all_changes(before.appliances, (id, _, _) => all_are_current(after, id, false))

  tx.guard_rule("no change to an appliance leaves an open quote misjudged", holds)
}

// Each open quote is judged rightly. If `has_new_owner`, none may have an answer either.
fn all_are_current(state: State, appliance_id: Str, has_new_owner: Bool) -> Bool {
  claim result == has_current_quotes(state, appliance_id, has_new_owner)

  state.repair_ids(appliance_id).all(id => {
    stored = state.repairs.get(id) else return true
    repair = opened(stored)
    is_current(repair, state.appliances.get(repair.report.appliance_id), has_new_owner)
  })
}

pub spec fn has_current_quotes(state: State, appliance_id: Str, has_new_owner: Bool) -> Bool {
  rows_are_current(
    state.repairs.contents(),
    state.appliances.contents(),
    appliance_id,
    has_new_owner,
  )
}

spec fn rows_are_current(
  repairs: SpecMap<Text, Private<Repair>>,
  appliances: SpecMap<Text, Private<Appliance>>,
  appliance_id: Str,
  has_new_owner: Bool,
) -> Bool {
  opaque

  every id: Text {
    if repairs.get(id) is some(stored) and stored.owner == appliance_id {
      is_current(opened(stored), appliances.get(opened(stored).report.appliance_id), has_new_owner)
    }
  }
}

pub fn is_current(repair: Repair, appliance: Private<Appliance>?, has_new_owner: Bool) -> Bool {
  has_anothers_answer = has_new_owner and repair.stage() is :accepted | :declined
  repair.ending is not none or (is_judged_rightly(repair, appliance) and not has_anothers_answer)
}

pub fn is_judged_rightly(repair: Repair, appliance: Private<Appliance>?) -> Bool {
  latest = repair.latest else return true
  stored = appliance else return false
  basis = opened(stored).basis_for(repair.report)
  latest.quote.lines.all(line => line == basis.judge(line.item))
}

fn is_same_version(was: Repair, now: Repair) -> Bool {
  now.earlier == was.earlier and now.latest?.quote == was.latest?.quote
}

pub fn versions_are_kept(before: State, after: State, edit tx: Tx) {
  holds = all_steps(before, after, (was, now) => {
    is_same_version(was, now) or (now.earlier == was.versions() and now.latest is not none)
  })

  kept = tx.keeps_rule("a changed quote is a new version", holds)
  proved require kept
}

// ## Answers

pub fn new_versions_are_unanswered(before: State, after: State, edit tx: Tx) {
  holds = all_steps(before, after, (was, now) => {
    is_same_version(was, now) or (now.latest?.accepted is none and now.latest?.declined is none)
  })

  kept = tx.keeps_rule("a new version needs a fresh acceptance", holds)
  proved require kept
}

pub fn only_the_owner_answers(before: State, after: State, edit tx: Tx) {
  holds = all_steps(before, after, (was, now) => {
    is_answer = is_same_version(was, now) and now.latest != was.latest
    not is_answer or before.owns(tx.user_id, was.report.appliance_id)
  })

  kept = tx.keeps_rule("only the owner answers a quote", holds)
  proved require kept
}

pub fn answers_are_kept(before: State, after: State, edit tx: Tx) {
  holds = all_steps(before, after, (was, now) => {
    if not is_same_version(was, now) { return true }
    if was.latest?.accepted is not none { return now.latest == was.latest }
    was.latest?.declined is none or now.latest?.declined == was.latest?.declined
  })

  kept = tx.keeps_rule("an answer is never taken back", holds)
  proved require kept
}

// Reissuing the same quote would get an owner out of it as surely as canceling would.
pub fn only_staff_undo_an_acceptance(before: State, after: State, edit tx: Tx) {
  holds = roles.may(tx.role, :serve) or all_steps(before, after, (was, now) => {
    was.latest?.accepted is none
      or (now.latest == was.latest and now.ending is not some(:canceled(_)))
  })

  kept = tx.keeps_rule("only the staff cancel or replace an accepted quote", holds)
  proved require kept
}

// ## Messages

pub fn messages_are_kept(before: State, after: State, edit tx: Tx) {
  holds = all_steps(before, after, (was, now) => {
    count = was.messages.size
    now.messages == was.messages
      or (now.messages.size == count + 1
        and now.messages[..count] == was.messages
        and now.messages[count].user_id == tx.user_id)
  })

  kept = tx.keeps_rule("a message names its writer, and is never changed or removed", holds)
  proved require kept
}

// ## Whose words are whose

// Which owner may read something goes by the address in its stamp.
pub fn stamps_have_the_address(before: State, after: State, edit tx: Tx) {
  are_reports_right = after.repairs.all_new_values(
    before.repairs,
    stored => opened(stored).report,
    report => report.made.address == before.appliances.get(report.appliance_id)?.owner,
  )

  holds = are_reports_right and all_steps(before, after, (was, now) => {
    address = before.appliances.get(was.report.appliance_id)?.owner
    (now.messages == was.messages or now.messages.last()?.address == address)
      and is_old_or_has(was.latest?.declined, now.latest?.declined, address)
      and is_old_or_has(was.latest?.accepted, now.latest?.accepted, address)
      and is_old_or_has(ending_stamp(was), ending_stamp(now), address)
  })

  kept = tx.keeps_rule("what's written is stamped with the appliance's address", holds)
  proved require kept
}

fn is_old_or_has(was: Stamp?, now: Stamp?, address: Text?) -> Bool {
  now is none or now == was or now?.address == address
}

fn ending_stamp(repair: Repair) -> Stamp? {
  match try repair.ending {
    :completed(stamp) | :canceled(stamp) => stamp
  }
}

// ## Endings

fn is_completion(was: Repair, now: Repair) -> Bool {
  was.ending is none and now.ending is some(:completed(_))
}

pub fn only_accepted_work_is_completed(before: State, after: State, edit tx: Tx) {
  holds = all_steps(before, after, (was, now) => {
    not is_completion(was, now)
      or (roles.may(tx.role, :repair)
        and was.latest?.accepted is not none
        and now.latest == was.latest)
  })

  kept = tx.keeps_rule("only accepted work is completed, and by a technician", holds)
  proved require kept
}

pub fn fitted_parts_get_warranties(before: State, after: State, edit tx: Tx) {
  holds = all_steps(before, after, (was, now) => {
    if not is_completion(was, now) { return true }
    latest = now.latest else return false
    old_appliance = appliance_in(before, now.report.appliance_id) else return false
    new_appliance = appliance_in(after, now.report.appliance_id) else return false
    fitted = latest.quote.fittings(before.dealer.day_at(tx.now))
    new_appliance.sale == old_appliance.sale
      and new_appliance.fittings == old_appliance.fittings + fitted
  })

  kept = tx.keeps_rule("every fitted part starts a warranty", holds)
  proved require kept
}

// The rule above then says which warranties those are.
pub fn only_completions_start_warranties(before: State, after: State, edit tx: Tx) {
  holds = after.appliances.all_changes(before.appliances, (id, was, now) => {
    fitting_count(now) <= fitting_count(was) or completes_a_repair(before, after, id)
  })

  kept = tx.keeps_rule("only a completed repair starts a part's warranty", holds)
  proved require kept
}

fn completes_a_repair(before: State, after: State, appliance_id: Str) -> Bool {
  claim result == any id: Text {
    before.repairs.row(id) is some(was)
      and after.repairs.row(id) is some(now)
      and now.owner == appliance_id
      and is_completion(opened(was), opened(now))
  }

  after.repair_ids(appliance_id).any(id => {
    before.repairs.get(id) is some(was)
      and after.repairs.get(id) is some(now)
      and is_completion(opened(was), opened(now))
  })
}

fn fitting_count(row: Private<Appliance>?) -> Size {
  if row is some(stored) { opened(stored).fittings.size } else { 0 }
}

pub fn endings_are_final(before: State, after: State, edit tx: Tx) {
  holds = all_steps(before, after, (was, now) => was.ending is none or now == was)

  kept = tx.keeps_rule("a repair that has ended never changes", holds)
  proved require kept
}
