// A quote's work and its cover.
part of rules

pub fn only_technicians_list_work(before: State, after: State, edit tx: Tx) {
  holds = roles.may(tx.role, :repair) or all_steps(before, after, (was, now) => {
    now.latest?.quote.items() == was.latest?.quote.items()
      and now.latest?.quote.findings == was.latest?.quote.findings
      and now.latest?.quote.currency == was.latest?.quote.currency
  })

  kept = tx.keeps_rule("only a technician or a manager lists work", holds)
  proved require kept
}

pub fn quotes_follow_the_cover(before: State, after: State, edit tx: Tx) {
  holds = all_steps(
    before,
    after,
    (was, now) => now.latest?.quote == was.latest?.quote
      or is_judged_rightly(now, after.appliances.get(now.report.appliance_id)),
  )

  kept = tx.keeps_rule("cover is judged on the day of the report", holds)
  proved require kept
}

pub fn is_judged_rightly(repair: Repair, appliance: Private<Appliance>?) -> Bool {
  latest = repair.latest else return true
  stored = appliance else return false
  basis = opened(stored).basis_for(repair.report)
  latest.quote.lines.all(line => line == basis.judge(line.item))
}

// Whatever changes the sale or the extras has to call reissuing.reissue_quotes.
pub fn open_quotes_follow_the_sale_and_extras(before: State, after: State, edit tx: Tx) {
  holds = after.appliances.all_changes(before.appliances, (id, was, now) => {
    old_row = was else return true
    new_row = now else return true
    old_sale = opened(old_row).sale
    new_sale = opened(new_row).sale
    (new_sale == old_sale and opened(new_row).extras == opened(old_row).extras)
      or all_are_current(after, id, new_sale.owner_email != old_sale.owner_email)
  })

  kept = tx.keeps_rule("open quotes follow a corrected sale, and the extras that stand", holds)
  proved require kept
}

// This covers the changes that judge nothing again too, such as a part that another repair fits.
// After one of those, a quote is only right if it was right before. A proof can't assume that of
// the saved rows, so this is checked, and is kept apart from the rule above, which is proved.
pub fn no_open_quote_is_left_misjudged(before: State, after: State, edit tx: Tx) {
  holds =
    after.appliances.all_changes(before.appliances, (id, _, _) => all_are_current(after, id, false))

  tx.guard_rule("no change to an appliance leaves an open quote misjudged", holds)
}

// Each open quote is judged rightly. If `has_new_owner`, none may have an answer either.
fn all_are_current(state: State, appliance_id: Str, has_new_owner: Bool) -> Bool {
  claim result == has_current_quotes(state, appliance_id, has_new_owner)

  state.repair_ids(appliance_id).all(id => {
    stored = state.repairs.get(id) else return true
    repair = opened(stored)
    is_current(repair, state.appliances.get(repair.report.appliance_id), has_new_owner)
  })
}

pub fn is_current(repair: Repair, appliance: Private<Appliance>?, has_new_owner: Bool) -> Bool {
  has_anothers_answer = has_new_owner and repair.stage() is :accepted | :declined
  repair.ending is not none or (is_judged_rightly(repair, appliance) and not has_anothers_answer)
}

pub spec fn has_current_quotes(state: State, appliance_id: Str, has_new_owner: Bool) -> Bool {
  rows_are_current(
    state.repairs.contents(),
    state.appliances.contents(),
    appliance_id,
    has_new_owner,
  )
}

spec fn rows_are_current(
  repairs: SpecMap<Text, Private<Repair>>,
  appliances: SpecMap<Text, Private<Appliance>>,
  appliance_id: Str,
  has_new_owner: Bool,
) -> Bool {
  opaque

  every id: Text {
    if repairs.get(id) is some(stored) and stored.owner == appliance_id {
      is_current(opened(stored), appliances.get(opened(stored).report.appliance_id), has_new_owner)
    }
  }
}
