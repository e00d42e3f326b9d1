// Extra warranties.
part of rules

// Tests each appliance whose extras have changed. A new one is compared with having none.
fn all_extra_changes(
  before: State,
  after: State,
  is_allowed: fn(Str, [RecordedExtra], [RecordedExtra]) -> Bool,
) -> Bool {
  after.appliances.all_changes(before.appliances, (_, was, now) => {
    new_row = now else return true
    extras = opened(new_row).extras
    old_row = was else return extras.is_empty() or is_allowed(new_row.owner, [], extras)
    extras == opened(old_row).extras or is_allowed(old_row.owner, opened(old_row).extras, extras)
  })
}

pub fn only_clerks_change_extras(before: State, after: State, edit tx: Tx) {
  holds = roles.may(tx.role, :sell) or all_extra_changes(before, after, (_, _, _) => false)

  kept = tx.keeps_rule("only a clerk or a manager adds, withdraws or puts back an extra", holds)
  proved require kept
}

// A report counts the extras that came before it, so none may ever change its place.
pub fn extras_are_kept(before: State, after: State, edit tx: Tx) {
  holds = all_extra_changes(before, after, (address, was, now) => {
    made = stamp_of(tx, address)
    is_addition(was, now, made) or keeps_places(was, now, made)
  })

  kept = tx.keeps_rule("an extra is never edited, and records who changed it and when", holds)
  proved require kept
}

pub fn stamp_of(tx: Tx, address: Str) -> Stamp {
  Stamp { user_id: tx.user_id, at: tx.now, address }
}

fn is_addition(was: [RecordedExtra], now: [RecordedExtra], made: Stamp) -> Bool {
  count = was.size
  now.size == count + 1
    and now[..count] == was
    and now[count].withdrawn is none
    and now[count].reversals.is_empty()
    and now[count].added == made
}

pub fn keeps_places(was: [RecordedExtra], now: [RecordedExtra], made: Stamp) -> Bool {
  claim result
    == (now.size == was.size and every i in 0..was.size { keeps_history(was[i], now[i], made) })

  if now.size != was.size { return false }
  for i in 0..was.size {
    invariant every j in 0..i { keeps_history(was[j], now[j], made) }

    if not keeps_history(was[i], now[i], made) { return false }
  }

  true
}

// The extra is left alone, or else `made` withdraws it or puts it back.
fn keeps_history(was: RecordedExtra, now: RecordedExtra, made: Stamp) -> Bool {
  if now == was { return true }
  if now.terms != was.terms or now.added != was.added { return false }
  withdrawn = was.withdrawn else return now.withdrawn == made and now.reversals == was.reversals
  now.withdrawn is none
    and now.reversals == was.reversals + [Reversal { withdrawn, put_back: made }]
}

pub fn new_plans_are_not_backdated(before: State, after: State, edit tx: Tx) {
  holds = all_extra_changes(before, after, (_, was, now) => {
    now.size <= was.size or starts_no_sooner(now[was.size], before.dealer.day_at(tx.now))
  })

  kept = tx.keeps_rule("a plan is never backdated", holds)
  proved require kept
}

fn starts_no_sooner(added: RecordedExtra, today: Date) -> Bool {
  if added.terms.origin is :plan(first_day) { first_day >= today } else { true }
}

// Only a listed part of its own kind can be quoted for an appliance, so any other's cover is lost.
pub fn chosen_parts_stay_listed(before: State, after: State, edit tx: Tx) {
  are_listed = after.appliances.all_changes(before.appliances, (_, _, now) => {
    stored = now else return true
    opened(stored).standing_extras().all(terms => {
      terms.chosen_parts().all(it => after.parts.get(it.part_id)?.kind == opened(stored).sale.kind)
    })
  })

  holds = are_listed and after.parts.all_changes(before.parts, (part_id, _, now) => {
    now is not none or not after.appliances.all().keys().any(id => {
      after.appliances.get(id) is some(stored) and opened(stored).names_part(part_id)
    })
  })

  tx.guard_rule("a part that a standing extra names is listed for the appliance's kind", holds)
}
