// A quote's versions, and the owner's answers to them.
part of rules

fn is_same_version(was: Repair, now: Repair) -> Bool {
  now.earlier == was.earlier and now.latest?.quote == was.latest?.quote
}

pub fn versions_are_kept(before: State, after: State, edit tx: Tx) {
  holds = all_steps(before, after, (was, now) => {
    is_same_version(was, now) or (now.earlier == was.versions() and now.latest is not none)
  })

  kept = tx.keeps_rule("a changed quote is a new version", holds)
  proved require kept
}

pub fn new_versions_are_unanswered(before: State, after: State, edit tx: Tx) {
  holds = all_steps(before, after, (was, now) => {
    is_same_version(was, now) or (now.latest?.accepted is none and now.latest?.declined is none)
  })

  kept = tx.keeps_rule("a new version needs a fresh acceptance", holds)
  proved require kept
}

pub fn only_the_owner_answers(before: State, after: State, edit tx: Tx) {
  holds = all_steps(before, after, (was, now) => {
    is_answer = is_same_version(was, now) and now.latest != was.latest
    not is_answer or before.owns(tx.user_id, was.report.appliance_id)
  })

  kept = tx.keeps_rule("only the owner answers a quote", holds)
  proved require kept
}

pub fn answers_are_kept(before: State, after: State, edit tx: Tx) {
  holds = all_steps(before, after, (was, now) => {
    if not is_same_version(was, now) { return true }
    if was.latest?.accepted is not none { return now.latest == was.latest }
    was.latest?.declined is none or now.latest?.declined == was.latest?.declined
  })

  kept = tx.keeps_rule("an answer is never taken back", holds)
  proved require kept
}

// Reissuing the same quote would get an owner out of it as surely as canceling would.
pub fn only_staff_undo_an_acceptance(before: State, after: State, edit tx: Tx) {
  holds = roles.may(tx.role, :serve) or all_steps(before, after, (was, now) => {
    was.latest?.accepted is none
      or (now.latest == was.latest and now.ending is not some(:canceled(_)))
  })

  kept = tx.keeps_rule("only the staff cancel or replace an accepted quote", holds)
  proved require kept
}
