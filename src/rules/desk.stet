// The settings and the parts list.
part of rules

pub fn only_managers_change_settings(before: State, after: State, edit tx: Tx) {
  holds = after.dealer == before.dealer or roles.may(tx.role, :manage)

  kept = tx.keeps_rule("only a manager changes the settings", holds)
  proved require kept
}

pub fn only_technicians_list_parts(before: State, after: State, edit tx: Tx) {
  holds = after.parts.all_changes(before.parts, (_, _, _) => false) or roles.may(tx.role, :repair)

  kept = tx.keeps_rule("only a technician or a manager keeps the parts list", holds)
  proved require kept
}

// Cover follows a part's id, so a part that was listed again under another would lose it.
pub fn quoted_parts_stay_listed(before: State, after: State, edit tx: Tx) {
  holds = after.parts.all_changes(before.parts, (id, was, now) => {
    old_part = was else return true
    if now is some(new_part) { new_part.kind == old_part.kind } else { not is_quoted(after, id) }
  })

  kept = tx.keeps_rule("a part keeps its kind, and stays listed while it's on a quote", holds)
  proved require kept
}

fn is_quoted(state: State, part_id: Str) -> Bool {
  claim result == any id: Text { repair_quotes(state, id, part_id) }

  state.repairs.all().keys().any(id => {
    state.repairs.get(id) is some(stored) and opened(stored).quotes_part(part_id)
  })
}

spec fn repair_quotes(state: State, id: Str, part_id: Str) -> Bool {
  state.repairs.row(id) is some(stored) and opened(stored).quotes_part(part_id)
}
