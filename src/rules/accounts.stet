// Accounts and invitations.
part of rules

pub fn only_managers_set_up_accounts(before: State, after: State, edit tx: Tx) {
  is_own_account = after.names.all_changes(before.names, (id, _, _) => id == tx.user_id)
    and after.addresses.all_changes(
      before.addresses,
      (id, was, _) => id == tx.user_id and was is none,
    )
  holds = is_own_account or roles.may(tx.role, :manage)

  tx.guard_rule("only a manager can set up someone else's account", holds)
}

// Whoever could change one would own that address's appliances. The rule above lets managers
// through.
pub fn addresses_never_change(before: State, after: State, edit tx: Tx) {
  holds = after.addresses.all_changes(before.addresses, (_, was, now) => was is none or now is none)

  tx.guard_rule("an account's address never changes", holds)
}

pub fn inviters_are_recorded(before: State, after: State, edit tx: Tx) {
  are_new_ones_recorded = after.names.all_changes(
    before.names,
    (id, _, _) => not is_invited(tx, id) or after.inviters.get(id) == tx.user_id,
  )

  holds = are_new_ones_recorded
    and after.inviters.all_changes(before.inviters, (id, _, now) => if is_invited(tx, id) {
      now == tx.user_id
    } else {
      now is none
    })

  tx.guard_rule("an invitation records its sender until it's accepted or withdrawn", holds)
}

fn is_invited(tx: Tx, id: Str) -> Bool { tx.members.get(id)?.invited == true }

// Only a manager can demote or disable one, so other people's changes are spared the search.
pub fn inviters_are_managers(after: State, edit tx: Tx) {
  holds = not roles.may(tx.role, :manage) or Set.of(after.inviters.all().values()).all(id => {
    tx.members.get(id) is some(sender) and roles.may(sender.role, :manage) and not sender.disabled
  })

  tx.guard_rule("no invitation outlasts its sender's time as a manager", holds)
}
