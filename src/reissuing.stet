// Judging an appliance's open quotes again, once its sale or its extras have changed.
import server/backend { Tx, User }
import ./access
import ./notices
import ./repair { Repair, Stamp }
import ./rules
import ./state { State }

// A move is a correction that gives the appliance a new owner.
pub type Cause = correction | move(former_address: Text) | extras

// Call this once the changed appliance is saved. The owner is mailed for each new version.
pub fn reissue_quotes(user: User, edit db: State, edit tx: Tx, appliance_id: Str, cause: Cause) {
  stamp = stamp_for(db, tx, appliance_id, cause)
  for id in save_reissued(user, edit db, appliance_id, cause is :move(_), stamp) {
    notices.tell_owner(db, edit tx, :quote, id)
  }
}

fn stamp_for(db: State, tx: Tx, appliance_id: Str, cause: Cause) -> Stamp {
  note = match cause {
    :correction | :move(_) => "The sale's record was corrected."
    :extras => "The appliance's warranties were changed."
  }

  stamp = db.stamp(tx, appliance_id, note)

  // A clerk who gives away their own appliance is then "Another owner" to the next one.
  if cause is :move(former_address) { Stamp { ..stamp, address: former_address } } else { stamp }
}

// Returns the ids of the repairs that have a new quote.
fn save_reissued(
  user: User,
  edit db: State,
  appliance_id: Str,
  has_new_owner: Bool,
  stamp: Stamp,
) -> List<Text> {
  claim db.differs_only_in_repairs(old db)
  claim if succeeds { only_reissues(old db, db) }
  claim if succeeds { rules.has_current_quotes(db, appliance_id, has_new_owner) }

  updates = all_reissued(db, user, appliance_id, has_new_owner, stamp)
  spec start = db
  prove every update in updates { is_reissue(start, update.0, update.1) }
  prove every update in updates { is_current_in(start, update.1, has_new_owner) }
  for done, (id, repair) in updates {
    invariant only_reissues(start, db)
    invariant every other: Text {
      db.repairs.row(other)?.owner != appliance_id
        or needs_no_reissue(db, other, has_new_owner)
        or any i in done..updates.size { updates[i].0 == other }
    }

    db.put_repair(id, repair)
  }

  updates.map(update => update.0)
}

fn all_reissued(
  db: State,
  user: User,
  appliance_id: Str,
  has_new_owner: Bool,
  stamp: Stamp,
) -> List<(Text, Repair)> {
  claim if succeeds {
    every update in result { is_reissue(db, update.0, update.1) }
  }

  claim if succeeds {
    every id: Text {
      db.repairs.row(id)?.owner != appliance_id
        or needs_no_reissue(db, id, has_new_owner)
        or any update in result { update.0 == id }
    }
  }

  ids = db.repair_ids(appliance_id)
  var updates = List<(Text, Repair)>()
  for done, id in ids {
    invariant every update in updates { is_reissue(db, update.0, update.1) }
    invariant every i in 0..done {
      needs_no_reissue(db, ids[i], has_new_owner) or any update in updates { update.0 == ids[i] }
    }

    if reissued(db, user, id, has_new_owner, stamp) is some(repair) { updates.push((id, repair)) }
  }

  updates
}

// A new owner hasn't seen the quote, so they get a new version even if no line changes.
fn reissued(db: State, user: User, id: Str, has_new_owner: Bool, stamp: Stamp) -> Repair? {
  claim if succeeds and result is some(made) { is_reissue(db, id, made) }
  claim if succeeds and result is none { needs_no_reissue(db, id, has_new_owner) }

  var repair = access.repair(db, user, id)
  if repair.ending is not none { return none }
  latest = try repair.latest
  basis = access.appliance(db, user, repair.report.appliance_id).basis_for(repair.report)
  judged = basis.judge_again(latest.quote)
  if judged == latest.quote and not has_new_owner { return none }

  repair.offer(judged, stamp)
  repair
}

// ## What the claims above say, from which the rules about repairs are proved

spec fn only_reissues(before: State, after: State) -> Bool {
  every id: Text {
    identical(after.repairs.row(id), before.repairs.row(id))
      or (after.saved_repair(id) is some(now)
        and after.repairs.row(id)?.owner == now.report.appliance_id
        and is_reissue(before, id, now))
  }
}

// `now` is the saved repair with one more version: the same work, judged rightly and unanswered.
spec fn is_reissue(state: State, id: Str, now: Repair) -> Bool {
  was = state.saved_repair(id) else return false
  (some(replaced), some(latest)) = (was.latest, now.latest) else return false
  was.ending is none
    and now.ending is none
    and identical(now.report, was.report)
    and identical(now.messages, was.messages)
    and now.earlier == was.earlier + [replaced]
    and latest.accepted is none
    and latest.declined is none
    and latest.quote.items() == replaced.quote.items()
    and latest.quote.findings == replaced.quote.findings
    and latest.quote.currency == replaced.quote.currency
    and rules.is_judged_rightly(now, state.appliances.row(now.report.appliance_id))
}

spec fn needs_no_reissue(state: State, id: Str, has_new_owner: Bool) -> Bool {
  state.saved_repair(id) is some(repair) and is_current_in(state, repair, has_new_owner)
}

spec fn is_current_in(state: State, repair: Repair, has_new_owner: Bool) -> Bool {
  rules.is_current(repair, state.appliances.row(repair.report.appliance_id), has_new_owner)
}
