// An owner's answer to a quote. `version` is the one that was on their screen.
import calls { Seen }
import server/backend { Tx, User }
import ../share/quote { Note }
import ../share/stage { Stage }
import ./access
import ./state { State }

export mutation accept(user: User, edit db: State, edit tx: Tx, id: Text, version: Seen<Int>) {
  claim succeeds
    == (stage_seen_by_owner(old db, user, id, version.value) is some(:quoted | :declined))

  var repair = access.repair_to_answer(db, user, id)
  repair.accept(version, db.stamp(tx, repair.report.appliance_id))
  db.put_repair(id, repair)
}

export mutation decline(
  user: User,
  edit db: State,
  edit tx: Tx,
  id: Text,
  version: Seen<Int>,
  reason: Note,
) {
  claim succeeds == (stage_seen_by_owner(old db, user, id, version.value) is some(:quoted))

  var repair = access.repair_to_answer(db, user, id)
  repair.decline(version, db.stamp(tx, repair.report.appliance_id, reason))
  db.put_repair(id, repair)
}

// This is none unless the repair is the user's own, and `version` is its latest.
spec fn stage_seen_by_owner(db: State, user: User, id: Str, version: Int) -> Stage? {
  repair = try db.saved_repair(id)
  if not db.owns(user.id, repair.report.appliance_id) or version != repair.version() { return none }
  repair.stage()
}
