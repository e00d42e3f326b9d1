// An owner's answer to a quote. `version` is the one that was on their screen.
import calls { Seen }
import server/backend { Tx, User }
import ../share/quote { Note }
import ./access
import ./repair { Stamp }
import ./state { State }

export mutation accept(user: User, edit db: State, edit tx: Tx, id: Text, version: Seen<Int>) {
  var repair = access.repair_to_answer(db, user, id)
  repair.accept(version, Stamp(tx))
  db.put_repair(id, repair)
}

export mutation decline(
  user: User,
  edit db: State,
  edit tx: Tx,
  id: Text,
  version: Seen<Int>,
  reason: Note,
) {
  var repair = access.repair_to_answer(db, user, id)
  repair.decline(version, Stamp(tx, reason))
  db.put_repair(id, repair)
}
