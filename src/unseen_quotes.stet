// Proves that a step only counts for the quote that was shown. Nothing calls this code. A claim on
// the mutation itself would hide its body from the proofs of `State.rules`.
import calls { Seen }
import server/backend { Tx, User }
import ../share/quote { Note }
import ../share/stage { Stage }
import ./answers
import ./repairs
import ./state { State }
import ./workshop

// The page shows the last of a repair's quotes, and names it by their count.
pub fn shows_the_latest_quote(user: User, db: State, id: Text) -> ProofOnly<Bool> {
  claim if succeeds { result }

  shown = repairs.one(user, db, id).quotes
  proof_only(
    if db.saved_repair(id) is some(saved) and saved.latest is some(latest) {
      shown.last() == latest.quote and shown.size == saved.version()
    } else {
      true
    }
  )
}

pub type Step = accept | decline(Note) | complete(Note) | cancel(Seen<Stage>, Note)

pub fn takes_only_the_latest_version(
  user: User,
  edit db: State,
  edit tx: Tx,
  id: Text,
  version: Seen<Int>,
  step: Step,
) {
  claim if succeeds { (old db).saved_repair(id)?.version() == version.value }

  match step {
    :accept => answers.accept(user, edit db, edit tx, id, version)
    :decline(reason) => answers.decline(user, edit db, edit tx, id, version, reason)
    :complete(note) => workshop.complete(user, edit db, edit tx, id, version, note)
    :cancel(stage, reason) => repairs.cancel(user, edit db, edit tx, id, stage, version, reason)
  }
}
