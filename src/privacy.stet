// Proves that asking for someone else's appliance or repair is just like asking for one that
// doesn't exist. Nothing calls this code. src/access.tests covers the lists, which go by an index.
import calls { CallError, Seen }
import server/backend { Now, Tx, User }
import ../share/quote { Note }
import ../share/stage { Stage }
import ./answers
import ./appliances
import ./repairs { Remark }
import ./roles { Role }
import ./state { State }

// Every export that an owner may call with an id. Add a case for each new one.
pub type ApplianceCall = show(Now) | list_repairs | report(Remark)

pub type RepairCall =
  | show
  | accept(Seen<Int>)
  | decline(Seen<Int>, Note)
  | cancel(Seen<Stage>, Seen<Int>, Note)
  | write(Remark)

pub fn hides_anothers_appliance(
  user: User,
  edit db: State,
  edit tx: Tx,
  id: Text,
  call: ApplianceCall,
) -> ProofOnly<Bool> fails nothing {
  proved require user.role == Role.owner.rank() and not db.owns(user.id, id)
  claim result

  refusal = appliance_refusal(user, edit db, edit tx, id, call)
  db.appliances.remove(id)
  if_missing = appliance_refusal(user, edit db, edit tx, id, call)
  proof_only(refusal is not none and identical(refusal, if_missing))
}

pub fn hides_anothers_repair(
  user: User,
  edit db: State,
  edit tx: Tx,
  id: Text,
  call: RepairCall,
) -> ProofOnly<Bool> fails nothing {
  proved require user.role == Role.owner.rank()
  proved require db.saved_repair(id) is some(repair)
    and not db.owns(user.id, repair.report.appliance_id)
  claim result

  var with_it = copy db
  db.repairs.remove(id)

  // allow(lost-edit): only the refusal is compared.
  refusal = repair_refusal(user, edit with_it, edit tx, id, call)
  if_missing = repair_refusal(user, edit db, edit tx, id, call)
  proof_only(refusal is not none and identical(refusal, if_missing))
}

fn appliance_refusal(
  user: User,
  edit db: State,
  edit tx: Tx,
  id: Text,
  call: ApplianceCall,
) -> CallError? fails nothing {
  {
    match call {
      :show(now) => _ = appliances.one(user, db, now, id)
      :list_repairs => _ = repairs.of_appliance(user, db, id)
      :report(fault) => _ = repairs.report(user, edit db, edit tx, id, fault)
    }
  } catch failure {
    if failure is CallError(refusal) { return refusal }
  }

  none
}

fn repair_refusal(user: User, edit db: State, edit tx: Tx, id: Text, call: RepairCall) -> CallError?
    fails nothing {
  {
    match call {
      :show => _ = repairs.one(user, db, id)
      :accept(version) => answers.accept(user, edit db, edit tx, id, version)
      :decline(version, reason) => answers.decline(user, edit db, edit tx, id, version, reason)
      :cancel(stage, version, reason) =>
        repairs.cancel(user, edit db, edit tx, id, stage, version, reason)
      :write(text) => repairs.send_message(user, edit db, edit tx, id, text)
    }
  } catch failure {
    if failure is CallError(refusal) { return refusal }
  }

  none
}
