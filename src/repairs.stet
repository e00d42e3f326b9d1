// Reporting a fault, and what people are shown of a repair.
import calls { Seen }
import server/backend { Tx, User }
import ../share/quote { Basis, Note, Quote }
import ../share/stage { Stage }
import ./access
import ./history { Event }
import ./notices
import ./repair { Report }
import ./state { State }
import ./summary { RepairSummary }

pub type Remark = Text
  where not it.is_blank() and it.char_count() <= 2_000,
    "Write something, in up to 2,000 characters."

pub data ShownRepair {
  id: Text,
  appliance_id: Text,
  fault: Text,
  basis: Basis,
  stage: Stage,
  quotes: List<Quote>,  // Every version, from the first to the latest.
  events: List<Event>,
  steps: List<access.Step>,
}

export query one(user: User, db: State, id: Text) -> ShownRepair {
  repair = access.repair(db, user, id)
  report = repair.report
  appliance = access.appliance(db, user, report.appliance_id)
  ShownRepair {
    id,
    appliance_id: report.appliance_id,
    fault: history.fault(db, user, appliance, report),
    basis: appliance.basis_for(report),
    stage: repair.stage(),
    quotes: repair.versions().map(version => version.quote),
    events: history.of_repair(db, user, appliance, repair),
    steps: access.steps(db, user, repair),
  }
}

export query of_appliance(user: User, db: State, id: Text) -> List<RepairSummary> {
  _ = access.appliance(db, user, id)
  newest_first(db, user, db.repair_ids(id))
}

export query mine_open(user: User, db: State) -> List<RepairSummary> {
  ids = access.own_appliance_ids(db, user).flat_map(id => db.repair_ids(id))
  newest_first(db, user, ids).filter(repair => repair.stage.is_open)
}

fn newest_first(db: State, user: User, ids: [Text]) -> List<RepairSummary> {
  ids.sorted().reversed().map(id => RepairSummary(db, user, id))
}

// Returns the new repair's id.
export mutation report(
  user: User,
  edit db: State,
  edit tx: Tx,
  appliance_id: Text,
  fault: Remark,
) -> Text {
  appliance = access.appliance(db, user, appliance_id)
  access.permit_report(db, user, appliance_id, tx.now)
  id = tx.new_id()
  new_report = Report {
    appliance_id,
    fault,
    day: db.dealer.day_at(tx.now),
    fitting_count: appliance.fittings.size,
    made: db.stamp(tx, appliance_id),
    extra_count: appliance.extras.size,
  }

  db.add_repair(id, new_report)
  id
}

// `stage` keeps a clerk who is tidying up from canceling what the owner has just accepted.
export mutation cancel(
  user: User,
  edit db: State,
  edit tx: Tx,
  id: Text,
  stage: Seen<Stage>,
  version: Seen<Int>,
  reason: Note,
) {
  var repair = access.repair_to_cancel(db, user, id)
  stage.check_unchanged(repair.stage(), message: "This repair has moved on since you saw it.")
  repair.check_version(version)
  repair.cancel(db.stamp(tx, repair.report.appliance_id, reason))
  db.put_repair(id, repair)
  notices.tell_owner(db, edit tx, :cancellation, id)
}

export mutation send_message(user: User, edit db: State, edit tx: Tx, id: Text, text: Remark) {
  var repair = access.repair(db, user, id)
  repair.add_message(db.stamp(tx, repair.report.appliance_id, text))
  db.put_repair(id, repair)
  notices.tell_owner(db, edit tx, :message, id)
}
