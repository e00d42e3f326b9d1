// The staff's views across every owner.
import time { Date }
import server/backend { Now, User }
import ./access
import ./state { State }
import ./summary { RepairSummary }

// The open repairs, starting with the one that has waited longest.
pub data Board { repairs: List<RepairSummary>, today: Date }

export query board(user: User, db: State, now: Now) -> Board {
  access.permit(user, :serve)
  Board {
    repairs: db.repairs.all_by(it => it.open_since).keys().map(id => RepairSummary(db, user, id)),
    today: db.dealer.day_at(now),
  }
}
