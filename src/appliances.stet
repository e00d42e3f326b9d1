// What people are shown of appliances.
import time { Date }
import server/backend { Now, User }
import ../share/cover { Fitting }
import ../share/sale { Sale }
import ./access
import ./history { SaleChange }
import ./state { State }

pub data ShownAppliance {
  key id: Text,
  sale: Sale,
  fittings: List<Fitting>,
  corrections: List<SaleChange>,
  today: Date,
}

fn shown(db: State, user: User, id: Str, now: Moment) -> ShownAppliance {
  saved = access.appliance(db, user, id)
  ShownAppliance {
    id,
    sale: saved.sale,
    fittings: saved.fittings,
    corrections: history.of_sale(db, user, saved),
    today: db.dealer.day_at(now),
  }
}

export query one(user: User, db: State, now: Now, id: Text) -> ShownAppliance {
  shown(db, user, id, now)
}

// The user's own appliances, with the latest to be recorded first.
export query mine(user: User, db: State, now: Now) -> List<ShownAppliance> {
  access.own_appliance_ids(db, user).reversed().map(id => shown(db, user, id, now))
}
