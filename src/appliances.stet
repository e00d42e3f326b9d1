// What people are shown of appliances.
import server/backend { User }
import ../share/sale { Sale }
import ./access
import ./state { State }

pub data OwnAppliance { key id: Text, sale: Sale }

// The user's own appliances, with the latest to be recorded first.
export query mine(user: User, db: State) -> List<OwnAppliance> {
  access.own_appliance_ids(db, user)
    .reversed()
    .map(id => OwnAppliance { id, sale: access.appliance(db, user, id).sale })
}
