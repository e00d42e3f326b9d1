// What people are shown of appliances.
import time { Date }
import server/backend { Now, User }
import ../share/cover { Fitting }
import ../share/extra { ChosenPart, Extra }
import ../share/sale { Sale }
import ./access
import ./appliance { Appliance }
import ./history { ExtraChange, SaleChange }
import ./state { State }

// `index` is its place among all the extras that the appliance has had.
pub data StandingExtra { key index: Size, terms: Extra }

pub data ShownAppliance {
  key id: Text,
  sale: Sale,
  fittings: List<Fitting>,
  extras: List<StandingExtra>,
  corrections: List<SaleChange>,
  extra_changes: List<ExtraChange>,
  today: Date,
}

fn shown(db: State, user: User, id: Str, now: Moment) -> ShownAppliance {
  saved = access.appliance(db, user, id)
  ShownAppliance {
    id,
    sale: saved.sale,
    fittings: saved.fittings,
    extras: standing_extras(db, saved),
    corrections: history.of_sale(db, user, saved),
    extra_changes: history.of_extras(db, user, saved),
    today: db.dealer.day_at(now),
  }
}

fn standing_extras(db: State, appliance: Appliance) -> List<StandingExtra> {
  var found = List<StandingExtra>()
  for index, it in appliance.extras {
    if it.is_standing() {
      found.push(StandingExtra { index, terms: as_listed(db, it.terms) })
    }
  }

  found
}

// Gives a standing extra's parts the names that they now have in the list.
pub fn as_listed(db: State, terms: Extra) -> Extra {
  :chosen_parts(chosen) = terms.scope else return terms
  parts = chosen.map(part => {
    listed = db.parts.get(part.part_id) else panic("a standing extra's parts stay listed")
    ChosenPart { ..part, name: listed.name }
  })

  Extra { ..terms, scope: :chosen_parts(parts.sorted_by(part => part.name)) }
}

export query one(user: User, db: State, now: Now, id: Text) -> ShownAppliance {
  shown(db, user, id, now)
}

// The user's own appliances, with the latest to be recorded first.
export query mine(user: User, db: State, now: Now) -> List<ShownAppliance> {
  access.own_appliance_ids(db, user).reversed().map(id => shown(db, user, id, now))
}
