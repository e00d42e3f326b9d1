// The settings that a manager chooses.
import calls { Edit }
import tzdata
import server/backend { User }
import ./access
import ./dealer { Dealer }
import ./state { State }

pub data Setup { dealer: Dealer, time_zones: List<Text> }

export query current(user: User, db: State) -> Setup {
  access.permit(user, :manage)
  Setup { dealer: db.dealer, time_zones: tzdata.names() }
}

// allow(mass-assignment): a manager may choose every one of the settings.
export mutation change(user: User, edit db: State, dealer: Edit<Dealer>) -> Dealer {
  access.permit(user, :manage)
  db.dealer = dealer.over(db.dealer)
  if tzdata.load(db.dealer.time_zone) is none {
    fail calls.invalid("Choose a time zone from the list.", field: "time_zone")
  }

  db.dealer
}
