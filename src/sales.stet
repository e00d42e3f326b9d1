// Recording a sale.
import calls
import time
import server/backend { Now, Tx, User }
import ../share/sale { Months, Sale }
import ./access
import ./appliance { plate }
import ./notices
import ./state { State }

// What the form for a new sale starts with.
pub data Terms { today: time.Date, parts_months: Months, labor_months: Months }

export query usual_terms(user: User, db: State, now: Now) -> Terms {
  access.permit(user, :sell)
  Terms {
    today: db.dealer.day_at(now),
    parts_months: db.dealer.parts_months,
    labor_months: db.dealer.labor_months,
  }
}

// Returns the new appliance's id.
export mutation record(user: User, edit db: State, edit tx: Tx, sale: Sale) -> Text {
  access.permit(user, :sell)
  id = tx.new_id()
  check_sale(db, id, sale, db.dealer.day_at(tx.now))
  db.add_appliance(id, sale)
  notices.tell_owner(db, edit tx, :sale, id)
  id
}

// A correction passes the date that's saved, which the sale may keep however early it is.
pub fn check_sale(db: State, id: Str, sale: Sale, today: time.Date, saved_date: time.Date? = none) {
  if sale.sold_on.year < 1970 and sale.sold_on != saved_date {
    fail calls.invalid("Check the year of the sale.", field: "sold_on")
  }

  if sale.sold_on > today {
    fail calls.invalid("A sale can't be dated in the future.", field: "sold_on")
  }

  if db.appliances.find(it => it.plate, plate(sale)) is some((other_id, _)) and other_id != id {
    fail calls.invalid("That model and serial number are already recorded.", field: "serial")
  }
}
