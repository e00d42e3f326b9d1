// Recording a sale.
import calls
import time
import server/backend { Tx, User }
import server/private_rows { Private }
import ../share/sale { Sale }
import ./access
import ./appliance { Appliance, plate }
import ./state { State }

// Returns the new appliance's id.
export mutation record(user: User, edit db: State, edit tx: Tx, sale: Sale) -> Text {
  access.permit(user, :sell)
  id = tx.new_id()
  check_sale(db, id, sale, time.date(tx.now))
  db.appliances.insert(id, Private("{sale.owner_email}", Appliance { sale }))
  id
}

fn check_sale(db: State, id: Str, sale: Sale, today: time.Date) {
  if sale.sold_on > today {
    fail calls.invalid("A sale can't be dated in the future.", field: "sold_on")
  }

  if db.appliances.find(it => it.plate, plate(sale)) is some((other_id, _)) and other_id != id {
    fail calls.invalid("That model and serial number are already recorded.", field: "serial")
  }
}
