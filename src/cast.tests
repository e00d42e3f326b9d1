// The people and the washer that most scenes begin with.
import calls { Edit, Seen }
import server/scenarios { TestClient }
import ../share/extra { ChosenPart, Extra, ExtraMonths, Scope, maker }
import ../share/money { Money }
import ../share/quote { Work, fitting_work }
import ../share/sale { Sale, washer_for }
import ../share/stage { Stage }
import ./account { joined }
import ./answers
import ./appliances
import ./corrections
import ./extras
import ./parts
import ./people { invited }
import ./repairs
import ./sales
import ./workshop

// Ann owns the washer, Tom is a technician, and Cleo is a clerk.
pub data Cast { ann: TestClient, tom: TestClient, cleo: TestClient, washer: Text }

// The washer has 24 months for parts and 12 for labor, and today is 2027-03-01.
pub fn Cast.new(sold_on: Str = "2025-06-15") -> Cast {
  (cleo, _) = invited("cleo", :clerk)
  washer = cleo.send(Server.sales.record(washer_for("ann", sold_on)))
  (tom, _) = invited("tom", :technician)
  tom.send(Server.parts.add_common())
  Cast { ann: joined("ann"), tom, cleo, washer }
}

pub fn Cast.report(self) -> Text { @ann.send(Server.repairs.report(@washer, "It won't drain.")) }

// These parts on their usual terms, and $120 of labor.
pub fn Cast.work(self, part_names: [Str]) -> Work {
  listed = @tom.send(Server.parts.list()).filter(it => it.part.kind is :washer)
  chosen = part_names.map(name => {
    found = listed.first_where(it => it.part.name == name) else panic("that part isn't listed")
    found.part.as_replacement(found.id)
  })

  Work { parts: chosen, labor: [fitting_work] }
}

pub fn Cast.quote(self, id: Str, part_names: [Str]) {
  was = @tom.send(Server.workshop.worksheet(id)).work
  change = Edit.of(was, Work { ..@work(part_names), currency: was.currency })
  _ = @tom.send(Server.workshop.send_quote(id, change))
}

pub fn Cast.to_pay(self, id: Str) -> Money? {
  @cleo.send(Server.repairs.one(id)).quotes.last()?.to_pay()
}

pub fn Cast.stage(self, id: Str) -> Stage { @cleo.send(Server.repairs.one(id)).stage }

pub fn Cast.sale(self) -> Sale { @cleo.send(Server.appliances.one(@washer)).sale }

pub fn Cast.correct(self, sale: Sale) {
  _ = @cleo.send(Server.corrections.correct_sale(@washer, Edit.of(@sale(), sale)))
}

// Cleo corrects the owner's name and address, and nothing else.
pub fn Cast.move_to(self, name: Str) {
  @correct(Sale { ..@sale(), owner_name: name, owner_email: washer_for(name).owner_email })
}

pub fn Cast.chosen(self, part_names: [Str]) -> Scope {
  :chosen_parts(@work(part_names).parts
    .map(it => ChosenPart { part_id: it.part_id, name: it.name }))
}

pub fn Cast.motor_guarantee(self, months: ExtraMonths = 120) -> Extra {
  maker("Motor guarantee", months, scope: @chosen(["Motor"]))
}

pub fn Cast.add(self, extra: Extra) { @cleo.send(Server.extras.add(@washer, extra)) }

pub fn Cast.withdraw(self, index: Size) { @cleo.send(Server.extras.withdraw(@washer, index)) }

pub fn Cast.put_back(self, index: Size) { @cleo.send(Server.extras.put_back(@washer, index)) }

// Each of these takes a new repair as far as its name says, and returns its id.

pub fn Cast.quoted(self, part_names: [Str]) -> Text {
  id = @report()
  @quote(id, part_names)
  id
}

pub fn Cast.accepted(self, part_names: [Str]) -> Text {
  id = @quoted(part_names)
  @ann.send(Server.answers.accept(id, Seen.of(1)))
  id
}

pub fn Cast.completed(self, part_names: [Str]) -> Text {
  id = @accepted(part_names)
  @tom.send(Server.workshop.complete(id, Seen.of(1), ""))
  id
}
