// What the scenes share: the people and the washer that most begin with, the steps that they take,
// and ways to see what came of those. The helpers for accounts are in account.tests and
// people.tests.
import calls { Edit, Seen }
import test_tabs { css }
import server/scenarios { Checkpoint, OutgoingCall, TestClient, kill, start, wait }
import ../share/extra { ChosenPart, Extra, ExtraMonths, Scope, maker, plan }
import ../share/money { Money }
import ../share/part { Part }
import ../share/quote { Work, fitting_work }
import ../share/sale { Name, Sale, washer_for }
import ../share/stage { Stage }
import ./account { joined, signed_in }
import ./answers
import ./appliances
import ./corrections
import ./extras
import ./parts { ListedPart }
import ./people { invited }
import ./repairs
import ./sales
import ./workshop

// Ann owns the washer, Tom is a technician, and Cleo is a clerk.
pub data Cast { ann: TestClient, tom: TestClient, cleo: TestClient, washer: Text }

// The washer has 24 months for parts and 12 for labor, and today is 2027-03-01.
pub fn Cast.new(sold_on: Str = "2025-06-15") -> Cast {
  (cleo, _) = invited("cleo", :clerk)
  washer = cleo.send(Server.sales.record(washer_for("ann", sold_on)))
  (tom, _) = invited("tom", :technician)
  tom.send(Server.parts.add_common())
  Cast { ann: joined("ann"), tom, cleo, washer }
}

// Both of the sale's warranties have ended.
pub fn out_of_warranty() -> Cast { Cast(sold_on: "2024-06-15") }

// Ann has one repair completed, one canceled and three open. Bo's newer machine has one accepted.
pub fn busy_desk() -> Cast {
  cast = Cast()
  _ = (cast.completed(["Motor"]), cast.report())
  cast.ann.send(
    Server.repairs.cancel(cast.quoted(["Motor"]), Seen.of(Stage.quoted), Seen.of(1), "")
  )
  wait(48h)
  _ = (cast.report(), cast.quoted(["Drain pump"]))

  bo = joined("bo")
  machine = cast.cleo.send(Server.sales.record(Sale {
    ..washer_for("bo", "2027-01-05"),
    model: "Halden 7",
  }))

  _ = Cast { ..cast, ann: bo, washer: machine }.accepted(["Door seal"])
  cast
}

// The server is restarted, and everyone has to sign in again.
pub fn Cast.let_days_pass(edit self, days: Int) {
  kill()
  wait(24h * days)
  start([])
  (@ann, @tom, @cleo) = (signed_in("ann"), signed_in("tom"), signed_in("cleo"))
}

// ## Repairs

pub fn Cast.report(self) -> Text { @ann.send(Server.repairs.report(@washer, "It won't drain.")) }

// These parts on their usual terms, and $120 of labor.
pub fn Cast.work(self, part_names: [Str]) -> Work {
  listed = @tom.send(Server.parts.list()).filter(it => it.part.kind is :washer)
  chosen = part_names.map(name => {
    found = listed.first_where(it => it.part.name == name) else panic("that part isn't listed")
    found.part.as_replacement(found.id)
  })

  Work { parts: chosen, labor: [fitting_work] }
}

pub fn Cast.quote(self, id: Str, part_names: [Str]) {
  was = @tom.send(Server.workshop.worksheet(id)).work
  change = Edit.of(was, Work { ..@work(part_names), currency: was.currency })
  _ = @tom.send(Server.workshop.send_quote(id, change))
}

// Each of these takes a new repair as far as its name says, and returns its id.

pub fn Cast.quoted(self, part_names: [Str]) -> Text {
  id = @report()
  @quote(id, part_names)
  id
}

pub fn Cast.accepted(self, part_names: [Str]) -> Text {
  id = @quoted(part_names)
  @ann.send(Server.answers.accept(id, Seen.of(1)))
  id
}

pub fn Cast.declined(self, part_names: [Str]) -> Text {
  id = @quoted(part_names)
  @ann.send(Server.answers.decline(id, Seen.of(1), ""))
  id
}

pub fn Cast.completed(self, part_names: [Str]) -> Text {
  id = @accepted(part_names)
  @tom.send(Server.workshop.complete(id, Seen.of(1), ""))
  id
}

pub fn Cast.to_pay(self, id: Str) -> Money? {
  @cleo.send(Server.repairs.one(id)).quotes.last()?.to_pay()
}

pub fn Cast.stage(self, id: Str) -> Stage { @cleo.send(Server.repairs.one(id)).stage }

// For example, "quote 2 accepted at 184.00".
pub fn Cast.quote_status(self, id: Str) -> Text {
  shown = @cleo.send(Server.repairs.one(id))
  "quote {shown.quotes.size} {shown.stage.name} at {@to_pay(id) else panic("there's no quote")}"
}

// What Ann is told of each line, with the covered ones first.
pub fn Cast.reasons(self, id: Str) -> List<Text> {
  tab = @ann.open_tab("/repairs/{id}")
  found = tab.texts(css(".reason"))
  tab.close()
  found
}

pub fn Cast.fitted(self) -> List<Text> {
  @ann.send(Server.appliances.one(@washer)).fittings.map(it => Text(it.name))
}

// ## The sale

pub fn Cast.sale(self) -> Sale { @cleo.send(Server.appliances.one(@washer)).sale }

pub fn Cast.correct(self, sale: Sale) {
  _ = @cleo.send(Server.corrections.correct_sale(@washer, Edit.of(@sale(), sale)))
}

// Cleo corrects the owner's name and address, and nothing else.
pub fn Cast.move_to(self, name: Str) {
  @correct(Sale { ..@sale(), owner_name: name, owner_email: washer_for(name).owner_email })
}

// ## Extra warranties

pub fn care_plus() -> Extra { plan("Care Plus", "2027-03-01", 12, scope: :parts_and_labor) }

pub fn Cast.chosen(self, part_names: [Str]) -> Scope {
  :chosen_parts(@work(part_names).parts
    .map(it => ChosenPart { part_id: it.part_id, name: it.name }))
}

pub fn Cast.motor_guarantee(self, months: ExtraMonths = 120) -> Extra {
  maker("Motor guarantee", months, scope: @chosen(["Motor"]))
}

pub fn Cast.add(self, extra: Extra) { @cleo.send(Server.extras.add(@washer, extra)) }

pub fn Cast.withdraw(self, index: Size) { @cleo.send(Server.extras.withdraw(@washer, index)) }

pub fn Cast.put_back(self, index: Size) { @cleo.send(Server.extras.put_back(@washer, index)) }

pub fn Cast.standing_names(self) -> List<Text> {
  @cleo.send(Server.appliances.one(@washer)).extras.map(it => Text(it.terms.name))
}

// ## The parts list

pub fn Cast.listing(self, name: Str) -> ListedPart {
  @tom.send(Server.parts.list()).first_where(it => it.part.name == name) else never
}

pub fn Cast.rename(self, name: Str, new_name: Name) {
  was = @listing(name)
  change = Edit.of(was.part, Part { ..was.part, name: new_name })
  _ = @tom.send(Server.parts.change(was.id, change))
}

// ## Mail

// These are sorted, since mail that's queued together is sent side by side.
pub fn subjects(since: Checkpoint, name: Str) -> List<Text> {
  wait(20s)
  since.outgoing_calls("MAIL {name}@example.com").map(mail => mail.header("subject")).sorted()
}

pub fn losses(since: Checkpoint, name: Str) -> List<OutgoingCall> {
  since.outgoing_calls("MAIL {name}@example.com")
    .filter(mail => mail.header("subject") == "An appliance is no longer recorded to your address")
}
