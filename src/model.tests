// A plain version of the desk, written from NOTES.md, which shares no logic with the server. The
// rules only limit what's saved, so this checks that each fair step is taken and shown.
import calls { Edit, Seen }
import server/scenarios { Reply }
import ../share/extra { Extra, ExtraMonths, Scope }
import ../share/money { Money }
import ../share/quote { Line }
import ../share/sale { Sale, day, washer_for }
import ../share/stage { Stage }
import ./answers
import ./appliances
import ./cast { Cast }
import ./corrections
import ./main { play }
import ./repairs
import ./workshop

with scenarios

// Each has $120 of labor too. The pump has two terms, so that a short one can follow a long one.
table Job    | part: Str    | dollars: Int | days: Int {
  long_pump  | "Drain pump" | 64           | 3
  short_pump | "Drain pump" | 64           | 1
  motor      | "Motor"      | 210          | 2
}

// The extras. One of 24 months ties with the sale's parts warranty, and a plan lasts all of a
// March.
table Offer     | lines: Str               | months: ExtraMonths | starts_in: Int? {
  tied_motor    | "Motor"                  | 24                  | none
  longer_pump   | "Drain pump"             | 25                  | none
  maker_labor   | "labor"                  | 24                  | none
  plan_today    | "Drain pump Motor labor" | 1                   | 0
  plan_tomorrow | "Drain pump Motor"       | 1                   | 1
}

type Action = quote(Job) | accept | decline | complete | owner_cancels | clerk_cancels

// This is made on one of the two newest repairs. If it's stale, it names the quote before last.
data Attempt { action: Action, is_on_older: Bool = false, is_stale: Bool = false }

type Step =
  | report
  | attempt(Attempt)
  | next_day
  | correct_labor
  | add(Offer)
  | withdraw_oldest
  | put_back_newest

// Steps that are drawn one by one would seldom get a repair far.
type Move =
  | step(Step)
  | get_quoted(Job)
  | get_accepted(Job)
  | get_repaired(Job)
  | try_extra(Offer, Job)
  | withdraw_by_mistake(Job)

type Moves = List<Move> where it.size <= 10

fn Move.steps(self) -> List<Step> {
  match self {
    :step(step) => [step]
    :get_quoted(job) => new_repair([:quote(job)])
    :get_accepted(job) => new_repair([:quote(job), :accept])
    :get_repaired(job) => new_repair([:quote(job), :accept, :complete]) + [Step.next_day]
    :try_extra(offer, job) => [Step.add(offer)][..] + new_repair([:quote(job), :accept])
    :withdraw_by_mistake(job) =>
      [Step.withdraw_oldest][..] + new_repair([:quote(job), :accept]) + [Step.put_back_newest]
  }
}

fn new_repair(actions: [Action]) -> List<Step> {
  [Step.report] + actions.map(action => Step.attempt(Attempt { action }))
}

// ## The model

// Days are counted from the scene's first, which is the last that the sale covers parts.
data Desk {
  today: Int = 0,
  has_long_labor: Bool = false,             // If so, labor is covered as long as parts are.
  covered_through: Map<Text, Int> = Map(),  // by the name of a part that has been fitted
  fitted: List<Text> = [],
  extras: List<Added> = [],
  faults: List<Fault> = [],
}

data Added { offer: Offer, day: Int, faults_before: Int, is_withdrawn: Bool = false }

data Fault {
  day: Int,
  covered_through: Map<Text, Int>,
  stage: Stage = :reported,
  version: Int = 0,
  job: Job? = none,
  dollars: Int? = none,
  named: List<Cover> = [],
}

// Only a plan has a `first` day.
data Cover { name: Text, first: Int? = none, last: Int }

// Every warranty that bears on a fault's line, in the order that breaks ties.
fn Desk.covers_for(self, index: Int, line: Str) -> List<Cover> {
  sale_last = if line == "labor" and not @has_long_labor { -365 } else { 0 }
  var all: List<Cover> = [Cover { name: "usual", last: sale_last }]
  if @faults[index].covered_through.get(line) is some(last) {
    all.push(Cover { name: "usual", last })
  }

  for added in @extras {
    offer = added.offer
    if added.is_withdrawn or not offer.lines.contains(line) { continue }
    if offer.starts_in is some(days) {
      first = added.day + days
      if index >= added.faults_before {
        all.push(Cover { name: offer.name, first, last: first + 31 })
      }
    } else {
      all.push(Cover { name: offer.name, last: if offer.months == 24 { 0 } else { 31 } })
    }
  }

  all
}

// Returns the warranty that a line names, and whether the line is free.
fn Desk.judge(self, index: Int, line: Str) -> (Cover, Bool) {
  (all, day) = (@covers_for(index, line), @faults[index].day)
  running = all.filter(it => (it.first else day) <= day <= it.last).sorted_by(it => -it.last)
  to_come = all.filter(it => (it.first else day) > day).sorted_by(it => it.first else day)
  ((running + to_come + all.sorted_by(it => -it.last))[0], not running.is_empty())
}

// A quote that comes out the same keeps its version and its answer.
fn Desk.requote(edit self, index: Int, job: Job) {
  ((part, is_part_free), (labor, is_labor_free)) = (@judge(index, job.part), @judge(index, "labor"))
  dollars = (if is_part_free { 0 } else { job.dollars }) + (if is_labor_free { 0 } else { 120 })
  edit fault = @faults[index]
  if fault.job == job and fault.named == [part, labor] { return }
  fault = Fault {
    ..fault,
    stage: :quoted,
    version: fault.version + 1,
    job,
    dollars,
    named: [part, labor],
  }
}

fn Desk.requote_all(edit self) {
  for index in 0..@faults.size {
    if @faults[index].job is some(job) and @faults[index].stage is not :completed | :canceled {
      @requote(index, job)
    }
  }
}

fn Desk.report(edit self) {
  @faults.push(Fault { day: @today, covered_through: @covered_through })
}

fn Desk.correct_labor(edit self) {
  @has_long_labor = not @has_long_labor
  @requote_all()
}

fn Desk.add(edit self, offer: Offer) {
  @extras.push(Added { offer, day: @today, faults_before: @faults.size })
  @requote_all()
}

fn Desk.withdraw(edit self, index: Int) {
  @extras[index].is_withdrawn = true
  @requote_all()
}

// It's as if the extra had never been withdrawn.
fn Desk.put_back(edit self, index: Int) {
  @extras[index].is_withdrawn = false
  @requote_all()
}

table is_allowed(action: Action, stage: Stage, is_stale: Bool) -> Bool {
  _              | :completed or :canceled           | _     => false
  :quote(_)      | _                                 | _     => true
  :clerk_cancels | _                                 | false => true
  :owner_cancels | :reported or :quoted or :declined | false => true
  :accept        | :quoted or :declined              | false => true
  :decline       | :quoted                           | false => true
  :complete      | :accepted                         | false => true
  _              | _                                 | _     => false
}

fn Desk.act(edit self, index: Int, action: Action) {
  if action is :quote(job) { @requote(index, job) }
  edit fault = @faults[index]
  match action {
    :quote(_) => {}
    :accept => fault.stage = :accepted
    :decline => fault.stage = :declined
    :owner_cancels | :clerk_cancels => fault.stage = :canceled
    :complete => {
      fault.stage = :completed
      job = fault.job else panic("only a quote can be accepted")
      @fitted.push(job.part)
      @covered_through[job.part] = max(@covered_through.get(job.part) else 0, @today + job.days)
    }
  }
}

// ## The same steps on the server

const sold_on = "2025-03-01"

fn sale_with(has_long_labor: Bool) -> Sale {
  Sale { ..washer_for("ann", sold_on), labor_months: if has_long_labor { 24 } else { 12 } }
}

fn extra_for(cast: Cast, offer: Offer, today: Int) -> Extra {
  scope: Scope = match offer {
    :tied_motor | :longer_pump => cast.chosen([offer.lines])
    :maker_labor => :labor
    :plan_today => :parts_and_labor
    :plan_tomorrow => :all_parts
  }

  from_sale = Extra { name: offer.name, origin: :maker, months: offer.months, scope }
  days = offer.starts_in else return from_sale
  Extra { ..from_sale, origin: :plan(day("2027-03-01").plus_days(today + days) else never) }
}

fn send(cast: Cast, id: Str, fault: Fault, attempt: Attempt) -> Reply {
  seen = Seen.of(if attempt.is_stale { fault.version - 1 } else { fault.version })
  canceling = Server.repairs.cancel(id, Seen.of(fault.stage), seen, "")
  match attempt.action {
    :quote(job) => {
      var work = cast.work([job.part])
      work.parts[0].warranty_days = job.days

      // The task is typed afresh each time, which changes nothing.
      work.labor[0].id = fault.version
      change = Edit.of(cast.tom.send(Server.workshop.worksheet(id)).work, work)
      cast.tom.post_call(Server.workshop.send_quote(id, change))
    }
    :accept => cast.ann.post_call(Server.answers.accept(id, seen))
    :decline => cast.ann.post_call(Server.answers.decline(id, seen, ""))
    :complete => cast.tom.post_call(Server.workshop.complete(id, seen, ""))
    :owner_cancels => cast.ann.post_call(canceling)
    :clerk_cancels => cast.cleo.post_call(canceling)
  }
}

fn compare(steps: [Step]) {
  var cast = Cast(sold_on), desk = Desk {}, ids = List<Text>()
  for step in steps {
    match step {
      :report => {
        ids.push(cast.report())
        desk.report()
      }
      :attempt(attempt) => {
        index = ids.size - if attempt.is_on_older { 2 } else { 1 }
        fault = copy desk.faults.get(index) else continue
        status = send(cast, ids[index], fault, attempt).status()
        if is_allowed(attempt.action, fault.stage, attempt.is_stale) {
          expect status == 200
          desk.act(index, attempt.action)
        } else {
          expect 400 <= status < 500
        }
      }
      :next_day => {
        cast.let_days_pass(1)
        desk.today += 1
      }
      :correct_labor => {
        change = Edit.of(sale_with(desk.has_long_labor), sale_with(not desk.has_long_labor))
        _ = cast.cleo.send(Server.corrections.correct_sale(cast.washer, change))
        desk.correct_labor()
      }
      :add(offer) => {
        cast.add(extra_for(cast, offer, desk.today))
        desk.add(offer)
      }
      :withdraw_oldest => {
        index = desk.extras.find_where(it => not it.is_withdrawn) else continue
        cast.withdraw(index)
        desk.withdraw(index)
      }
      :put_back_newest => {
        index = desk.extras.find_last_where(it => it.is_withdrawn) else continue
        cast.put_back(index)
        desk.put_back(index)
      }
    }

    expect_same(cast, desk, ids)
  }
}

fn name_on(line: Line) -> Text {
  if line.warranty?.source is some(:maker(name) | :plan(name)) { name } else { "usual" }
}

fn expect_same(cast: Cast, desk: Desk, ids: [Text]) {
  expect cast.ann.send(Server.appliances.one(cast.washer)).fittings.map(it => it.name)
    == desk.fitted
  for index, fault in desk.faults {
    shown = cast.ann.send(Server.repairs.one(ids[index]))
    expect shown.stage == fault.stage and shown.quotes.size == fault.version
    expect shown.quotes.last()?.to_pay() == fault.dollars.map(it => Money.units(it * 100))
    expect (shown.quotes.last()?.lines else []).map(name_on) == fault.named.map(it => it.name)
  }
}

test "the server agrees with a plain desk" (moves: Moves) {
  set_time_limit(5m)
  play(() => compare(moves.flat_map(move => move.steps())))
}

test "they agree on each day after a short warranty follows a long one" {
  var steps = Move.get_repaired(:long_pump).steps() + Move.get_repaired(:short_pump).steps()
  for _ in 0..3 {
    steps += Move.get_quoted(:long_pump).steps() + [Step.next_day]
  }

  play(() => compare(steps))
}

test "they agree as each extra is added, withdrawn and put back, with faults in between" {
  set_time_limit(2m)
  var steps = Move.get_accepted(:motor).steps()
  for offer in Offer.all.reversed() {
    steps += Move.try_extra(offer, if offer is :tied_motor { :motor } else { :long_pump }).steps()
    if offer is :plan_tomorrow {
      steps += [Step.next_day][..] + Move.get_quoted(:motor).steps()
    }
  }

  steps += [Step.correct_labor][..] + List.filled(Offer.all.size, Step.withdraw_oldest)
  steps += Move.get_repaired(:motor).steps() + Move.get_accepted(:long_pump).steps()
  steps += List.filled(Offer.all.size, Step.put_back_newest)
  play(() => compare(steps))
}
