// A plain version of the desk, written from NOTES.md, which shares no logic with the server. The
// rules only limit what's saved, so this checks that each fair step is taken and shown.
import calls { Edit, Seen }
import server/scenarios { Reply, TestClient }
import ../share/money { Money }
import ../share/sale { Sale, washer_for }
import ../share/stage { Stage }
import ./answers
import ./appliances
import ./cast { Cast }
import ./corrections
import ./cover_over_time { let_days_pass }
import ./main { play }
import ./repairs
import ./workshop

with scenarios

// Each has $120 of labor too. The pump has two terms, so that a short one can follow a long one.
table Job    | part: Str    | dollars: Int | days: Int {
  long_pump  | "Drain pump" | 64           | 3
  short_pump | "Drain pump" | 64           | 1
  motor      | "Motor"      | 210          | 2
}

type Action = quote(Job) | accept | decline | complete | owner_cancels | clerk_cancels

// This is made on one of the two newest repairs. If it's stale, it names the quote before last.
data Attempt { action: Action, is_on_older: Bool = false, is_stale: Bool = false }

type Step = report | attempt(Attempt) | next_day | correct_labor

// Steps that are drawn one by one would seldom get a repair far.
type Move = step(Step) | get_quoted(Job) | get_accepted(Job) | get_repaired(Job)
type Moves = List<Move> where it.size <= 10

fn Move.steps(self) -> List<Step> {
  match self {
    :step(step) => [step]
    :get_quoted(job) => new_repair([:quote(job)])
    :get_accepted(job) => new_repair([:quote(job), :accept])
    :get_repaired(job) => new_repair([:quote(job), :accept, :complete]) + [Step.next_day]
  }
}

fn new_repair(actions: [Action]) -> List<Step> {
  [Step.report] + actions.map(action => Step.attempt(Attempt { action }))
}

// ## The model

// Days are counted from the scene's first, which is the last that the sale covers parts.
data Desk {
  today: Int = 0,
  has_long_labor: Bool = false,             // If so, labor is covered as long as parts are.
  covered_through: Map<Text, Int> = Map(),  // by the name of a part that has been fitted
  fitted: List<Text> = [],
  faults: List<Fault> = [],
}

data Fault {
  day: Int,
  free_parts: List<Text>,
  stage: Stage = :reported,
  version: Int = 0,
  job: Job? = none,
  dollars: Int? = none,
}

fn Fault.requote(edit self, job: Job, has_long_labor: Bool) {
  for_part = if @free_parts.has(job.part) { 0 } else { job.dollars }
  for_labor = if has_long_labor and @day == 0 { 0 } else { 120 }
  self = Fault { ..self, stage: :quoted, version: @version + 1, job, dollars: for_part + for_labor }
}

fn Desk.report(edit self) {
  covered = Job.all.filter(job => @today <= (@covered_through.get(job.part) else 0))
  @faults.push(Fault { day: @today, free_parts: covered.map(job => Text(job.part)) })
}

fn Desk.correct_labor(edit self) {
  has_long_labor = not @has_long_labor
  @has_long_labor = has_long_labor
  for edit fault in @faults {
    if fault.job is some(job) and fault.stage is not :completed | :canceled {
      fault.requote(job, has_long_labor)
    }
  }
}

table is_allowed(action: Action, stage: Stage, is_stale: Bool) -> Bool {
  _              | :completed or :canceled           | _     => false
  :quote(_)      | _                                 | _     => true
  :clerk_cancels | _                                 | false => true
  :owner_cancels | :reported or :quoted or :declined | false => true
  :accept        | :quoted or :declined              | false => true
  :decline       | :quoted                           | false => true
  :complete      | :accepted                         | false => true
  _              | _                                 | _     => false
}

fn Desk.act(edit self, index: Int, action: Action) {
  edit fault = @faults[index]
  match action {
    :quote(job) => if fault.job != job { fault.requote(job, @has_long_labor) }
    :accept => fault.stage = :accepted
    :decline => fault.stage = :declined
    :owner_cancels | :clerk_cancels => fault.stage = :canceled
    :complete => {
      fault.stage = :completed
      job = fault.job else panic("only a quote can be accepted")
      @fitted.push(job.part)
      @covered_through[job.part] = max(@covered_through.get(job.part) else 0, @today + job.days)
    }
  }
}

// ## The same steps on the server

const sold_on = "2025-03-01"

fn sale_with(has_long_labor: Bool) -> Sale {
  Sale { ..washer_for("ann", sold_on), labor_months: if has_long_labor { 24 } else { 12 } }
}

fn send(cast: Cast, id: Str, fault: Fault, attempt: Attempt) -> Reply {
  seen = Seen.of(if attempt.is_stale { fault.version - 1 } else { fault.version })
  canceling = Server.repairs.cancel(id, Seen.of(fault.stage), seen, "")
  match attempt.action {
    :quote(job) => {
      var work = cast.work([job.part])
      work.parts[0].warranty_days = job.days
      change = Edit.of(cast.tom.send(Server.workshop.worksheet(id)).work, work)
      cast.tom.post_call(Server.workshop.send_quote(id, change))
    }
    :accept => cast.ann.post_call(Server.answers.accept(id, seen))
    :decline => cast.ann.post_call(Server.answers.decline(id, seen, ""))
    :complete => cast.tom.post_call(Server.workshop.complete(id, seen, ""))
    :owner_cancels => cast.ann.post_call(canceling)
    :clerk_cancels => cast.cleo.post_call(canceling)
  }
}

fn compare(steps: [Step]) {
  var cast = Cast(sold_on), desk = Desk {}, ids = List<Text>()
  for step in steps {
    match step {
      :report => {
        ids.push(cast.report())
        desk.report()
      }
      :attempt(attempt) => {
        index = ids.size - if attempt.is_on_older { 2 } else { 1 }
        fault = copy desk.faults.get(index) else continue
        status = send(cast, ids[index], fault, attempt).status()
        if is_allowed(attempt.action, fault.stage, attempt.is_stale) {
          expect status == 200
          desk.act(index, attempt.action)
        } else {
          expect 400 <= status < 500
        }
      }
      :next_day => {
        let_days_pass(edit cast, 1)
        desk.today += 1
      }
      :correct_labor => {
        change = Edit.of(sale_with(desk.has_long_labor), sale_with(not desk.has_long_labor))
        _ = cast.cleo.send(Server.corrections.correct_sale(cast.washer, change))
        desk.correct_labor()
      }
    }

    expect_same(cast, desk, ids)
  }
}

fn expect_same(cast: Cast, desk: Desk, ids: [Text]) {
  expect cast.ann.send(Server.appliances.one(cast.washer)).fittings.map(it => it.name)
    == desk.fitted
  for index, fault in desk.faults {
    shown = cast.ann.send(Server.repairs.one(ids[index]))
    expect shown.stage == fault.stage and shown.quotes.size == fault.version
    expect shown.quotes.last()?.to_pay() == fault.dollars.map(it => Money.units(it * 100))
  }
}

test "the server agrees with a plain desk" (moves: Moves) {
  set_time_limit(5m)
  play(() => compare(moves.flat_map(move => move.steps())))
}

test "they agree on each day after a short warranty follows a long one" {
  var steps = Move.get_repaired(:long_pump).steps() + Move.get_repaired(:short_pump).steps()
  for _ in 0..3 {
    steps += Move.get_quoted(:long_pump).steps() + [Step.next_day]
  }

  play(() => compare(steps))
}
