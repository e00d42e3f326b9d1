// A quote is its lines, however they came to be typed.
import calls { Edit, Seen }
import test_tabs { BrowserTab, css }
import server/scenarios { checkpoint, wait }
import ../share/quote { Labor, Work }
import ./answers
import ./cast { Cast, out_of_warranty }
import ./main { play }
import ./repairs
import ./workshop

with scenarios

fn add_task(tab: BrowserTab, number: Int) {
  tab.click("Add labor")
  tab.type("Task {number}", "Fit and test")
  tab.type("Hours for task {number}", "1.5")
  tab.type("Hourly rate for task {number}", "80")
}

fn retype_pump_and_task(tab: BrowserTab) {
  tab.click("Revise the quote")
  tab.click("Remove Drain pump")
  tab.click("Remove task 1")
  tab.type("Add a part", "pump")
  tab.press("enter")
  add_task(tab, 1)
}

test "a retyped line costs no acceptance, and isn't listed as a change" with test_tabs {
  play(() => {
    cast = out_of_warranty()
    id = cast.accepted(["Drain pump", "Motor"])
    wait(20s)
    (since, tab) = (checkpoint(), cast.tom.open_tab("/repairs/{id}"))
    retype_pump_and_task(tab)
    tab.click("Send the quote")
    wait(20s)
    expect cast.quote_status(id) == "quote 1 accepted at 394.00"
    expect tab.texts(css(".payable strong")) == ["Drain pump", "Motor", "Fit and test"]
    expect since.outgoing_calls("MAIL ann@example.com").is_empty()

    retype_pump_and_task(tab)
    tab.type("Price of Motor", "200")
    tab.click("Send the quote")
    expect cast.quote_status(id) == "quote 2 quoted at 384.00"
    terms = "to pay (new part, covered for at least 90 days)"
    expect tab.texts(css(".changes li"))
      == ["Motor was $210.00 {terms}, and is now $200.00 {terms}."]
  })
}

test "a task that's renamed is listed as added and removed" with test_tabs {
  play(() => {
    cast = out_of_warranty()
    id = cast.accepted(["Drain pump"])
    tab = cast.tom.open_tab("/repairs/{id}/quote")
    tab.type("Task 1", "Fit, test and level")
    tab.click("Send the quote")
    expect cast.quote_status(id) == "quote 2 quoted at 184.00"
    expect tab.texts(css(".changes li")) == [
      "Added Fit, test and level: $120.00 to pay (1.5 h of labor at $80.00).",
      "Removed Fit and test.",
    ]
  })
}

test "a task that's there twice counts twice" with test_tabs {
  removed = each(1, 2)
  play(() => {
    cast = out_of_warranty()
    id = cast.accepted(["Drain pump"])
    tab = cast.tom.open_tab("/repairs/{id}/quote")
    add_task(tab, 2)
    tab.click("Send the quote")
    expect cast.quote_status(id) == "quote 2 quoted at 304.00"
    expect tab.texts(css(".changes li"))
      == ["Added Fit and test: $120.00 to pay (1.5 h of labor at $80.00)."]

    cast.ann.send(Server.answers.accept(id, Seen.of(2)))
    wait(10s)
    tab.click("Revise the quote")
    tab.click("Remove task {removed}")
    tab.click("Send the quote")
    expect cast.quote_status(id) == "quote 3 quoted at 184.00"
    expect tab.texts(css(".changes li")) == ["Removed Fit and test."]
  })
}

test "a quote that's sent as it was leaves no draft behind" with test_tabs {
  play(() => {
    cast = out_of_warranty()
    tab = cast.tom.open_tab("/repairs/{cast.accepted(["Drain pump", "Motor"])}")
    retype_pump_and_task(tab)
    expect tab.texts(css(".work-row > strong")) == ["Motor", "Drain pump"]
    tab.click("Send the quote")
    tab.click("Revise the quote")
    expect tab.texts(css(".work-row > strong")) == ["Drain pump", "Motor"]
  })
}

// ## Whatever the technician does in the editor

type Row = Int where 0 <= it < 4

// The first two never change how the quote reads, and the others may or may not.
type Touch =
  | retype_task(Row)
  | pick_part_again(Row)
  | swap_hours(Row)
  | repeat_task(Row)
  | remove_task(Row)
  | change_task(Row, TaskField)
  | change_part(Row, PartField)
  | change_findings

type TaskField = description | hours | rate
type PartField = price | days
type Touches = List<Touch> where it.size <= 3
type Revisions = List<Touches> where it.size <= 6

// A second change to the same field undoes the first.
fn Touch.apply(self, edit work: Work) {
  new_id = (work.labor.map(it => it.id).max() else 0) + 1
  match self {
    :retype_task(row) => {
      retyped = work.labor.remove(row % work.labor.size)
      work.labor.push(Labor { ..retyped, id: new_id })
    }
    :pick_part_again(row) => {
      picked = work.parts.remove(row % work.parts.size)
      work.parts.push(picked)
    }
    :swap_hours(row) => {
      i = row % work.labor.size
      (work.labor[0].hours, work.labor[i].hours) = (work.labor[i].hours, work.labor[0].hours)
    }
    :repeat_task(row) => work.labor.push(Labor { ..work.labor[row % work.labor.size], id: new_id })
    :remove_task(row) => if work.labor.size > 1 { _ = work.labor.remove(row % work.labor.size) }
    :change_task(row, field) => {
      edit job = work.labor[row % work.labor.size]
      match field {
        :description => job.description = if job.description == "Fit" {
          "Fit and test"
        } else {
          "Fit"
        }
        :hours => job.hours = if job.hours == 2 { 1.5 } else { 2 }
        :rate => job.rate = if job.rate == 60 { 80 } else { 60 }
      }
    }
    :change_part(row, field) => {
      edit part = work.parts[row % work.parts.size]
      match field {
        :price => part.price = if part.price == 64 { 210 } else { 64 }
        :days => part.warranty_days = if part.warranty_days == 30 { 90 } else { 30 }
      }
    }
    :change_findings => work.findings = if work.findings == "" { "A coin." } else { "" }
  }
}

// What the owner reads, in alphabetical order.
fn reading(work: Work) -> List<Text> {
  parts = work.parts.map(it => "{it.name} at {it.price} for {it.warranty_days} days")
  labor = work.labor.map(it => "{it.description} for {it.hours} h at {it.rate}")
  (parts + labor + ["Found: {work.findings}"]).sorted()
}

test "an acceptance is kept just when the quote reads the same" (revisions: Revisions) {
  set_time_limit(5m)
  play(() => {
    cast = Cast()
    id = cast.accepted(["Drain pump", "Motor"])
    opening: Revisions = [[:repeat_task(0), :change_task(1, :hours)]]
    for touches in opening + revisions {
      wait(20s)
      (since, shown) = (checkpoint(), cast.ann.send(Server.repairs.one(id)))
      was = cast.tom.send(Server.workshop.worksheet(id)).work
      var now = copy was
      for touch in touches { touch.apply(edit now) }
      saved = cast.tom.send(Server.workshop.send_quote(id, Edit.of(was, now)))
      wait(20s)

      expect saved == cast.tom.send(Server.workshop.worksheet(id)).work
      mail_count = since.outgoing_calls("MAIL ann@example.com").size
      if reading(now) == reading(was) {
        expect cast.ann.send(Server.repairs.one(id)) == shown and mail_count == 0
      } else {
        expect cast.stage(id) is :quoted and saved == now and mail_count == 1
        cast.ann.send(Server.answers.accept(id, Seen.of(shown.quotes.size + 1)))
      }
    }
  })
}
