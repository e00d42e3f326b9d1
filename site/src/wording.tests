import messages
import ../../share/extra { maker, plan }
import ../../share/quote {
  Basis, Labor, Replacement, Work, basis_on, belt, fitting_work, pump, quote_on,
}
import ../../share/sale { day }

with Intl = messages.English {}

test "each line says which warranty applies, or when the last one ended" {
  expect quote_on("2027-06-16").lines.map(line => reason(line, day("2027-06-16"))) == [
    "This part was replaced on Jun 1, 2027. Its own warranty covers faults reported through Aug 30, 2027.",
    "The sale's parts warranty ended on Jun 15, 2027, 1 day before this fault was reported.",
    "The sale's labor warranty ended on Jun 15, 2026, 366 days before this fault was reported.",
  ]
  expect reason(quote_on("2027-09-01").lines[0], day("2027-09-01"))
    == "This part was replaced on Jun 1, 2027. Its own warranty ended on Aug 30, 2027, 2 days before this fault was reported."

  never_covered = Line { item: :labor(fitting_work), warranty: none, is_covered: false }
  expect reason(never_covered, day("2027-09-01")) == "The sale included no labor warranty."
}

fn changes_between(was: Work, now: Work) -> List<Text> {
  basis = basis_on("2027-07-01")
  changes(basis.quote(was), basis.quote(now))
}

test "a revision lists what was added, changed and removed" {
  was = Work { parts: [pump], labor: [fitting_work] }
  now = Work {
    findings: "It's the belt.",
    parts: [belt],
    labor: [Labor { ..fitting_work, hours: 2 }],
  }

  expect changes_between(was, was).is_empty()
  expect changes_between(was, now) == [
    "Added Drive belt: $22.50 to pay (new part, covered for at least 30 days).",
    "Fit and test was $120.00 to pay (1.5 h of labor at $80.00), and is now $160.00 to pay (2 h of labor at $80.00).",
    "Removed Drain pump.",
    "The technician's findings have changed.",
  ]
}

test "no change to a part goes unmentioned, even if it's free" {
  changed = each(
    Replacement { ..pump, warranty_days: 30 },
    Replacement { ..pump, price: 65 },
    Replacement { ..pump, name: "Used pump" },
  )
  expect not changes_between(Work { parts: [pump] }, Work { parts: [changed] }).is_empty()
}

test "a new part's own warranty is given as the least that it's covered for" {
  expect terms(:part(pump), :usd) == "new part, covered for at least 90 days"
  expect terms(:part(Replacement { ..pump, warranty_days: 1 }), :usd)
    == "new part, covered for at least 1 day"
}

test "an extra is called by its name, before, during and after its days" {
  (reported_on, expected) = each(
    ("2028-03-30", "Care Plus starts on Mar 31, 2028, after this fault was reported."),
    ("2028-03-31", "Care Plus covers faults reported through Mar 31, 2029."),
    ("2029-04-01", "Care Plus ended on Mar 31, 2029, 1 day before this fault was reported."),
  )
  basis = Basis { ..basis_on(reported_on), extras: [plan("Care Plus", "2028-03-31", 12)] }
  expect reason(basis.judge(:part(pump)), basis.day) == expected
}

test "a line that names another warranty is a change, even if their dates are the same" {
  (basis, work) = (basis_on("2027-07-01"), Work { parts: [pump] })
  was = Basis { ..basis, extras: [maker("First", 60)] }.quote(work)
  expect changes(was, Basis { ..basis, extras: [maker("Second", 60)] }.quote(work))
    == ["Drain pump costs you the same, but its warranty has changed."]
  expect changes(was, Basis { ..basis, extras: [maker("First", 61)] }.quote(work))
    == ["Drain pump costs you the same, but its warranty's dates have changed."]
}

// Few values, so that ids, names and hours often coincide. No two tasks of a quote share an id.
type Small = Int where 1 <= it <= 2
data Job { is_check: Bool, hours: Small }
type Jobs = List<Job?> where it.size <= 5

fn work_of(jobs: Jobs) -> Work {
  var work = Work {}
  for id, slot in jobs {
    job = slot else continue
    description = if job.is_check { "Check" } else { "Fit" }
    work.labor.push(Labor { id, description, hours: if job.hours == 1 { 1 } else { 2 }, rate: 80 })
  }

  work
}

test "the changes are just the lines that one quote has more of than the other" (
  was: Jobs,
  now: Jobs,
) {
  listed = changes_between(work_of(was), work_of(now))
  for is_check in [false, true] {
    surpluses = [1, 2].map(hours => {
      job = Job { is_check, hours }
      Int(now.count(it => it == job)) - was.count(it => it == job)
    })

    name = if is_check { "Check" } else { "Fit" }
    edited = listed.count(it => it.starts_with("{name} was"))
    expect listed.count(it => it.starts_with("Added {name}")) + edited
      == surpluses.sum(it => max(0, it))
    expect listed.count(it => it.starts_with("Removed {name}")) + edited
      == surpluses.sum(it => max(0, -it))
  }
}

test "an edit to one of two like tasks is listed as an edit" {
  was = Work { labor: [fitting_work, Labor { ..fitting_work, id: 2 }] }
  var now = copy was
  now.labor[each(0, 1)].hours = 2
  expect changes_between(was, now) == [
    "Fit and test was $120.00 to pay (1.5 h of labor at $80.00), and is now $160.00 to pay (2 h of labor at $80.00).",
  ]
}
