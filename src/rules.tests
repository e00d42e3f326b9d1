// These break each rule about repairs on purpose, as state.tests does for the other tables.
import ../share/extra { Extra, maker, only, plan }
import ../share/part { Part }
import ../share/quote { Quote, basis_on, quote_on }
import ../share/sale { Sale, day, washer_for }
import ./appliance { Correction }
import ./repair { Ending, Repair, Report, Stamp, Version, quoted_repair, reported_repair, stamp_by }
import ./state { broken_rule, state_with_people }

// Ann has a washer, with this repair.
fn state_with(repair: Repair) -> State {
  var db = state_with_people()
  basis = basis_on("2027-07-01")
  db.put_appliance("washer", Appliance { sale: basis.sale, fittings: basis.fittings })
  db.put_repair("repair", repair)
  db
}

fn rule_against(user_id: Str, was: Repair, now: Repair) -> Text? {
  broken_rule(state_with(was), user_id, db => db.put_repair("repair", now))
}

test "an appliance belongs to the address on its sale" {
  before = state_with(reported_repair())
  taken = Private("bo@example.com", appliance_in(before, "washer") else never)
  expect broken_rule(
    before,
    each("bo", "meg"),
    db => db.appliances.put("washer", taken),
    mailed: "ann@example.com",
  ) == "an appliance belongs to the address on its sale"
}

test "a repair belongs to the appliance in its report" {
  misfiled = Private("dryer", reported_repair())
  expect broken_rule(state_with(reported_repair()), "meg", db => db.repairs.put("repair", misfiled))
    == "a repair belongs to the appliance in its report"
}

test "a part keeps its kind, and stays listed while it's on a quote" {
  var before = state_with(each(quoted_repair(), Repair {
    ..accepted_repair(),
    ending: :completed(stamp_by("tom")),
  }))

  pump = Part { kind: :washer, name: "Pump", price: 64 }
  before.parts.put("pump", pump)
  before.parts.put("motor", Part { ..pump, name: "Motor" })

  rule = "a part keeps its kind, and stays listed while it's on a quote"
  renamed = Part { ..pump, name: "Outlet pump" }
  expect broken_rule(before, "tom", db => db.parts.put("pump", renamed)) is none
  expect broken_rule(before, "tom", db => db.parts.remove("motor")) is none
  expect broken_rule(before, "tom", db => db.parts.put("pump", Part { ..pump, kind: :oven }))
    == rule

  relisting = broken_rule(before, "tom", db => {
    db.parts.remove("pump")
    db.parts.put("new", renamed)
  })

  expect relisting == rule
}

test "a fault is reported by its owner or the staff, as of today" {
  before = state_with(reported_repair())
  honest = Report { ..reported_repair().report, day: day("1970-01-01") }
  expect broken_rule(before, each("ann", "cleo"), db => db.add_repair("new", honest)) is none
  expect broken_rule(before, "bo", db => db.add_repair("new", honest))
    == "only its owner and the staff can touch a repair"

  report = each(
    Report { ..honest, day: day("1969-12-31") },
    Report { ..honest, fitting_count: 0 },
    Report { ..honest, extra_count: 1 },
  )
  expect broken_rule(before, "meg", db => db.add_repair("new", report))
    == "nobody chooses the day of a report"
}

test "a report is never changed or removed" {
  var moved = reported_repair()
  moved.report.day = day("1970-01-01")
  expect rule_against("meg", reported_repair(), moved) == "a report is never changed or removed"
  expect broken_rule(state_with(moved), "meg", db => db.repairs.remove("repair"))
    == "a report is never changed or removed"
}

test "only a technician or a manager lists work" {
  expect rule_against(each("tom", "meg"), reported_repair(), quoted_repair()) is none
  expect rule_against(each("ann", "cleo"), reported_repair(), quoted_repair())
    == "only a technician or a manager lists work"
}

test "a clerk's new version can't change the findings or the currency" {
  quote = quote_on("2027-07-01")
  var reissued = quoted_repair()
  reissued.offer(
    each(Quote { ..quote, findings: "Misuse." }, Quote { ..quote, currency: :gbp }),
    stamp_by("cleo"),
  )
  expect rule_against("cleo", quoted_repair(), reissued)
    == "only a technician or a manager lists work"
}

test "cover is judged on the day of the report" {
  var misjudged = reported_repair()
  misjudged.offer(quote_on(each("2027-06-15", "2027-08-31")), stamp_by("tom"))
  expect rule_against("tom", reported_repair(), misjudged)
    == "cover is judged on the day of the report"
}

test "a changed quote is a new version" {
  var changed = quoted_repair()
  if edit changed.latest is some(latest) { latest.quote.lines.truncate(1) }
  expect rule_against("tom", quoted_repair(), changed) == "a changed quote is a new version"
}

fn accepted_repair() -> Repair {
  var repair = quoted_repair()
  if edit repair.latest is some(latest) { latest.accepted = stamp_by("ann") }
  repair
}

fn declined_repair() -> Repair {
  var repair = quoted_repair()
  if edit repair.latest is some(latest) { latest.declined = stamp_by("ann") }
  repair
}

test "a new version needs a fresh acceptance" {
  was = each(reported_repair(), accepted_repair())
  carried_over = Repair { ..accepted_repair(), earlier: was.versions() }
  expect rule_against("tom", was, carried_over) == "a new version needs a fresh acceptance"
}

test "only the owner answers a quote" {
  expect rule_against("ann", quoted_repair(), accepted_repair()) is none
  expect rule_against(each("tom", "cleo", "meg"), quoted_repair(), accepted_repair())
    == "only the owner answers a quote"
}

test "an answer is never taken back" {
  both = Repair {
    ..declined_repair(),
    latest: declined_repair().latest
      .map(version => Version { ..version, accepted: stamp_by("ann") }),
  }

  expect rule_against("ann", declined_repair(), both) is none

  (was, now) = each(
    (accepted_repair(), quoted_repair()),
    (accepted_repair(), declined_repair()),
    (accepted_repair(), both),
    (declined_repair(), quoted_repair()),
  )
  expect rule_against("ann", was, now) == "an answer is never taken back"
}

test "only the staff cancel or replace an accepted quote" {
  ending = Ending.canceled(stamp_by("ann"))
  for unaccepted in [reported_repair(), quoted_repair(), declined_repair()] {
    expect rule_against("ann", unaccepted, Repair { ..unaccepted, ending }) is none
  }

  was = accepted_repair()
  now = each(Repair { ..was, ending }, Repair { ..quoted_repair(), earlier: was.versions() })
  expect rule_against(each("tom", "cleo", "meg"), was, now) is none
  expect rule_against("ann", was, now) == "only the staff cancel or replace an accepted quote"
}

test "a message names its writer, and is never changed or removed" {
  (from_ann, from_tom) = (stamp_by("ann"), stamp_by("tom"))
  was = Repair { ..quoted_repair(), messages: [from_ann] }
  expect rule_against("tom", was, Repair { ..was, messages: [from_ann, from_tom] }) is none

  reworded = Stamp { ..from_ann, note: "I dropped it." }
  forgeries: List<List<Stamp>> = [[], [reworded], [reworded, from_tom], [from_ann, from_ann]]
  for messages in forgeries {
    expect rule_against("tom", was, Repair { ..was, messages })
      == "a message names its writer, and is never changed or removed"
  }
}

test "what's written is stamped with the appliance's address" {
  rule = "what's written is stamped with the appliance's address"
  stamp = Stamp { ..stamp_by("ann"), address: each(none, some(Text("bo@example.com"))) }
  was = quoted_repair()
  latest = was.latest else never
  now = each(
    Repair { ..was, messages: [stamp] },
    Repair { ..was, latest: Version { ..latest, declined: stamp } },
    Repair { ..was, latest: Version { ..latest, accepted: stamp } },
    Repair { ..was, ending: :canceled(stamp) },
  )
  expect rule_against("ann", was, now) == rule

  report = Report { ..was.report, day: day("1970-01-01"), made: stamp }
  expect broken_rule(state_with(was), "ann", db => db.add_repair("new", report)) == rule
}

// Gives the washer the first `part_count` of the quote's two parts.
fn force_fittings(edit db: State, part_count: Size) {
  var washer = appliance_in(db, "washer") else never
  washer.fittings.extend(quote_on("2027-07-01").fittings(day("1970-01-01"))[..part_count])
  db.put_appliance("washer", washer)
}

// Completes the repair without any checks.
fn force_completion(edit db: State, repair: Repair, part_count: Size) {
  force_fittings(edit db, part_count)
  db.put_repair("repair", Repair { ..repair, ending: :completed(stamp_by("tom")) })
}

test "only accepted work is completed, and by a technician" {
  (quoted, accepted) = (quoted_repair(), accepted_repair())
  rule = "only accepted work is completed, and by a technician"
  expect broken_rule(state_with(accepted), "tom", db => force_completion(edit db, accepted, 2))
    is none
  expect broken_rule(state_with(accepted), "ann", db => force_completion(edit db, accepted, 2))
    == rule
  expect broken_rule(state_with(quoted), "tom", db => force_completion(edit db, quoted, 2)) == rule
}

test "every fitted part starts a warranty" {
  accepted = accepted_repair()
  expect broken_rule(state_with(accepted), "tom", db => force_completion(edit db, accepted, 1))
    == "every fitted part starts a warranty"
}

test "a quote that's declined, accepted, canceled or left alone starts no warranty" {
  now = each(
    declined_repair(),
    accepted_repair(),
    Repair { ..quoted_repair(), ending: :canceled(stamp_by("ann")) },
    quoted_repair(),
  )
  broken = broken_rule(state_with(quoted_repair()), "ann", db => {
    force_fittings(edit db, 2)
    db.put_repair("repair", now)
  })

  expect broken == "only a completed repair starts a part's warranty"
}

test "completing a repair starts no warranty on another appliance, even a new one" {
  var before = state_with(accepted_repair())
  if each(true, false) { before.add_appliance("other", washer_for("bo")) }
  other = Appliance { sale: washer_for("bo"), fittings: basis_on("2027-07-01").fittings }
  broken = broken_rule(before, "meg", db => {
    force_completion(edit db, accepted_repair(), 2)
    db.put_appliance("other", other)
  })

  expect broken == "only a completed repair starts a part's warranty"
}

test "a fitted part's warranty is never changed or removed" {
  before = state_with(reported_repair())
  var washer = appliance_in(before, "washer") else never
  if each(true, false) { washer.fittings.clear() } else { washer.fittings[0].warranty_days = 30 }
  expect broken_rule(before, "meg", db => db.put_appliance("washer", washer))
    == "a fitted part's warranty is never changed or removed"
}

test "a repair that has ended never changes" {
  canceled = Repair { ..quoted_repair(), ending: :canceled(stamp_by("ann")) }
  expect rule_against("meg", canceled, quoted_repair()) == "a repair that has ended never changes"
}

test "open quotes follow a corrected sale" {
  before = state_with(accepted_repair())
  var washer = appliance_in(before, "washer") else never
  washer.sale = each(washer_for("ann", "2027-01-01"), washer_for("bo"))
  expect broken_rule(before, "cleo", db => db.put_appliance("washer", washer))
    == "open quotes follow a corrected sale, and the extras that stand"
}

test "no change to an appliance leaves an open quote misjudged" {
  var before = state_with(accepted_repair())
  var misjudged = reported_repair()
  misjudged.offer(quote_on("2027-08-31"), stamp_by("tom"))
  before.put_repair("other", misjudged)
  expect broken_rule(before, "tom", db => force_completion(edit db, accepted_repair(), 2))
    == "no change to an appliance leaves an open quote misjudged"
}

// Cleo changes the washer's sale, and leaves this record of it.
fn rule_against_correction(
  sale: Sale,
  corrections: [Correction],
  mailed: Str? = "ann@example.com",
) -> Text? {
  before = state_with(reported_repair())
  washer = Appliance { ..appliance_in(before, "washer") else never, sale, corrections }
  broken_rule(before, "cleo", db => db.put_appliance("washer", washer), mailed: mailed)
}

fn honest_correction() -> Correction {
  Correction { was: washer_for("ann"), made: stamp_by("cleo") }
}

test "each correction of a sale is recorded" {
  (honest, older) = (honest_correction(), washer_for("ann", "2020-01-01"))
  rule = "each correction of a sale is recorded"
  expect rule_against_correction(older, [honest]) is none
  expect rule_against_correction(older, []) == rule
  expect rule_against_correction(older, [Correction { ..honest, was: older }]) == rule
  expect rule_against_correction(older, [Correction { ..honest, made: stamp_by("meg") }]) == rule
  expect rule_against_correction(washer_for("ann"), [honest]) == rule
}

test "nobody moves an appliance to their own address" {
  expect rule_against_correction(washer_for("bo"), [honest_correction()]) is none
  expect rule_against_correction(washer_for("cleo"), [honest_correction()])
    == "nobody moves an appliance to their own address"
}

test "nobody loses an appliance by another's hand without being mailed" {
  mailed: Str? = each(none, some("bo@example.com"))
  expect rule_against_correction(washer_for("bo"), [honest_correction()], mailed: mailed)
    == "nobody loses an appliance by another's hand without being mailed"
}

test "an appliance keeps its kind once a part is fitted" {
  expect rule_against_correction(Sale { ..washer_for("ann"), kind: :oven }, [honest_correction()])
    == "an appliance keeps its kind once a part is fitted"
}

// Cleo corrects the serial number of a sale that's saved with the date `was`, and dates it `now`.
fn rule_against_date(was: Str, now: Str) -> Text? {
  var before = state_with_people()
  before.add_appliance("washer", washer_for("ann", was))
  washer = Appliance {
    sale: Sale { ..washer_for("ann", now), serial: "W-2" },
    corrections: [Correction { was: washer_for("ann", was), made: stamp_by("cleo") }],
  }

  broken_rule(before, "cleo", db => db.put_appliance("washer", washer))
}

test "no sale is given a date before 1970, though it may keep one" {
  rule = "no sale is given a date before 1970"
  early = washer_for("bo", "1969-12-31")
  expect broken_rule(state_with_people(), "cleo", db => db.add_appliance("new", early)) == rule
  expect rule_against_date(each("2025-06-15", "0025-06-15"), "0026-06-15") == rule
  expect rule_against_date("0025-06-15", each("0025-06-15", "1970-01-01")) is none
}

// ## Extra warranties

fn added_by(user_id: Str, take terms: Extra = maker("A", 60)) -> RecordedExtra {
  RecordedExtra { terms, added: stamp_by(user_id) }
}

fn with_extras(edit db: State, extras: [RecordedExtra]) {
  db.put_appliance("washer", Appliance { ..appliance_in(db, "washer") else never, extras })
}

fn rule_against_extras(user_id: Str, was: [RecordedExtra], now: [RecordedExtra]) -> Text? {
  var before = state_with(reported_repair())
  with_extras(edit before, was)
  broken_rule(before, user_id, db => with_extras(edit db, now))
}

test "only a clerk or a manager adds, withdraws or puts back an extra" {
  user_id = each("ann", "tom", "cleo", "meg")
  added = added_by(user_id)
  withdrawn = RecordedExtra { ..added, withdrawn: stamp_by(user_id) }
  reversal = Reversal { withdrawn: stamp_by(user_id), put_back: stamp_by(user_id) }
  for broken in [
    rule_against_extras(user_id, [], [added]),
    rule_against_extras(user_id, [added], [withdrawn]),
    rule_against_extras(user_id, [withdrawn], [RecordedExtra { ..added, reversals: [reversal] }]),
  ] {
    if user_id is "cleo" | "meg" {
      expect broken is none
    } else {
      expect broken == "only a clerk or a manager adds, withdraws or puts back an extra"
    }
  }
}

test "an extra is never edited, and records who changed it and when" {
  (first, second) = (added_by("meg"), added_by("cleo", terms: maker("B", 12)))
  gone = RecordedExtra { ..second, withdrawn: stamp_by("meg") }
  elsewhere = Stamp { ..stamp_by("cleo"), address: "bo@example.com" }
  forgeries: List<List<RecordedExtra>> = [
    [first],
    [gone, first],
    [first, second],
    [second, first, gone],
    [added_by("meg", terms: maker("A", 61)), gone],
    [RecordedExtra { ..first, withdrawn: stamp_by("meg") }, gone],
    [RecordedExtra { ..first, withdrawn: elsewhere }, gone],
    [RecordedExtra { ..second, withdrawn: stamp_by("cleo") }, gone],
    [first, RecordedExtra { ..gone, withdrawn: stamp_by("cleo") }],
    [first, gone, first],
    [first, gone, gone],
    [first, gone, RecordedExtra { ..second, added: elsewhere }],
  ]

  expect rule_against_extras("cleo", [first, gone], [first, gone, second]) is none
  for now in forgeries {
    expect rule_against_extras("cleo", [first, gone], now)
      == "an extra is never edited, and records who changed it and when"
  }
}

test "every withdrawal and putting back is kept, with who did it and when" {
  (by_meg, by_cleo) = (stamp_by("meg"), stamp_by("cleo"))
  (first, second) = (
    Reversal { withdrawn: by_cleo, put_back: by_meg },
    Reversal { withdrawn: by_meg, put_back: by_cleo },
  )
  standing = RecordedExtra { ..added_by("cleo"), reversals: [first] }
  gone = RecordedExtra { ..standing, withdrawn: by_meg }
  back = RecordedExtra { ..standing, reversals: [first, second] }
  expect rule_against_extras("meg", [standing], [gone]) is none
  expect rule_against_extras("cleo", [gone], [back]) is none

  rule = "an extra is never edited, and records who changed it and when"
  (later, elsewhere) =
    (Stamp { ..by_cleo, at: by_cleo.at + 1s }, Stamp { ..by_cleo, address: "bo@example.com" })
  forgeries: List<(RecordedExtra, RecordedExtra)> = [
    (standing, RecordedExtra { ..standing, withdrawn: later }),
    (standing, RecordedExtra { ..standing, withdrawn: by_cleo, reversals: [] }),
    (standing, back),
    (gone, standing),
    (gone, RecordedExtra { ..back, withdrawn: by_meg }),
    (gone, RecordedExtra { ..back, terms: maker("A", 61) }),
    (gone, RecordedExtra { ..back, added: by_meg }),
    (gone, RecordedExtra { ..back, reversals: [second] }),
    (gone, RecordedExtra { ..back, reversals: [second, first] }),
    (gone, RecordedExtra { ..back, reversals: [first, Reversal { ..second, withdrawn: by_cleo }] }),
  ]

  for (was, now) in forgeries { expect rule_against_extras("cleo", [was], [now]) == rule }
  for put_back in [copy by_meg, later, elsewhere] {
    forged = RecordedExtra { ..back, reversals: [first, Reversal { ..second, put_back }] }
    expect rule_against_extras("cleo", [gone], [forged]) == rule
  }

  expect rule_against_extras("cleo", [], [standing]) == rule
}

test "a plan is never backdated" {
  expect rule_against_extras("cleo", [], [added_by("cleo", terms: plan("A", "1970-01-01", 1))])
    is none
  expect rule_against_extras("cleo", [], [added_by("cleo", terms: plan("A", "1969-12-31", 1))])
    == "a plan is never backdated"
}

test "a part that a standing extra names is listed for the appliance's kind" {
  rule = "a part that a standing extra names is listed for the appliance's kind"
  on_motor = added_by("cleo", terms: maker("A", 60, scope: only("motor")))
  expect rule_against_extras("cleo", [], [on_motor]) == rule

  var before = state_with_people()
  before.parts.put("motor", Part { kind: :washer, name: "Motor", price: 210 })
  is_standing = each(true, false)
  extras = [
    RecordedExtra { ..on_motor, withdrawn: if is_standing { none } else { stamp_by("cleo") } },
  ]
  before.put_appliance("washer", Appliance { sale: washer_for("ann"), extras })
  dryer = Appliance {
    sale: Sale { ..washer_for("ann"), kind: :dryer },
    corrections: [honest_correction()],
    extras,
  }

  expected: Text? = if is_standing { rule } else { none }
  expect broken_rule(before, "tom", db => db.parts.remove("motor")) == expected
  expect broken_rule(before, "cleo", db => db.put_appliance("washer", dryer)) == expected
}

test "open quotes follow the extras that stand" {
  expect broken_rule(state_with(accepted_repair()), "cleo", db => with_extras(edit db, [
    added_by("cleo"),
  ])) == "open quotes follow a corrected sale, and the extras that stand"
}
