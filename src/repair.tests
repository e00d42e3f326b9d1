import ../share/quote { quote_on }
import ../share/sale { day }

pub fn stamp_by(user_id: Str) -> Stamp {
  Stamp { user_id, at: Moment.epoch(), address: "ann@example.com" }
}

pub fn reported_repair() -> Repair {
  report = Report {
    appliance_id: "washer",
    fault: "It leaks.",
    day: day("2027-07-01"),
    fitting_count: 1,
    made: stamp_by("ann"),
  }

  Repair { report }
}

pub fn quoted_repair() -> Repair {
  Repair {
    ..reported_repair(),
    latest: Version { quote: quote_on("2027-07-01"), sent: stamp_by("tom") },
  }
}

pub fn accepted_repair() -> Repair {
  var repair = quoted_repair()
  if edit repair.latest is some(latest) { latest.accepted = stamp_by("ann") }
  repair
}

pub fn declined_repair() -> Repair {
  var repair = quoted_repair()
  if edit repair.latest is some(latest) { latest.declined = stamp_by("ann") }
  repair
}

test "nothing can be answered or completed before there's a quote" {
  var repair = reported_repair()
  expect repair.accept(Seen.of(0), stamp_by("ann")) fails e and e.message == "There's no quote yet."
  expect repair.complete(Seen.of(0), stamp_by("tom")) fails e
    and e.message == "There's no quote yet."
}

test "a quote that's changed and changed back still needs a fresh acceptance" {
  var repair = quoted_repair()
  repair.accept(Seen.of(1), stamp_by("ann"))
  repair.offer(quote_on("2028-01-01"), stamp_by("tom"))
  repair.offer(quote_on("2027-07-01"), stamp_by("tom"))
  expect repair.accept(Seen.of(1), stamp_by("ann")) fails e and e.message.contains("has changed")
  expect repair.complete(Seen.of(3), stamp_by("tom")) fails e
    and e.message.contains("hasn't accepted")
  expect repair.earlier.map(version => version.accepted is not none) == [true, false]
}

test "an owner can accept what they've declined, but not decline what they've accepted" {
  var repair = quoted_repair()
  repair.decline(Seen.of(1), stamp_by("ann"))
  repair.accept(Seen.of(1), stamp_by("ann"))
  expect repair.decline(Seen.of(1), stamp_by("ann")) fails e
    and e.message.contains("already accepted")
  expect repair.stage() is :accepted
}

test "a canceled repair takes no more steps" {
  var repair = quoted_repair()
  repair.cancel(stamp_by("ann"))
  expect repair.accept(Seen.of(1), stamp_by("ann")) fails e and e.message.contains("canceled")
  expect repair.offer(quote_on("2028-01-01"), stamp_by("tom")) fails _
  expect repair.cancel(stamp_by("tom")) fails _
}

test "a repair that's full of messages can still be accepted" {
  var repair = quoted_repair()
  for _ in 0..200 { repair.add_message(stamp_by("ann")) }
  expect repair.add_message(stamp_by("ann")) fails e and e.message.contains("no room")
  repair.accept(Seen.of(1), stamp_by("ann"))
}
