import ../repair {
  Ending, Version, accepted_repair, declined_repair, quoted_repair, reported_repair, stamp_by,
}

test "a changed quote is a new version" {
  var changed = quoted_repair()
  if edit changed.latest is some(latest) { latest.quote.lines.truncate(1) }
  expect rule_against("tom", quoted_repair(), changed) == "a changed quote is a new version"
}

test "a new version needs a fresh acceptance" {
  was = each(reported_repair(), accepted_repair())
  carried_over = Repair { ..accepted_repair(), earlier: was.versions() }
  expect rule_against("tom", was, carried_over) == "a new version needs a fresh acceptance"
}

test "only the owner answers a quote" {
  expect rule_against("ann", quoted_repair(), accepted_repair()) is none
  expect rule_against(each("tom", "cleo", "meg"), quoted_repair(), accepted_repair())
    == "only the owner answers a quote"
}

test "an answer is never taken back" {
  both = Repair {
    ..declined_repair(),
    latest: declined_repair().latest
      .map(version => Version { ..version, accepted: stamp_by("ann") }),
  }

  expect rule_against("ann", declined_repair(), both) is none

  (was, now) = each(
    (accepted_repair(), quoted_repair()),
    (accepted_repair(), declined_repair()),
    (accepted_repair(), both),
    (declined_repair(), quoted_repair()),
  )
  expect rule_against("ann", was, now) == "an answer is never taken back"
}

test "only the staff cancel or replace an accepted quote" {
  ending = Ending.canceled(stamp_by("ann"))
  for unaccepted in [reported_repair(), quoted_repair(), declined_repair()] {
    expect rule_against("ann", unaccepted, Repair { ..unaccepted, ending }) is none
  }

  was = accepted_repair()
  now = each(Repair { ..was, ending }, Repair { ..quoted_repair(), earlier: was.versions() })
  expect rule_against(each("tom", "cleo", "meg"), was, now) is none
  expect rule_against("ann", was, now) == "only the staff cancel or replace an accepted quote"
}
