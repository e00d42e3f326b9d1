import ../../share/quote { Quote, quote_on }
import ../../share/sale { washer_for }
import ../repair { accepted_repair, quoted_repair, reported_repair, stamp_by }

test "only a technician or a manager lists work" {
  expect rule_against(each("tom", "meg"), reported_repair(), quoted_repair()) is none
  expect rule_against(each("ann", "cleo"), reported_repair(), quoted_repair())
    == "only a technician or a manager lists work"
}

test "a clerk's new version can't change the findings or the currency" {
  quote = quote_on("2027-07-01")
  var reissued = quoted_repair()
  reissued.offer(
    each(Quote { ..quote, findings: "Misuse." }, Quote { ..quote, currency: :gbp }),
    stamp_by("cleo"),
  )
  expect rule_against("cleo", quoted_repair(), reissued)
    == "only a technician or a manager lists work"
}

test "cover is judged on the day of the report" {
  var misjudged = reported_repair()
  misjudged.offer(quote_on(each("2027-06-15", "2027-08-31")), stamp_by("tom"))
  expect rule_against("tom", reported_repair(), misjudged)
    == "cover is judged on the day of the report"
}

test "open quotes follow a corrected sale" {
  before = state_with(accepted_repair())
  var washer = appliance_in(before, "washer") else never
  washer.sale = each(washer_for("ann", "2027-01-01"), washer_for("bo"))
  washer.corrections.push(honest_correction())
  expect broken_rule(
    before,
    "cleo",
    db => db.put_appliance("washer", washer),
    mailed: "ann@example.com",
  ) == "open quotes follow a corrected sale, and the extras that stand"
}

test "open quotes follow the extras that stand" {
  expect broken_rule(state_with(accepted_repair()), "cleo", db => with_extras(edit db, [
    added_by("cleo"),
  ])) == "open quotes follow a corrected sale, and the extras that stand"
}

test "no change to an appliance leaves an open quote misjudged" {
  var before = state_with(accepted_repair())
  var misjudged = reported_repair()
  misjudged.offer(quote_on("2027-08-31"), stamp_by("tom"))
  before.put_repair("other", misjudged)
  expect broken_rule(before, "tom", db => force_completion(edit db, accepted_repair(), 2))
    == "no change to an appliance leaves an open quote misjudged"
}
