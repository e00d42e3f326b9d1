// Proves what adding, withdrawing and putting back an extra can do to a fault's cover. Nothing
// calls this code.
import ../share/quote { Item }
import ./appliance { Appliance, RecordedExtra }
import ./repair { Report }

// A free line is paid for by the warranty that it names. If that's a plan, it was recorded before
// the fault was reported, had begun by that day, and still stands.
pub proof fn a_plan_never_pays_early(appliance: Appliance, report: Report, item: Item) {
  claim if appliance.basis_for(report) returns basis {
    if basis.judge(item).is_covered and basis.judge(item).warranty?.source is some(:plan(name)) {
      any i, it in appliance.extras {
        i < report.extra_count
          and it.withdrawn is none
          and it.terms.name == name
          and it.terms.origin is :plan(first_day)
          and first_day <= report.day
      }
    }
  }
}

// A line that was free still is once an extra has been added, or one has been put back.
pub fn adding_never_makes_a_line_payable(
  was: Appliance,
  now: Appliance,
  report: Report,
  item: Item,
) -> ProofOnly<Bool> {
  proved require now.sale == was.sale and now.fittings == was.fittings
  proved require was.extras.size <= now.extras.size
  proved require every i, it in was.extras {
    if it.withdrawn is none {
      now.extras[i].withdrawn is none and now.extras[i].terms == it.terms
    }
  }

  claim result

  (before, after) = (was.basis_for(report), now.basis_for(report))
  prove every terms in before.extras { after.extras.has(terms) }
  proof quote.more_warranties_never_cost_more(before, after, item)
  proof_only(not before.judge(item).is_covered or after.judge(item).is_covered)
}

// Once an extra is put back, every fault is judged as if it had never been withdrawn. That includes
// the order of the extras, which decides ties.
pub fn past_withdrawals_change_nothing(
  untouched: Appliance,
  restored: Appliance,
  report: Report,
) -> ProofOnly<Bool> {
  proved require restored.sale == untouched.sale and restored.fittings == untouched.fittings
  proved require stand_alike(untouched.extras, restored.extras)
  claim result

  (expected, found) = (untouched.basis_for(report), restored.basis_for(report))
  count = report.extra_count
  proof same_standing(untouched.extras[..count], restored.extras[..count])
  proof same_standing(untouched.extras[count..], restored.extras[count..])
  proof_only(found == expected)
}

spec fn stand_alike(first: [RecordedExtra], second: [RecordedExtra]) -> Bool {
  first.size == second.size and every i, it in first {
    identical(it.terms, second[i].terms) and it.is_standing() == second[i].is_standing()
  }
}

proof fn same_standing(first: [RecordedExtra], second: [RecordedExtra]) {
  require stand_alike(first, second)
  claim identical(
    first.filter(it => it.is_standing()).map(it => it.terms),
    second.filter(it => it.is_standing()).map(it => it.terms),
  )

  if first.size > 0 {
    same_standing(first[..first.size - 1], second[..first.size - 1])
  }
}
