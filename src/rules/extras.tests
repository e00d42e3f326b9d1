import ../../share/extra { maker, only, plan }
import ../../share/part { Part }
import ../../share/sale { Sale, washer_for }
import ../repair { reported_repair, stamp_by }
import ../state { state_with_people }

fn rule_against_extras(user_id: Str, was: [RecordedExtra], now: [RecordedExtra]) -> Text? {
  var before = state_with(reported_repair())
  with_extras(edit before, was)
  broken_rule(before, user_id, db => with_extras(edit db, now))
}

test "only a clerk or a manager adds, withdraws or puts back an extra" {
  user_id = each("ann", "tom", "cleo", "meg")
  added = added_by(user_id)
  withdrawn = RecordedExtra { ..added, withdrawn: stamp_by(user_id) }
  reversal = Reversal { withdrawn: stamp_by(user_id), put_back: stamp_by(user_id) }
  for broken in [
    rule_against_extras(user_id, [], [added]),
    rule_against_extras(user_id, [added], [withdrawn]),
    rule_against_extras(user_id, [withdrawn], [RecordedExtra { ..added, reversals: [reversal] }]),
  ] {
    if user_id is "cleo" | "meg" {
      expect broken is none
    } else {
      expect broken == "only a clerk or a manager adds, withdraws or puts back an extra"
    }
  }
}

test "an extra is never edited, and records who changed it and when" {
  (first, second) = (added_by("meg"), added_by("cleo", terms: maker("B", 12)))
  gone = RecordedExtra { ..second, withdrawn: stamp_by("meg") }
  elsewhere = Stamp { ..stamp_by("cleo"), address: "bo@example.com" }
  forgeries: List<List<RecordedExtra>> = [
    [first],
    [gone, first],
    [first, second],
    [second, first, gone],
    [added_by("meg", terms: maker("A", 61)), gone],
    [RecordedExtra { ..first, withdrawn: stamp_by("meg") }, gone],
    [RecordedExtra { ..first, withdrawn: elsewhere }, gone],
    [RecordedExtra { ..second, withdrawn: stamp_by("cleo") }, gone],
    [first, RecordedExtra { ..gone, withdrawn: stamp_by("cleo") }],
    [first, gone, first],
    [first, gone, gone],
    [first, gone, RecordedExtra { ..second, added: elsewhere }],
  ]

  expect rule_against_extras("cleo", [first, gone], [first, gone, second]) is none
  for now in forgeries {
    expect rule_against_extras("cleo", [first, gone], now)
      == "an extra is never edited, and records who changed it and when"
  }
}

test "every withdrawal and putting back is kept, with who did it and when" {
  (by_meg, by_cleo) = (stamp_by("meg"), stamp_by("cleo"))
  (first, second) = (
    Reversal { withdrawn: by_cleo, put_back: by_meg },
    Reversal { withdrawn: by_meg, put_back: by_cleo },
  )
  standing = RecordedExtra { ..added_by("cleo"), reversals: [first] }
  gone = RecordedExtra { ..standing, withdrawn: by_meg }
  back = RecordedExtra { ..standing, reversals: [first, second] }
  expect rule_against_extras("meg", [standing], [gone]) is none
  expect rule_against_extras("cleo", [gone], [back]) is none

  rule = "an extra is never edited, and records who changed it and when"
  (later, elsewhere) =
    (Stamp { ..by_cleo, at: by_cleo.at + 1s }, Stamp { ..by_cleo, address: "bo@example.com" })
  forgeries: List<(RecordedExtra, RecordedExtra)> = [
    (standing, RecordedExtra { ..standing, withdrawn: later }),
    (standing, RecordedExtra { ..standing, withdrawn: by_cleo, reversals: [] }),
    (standing, back),
    (gone, standing),
    (gone, RecordedExtra { ..back, withdrawn: by_meg }),
    (gone, RecordedExtra { ..back, terms: maker("A", 61) }),
    (gone, RecordedExtra { ..back, added: by_meg }),
    (gone, RecordedExtra { ..back, reversals: [second] }),
    (gone, RecordedExtra { ..back, reversals: [second, first] }),
    (gone, RecordedExtra { ..back, reversals: [first, Reversal { ..second, withdrawn: by_cleo }] }),
  ]

  for (was, now) in forgeries { expect rule_against_extras("cleo", [was], [now]) == rule }
  for put_back in [copy by_meg, later, elsewhere] {
    forged = RecordedExtra { ..back, reversals: [first, Reversal { ..second, put_back }] }
    expect rule_against_extras("cleo", [gone], [forged]) == rule
  }

  expect rule_against_extras("cleo", [], [standing]) == rule
}

test "a plan is never backdated" {
  expect rule_against_extras("cleo", [], [added_by("cleo", terms: plan("A", "1970-01-01", 1))])
    is none
  expect rule_against_extras("cleo", [], [added_by("cleo", terms: plan("A", "1969-12-31", 1))])
    == "a plan is never backdated"
}

test "a part that a standing extra names is listed for the appliance's kind" {
  rule = "a part that a standing extra names is listed for the appliance's kind"
  on_motor = added_by("cleo", terms: maker("A", 60, scope: only("motor")))
  expect rule_against_extras("cleo", [], [on_motor]) == rule

  var before = state_with_people()
  before.parts.put("motor", Part { kind: :washer, name: "Motor", price: 210 })
  is_standing = each(true, false)
  extras = [
    RecordedExtra { ..on_motor, withdrawn: if is_standing { none } else { stamp_by("cleo") } },
  ]
  before.put_appliance("washer", Appliance { sale: washer_for("ann"), extras })
  dryer = Appliance {
    sale: Sale { ..washer_for("ann"), kind: :dryer },
    corrections: [honest_correction()],
    extras,
  }

  expected: Text? = if is_standing { rule } else { none }
  expect broken_rule(before, "tom", db => db.parts.remove("motor")) == expected
  expect broken_rule(before, "cleo", db => db.put_appliance("washer", dryer)) == expected
}
