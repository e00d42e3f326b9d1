// What the tests in rules/ share. Those break each rule on purpose, since no mutation does, and so
// nothing else would notice if one were weakened or removed.
import server/saved_state
import ../share/extra { Extra, maker }
import ../share/quote { basis_on, quote_on }
import ../share/sale { Sale, day, washer_for }
import ./appliance { Correction }
import ./repair { reported_repair, stamp_by }
import ./roles { Role }
import ./state { state_with_people }

// Ann has a washer, with this repair.
fn state_with(repair: Repair) -> State {
  var db = state_with_people()
  basis = basis_on("2027-07-01")
  db.put_appliance("washer", Appliance { sale: basis.sale, fittings: basis.fittings })
  db.put_repair("repair", repair)
  db
}

// ## Trying a change

table role_of(user_id: Str) -> Role {
  "tom"  => :technician
  "cleo" => :clerk
  "meg"  => :manager
  else   => :owner
}

fn first_broken_rule(before: State, after: State, edit tx: saved_state.Tx) -> Text? {
  saved_state.run_rules(before, after, edit tx)
  tx.broken_rule.map(rule => "{rule.text()}")
}

// Returns the name of the rule that stops `user_id` from making this edit, if one does. `mailed`
// is an address that the same change tells of a move.
fn broken_rule(
  before: State,
  user_id: Str,
  make_edit: fn(edit State),
  mailed: Str? = none,
) -> Text? {
  var after = copy before
  var tx = saved_state.fake_tx(user_id, Moment.epoch(), role_of(user_id).rank())
  make_edit(edit after)
  if mailed is some(address) { notices.tell_former_owner(before, edit tx, address) }
  first_broken_rule(before, after, edit tx)
}

fn rule_against(user_id: Str, was: Repair, now: Repair) -> Text? {
  broken_rule(state_with(was), user_id, db => db.put_repair("repair", now))
}

// Cleo changes the washer's sale, and leaves this record of it.
fn rule_against_correction(
  sale: Sale,
  corrections: [Correction],
  mailed: Str? = "ann@example.com",
) -> Text? {
  before = state_with(reported_repair())
  washer = Appliance { ..appliance_in(before, "washer") else never, sale, corrections }
  broken_rule(before, "cleo", db => db.put_appliance("washer", washer), mailed: mailed)
}

// ## Making a change by hand

fn honest_correction() -> Correction {
  Correction { was: washer_for("ann"), made: stamp_by("cleo") }
}

fn added_by(user_id: Str, take terms: Extra = maker("A", 60)) -> RecordedExtra {
  RecordedExtra { terms, added: stamp_by(user_id) }
}

fn with_extras(edit db: State, extras: [RecordedExtra]) {
  db.put_appliance("washer", Appliance { ..appliance_in(db, "washer") else never, extras })
}

// Gives the washer the first `part_count` of the quote's two parts.
fn force_fittings(edit db: State, part_count: Size) {
  var washer = appliance_in(db, "washer") else never
  washer.fittings.extend(quote_on("2027-07-01").fittings(day("1970-01-01"))[..part_count])
  db.put_appliance("washer", washer)
}

// Completes the repair without any checks.
fn force_completion(edit db: State, repair: Repair, part_count: Size) {
  force_fittings(edit db, part_count)
  db.put_repair("repair", Repair { ..repair, ending: :completed(stamp_by("tom")) })
}
