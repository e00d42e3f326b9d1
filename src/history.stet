// What has been done to a repair or an appliance, in the order that it happened. An owner isn't
// shown another owner's name, or the words that were written while the appliance was theirs.
import server/backend { User }
import ../share/extra { Extra }
import ../share/sale { Sale }
import ./access
import ./account
import ./appliance { Appliance, RecordedExtra }
import ./repair { Repair, Report, Stamp }
import ./roles
import ./state { State }

// The numbers are those of a quote's versions.
pub type Happening =
  | reported
  | quoted(Int)
  | accepted(Int)
  | declined(Int)
  | completed
  | canceled
  | wrote

pub data Event { what: Happening, who: Text, at: Moment, note: Text }

pub fn fault(db: State, user: User, appliance: Appliance, report: Report) -> Text {
  claim if is_anothers(db, user, report.made) { result == "Reported under another owner." }
  claim if is_own_or_staff(db, user, report.made) { result == report.fault }

  if access.may_read(db, user, appliance.addresses_at(report.made)) { return report.fault }
  "Reported under another owner."
}

pub fn of_repair(db: State, user: User, appliance: Appliance, repair: Repair) -> List<Event> {
  stamps(repair).filter_map(((what, stamp)) => event(db, user, appliance, what, stamp))
}

fn event(db: State, user: User, appliance: Appliance, what: Happening, stamp: Stamp) -> Event? {
  claim if is_anothers(db, user, stamp) {
    (result is none) == (what is :wrote)
      and (if result is some(shown) and what is not :quoted(_) { shown.note == "" })
  }

  claim if is_anothers(db, user, stamp) and db.address_of(stamp.user_id) == stamp.address {
    if result is some(shown) { shown.who == "Another owner" }
  }

  claim if is_own_or_staff(db, user, stamp) { result?.note == stamp.note }

  addresses = appliance.addresses_at(stamp)

  // A quote's note is the desk's own, and only says why there's a new version.
  is_readable = what is :quoted(_) or access.may_read(db, user, addresses)
  if what is :wrote and not is_readable { return none }
  Event {
    what,
    who: author(db, user, stamp, addresses),
    at: stamp.at,
    note: if is_readable { stamp.note } else { "" },
  }
}

spec fn is_anothers(db: State, user: User, stamp: Stamp) -> Bool {
  not roles.may(user.role, :serve)
    and stamp.address is not none
    and stamp.address != db.address_of(user.id)
}

spec fn is_own_or_staff(db: State, user: User, stamp: Stamp) -> Bool {
  roles.may(user.role, :serve)
    or (stamp.address is not none and stamp.address == db.address_of(user.id))
}

fn author(db: State, user: User, stamp: Stamp, addresses: [Text]) -> Text {
  if not access.may_name(db, user, stamp.user_id, addresses) { return "Another owner" }
  account.name_of(db, stamp.user_id)
}

fn stamps(repair: Repair) -> List<(Happening, Stamp)> {
  var found: List<(Happening, Stamp)> = [(:reported, repair.report.made)]
  for i, version in repair.versions() {
    found.push((:quoted(i + 1), version.sent))
    if version.declined is some(stamp) { found.push((:declined(i + 1), stamp)) }
    if version.accepted is some(stamp) { found.push((:accepted(i + 1), stamp)) }
  }

  if repair.ending is some(:completed(stamp)) { found.push((:completed, stamp)) }
  if repair.ending is some(:canceled(stamp)) { found.push((:canceled, stamp)) }
  for message in repair.messages { found.push((:wrote, message)) }
  found.sorted_by(((_, stamp)) => stamp.at)
}

pub data SaleChange { who: Text, at: Moment, changes: List<Text> }

pub fn of_sale(db: State, user: User, appliance: Appliance) -> List<SaleChange> {
  var found = List<SaleChange>()
  for i, correction in appliance.corrections {
    next = appliance.corrections.get(i + 1)?.was else appliance.sale
    who = author(db, user, correction.made, ["{correction.was.owner_email}"])
    found.push(SaleChange {
      who,
      at: correction.made.at,
      changes: differences(correction.was, next),
    })
  }

  found
}

// An earlier owner's name and address are left out, since they may be someone else's.
fn differences(was: Sale, now: Sale) -> List<Text> {
  var found = List<Text>()
  if was.owner_name != now.owner_name { found.push("the owner's name") }
  if was.owner_email != now.owner_email { found.push("the owner's email") }
  if was.kind != now.kind { found.push("the kind of appliance") }
  if was.model != now.model { found.push("the model from {was.model} to {now.model}") }
  if was.serial != now.serial {
    found.push("the serial number from {was.serial} to {now.serial}")
  }

  if was.sold_on != now.sold_on { found.push("the date from {was.sold_on} to {now.sold_on}") }
  if was.parts_months != now.parts_months {
    found.push("the parts warranty from {was.parts_months} to {now.parts_months} months")
  }

  if was.labor_months != now.labor_months {
    found.push("the labor warranty from {was.labor_months} to {now.labor_months} months")
  }

  found
}

pub type ExtraStep = added | withdrawn | put_back

// `terms` has its parts under the names that they had when it was added. Only the latest withdrawal
// of an extra that's still withdrawn has `to_put_back`, which is that extra's index.
pub data ExtraChange { who: Text, at: Moment, terms: Extra, what: ExtraStep, to_put_back: Size? }

pub fn of_extras(db: State, user: User, appliance: Appliance) -> List<ExtraChange> {
  claim every it in appliance.extras {
    every step in extra_stamps(it) { lists(result, db, user, appliance, it.terms, step) }
  }

  var found = List<ExtraChange>()
  for index, it in appliance.extras {
    invariant every done in appliance.extras[..index] {
      every step in extra_stamps(done) { lists(found, db, user, appliance, done.terms, step) }
    }

    steps = extra_stamps(it)
    spec earlier = found
    for i, (what, made) in steps {
      invariant every change in earlier { found.has(change) }
      invariant every step in steps[..i] { lists(found, db, user, appliance, it.terms, step) }

      who = author(db, user, made, appliance.addresses_at(made))
      to_put_back: Size? = if what is :withdrawn and i == steps.size - 1 { index } else { none }
      found.push(ExtraChange { who, at: made.at, terms: it.terms, what, to_put_back })
    }
  }

  found.sorted_by(change => change.at)
}

fn extra_stamps(extra: RecordedExtra) -> List<(ExtraStep, Stamp)> {
  claim result.has((:added, extra.added))
  claim if extra.withdrawn is some(stamp) { result.has((:withdrawn, stamp)) }
  claim every it in extra.reversals {
    result.has((:withdrawn, it.withdrawn)) and result.has((:put_back, it.put_back))
  }

  var found: List<(ExtraStep, Stamp)> = [(:added, extra.added)]
  for reversal in extra.reversals {
    found.push((:withdrawn, reversal.withdrawn))
    found.push((:put_back, reversal.put_back))
  }

  if extra.withdrawn is some(stamp) { found.push((:withdrawn, stamp)) }
  found
}

spec fn lists(
  changes: [ExtraChange],
  db: State,
  user: User,
  appliance: Appliance,
  terms: Extra,
  step: (ExtraStep, Stamp),
) -> Bool {
  (what, made) = step
  any change in changes {
    change.what == what
      and change.terms == terms
      and change.at == made.at
      and change.who == author(db, user, made, appliance.addresses_at(made))
  }
}
