// Who may see and do what. Queries and mutations get their rows from these functions, and don't
// test the user themselves.
import calls
import server/backend { User }
import server/private_rows
import ../share/stage { Stage }
import ./appliance { Appliance }
import ./repair { Repair }
import ./roles { Duty }
import ./state { State }

pub fn duties(user: User) -> List<Duty> { Duty.all.filter(duty => roles.may(user.role, duty)) }

pub fn permit(user: User, duty: Duty) {
  claim succeeds == roles.may(user.role, duty)

  if not roles.may(user.role, duty) { fail calls.forbidden(who_may(duty)) }
}

table who_may(duty: Duty) -> Str {
  :serve  => "That's only for the dealer's staff."
  :sell   => "Only a clerk or a manager can do that."
  :repair => "Only a technician or a manager can do that."
  :manage => "Only a manager can do that."
}

fn may_see(db: State, user: User, appliance_id: Str) -> Bool {
  roles.may(user.role, :serve) or db.owns(user.id, appliance_id)
}

// ## Appliances

// Someone else's appliance gets the same refusal as one that doesn't exist.
pub fn appliance(db: State, user: User, id: Str) -> Appliance {
  claim succeeds
    == (db.appliances.has(id) and (roles.may(user.role, :serve) or db.owns(user.id, id)))

  if db.appliances.get(id) is some(stored) and may_see(db, user, id) {
    return stored.read(private_rows.read_as(stored.owner)) else never
  }

  fail calls.not_found("We can't find that appliance.")
}

// Whoever an appliance is moved to can answer its quotes.
pub fn permit_move(db: State, user: User, new_address: Str) {
  if db.address_of(user.id) == new_address {
    fail calls.forbidden("You can't move an appliance to your own address. Ask a colleague to.")
  }
}

pub fn own_appliance_ids(db: State, user: User) -> List<Text> {
  address = db.address_of(user.id) else return []
  db.appliances.all_with_key(it => it.owner, address).keys()
}

// ## Repairs

pub fn repair(db: State, user: User, id: Str) -> Repair {
  claim if succeeds {
    roles.may(user.role, :serve) or db.owns(user.id, result.report.appliance_id)
  }

  if db.repairs.get(id) is some(stored) {
    found = stored.read(private_rows.read_as(stored.owner)) else never
    if may_see(db, user, found.report.appliance_id) { return found }
  }

  fail calls.not_found("We can't find that repair.")
}

// A report is never removed, even if it's canceled, and the staff's lists have to load them all.
const max_reports_a_month = 20

pub fn permit_report(db: State, user: User, appliance_id: Str, now: Moment) {
  if roles.may(user.role, :serve) { return }
  ids = db.repair_ids(appliance_id)
  if ids.size < max_reports_a_month { return }
  if now - repair(db, user, ids[ids.size - max_reports_a_month]).report.made.at < 24h * 30 {
    fail calls.invalid(
      "This appliance has had {max_reports_a_month} reports in 30 days. Ask the dealer to report this one for you."
    )
  }
}

pub fn repair_to_answer(db: State, user: User, id: Str) -> Repair {
  found = repair(db, user, id)
  if not db.owns(user.id, found.report.appliance_id) {
    fail calls.forbidden("Only the owner can answer a quote.")
  }

  found
}

// Once an owner has accepted, a technician may have ordered parts or begun.
fn may_cancel(user: User, stage: Stage) -> Bool {
  roles.may(user.role, :serve) or stage is not :accepted
}

pub fn repair_to_cancel(db: State, user: User, id: Str) -> Repair {
  found = repair(db, user, id)
  if not may_cancel(user, found.stage()) {
    fail calls.forbidden("You've accepted this quote, so only the dealer can cancel it now.")
  }

  found
}

pub type Step = quote | accept | decline | complete | cancel

// The steps that the page offers this user.
pub fn steps(db: State, user: User, saved: Repair) -> List<Step> {
  (stage, is_owner) = (saved.stage(), db.owns(user.id, saved.report.appliance_id))
  Step.all.filter(step => match step {
    :quote => stage.is_open and roles.may(user.role, :repair)
    :accept => is_owner and stage is :quoted | :declined
    :decline => is_owner and stage is :quoted
    :cancel => stage.is_open and may_cancel(user, stage)
    :complete => stage is :accepted and roles.may(user.role, :repair)
  })
}

// ## History
// In these, `addresses` are those that the appliance may have had when something was done.

pub fn may_read(db: State, user: User, addresses: [Text]) -> Bool {
  roles.may(user.role, :serve) or addresses.all(address => db.address_of(user.id) == address)
}

// An owner isn't told who another was, even if that was one of the staff.
pub fn may_name(db: State, user: User, author_id: Str, addresses: [Text]) -> Bool {
  roles.may(user.role, :serve)
    or author_id == user.id
    or not addresses.any(address => db.address_of(author_id) == address)
}
