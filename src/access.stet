// Who may see and do what. Queries and mutations get their rows from these functions, and don't
// test the user themselves.
import calls
import server/backend { User }
import server/private_rows { Private }
import ./repair { Repair }
import ./appliance { Appliance }
import ./roles { Duty }
import ./state { State }

pub fn duties(user: User) -> List<Duty> { Duty.all.filter(duty => roles.may(user.role, duty)) }

pub fn permit(user: User, duty: Duty) {
  if not roles.may(user.role, duty) { fail calls.forbidden(who_may(duty)) }
}

table who_may(duty: Duty) -> Str {
  :serve  => "That's only for the dealer's staff."
  :sell   => "Only a clerk or a manager can do that."
  :repair => "Only a technician or a manager can do that."
  :manage => "Only a manager can do that."
}

// This is the only way for a query or a mutation to look inside a private row.
pub fn look_inside<T>(db: State, user: User, stored: Private<T>) -> read T? {
  from stored

  claim (result is not none)
    == (roles.may(user.role, :serve) or db.address_of(user.id) == stored.owner)

  if not roles.may(user.role, :serve) and db.address_of(user.id) != stored.owner { return none }
  stored.read(private_rows.read_as(stored.owner))
}

// ## Appliances

// Someone else's appliance gets the same refusal as one that doesn't exist.
pub fn appliance(db: State, user: User, id: Str) -> Appliance {
  if db.appliances.get(id) is some(stored) and look_inside(db, user, stored) is some(found) {
    return found
  }

  fail calls.not_found("We can't find that appliance.")
}

pub fn own_appliance_ids(db: State, user: User) -> List<Text> {
  address = db.address_of(user.id) else return []
  db.appliances.all_with_key(it => it.owner, address).keys()
}

// ## Repairs

pub fn repair(db: State, user: User, id: Str) -> Repair {
  if db.repairs.get(id) is some(stored) and look_inside(db, user, stored) is some(found) {
    return found
  }

  fail calls.not_found("We can't find that repair.")
}

fn owns_repair(db: State, user: User, id: Str) -> Bool {
  db.repairs.get(id) is some(stored) and db.address_of(user.id) == stored.owner
}

pub fn repair_to_answer(db: State, user: User, id: Str) -> Repair {
  found = repair(db, user, id)
  if not owns_repair(db, user, id) { fail calls.forbidden("Only the owner can answer a quote.") }
  found
}

pub type Step = quote | accept | decline | complete

// The steps that the page offers this user.
pub fn steps(db: State, user: User, id: Str) -> List<Step> {
  (stage, is_owner) = (repair(db, user, id).stage(), owns_repair(db, user, id))
  Step.all.filter(step => match step {
    :quote => stage.is_open and roles.may(user.role, :repair)
    :accept => is_owner and stage is :quoted | :declined
    :decline => is_owner and stage is :quoted
    :complete => stage is :accepted and roles.may(user.role, :repair)
  })
}
