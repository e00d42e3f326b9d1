// Adding, withdrawing and putting back an appliance's extra warranties.
import calls
import time { Date }
import server/backend { Tx, User }
import ../share/extra { ChosenPart, Extra }
import ../share/sale { Kind }
import ./access
import ./appliance { Appliance, RecordedExtra, Reversal, plate }
import ./appliances
import ./notices
import ./parts
import ./reissuing { reissue_quotes }
import ./rules
import ./state { State }

// The parts that an extra on this appliance can name.
export query parts_for(user: User, db: State, id: Text) -> List<ChosenPart> {
  access.permit(user, :sell)
  kind = access.appliance(db, user, id).sale.kind
  listed = parts.listed(db).filter(it => it.part.kind == kind)
  listed.map(it => ChosenPart { part_id: it.id, name: it.part.name })
}

// The makers' warranties that stand on other appliances of this model and kind, each given once.
export query copies_for(user: User, db: State, id: Text) -> List<Extra> {
  access.permit(user, :sell)
  sale = access.appliance(db, user, id).sale
  (model, _) = plate(sale)
  var found = Set<Extra>()
  for other_id in db.appliances.all_by(it => it.plate).under(model).keys() {
    other = access.appliance(db, user, other_id)
    if other_id == id or other.sale.kind != sale.kind { continue }
    for terms in other.standing_extras() {
      if terms.origin is :maker { found.add(appliances.as_listed(db, terms)) }
    }
  }

  found.into_list().sorted_by(terms => (terms.name, terms.months))
}

export mutation add(user: User, edit db: State, edit tx: Tx, id: Text, extra: Extra) {
  access.permit(user, :sell)
  var appliance = access.appliance(db, user, id)
  check_has_room(appliance)
  terms = checked(db, extra, appliance.sale.kind, db.dealer.day_at(tx.now))
  appliance.extras.push(RecordedExtra { terms, added: db.stamp(tx, id) })
  save(user, edit db, edit tx, id, appliance)
}

export mutation withdraw(user: User, edit db: State, edit tx: Tx, id: Text, index: Size) {
  take_step(user, edit db, edit tx, id, index, :withdraw)
}

export mutation put_back(user: User, edit db: State, edit tx: Tx, id: Text, index: Size) {
  take_step(user, edit db, edit tx, id, index, :put_back)
}

type Step = withdraw | put_back

// `index` is the extra's place among all that the appliance has had. Since none is ever edited or
// removed, that's always the one that the person saw. The extra keeps that place, and so its place
// in ties and among the appliance's reports.
fn take_step(user: User, edit db: State, edit tx: Tx, id: Str, index: Size, step: Step) {
  access.permit(user, :sell)
  var appliance = access.appliance(db, user, id)
  if index >= appliance.extras.size { fail calls.not_found("We can't find that warranty.") }

  spec was = appliance.extras
  match (step, appliance.extras[index].withdrawn) {
    (:withdraw, some(_)) => fail calls.invalid("This warranty has already been withdrawn.")
    (:withdraw, none) => appliance.extras[index].withdrawn = db.stamp(tx, id)
    (:put_back, none) => fail calls.invalid("This warranty already stands.")
    (:put_back, some(withdrawn)) => {
      check_still_listed(db, appliance.extras[index].terms, appliance.sale.kind)
      check_has_room(appliance)
      appliance.extras[index].reversals.push(Reversal { withdrawn, put_back: db.stamp(tx, id) })
      appliance.extras[index].withdrawn = none
    }
  }

  // The prover can't get to `rules.extras_are_kept` without this step, in that rule's own terms.
  prove db.appliances.row(id) is some(stored)
    and rules.keeps_places(was, appliance.extras, rules.stamp_of(tx, stored.owner))
  save(user, edit db, edit tx, id, appliance)
}

const max_standing = 20

fn check_has_room(appliance: Appliance) {
  if appliance.standing_extras().size >= max_standing {
    fail calls.invalid("An appliance can have up to {max_standing} extra warranties at once.")
  }
}

// While an extra is withdrawn, its parts can be removed and the appliance can change its kind.
fn check_still_listed(db: State, terms: Extra, kind: Kind) {
  for part in terms.chosen_parts() {
    listed = db.parts.get(part.part_id) else fail calls.invalid(
      "This warranty can't be put back, since {part.name} was removed from the parts list."
    )

    if listed.kind != kind {
      fail calls.invalid(
        "This warranty can't be put back, since {listed.name} is for another kind of appliance."
      )
    }
  }
}

fn save(user: User, edit db: State, edit tx: Tx, id: Str, appliance: Appliance) {
  db.put_appliance(id, appliance)
  notices.tell_owner(db, edit tx, :warranties, id)
  reissue_quotes(user, edit db, edit tx, id, :extras)
}

fn checked(db: State, extra: Extra, kind: Kind, today: Date) -> Extra {
  if extra.origin is :plan(first_day) {
    is_too_late = today.plus_months(120) is some(latest) and first_day > latest
    if first_day < today or is_too_late {
      fail calls.invalid("A plan's first day has to be from today to ten years ahead.")
    }
  }

  :chosen_parts(chosen) = extra.scope else return extra
  if chosen.is_empty() { fail calls.invalid("Choose at least one part.") }
  if Set.of(chosen.map(part => part.part_id)).size < chosen.size {
    fail calls.invalid("The same part is chosen twice.")
  }

  Extra { ..extra, scope: :chosen_parts(chosen.map(part => with_listed_name(db, part, kind))) }
}

// The name comes from the list, so that an extra can't show one part and cover another.
fn with_listed_name(db: State, part: ChosenPart, kind: Kind) -> ChosenPart {
  if db.parts.get(part.part_id) is some(listed) and listed.kind == kind {
    return ChosenPart { ..part, name: listed.name }
  }

  fail calls.invalid("{part.name} isn't listed for this kind of appliance.")
}
