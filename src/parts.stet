// The parts list, which technicians keep.
import calls { Edit, Seen }
import server/backend { Tx, User }
import ../share/part { Part }
import ./access
import ./common_parts
import ./state { State, part_key }

pub data ListedPart { key id: Text, part: Part }

pub fn listed(db: State) -> List<ListedPart> {
  db.parts.all_by(it => it.name).map(row => ListedPart { id: row.key(), part: row.value() })
}

export query list(user: User, db: State) -> List<ListedPart> {
  access.permit(user, :repair)
  listed(db)
}

// allow(mass-assignment): a technician may choose all of a part's fields.
export mutation add(user: User, edit db: State, edit tx: Tx, part: Part) -> ListedPart {
  access.permit(user, :repair)
  id = tx.new_id()
  check_name_is_free(db, id, part)
  db.parts.insert(id, part)
  ListedPart { id, part }
}

// allow(mass-assignment): the kind, which is the one field that's fixed, comes from the saved row.
export mutation change(user: User, edit db: State, id: Text, part: Edit<Part>) -> Part {
  // The entry keeps its id, and so its cover, and nothing else changes.
  claim if succeeds {
    db.parts.row(id) == result and db.parts.differs_only_at(old db.parts, id)
  }

  claim db.differs_only_in_parts(old db)

  access.permit(user, :repair)
  saved = db.parts.get(id) else fail calls.not_found("That part has been removed from the list.")
  changed = Part { ..part.over(saved), kind: saved.kind }
  check_name_is_free(db, id, changed)
  db.parts.put(id, changed)
  changed
}

// A part that was removed and listed again would lose its cover, so one that's in use has to stay.
// allow(mass-assignment): what was seen is only compared.
export mutation remove(user: User, edit db: State, seen: Seen<ListedPart>) {
  access.permit(user, :repair)
  id = seen.value.id
  saved = db.parts.get(id) else return
  seen.check_unchanged(ListedPart { id, part: saved })
  for repair_id in db.repairs.all().keys() {
    if access.repair(db, user, repair_id).quotes_part(id) {
      fail calls.invalid("This part is on a quote, so it has to stay in the list.")
    }
  }

  for appliance_id in db.appliances.all().keys() {
    if access.appliance(db, user, appliance_id).names_part(id) {
      fail calls.invalid("An extra warranty names this part, so it has to stay in the list.")
    }
  }

  db.parts.remove(id)
}

// Adds those that aren't listed yet.
export mutation add_common(user: User, edit db: State, edit tx: Tx) {
  access.permit(user, :repair)
  for part in common_parts.all() {
    invariant every id: Text {
      if (old db.parts).row(id) is some(kept) { db.parts.row(id) == kept }
    }

    if db.parts.find(it => it.name, part_key(part)) is none { db.parts.insert(tx.new_id(), part) }
  }
}

fn check_name_is_free(db: State, id: Str, part: Part) {
  if db.parts.find(it => it.name, part_key(part)) is some((other_id, _)) and other_id != id {
    fail calls.invalid("That part is already listed for this kind of appliance.", field: "name")
  }
}
