// What a technician does to a repair.
import calls { Edit, Seen }
import server/backend { Tx, User }
import ../share/money { Currency, Price }
import ../share/quote { Note, Replacement, Work }
import ../share/sale { Kind }
import ./access
import ./notices
import ./parts { ListedPart }
import ./repair { Repair }
import ./state { State }

// What a quote is written from. `parts` are those that fit this kind of appliance.
pub data Worksheet {
  work: Work,
  parts: List<ListedPart>,
  hourly_rate: Price,
  usual_currency: Currency,
}

export query worksheet(user: User, db: State, id: Text) -> Worksheet {
  access.permit(user, :repair)
  repair = access.repair(db, user, id)
  kind = access.appliance(db, user, repair.report.appliance_id).sale.kind
  Worksheet {
    work: work_so_far(db, repair),
    parts: parts.listed(db).filter(it => it.part.kind == kind),
    hourly_rate: db.dealer.hourly_rate,
    usual_currency: db.dealer.currency,
  }
}

fn work_so_far(db: State, repair: Repair) -> Work {
  repair.latest?.quote.work() else Work { currency: db.dealer.currency }
}

export mutation send_quote(
  user: User,
  edit db: State,
  edit tx: Tx,
  id: Text,
  work: Edit<Work>,
) -> Work {
  access.permit(user, :repair)
  var repair = access.repair(db, user, id)
  repair.check_open()
  appliance = access.appliance(db, user, repair.report.appliance_id)
  old_work = work_so_far(db, repair)
  new_work = checked(db, work.over(old_work), old_work, appliance.sale.kind)
  new_quote = appliance.basis_for(repair.report).quote(new_work)

  // Sending the same quote again mustn't cost the owner's answer.
  if repair.latest is some(latest) and latest.quote.reads_like(new_quote) { return old_work }
  repair.offer(new_quote, db.stamp(tx, repair.report.appliance_id))
  db.put_repair(id, repair)
  notices.tell_owner(db, edit tx, :quote, id)
  new_work
}

// `version` is the quote that the technician has worked from.
export mutation complete(
  user: User,
  edit db: State,
  edit tx: Tx,
  id: Text,
  version: Seen<Int>,
  note: Note,
) {
  access.permit(user, :repair)
  var repair = access.repair(db, user, id)
  var appliance = access.appliance(db, user, repair.report.appliance_id)
  done = repair.complete(version, db.stamp(tx, repair.report.appliance_id, note))
  appliance.fittings.append(done.fittings(db.dealer.day_at(tx.now)))
  db.put_appliance(repair.report.appliance_id, appliance)
  db.put_repair(id, repair)
  notices.tell_owner(db, edit tx, :completion, id)
}

const max_lines = 50

fn checked(db: State, work: Work, old_work: Work, kind: Kind) -> Work {
  line_count = work.parts.size + work.labor.size
  if line_count == 0 { fail calls.invalid("Add a part or some labor first.") }
  if line_count > max_lines {
    fail calls.invalid("A quote can have up to {max_lines} lines.")
  }

  (part_ids, labor_ids) = (work.parts.map(it => it.part_id), work.labor.map(it => it.id))
  if Set.of(part_ids).size + Set.of(labor_ids).size < line_count {
    fail calls.invalid("The same line is on this quote twice.")
  }

  if work.currency != old_work.currency and work.currency != db.dealer.currency {
    fail calls.invalid("The desk doesn't quote in {work.currency.code}.")
  }

  Work { ..work, parts: work.parts.map(part => with_listed_name(db, part, old_work, kind)) }
}

// The name comes from the list, so that a quote can't show one part and be judged as another.
// A line that's already on the quote keeps the name that it was listed under then.
fn with_listed_name(db: State, part: Replacement, old_work: Work, kind: Kind) -> Replacement {
  if db.parts.get(part.part_id) is some(listed) and listed.kind == kind {
    if old_work.parts.any(it => it.part_id == part.part_id and it.name == part.name) { return part }
    return Replacement { ..part, name: listed.name }
  }

  fail calls.invalid("{part.name} isn't listed for this kind of appliance.")
}
