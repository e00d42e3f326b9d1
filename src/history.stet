// A repair's story, in the order that it happened.
import ./account
import ./repair { Repair, Stamp }
import ./state { State }

// The numbers are those of a quote's versions.
pub type Happening =
  | reported
  | quoted(Int)
  | accepted(Int)
  | declined(Int)
  | completed
  | canceled
  | wrote

pub data Event { what: Happening, who: Text, at: Moment, note: Text }

pub fn of(db: State, repair: Repair) -> List<Event> {
  stamps(repair).map(((what, stamp)) => Event {
    what,
    who: account.name_of(db, stamp.user_id),
    at: stamp.at,
    note: stamp.note,
  })
}

fn stamps(repair: Repair) -> List<(Happening, Stamp)> {
  var found: List<(Happening, Stamp)> = [(:reported, repair.report.made)]
  for i, version in repair.versions() {
    found.push((:quoted(i + 1), version.sent))
    if version.declined is some(stamp) { found.push((:declined(i + 1), stamp)) }
    if version.accepted is some(stamp) { found.push((:accepted(i + 1), stamp)) }
  }

  if repair.ending is some(:completed(stamp)) { found.push((:completed, stamp)) }
  if repair.ending is some(:canceled(stamp)) { found.push((:canceled, stamp)) }
  for message in repair.messages { found.push((:wrote, message)) }
  found.sorted_by(((_, stamp)) => stamp.at)
}
