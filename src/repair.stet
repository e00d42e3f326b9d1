// A repair as it's saved, and the steps that it can take. access.stet says who may take them.
import calls { Seen }
import time { Date }
import server/private_rows { Private }
import server/store
import ../share/quote { Quote }
import ../share/stage { Stage }

// Who did something and when, and what they said about it. `address` is the one that the appliance
// had then, or none in a stamp from a release that didn't record it.
pub data Stamp { user_id: Text, at: Moment, note: Text = "", address: Text? = none }

// `day` is on the dealer's calendar. By then the appliance had had `fitting_count` parts fitted,
// and `extra_count` extras added, including any that were withdrawn.
pub data Report {
  appliance_id: Text,
  fault: Text,
  day: Date,
  fitting_count: Size,
  made: Stamp,
  extra_count: Size = 0,
}

// An answer is kept with the quote that it was given to, so it can't carry over to another.
pub data Version { quote: Quote, sent: Stamp, declined: Stamp? = none, accepted: Stamp? = none }

pub type Ending = completed(Stamp) | canceled(Stamp)

pub data Repair {
  report: Report,
  earlier: List<Version> = [],
  latest: Version? = none,
  ending: Ending? = none,
  messages: List<Stamp> = [],
}

pub data RepairIndexes { appliance: store.Index<Text>, open_since: store.Index<Date> }

pub RepairIndexes is store.Indexes<Text, Private<Repair>> {
  fn add_keys(edit self, _id: Text, stored: Private<Repair>) {
    @appliance.add(stored.owner)
    repair = stored.read_for_index(@open_since)
    if repair.ending is none { @open_since.add(repair.report.day) }
  }
}

pub fn Repair.versions(self) -> List<Version> {
  if @latest is some(latest) { @earlier + [latest] } else { @earlier }
}

// The latest quote's number, or 0 before the first.
pub fn Repair.version(self) -> Int {
  if @latest is none { 0 } else { @earlier.size + 1 }
}

pub fn Repair.quotes_part(self, part_id: Str) -> Bool {
  // A rule and parts.remove both call this, so only this claim would notice a mistake in it.
  claim result
    == (@latest is some(latest)
      and any line in latest.quote.lines { line.item is :part(part) and part.part_id == part_id })

  latest = @latest else return false
  latest.quote.lines.any(line => line.item is :part(part) and part.part_id == part_id)
}

pub fn Repair.stage(self) -> Stage {
  if @ending is some(:completed(_)) { return :completed }
  if @ending is some(:canceled(_)) { return :canceled }
  latest = @latest else return :reported
  if latest.accepted is not none { return :accepted }
  if latest.declined is not none { :declined } else { :quoted }
}

pub fn Repair.check_open(self) {
  match @ending {
    some(:completed(_)) => fail calls.invalid("This repair has already been completed.")
    some(:canceled(_)) => fail calls.invalid("This repair has been canceled.")
    none => {}
  }
}

// Makes `quote` the latest version, which nobody has answered.
pub fn Repair.offer(edit self, quote: Quote, sent: Stamp) {
  claim succeeds == (old @ending is none)
  claim if succeeds {
    @stage() is :quoted and @latest?.quote == quote and @version() > old @version()
  }

  @check_open()
  if @latest is some(replaced) { @earlier.push(replaced) }
  @latest = Version { quote, sent }
}

pub fn Repair.check_version(self, seen: Seen<Int>) {
  seen.check_unchanged(
    @version(),
    message: "The quote has changed since you saw it. Read the new one first.",
  )
}

// Returns the latest quote, as long as it's the one that the person was looking at.
fn Repair.version_seen(self, seen: Seen<Int>) -> Version {
  @check_open()
  latest = @latest else fail calls.invalid("There's no quote yet.")
  @check_version(seen)
  latest
}

pub fn Repair.accept(edit self, seen: Seen<Int>, stamp: Stamp) {
  claim succeeds == (old @stage() is :quoted | :declined and seen.value == old @version())
  claim if succeeds {
    @stage() is :accepted and @latest?.quote == old @latest?.quote
  }

  version = @version_seen(seen)
  if version.accepted is not none { fail calls.invalid("You've already accepted this quote.") }
  @latest = Version { ..version, accepted: stamp }
}

pub fn Repair.decline(edit self, seen: Seen<Int>, stamp: Stamp) {
  claim succeeds == (old @stage() is :quoted and seen.value == old @version())
  claim if succeeds { @stage() is :declined }

  version = @version_seen(seen)
  if version.accepted is not none { fail calls.invalid("You've already accepted this quote.") }
  if version.declined is not none { fail calls.invalid("You've already declined this quote.") }
  @latest = Version { ..version, declined: stamp }
}

// Returns the quote whose work has been done.
pub fn Repair.complete(edit self, seen: Seen<Int>, stamp: Stamp) -> Quote {
  claim succeeds == (old @stage() is :accepted and seen.value == old @version())
  claim if succeeds { @stage() is :completed and @latest?.quote == result }
  claim if succeeds { old @ending is none and @ending is some(:completed(_)) }

  version = @version_seen(seen)
  if version.accepted is none { fail calls.invalid("The owner hasn't accepted this quote.") }
  @ending = :completed(stamp)
  version.quote
}

pub fn Repair.cancel(edit self, stamp: Stamp) {
  @check_open()
  @ending = :canceled(stamp)
}

// Each message saves the whole repair again, so there has to be a limit.
const max_messages_each = 200

pub fn Repair.add_message(edit self, message: Stamp) {
  // Whether it's taken doesn't depend on what anyone else has written.
  spec own = (old @messages).filter(it => it.user_id == message.user_id)
  claim succeeds == (old @ending is none and own.size < 200)

  @check_open()
  if @messages.count(it => it.user_id == message.user_id) >= max_messages_each {
    fail calls.invalid("This repair has no room for more messages from you.")
  }

  @messages.push(message)
}
