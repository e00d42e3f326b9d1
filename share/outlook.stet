// How far cover reaches from today, for the pages that show an appliance.
import time { Date }
import ./cover { Fitting, Warranty }
import ./extra { Extra, Target }
import ./sale { Sale }

// `through` is the end of unbroken cover, which may pass from one warranty to the next.
pub type Outlook = through(Date) | starts(Date) | ended(Date) | no_warranty

pub fn of(
  target: Target,
  sale: Sale,
  fittings: [Fitting],
  extras: [Extra],
  today: Date,
) -> Outlook {
  usual = match target {
    :labor => cover.for_labor(sale)
    :any_part => cover.for_all_parts(sale)
    :part(part_id) => cover.for_part(sale, fittings, part_id)
  }

  added = extra.warranties_for(target, extras, sale)
  named = cover.to_name(usual, added, today) else return :no_warranty
  if named.is_to_come(today) { return :starts(named.first_day) }
  if not cover.covers(named, today) { return :ended(named.last_day) }
  :through(unbroken_end(named, added))
}

fn unbroken_end(running: Warranty, others: [Warranty]) -> Date {
  var end = running.last_day
  for next in others.sorted_by(it => it.first_day) {
    if time.days_between(end, next.first_day) <= 1 { end = max(end, next.last_day) }
  }

  end
}

// This is none unless there's cover today.
pub fn Outlook.covered_through(self) -> Date? {
  if self is :through(last_day) { last_day } else { none }
}

pub fn Outlook.ends_on(self, day: Date) -> Bool { self == :through(day) or self == :ended(day) }
