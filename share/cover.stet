// Which warranty applies to what. The server judges quotes by this, and the page previews them.
import time { Date }
import ./sale { Months, Name, Sale }

pub type Days = Int where 1 <= it <= 730, "Enter a number of days, from 1 to 730."

// A part that a repair has put in. `part_id` is its id in the parts list.
pub data Fitting { part_id: Text, name: Name, fitted_on: Date, warranty_days: Days }

// An extra warranty goes by its name.
pub type Source = sale_parts | sale_labor | fitting | maker(Name) | plan(Name)

pub data Warranty { source: Source, first_day: Date, last_day: Date }

const end_of_calendar = Date { year: 9999, month: 12, day: 31 }

// A warranty includes its last day.
pub fn covers(warranty: Warranty?, day: Date) -> Bool {
  warranty is some(running) and day <= running.last_day and not running.is_to_come(day)
}

// Only a plan can be. The others had begun when they were recorded, even if a new time zone has set
// the date back since.
pub fn Warranty.is_to_come(self, day: Date) -> Bool { @source is :plan(_) and day < @first_day }

pub fn for_months(source: Source, first_day: Date, months: Months) -> Warranty {
  Warranty { source, first_day, last_day: first_day.plus_months(months) else end_of_calendar }
}

fn from_sale(source: Source, sold_on: Date, months: Months) -> Warranty? {
  if months == 0 { return none }
  for_months(source, sold_on, months)
}

// This covers every part, whether or not it's been replaced.
pub fn for_all_parts(sale: Sale) -> Warranty? {
  claim every day: Date {
    covers(result, day) == is_within_months(day, sale.sold_on, sale.parts_months)
  }

  from_sale(:sale_parts, sale.sold_on, sale.parts_months)
}

pub fn for_labor(sale: Sale) -> Warranty? {
  claim every day: Date {
    covers(result, day) == is_within_months(day, sale.sold_on, sale.labor_months)
  }

  from_sale(:sale_labor, sale.sold_on, sale.labor_months)
}

pub fn Fitting.warranty(self) -> Warranty {
  last_day = @fitted_on.plus_days(@warranty_days) else end_of_calendar
  Warranty { source: :fitting, first_day: @fitted_on, last_day }
}

// Returns whichever ends last of the sale's warranty and the part's own, which needn't be the
// newest.
pub fn for_part(sale: Sale, fittings: [Fitting], part_id: Str) -> Warranty? {
  claim every day: Date {
    covers(result, day) == is_part_covered(sale, fittings, part_id, day)
  }

  claim explains_part(result, sale, fittings, part_id)

  var longest = for_all_parts(sale)
  for done, fitting in fittings {
    invariant every day: Date {
      covers(longest, day) == is_part_covered(sale, fittings[..done], part_id, day)
    }

    invariant explains_part(longest, sale, fittings[..done], part_id)

    own = fitting.warranty()
    if fitting.part_id == part_id and not covers(longest, own.last_day) { longest = own }
  }

  longest
}

// Returns the warranty that explains a day: the covering one that ends last, or else the plan that
// starts soonest, or else the one that ended last. `usual` is the sale's or a fitting's, and wins a
// tie. So does the earlier of two extras.
pub fn to_name(usual: Warranty?, extras: [Warranty], day: Date) -> Warranty? {
  claim is_most_apt(result, usual, extras, day)

  var named = usual
  for done, extra in extras {
    invariant is_most_apt(named, usual, extras[..done], day)

    if named is some(best) and not extra.outranks(best, day) { continue }
    named = extra
  }

  named
}

fn Warranty.outranks(self, other: Warranty, day: Date) -> Bool {
  match (@is_to_come(day), other.is_to_come(day)) {
    (true, true) => @first_day < other.first_day
    (true, false) => not covers(other, day)
    (false, true) => covers(self, day)
    (false, false) => @last_day > other.last_day
  }
}

// ## The rules as the brief gives them, for the claims above

pub spec fn is_within_months(day: Date, start: Date, months: Months) -> Bool {
  months > 0 and (if start.plus_months(months) is some(end) { day <= end } else { true })
}

spec fn is_within_days(day: Date, start: Date, days: Days) -> Bool {
  if start.plus_days(days) is some(end) { day <= end } else { true }
}

pub spec fn is_part_covered(sale: Sale, fittings: [Fitting], part_id: Str, day: Date) -> Bool {
  is_within_months(day, sale.sold_on, sale.parts_months) or any fitting in fittings {
    fitting.part_id == part_id and is_within_days(day, fitting.fitted_on, fitting.warranty_days)
  }
}

// The owner is told of a warranty that this part really has, or of none only if it has none.
pub spec fn explains_part(named: Warranty?, sale: Sale, fittings: [Fitting], part_id: Str) -> Bool {
  warranty = named
    else return sale.parts_months == 0 and every fitting in fittings { fitting.part_id != part_id }

  match warranty.source {
    :sale_parts => runs_for_months(warranty, sale.sold_on, sale.parts_months)
    :sale_labor | :maker(_) | :plan(_) => false
    :fitting => any fitting in fittings {
      fitting.part_id == part_id
        and runs_for_days(warranty, fitting.fitted_on, fitting.warranty_days)
    }
  }
}

pub spec fn explains_labor(named: Warranty?, sale: Sale) -> Bool {
  warranty = named else return sale.labor_months == 0
  warranty.source is :sale_labor and runs_for_months(warranty, sale.sold_on, sale.labor_months)
}

spec fn is_most_apt(named: Warranty?, usual: Warranty?, extras: [Warranty], day: Date) -> Bool {
  (named == usual or any extra in extras { named == extra })
    and is_as_apt(named, usual, day)
    and every extra in extras { is_as_apt(named, extra, day) }
}

// Whether it's right to name `named` for a fault on this day, although there's `other` too.
pub spec fn is_as_apt(named: Warranty?, other: Warranty?, day: Date) -> Bool {
  rival = other else return true
  chosen = named else return false
  if covers(rival, day) {
    return covers(chosen, day) and rival.last_day <= chosen.last_day
  }

  if covers(chosen, day) { return true }
  if rival.is_to_come(day) {
    return chosen.is_to_come(day) and chosen.first_day <= rival.first_day
  }

  chosen.is_to_come(day) or rival.last_day <= chosen.last_day
}

pub spec fn runs_for_months(warranty: Warranty, start: Date, months: Months) -> Bool {
  months > 0
    and warranty.first_day == start
    and warranty.last_day == (start.plus_months(months) else end_of_calendar)
}

spec fn runs_for_days(warranty: Warranty, start: Date, days: Days) -> Bool {
  warranty.first_day == start and warranty.last_day == (start.plus_days(days) else end_of_calendar)
}

// Whatever is fitted, each part stays covered on every day that it would have been.
pub proof fn replacing_never_shortens_cover(
  sale: Sale,
  fittings: [Fitting],
  count_before: Size,
  part_id: Str,
  day: Date,
) {
  require count_before <= fittings.size
  claim if covers(for_part(sale, fittings[..count_before], part_id), day) {
    covers(for_part(sale, fittings, part_id), day)
  }
}
