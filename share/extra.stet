// An extra warranty: a maker's longer one, or a plan that's bought later.
import time { Date }
import ./cover { Warranty }
import ./sale { Name, Sale }

pub type ExtraMonths = Int where 1 <= it <= 360, "Enter a number of months, from 1 to 360."

// A maker's warranty runs from the sale, and a plan from this first day of its own.
pub type Origin = maker | plan(Date)

// Cover follows `part_id`, which is the part's id in the parts list.
pub data ChosenPart { key part_id: Text, name: Name }

pub type Scope = chosen_parts(List<ChosenPart>) | all_parts | labor | parts_and_labor

pub data Extra { name: Name, origin: Origin, months: ExtraMonths, scope: Scope }

// What cover can be asked about. `any_part` is one that nobody has chosen or replaced.
pub type Target = labor | any_part | part(Text)

pub fn Extra.chosen_parts(self) -> List<ChosenPart> {
  if @scope is :chosen_parts(parts) { parts } else { [] }
}

pub fn Extra.names_part(self, part_id: Str) -> Bool {
  @scope is :chosen_parts(parts) and parts.any(part => part.part_id == part_id)
}

pub fn Extra.applies_to(self, target: Target) -> Bool {
  match @scope {
    :chosen_parts(_) => target is :part(part_id) and @names_part(part_id)
    :all_parts => target is not :labor
    :labor => target is :labor
    :parts_and_labor => true
  }
}

pub fn Extra.warranty(self, sale: Sale) -> Warranty {
  match @origin {
    :maker => cover.for_months(:maker(@name), sale.sold_on, @months)
    :plan(first_day) => cover.for_months(:plan(@name), first_day, @months)
  }
}

// These keep the order of `extras`.
pub fn warranties_for(target: Target, extras: [Extra], sale: Sale) -> List<Warranty> {
  extras.filter(extra => extra.applies_to(target)).map(extra => extra.warranty(sale))
}
