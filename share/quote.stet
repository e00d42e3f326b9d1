// A quote: the work that a technician lists, split into covered and payable lines.
import time { Date }
import ./cover { Days, Fitting, Warranty }
import ./extra { Extra, Target }
import ./money { Currency, Money, Price }
import ./sale { Name, Sale }

pub type Note = Text where it.char_count() <= 2_000, "Keep this to 2,000 characters."

pub type Hundredths = Decimal(2)
pub type Hours = Hundredths where 0 < it <= 100, "Enter up to 100 hours, such as 1.5."

pub data Replacement { key part_id: Text, name: Name, price: Price, warranty_days: Days }

// The id only tells a quote's lines apart.
pub data Labor { key id: Int, description: Name, hours: Hours, rate: Price }

// What a technician writes. It says nothing about cover, which isn't theirs to decide.
pub data Work {
  findings: Note = "",
  parts: List<Replacement> = [],
  labor: List<Labor> = [],
  currency: Currency = :usd,
}

pub type Item = part(Replacement) | labor(Labor)

pub fn Item.name(self) -> Text {
  match self {
    :part(part) => part.name
    :labor(labor) => labor.description
  }
}

pub fn Item.price(self) -> Money {
  // The totals and their claims both call this, so only these would notice a mistake in it.
  claim if self is :part(part) { result == part.price }
  claim if self is :labor(labor) {
    -50 < result.units * 100 - labor.rate.units * labor.hours.units <= 50
  }

  match self {
    :part(part) => part.price
    :labor(labor) => labor.price()
  }
}

fn Labor.price(self) -> Money {
  // It's the rate times the hours, to the nearest cent.
  claim -50 < result.units * 100 - @rate.units * @hours.units <= 50

  Money.units((@rate.units * @hours.units + 50) / 100)
}

// A task that's typed again has a new id, and is the same to whoever reads it.
pub fn Item.as_read(self) -> Item {
  if self is :labor(labor) { :labor(Labor { ..labor, id: 0 }) } else { self }
}

fn Item.target(self) -> Target {
  match self {
    :part(part) => :part(part.part_id)
    :labor(_) => :labor
  }
}

// `warranty` is the one that covers the item, or else the next that will, or the last that did.
pub data Line { item: Item, warranty: Warranty?, is_covered: Bool }

pub fn Line.charge(self) -> Money {
  if @is_covered { 0 } else { @item.price() }
}

pub data Quote { findings: Note, lines: List<Line>, currency: Currency }

pub fn Quote.to_pay(self) -> Money { @lines.sum(line => line.charge()) }

pub fn Quote.covered(self) -> Money { @lines.sum(line => line.item.price() - line.charge()) }

pub fn Quote.items(self) -> List<Item> { @lines.map(line => line.item) }

// The lines may be in any order, and one that's there twice counts twice.
pub fn Quote.reads_like(self, other: Quote) -> Bool {
  claim result
    == (@findings == other.findings
      and @currency == other.currency
      and is_permutation(@lines_as_read(), other.lines_as_read()))

  (mine, theirs) = (@lines_as_read(), other.lines_as_read())
  @findings == other.findings
    and @currency == other.currency
    and (mine + theirs).all(line => mine.count(it => it == line) == theirs.count(it => it == line))
}

fn Quote.lines_as_read(self) -> List<Line> {
  @lines.map(line => Line { ..line, item: line.item.as_read() })
}

pub fn Quote.parts(self) -> List<Replacement> {
  @lines.filter_map(line => if line.item is :part(part) { some(copy part) } else { none })
}

// The warranties that start if the work is completed on this day.
pub fn Quote.fittings(self, fitted_on: Date) -> List<Fitting> {
  claim every line in @lines {
    if line.item is :part(part) { result.has(part.fitting(fitted_on)) }
  }

  claim every fitting in result {
    any line in @lines {
      line.item is :part(part) and fitting == part.fitting(fitted_on)
    }
  }

  @parts().map(part => part.fitting(fitted_on))
}

fn Replacement.fitting(self, fitted_on: Date) -> Fitting {
  claim result.part_id == @part_id
    and result.fitted_on == fitted_on
    and result.warranty_days == @warranty_days

  Fitting { part_id: @part_id, name: @name, fitted_on, warranty_days: @warranty_days }
}

// What the technician wrote to get this quote.
pub fn Quote.work(self) -> Work {
  labor = @lines.filter_map(line => if line.item is :labor(job) { some(copy job) } else { none })
  Work { findings: @findings, parts: @parts(), labor, currency: @currency }
}

// All that a fault's cover is judged by: the sale, the day that the fault was reported, the parts
// that had been fitted by then, and the extras that bear on it, in the order that they were added.
pub data Basis { sale: Sale, day: Date, fittings: List<Fitting>, extras: List<Extra> = [] }

pub fn Basis.judge(self, item: Item) -> Line {
  claim result.item == item and result.is_covered == @is_free(item)
  claim result.is_covered == cover.covers(result.warranty, @day)
  claim @explains(item, result.warranty)
  claim cover.is_as_apt(result.warranty, @usual_warranty(item), @day)
  claim every added in @extras {
    if is_for(added, item) {
      cover.is_as_apt(result.warranty, added.warranty(@sale), @day)
    }
  }

  from_extras = extra.warranties_for(item.target(), @extras, @sale)
  warranty = cover.to_name(@usual_warranty(item), from_extras, @day)
  Line { item, warranty, is_covered: cover.covers(warranty, @day) }
}

fn Basis.usual_warranty(self, item: Item) -> Warranty? {
  match item {
    :part(part) => cover.for_part(@sale, @fittings, part.part_id)
    :labor(_) => cover.for_labor(@sale)
  }
}

spec fn Basis.is_free(self, item: Item) -> Bool {
  is_free_as_usual = match item {
    :part(part) => cover.is_part_covered(@sale, @fittings, part.part_id, @day)
    :labor(_) => cover.is_within_months(@day, @sale.sold_on, @sale.labor_months)
  }

  is_free_as_usual or any added in @extras { is_for(added, item) and @is_running(added) }
}

spec fn is_for(added: Extra, item: Item) -> Bool {
  match item {
    :part(part) => added.scope is :all_parts | :parts_and_labor
      or (added.scope is :chosen_parts(chosen) and any it in chosen { it.part_id == part.part_id })
    :labor(_) => added.scope is :labor | :parts_and_labor
  }
}

spec fn Basis.is_running(self, added: Extra) -> Bool {
  match added.origin {
    :maker => cover.is_within_months(@day, @sale.sold_on, added.months)
    :plan(first_day) => first_day <= @day and cover.is_within_months(@day, first_day, added.months)
  }
}

// The owner is told of a warranty that this item really has, or of none only if it has none.
spec fn Basis.explains(self, item: Item, named: Warranty?) -> Bool {
  if named is some(warranty) and warranty.source is :maker(_) | :plan(_) {
    return any added in @extras { is_for(added, item) and @is_warranty_of(added, warranty) }
  }

  (named is not none or every added in @extras { not is_for(added, item) }) and match item {
    :part(part) => cover.explains_part(named, @sale, @fittings, part.part_id)
    :labor(_) => cover.explains_labor(named, @sale)
  }
}

spec fn Basis.is_warranty_of(self, added: Extra, warranty: Warranty) -> Bool {
  match added.origin {
    :maker => warranty.source == :maker(added.name)
      and cover.runs_for_months(warranty, @sale.sold_on, added.months)
    :plan(first_day) => warranty.source == :plan(added.name)
      and cover.runs_for_months(warranty, first_day, added.months)
  }
}

pub fn Basis.quote(self, work: Work) -> Quote {
  claim every line in result.lines { line == @judge(line.item) }
  claim result.findings == work.findings and result.currency == work.currency
  claim result.lines.size == work.parts.size + work.labor.size
  claim every i, part in work.parts { result.lines[i].item == :part(part) }
  claim every i, labor in work.labor { result.lines[work.parts.size + i].item == :labor(labor) }

  items = work.parts.map(part => Item.part(part)) + work.labor.map(labor => Item.labor(labor))
  Quote { findings: work.findings, lines: items.map(item => @judge(item)), currency: work.currency }
}

pub fn Basis.judge_again(self, quote: Quote) -> Quote {
  claim every line in result.lines { line == @judge(line.item) }
  claim result.items() == quote.items()

  Quote { ..quote, lines: quote.lines.map(line => @judge(line.item)) }
}

pub proof fn nobody_pays_for_a_covered_line(quote: Quote) {
  claim quote.to_pay()
    == quote.lines.sum(line => if line.is_covered { Money.units(0) } else { line.item.price() })
  claim quote.to_pay() >= 0 and quote.covered() >= 0
  claim quote.to_pay() + quote.covered() == quote.lines.sum(line => line.item.price())
}

// Whatever is fitted or added, a line that would have been free without it still is.
pub proof fn more_warranties_never_cost_more(was: Basis, now: Basis, item: Item) {
  require now.sale == was.sale and now.day == was.day
  require every fitting in was.fittings { now.fittings.has(fitting) }
  require every added in was.extras { now.extras.has(added) }
  claim if was.judge(item).is_covered { now.judge(item).is_covered }
}
