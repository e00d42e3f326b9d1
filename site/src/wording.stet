// The sentences that explain a quote or a warranty.
import locale
import time { Date }
import ../../share/cover { Source, Warranty }
import ../../share/extra { Extra }
import ../../share/money { Currency, Money }
import ../../share/quote { Item, Line, Quote }
import ./line_pairing

pub fn amount(value: Money, currency: Currency) -> Text { locale.money(value, currency.code) }

pub fn terms(item: Item, currency: Currency) -> Text {
  match item {
    :part(part) => "new part, covered for at least {part.warranty_days.with_noun("day", "days")}"
    :labor(labor) => "{locale.number(labor.hours)} h of labor at {amount(labor.rate, currency)}"
  }
}

pub fn extra_terms(terms: Extra) -> Text {
  origin = if terms.origin is :maker { "Maker's warranty" } else { "Plan" }
  scope: Text = match terms.scope {
    :chosen_parts(parts) => locale.list(parts.map(part => Text(part.name)))
    :all_parts => "all parts"
    :labor => "labor"
    :parts_and_labor => "all parts and labor"
  }

  "{origin} of {terms.months.with_noun("month", "months")}, for {scope}"
}

// Says which warranty covers a line, or why none does.
pub fn reason(line: Line, reported_on: Date) -> Text {
  warranty = line.warranty else {
    return "The sale included no {if line.item is :part(_) { "parts" } else { "labor" }} warranty."
  }

  if warranty.is_to_come(reported_on) {
    return "{subject(warranty)} starts on {locale.date(warranty.first_day)}, after this fault was reported."
  }

  last_day = locale.date(warranty.last_day)
  if line.is_covered {
    return "{subject(warranty)} covers faults reported through {last_day}."
  }

  days_late = time.days_between(warranty.last_day, reported_on).with_noun("day", "days")
  "{subject(warranty)} ended on {last_day}, {days_late} before this fault was reported."
}

pub fn subject(warranty: Warranty) -> Text {
  match warranty.source {
    :sale_parts => "The sale's parts warranty"
    :sale_labor => "The sale's labor warranty"
    :fitting => "This part was replaced on {locale.date(warranty.first_day)}. Its own warranty"
    :maker(name) | :plan(name) => name
  }
}

// Lists each way in which `now` differs from `was`.
pub fn changes(was: Quote, now: Quote) -> List<Text> {
  var found = List<Text>()
  origins = line_pairing.origins(was.items(), now.items())
  for i, line in now.lines {
    summary = summarize(line, now.currency)
    origin = origins[i] else {
      found.push("Added {line.item.name()}: {summary}.")
      continue
    }

    old_line = was.lines[origin]
    old_summary = summarize(old_line, was.currency)
    if old_summary != summary {
      found.push("{line.item.name()} was {old_summary}, and is now {summary}.")
    } else if named_extra(old_line) != named_extra(line) {
      found.push("{line.item.name()} costs you the same, but its warranty has changed.")
    } else if old_line.warranty != line.warranty {
      found.push("{line.item.name()} costs you the same, but its warranty's dates have changed.")
    }
  }

  for i, line in was.lines {
    if not origins.has(i) { found.push("Removed {line.item.name()}.") }
  }

  if was.findings != now.findings { found.push("The technician's findings have changed.") }
  found
}

fn named_extra(line: Line) -> Source? {
  source = try line.warranty?.source
  if source is :maker(_) | :plan(_) { source } else { none }
}

fn summarize(line: Line, currency: Currency) -> Text {
  verdict = if line.is_covered { "covered" } else { "to pay" }
  "{amount(line.item.price(), currency)} {verdict} ({terms(line.item, currency)})"
}
