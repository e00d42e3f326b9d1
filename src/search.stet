// The staff's tables of every appliance and every repair, which are sent a page at a time.
import fields
import text_search
import time { Date }
import extra/data_table { Query, ServerPage }
import extra/text_order
import server/backend { Now, User }
import ../share/outlook
import ./access
import ./spelling
import ./state { State }
import ./summary { RepairSummary }

// `parts_until` and `labor_until` are the ends of unbroken cover, or none if there's none today.
pub data ApplianceRow {
  id: Text,
  model: Text,
  serial: Text,
  owner: Text,
  email: Text,
  sold_on: Date,
  parts_until: Date?,
  labor_until: Date?,
  covered_replacements: Int,
}

pub ApplianceRow is fields.Fields

fn appliance_row(db: State, user: User, id: Str, today: Date) -> ApplianceRow {
  appliance = access.appliance(db, user, id)
  (sale, extras) = (appliance.sale, appliance.standing_extras())
  replaced = Set.of(appliance.fittings.map(fitting => fitting.part_id))
  ApplianceRow {
    id,
    model: sale.model,
    serial: sale.serial,
    owner: sale.owner_name,
    email: "{sale.owner_email}",
    sold_on: sale.sold_on,
    parts_until: outlook.of(:any_part, sale, [], extras, today).covered_through(),
    labor_until: outlook.of(:labor, sale, [], extras, today).covered_through(),
    covered_replacements: replaced.count(
      part_id => outlook.of(:part(part_id), sale, appliance.fittings, extras, today) is :through(_)
    ),
  }
}

export query appliances(user: User, db: State, now: Now, query: Query) -> ServerPage<ApplianceRow> {
  access.permit(user, :serve)
  (today, words) = (db.dealer.day_at(now), words_in(query))
  var rows = db.appliances.all().keys().map(id => appliance_row(db, user, id, today))
  rows.retain(row => has_words(row.model, row.serial, "{row.owner} {row.email}", words))

  order = query.order("-sold_on")
  match order.field {
    "model" => text_order.sort_by(edit rows, row => row.model)
    "owner" => text_order.sort_by(edit rows, row => row.owner)
    else => rows.sort_by(row => row.sold_on)
  }

  if order.is_descending { rows.reverse() }
  query.page_of(rows)
}

export query repairs(user: User, db: State, query: Query) -> ServerPage<RepairSummary> {
  access.permit(user, :serve)
  (stages, words) = (query.filter_values("stage"), words_in(query))
  var rows = db.repairs.all().keys().map(id => RepairSummary(db, user, id))
  rows.retain(row => stages.is_empty() or stages.has(row.stage.name))
  rows.retain(row => has_words(row.model, row.serial, "{row.owner} {row.fault}", words))

  order = query.order("-reported_on")
  match order.field {
    "model" => text_order.sort_by(edit rows, row => row.model)
    "owner" => text_order.sort_by(edit rows, row => row.owner)
    "stage" => rows.sort_by(row => Int(row.stage))
    "covered" => rows.sort_by(row => row.covered else 0)
    "to_pay" => rows.sort_by(row => row.to_pay else 0)
    else => rows.sort_by(row => row.reported_on)
  }

  if order.is_descending { rows.reverse() }
  query.page_of(rows)
}

// `bare` is the word as models and serial numbers are compared.
data Word { typed: Text, bare: Text }

// A dash between words is only a gap, but a search for nothing else is taken as it was typed.
fn words_in(query: Query) -> List<Word> {
  words = query.search_words().map(typed => Word { typed, bare: spelling.key(typed) })
  if words.all(word => word.bare.is_empty()) { return words }
  words.filter(word => not word.bare.is_empty())
}

// Each word has to be in the row as it was typed, or else in its model or serial number without
// gaps.
fn has_words(model: Str, serial: Str, other_text: Str, words: [Word]) -> Bool {
  text = "{model} {serial} {other_text}"

  // Taking out the gaps is slow, so that waits until a word needs it.
  var bare_names = ""
  for word in words {
    if text_search.contains(text, word.typed) { continue }
    if word.bare.is_empty() { return false }

    // No word has a space, so none can run on from the model into the serial number.
    if bare_names.is_empty() { bare_names = "{spelling.key(model)} {spelling.key(serial)}" }
    if not text_search.contains(bare_names, word.bare) { return false }
  }

  true
}
