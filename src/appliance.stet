// An appliance, as it's saved.
import server/private_rows { Private }
import server/store
import ../share/cover { Fitting }
import ../share/extra { Extra }
import ../share/quote { Basis }
import ../share/sale { Sale }
import ./repair { Report, Stamp }
import ./spelling

pub data Correction { was: Sale, made: Stamp }

// A withdrawal that has been undone.
pub data Reversal { withdrawn: Stamp, put_back: Stamp }

// An extra that's withdrawn keeps its place, for the history and so that it can be put back. Its
// `reversals` begin with the oldest, and all come before `withdrawn`.
pub data RecordedExtra {
  terms: Extra,
  added: Stamp,
  withdrawn: Stamp? = none,
  reversals: List<Reversal> = [],
}

pub fn RecordedExtra.is_standing(self) -> Bool { @withdrawn is none }

// Each list begins with the oldest.
pub data Appliance {
  sale: Sale,
  fittings: List<Fitting> = [],
  corrections: List<Correction> = [],
  extras: List<RecordedExtra> = [],
}

pub fn Appliance.standing_extras(self) -> List<Extra> { standing(@extras) }

// Whether a standing extra has this among its chosen parts.
pub fn Appliance.names_part(self, part_id: Str) -> Bool {
  @extras.any(it => it.is_standing() and it.terms.names_part(part_id))
}

pub fn Appliance.names_any_part(self) -> Bool {
  @extras.any(it => it.is_standing() and it.terms.scope is :chosen_parts(_))
}

fn standing(extras: [RecordedExtra]) -> List<Extra> {
  extras.filter(it => it.is_standing()).map(it => it.terms)
}

// A part that was fitted after a fault was reported has no bearing on that fault's cover, and nor
// has a plan that was recorded after it. A maker's warranty has, since it was there all along.
pub fn Appliance.basis_for(self, report: Report) -> Basis {
  claim result.day == report.day and result.sale == @sale
  claim result.fittings == @fittings[..report.fitting_count]
  claim every terms in result.extras {
    any i, it in @extras { it.terms == terms and bears_on(report, i, it) }
  }

  claim every i, it in @extras {
    if bears_on(report, i, it) { result.extras.has(it.terms) }
  }

  earlier = standing(@extras[..report.extra_count])
  later = standing(@extras[report.extra_count..])
  Basis {
    sale: @sale,
    day: report.day,
    fittings: @fittings[..report.fitting_count],
    extras: earlier + later.filter(it => it.origin is :maker),
  }
}

spec fn bears_on(report: Report, index: Int, it: RecordedExtra) -> Bool {
  it.withdrawn is none and (it.terms.origin is :maker or index < report.extra_count)
}

// The addresses that the appliance may have had when `stamp` was made. A stamp that doesn't say is
// placed among the corrections by its time, and can fall on both sides of one.
pub fn Appliance.addresses_at(self, stamp: Stamp) -> List<Text> {
  claim not result.is_empty()
  claim if stamp.address is some(address) { result == [address] }

  if stamp.address is some(address) { return [address] }
  var found = List<Text>(), may_be_after = true
  for correction in @corrections {
    invariant may_be_after or not found.is_empty()

    is_by_later_release = correction.made.address is not none
    may_be_before = is_by_later_release or stamp.at <= correction.made.at
    if may_be_after and may_be_before { found.push("{correction.was.owner_email}") }
    may_be_after = not is_by_later_release and stamp.at >= correction.made.at
  }

  if may_be_after { found.push("{@sale.owner_email}") }
  found
}

pub data ApplianceIndexes { owner: store.Index<Text>, plate: store.Index<(Text, Text)> }

pub ApplianceIndexes is store.Indexes<Text, Private<Appliance>> {
  fn add_keys(edit self, _id: Text, stored: Private<Appliance>) {
    @owner.add(stored.owner)
    @plate.add_unique(plate(stored.read_for_index(@plate).sale))
  }
}

// Tells one machine from another. Two makers may use the same serial number.
pub fn plate(sale: Sale) -> (Text, Text) { (spelling.key(sale.model), spelling.key(sale.serial)) }
