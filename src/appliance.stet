// An appliance, as it's saved.
import server/private_rows { Private }
import server/store
import ./spelling
import ../share/cover { Fitting }
import ../share/sale { Sale }

// `fittings` are in the order that they were fitted.
pub data Appliance { sale: Sale, fittings: List<Fitting> = [] }

pub data ApplianceIndexes { owner: store.Index<Text>, plate: store.Index<(Text, Text)> }

pub ApplianceIndexes is store.Indexes<Text, Private<Appliance>> {
  fn add_keys(edit self, _id: Text, stored: Private<Appliance>) {
    @owner.add(stored.owner)
    @plate.add_unique(plate(stored.read_for_index(@plate).sale))
  }
}

// Tells one machine from another. Two makers may use the same serial number.
pub fn plate(sale: Sale) -> (Text, Text) { (spelling.key(sale.model), spelling.key(sale.serial)) }
