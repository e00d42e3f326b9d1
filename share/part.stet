// An entry in the dealer's parts list. Cover follows a part by its id there, so that it doesn't
// depend on how a technician spells its name.
import json { Json }
import ./cover { Days }
import ./money { Price }
import ./quote { Replacement }
import ./sale { Kind, Name }

// The price and the days only fill in a quote's line, which can differ from them.
pub data Part { kind: Kind, name: Name, price: Price, warranty_days: Days = 90 }

pub Part is Json

pub fn Part.as_replacement(self, id: Str) -> Replacement {
  Replacement { part_id: id, name: @name, price: @price, warranty_days: @warranty_days }
}
