// Stamps that an earlier release saved, which have no address.
import ../share/sale { washer_for }

fn stamp_at(ms: Int, address: Text? = none) -> Stamp {
  Stamp { user_id: "cleo", at: Moment.epoch() + Duration.from_ms(ms), address }
}

// The washer was moved away from each of these owners in turn, and is now Dee's.
fn moved(moves: [(Str, Stamp)]) -> Appliance {
  corrections = moves.map(((name, made)) => Correction { was: washer_for(name), made })
  Appliance { sale: washer_for("dee"), corrections }
}

fn owners_at(washer: Appliance, ms: Int) -> Text {
  washer.addresses_at(stamp_at(ms)).join(" ").replace("@example.com", "")
}

test "an old stamp is placed by its time, and on both sides of a move in the same millisecond" {
  washer = moved([("ann", stamp_at(10)), ("bo", stamp_at(20))])
  expect [9, 10, 11, 19, 20, 21].map(ms => owners_at(washer, ms))
    == ["ann", "ann bo", "bo", "bo", "bo dee", "dee"]
  expect owners_at(moved([]), 0) == "dee"
}

test "it may be anyone's whose time it falls in, if the clock was set back between two moves" {
  washer = moved([("ann", stamp_at(20)), ("bo", stamp_at(10))])
  expect [9, 15, 21].map(ms => owners_at(washer, ms)) == ["ann", "ann dee", "dee"]
}

test "it comes before any move that recorded an address, whatever the clock said" {
  washer = moved([("ann", stamp_at(10)), ("bo", stamp_at(20, "bo@example.com"))])
  expect [9, 11, 20, 21].map(ms => owners_at(washer, ms)) == ["ann", "bo", "bo", "bo"]
}
