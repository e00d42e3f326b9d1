// Which line of an old quote each line of a new one carries on from.
import ../../share/quote { Item }

// Gives each new item's position among the old ones, if it has one. No two get the same.
pub fn origins(was: [Item], now: [Item]) -> List<Size?> {
  var found = List<Size?>.filled(now.size, none)
  for likeness in Likeness.all {
    for i, item in now {
      for j, old_item in was {
        if likeness.fits(old_item, item) and found[i] is none and not found.has(j) { found[i] = j }
      }
    }
  }

  found
}

// The closest comes first, so that a line isn't taken for an edit of one that's still there.
type Likeness = untouched | retyped | edited

fn Likeness.fits(self, was: Item, now: Item) -> Bool {
  match self {
    :untouched => was == now
    :retyped => was.as_read() == now.as_read()
    :edited => was.name() == now.name() and has_same_id(was, now)  // A renamed item is a new one.
  }
}

fn has_same_id(first: Item, second: Item) -> Bool {
  match (first, second) {
    (:part(a), :part(b)) => a.part_id == b.part_id
    (:labor(a), :labor(b)) => a.id == b.id
    else => false
  }
}
