// What an object is worth on the claim, and what the claim comes to.
import ./state { Money, Valuation }

// A linked object that hasn't been valued itself borrows from its entries. Nothing is copied, so
// each entry takes its own value away with it when it's unlinked.
pub fn borrowed(from_entries: [Valuation]) -> Valuation {
  // Linking never loses a price altogether, and never drops something that was being claimed.
  claim (result.price is none) == (every valuation in from_entries { valuation.price is none })
  claim if result.is_left_off {
    every valuation in from_entries { valuation.is_left_off }
  }

  var chosen = Valuation {}
  for valuation in from_entries {
    if chosen == Valuation {} or (chosen.price is none and valuation.price is not none) {
      chosen = valuation
    }
  }

  chosen.is_left_off = chosen.is_left_off and from_entries.all(valuation => valuation.is_left_off)
  chosen
}

// Returns none if the object has no price yet, or isn't being claimed.
pub fn amount(valuation: Valuation) -> Money? {
  if valuation.is_left_off { return none }
  price = try valuation.price
  Money(price) * valuation.quantity
}

pub fn total(valuations: [Valuation]) -> Money {
  valuations.sum(valuation => amount(valuation) else 0)
}
