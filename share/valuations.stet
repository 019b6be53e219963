// What an object is worth on the claim, and what the claim comes to. The page uses these too, so
// that it tells people just what the server will do.
import json { Json }
import ./money { Money }

pub type Price = Money where 0 <= it <= 10_000_000, "Enter an amount from 0 to 10,000,000."
pub type Quantity = Int where 1 <= it <= 9_999, "Enter a quantity from 1 to 9,999."
pub type Description = Text where it.char_count() <= 200, "Keep the description to 200 characters."

// What an organizer says of an object. `price` is for one of them, and `omits_details` keeps the
// details that were typed with its entries off the claim.
pub data Valuation {
  description: Description = "",
  quantity: Quantity = 1,
  price: Price? = none,
  is_left_off: Bool = false,
  omits_details: Bool = false,
}

pub Valuation is Json

// A linked object that hasn't been valued itself borrows from its parts, which are given in order.
// Nothing is copied, so each part takes its own value away with it when it's unlinked.
pub fn borrowed(parts: [Valuation]) -> Valuation {
  require not parts.is_empty()

  // Linking never raises the total, since what's claimed is nothing or just what one part was.
  claim amount(result) is none or (any part in parts { amount(part) == amount(result) })

  // If any part was on the claim with a price, so is the linked object.
  claim every part in parts {
    if part.price is not none and not part.is_left_off {
      result.price is not none and not result.is_left_off
    }
  }

  // Only a part that's being claimed for brings back something that was left off.
  claim every part in parts {
    if part.is_left_off { result.is_left_off or result.price is not none }
  }

  // The figures come together from one part, and the description isn't lost or made up.
  claim any part in parts { has_figures_of(result, part) }
  claim any part in parts { result.description == part.description }
  claim result.description.is_blank() == (every part in parts { part.description.is_blank() })

  // They come from the first of the parts that say the most.
  claim any at in 0..parts.size {
    is_first_to_say_most(parts, at)
      and has_figures_of(result, parts[at])
      and (result.description == parts[at].description or parts[at].description.is_blank())
  }

  // Linking never lets out details that were being kept back.
  claim result.omits_details == (any part in parts { part.omits_details })

  omits_details = parts.any(part => part.omits_details)
  chosen = Valuation { ..parts[lender(parts)], omits_details }
  if not chosen.description.is_blank() { return chosen }
  described = parts.first_where(part => not part.description.is_blank()) else return chosen
  Valuation { ..chosen, description: described.description }
}

pub spec fn has_figures_of(valuation: Valuation, source: Valuation) -> Bool {
  valuation.quantity == source.quantity
    and valuation.price == source.price
    and valuation.is_left_off == source.is_left_off
}

// The position of the part whose figures are borrowed, and so whose price a link keeps.
pub fn lender(parts: [Valuation]) -> Size {
  require not parts.is_empty()
  claim result < parts.size and is_first_to_say_most(parts, result)

  parts.find_where(part => part.price is not none and not part.is_left_off)
    else parts.find_where(part => part.is_left_off)
    else parts.find_where(part => part.quantity != 1)
    else 0
}

spec fn is_first_to_say_most(parts: [Valuation], at: Int) -> Bool {
  require 0 <= at < parts.size

  (every part in parts { weight(part) <= weight(parts[at]) })
    and (every earlier in 0..at { weight(parts[earlier]) < weight(parts[at]) })
}

spec fn weight(part: Valuation) -> Int {
  if part.is_left_off { return 2 }
  if part.price is not none { return 3 }
  if part.quantity != 1 { 1 } else { 0 }
}

// Whether the object is on the claim, but has no price yet.
pub fn awaits_price(valuation: Valuation) -> Bool {
  valuation.price is none and not valuation.is_left_off
}

// Returns none if the object has no price yet, or isn't being claimed.
pub fn amount(valuation: Valuation) -> Money? {
  claim (result is none) == (valuation.is_left_off or valuation.price is none)
  claim (result?.units else 0) == cents_claimed(valuation)

  if valuation.is_left_off { return none }
  price = try valuation.price
  Money(price) * valuation.quantity
}

pub fn total(valuations: [Valuation]) -> Money {
  claim result.units == valuations.sum(valuation => cents_claimed(valuation))

  valuations.sum(valuation => amount(valuation) else 0)
}

// What an object adds to the claim.
pub spec fn cents_claimed(valuation: Valuation) -> Int {
  claim result >= 0

  if valuation.is_left_off { return 0 }
  price = valuation.price else return 0
  price.units * valuation.quantity
}
