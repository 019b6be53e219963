test "the total multiplies by the quantity, and skips what's unpriced or left off" {
  chairs = Valuation { quantity: 4, price: 19.99 }
  expect total([chairs, Valuation {}, Valuation { price: 500, is_left_off: true }]) == 79.96
  expect total([]) == 0
}

test "the figures come from the first part that's priced, or else left off, or else counted" {
  (chairs, survived) = (Valuation { quantity: 4 }, Valuation { price: 500, is_left_off: true })
  priced = Valuation { quantity: 2, price: 40 }
  expect borrowed([chairs, survived, priced, Valuation { price: 99 }]) == priced
  expect borrowed([chairs, survived, Valuation { is_left_off: true }]) == survived
  expect borrowed([Valuation {}, chairs, Valuation { quantity: 6 }]) == chairs
  expect borrowed([survived, Valuation { price: 0 }]) == Valuation { price: 0 }
}

test "the description comes with the figures, or else from the first part that has one" {
  (lamp, light) = (Valuation { description: "Lamp" }, Valuation { description: "Light" })
  priced_light = Valuation { ..light, price: 40 }
  expect borrowed([lamp, priced_light]) == priced_light
  expect borrowed([Valuation { description: " ", price: 40 }, light, lamp]) == priced_light
  expect borrowed([Valuation {}, lamp, light]) == lamp
}

test "details are left out if any part's are, whichever part lends the figures" {
  (priced, quiet) = (Valuation { price: 400 }, Valuation { omits_details: true })
  expect borrowed([priced, quiet]) == Valuation { price: 400, omits_details: true }
  expect borrowed([quiet, priced]) == Valuation { price: 400, omits_details: true }
}
