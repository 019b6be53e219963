test "the total multiplies by the quantity, and skips what's unpriced or left off" {
  chairs = Valuation { quantity: 4, price: 19.99 }
  expect total([chairs, Valuation {}, Valuation { price: 500, is_left_off: true }]) == 79.96
  expect total([]) == 0
}

test "a linked object borrows from the first entry that has a price" {
  (described, priced) = (Valuation { description: "Lamp" }, Valuation { quantity: 2, price: 40 })
  expect borrowed([Valuation {}, described]) == described
  expect borrowed([described, priced, Valuation { price: 99 }]) == priced
}

test "a linked object is only left off if all of its entries were" {
  survived = Valuation { is_left_off: true }
  expect borrowed([survived, survived]).is_left_off
  expect not borrowed([survived, Valuation {}]).is_left_off
}
