fn is_suggested(first: Str, second: Str) -> Bool {
  not alike_pairs([Text(first), Text(second)]).is_empty()
}

expect is_suggested("Gray corner couch", "the sofa")
expect is_suggested("Wine glasses (6)", "wine glass")
expect is_suggested("Grandma’s clock", "Mantel clock")
expect is_suggested("CAFÉ table", "cafe table, round")
expect is_suggested("Самовар", "самовар")
expect not is_suggested("Coffee table", "Coffee maker")
expect not is_suggested("Dad's old radio", "Dad's old boots")
expect not is_suggested("The", "the")

test "the closest pair comes first" {
  pairs = alike_pairs(["Floor lamp", "Brass table lamp", "Piano", "table lamp"])
  expect pairs.map(pair => (pair.earlier, pair.later)) == [(1, 3), (0, 3), (0, 1)]
}

test "a list that repeats itself makes a bounded number of pairs" {
  expect alike_pairs(List.filled(2_000, Text("Book"))).size <= 2_000 * 25
}

test "any texts give pairs of different positions" (texts: List<Text>) {
  expect alike_pairs(texts + texts)
    .all(pair => pair.earlier < pair.later and 0 <= pair.score <= 100)
}
