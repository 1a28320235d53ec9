fn price(points: Amount, scrolls: Amount = 0, tomes: Amount = 0) -> Price {
  var manuals = Map<Text, Amount>.of_pairs([("scroll", scrolls), ("tome", tomes)])
  manuals.retain((_, count) => count > 0)
  Price { points, manuals }
}

test "each currency is counted by itself" {
  expect price(3, scrolls: 1).plus(price(2, scrolls: 1, tomes: 4)) == price(5, 2, 4)
  expect price(3, scrolls: 2).excess_over(price(5, scrolls: 1, tomes: 1)) == price(0, scrolls: 1)
  expect price(3, scrolls: 2).capped_at(price(5, scrolls: 1, tomes: 1)) == price(3, scrolls: 1)
  expect price(3, scrolls: 1).covers(price(3, scrolls: 1))
  expect not price(99, scrolls: 99).covers(price(0, tomes: 1))
}

test "a count of zero manuals is the same as none" {
  nothing = Price { manuals: Map.of_pairs([("scroll", 0)]) }
  expect nothing.is_free() and not price(0, scrolls: 1).is_free()
  expect price(1).plus(nothing) == price(1)
}

test "a total that is too large is refused" {
  most = Int.max_value()
  expect checked_total([price(most - 1), price(1)]) == price(most)
  expect checked_total([price(most), price(1)]) is none
  expect checked_total([price(0, scrolls: most), price(0, scrolls: 1)]) is none
}

test "only whole amounts that aren't negative are read" {
  expect json.decode<Price>(`{"points": 2, "manuals": {"tome": 1}}`) == price(2, tomes: 1)
  text = each(
    `{"points": -1}`,
    `{"points": 1.5}`,
    `{"manuals": {"tome": -1}}`,
    `{"manuals": {"tome": 1, "tome": 2}}`,
  )
  expect json.decode_strict<Price>(text) fails json.Error { .. }
}
