import ./samples { bought, design, player, price, technique, update }

test "the new build lists prerequisites first, with what now counts as paid" {
  change = update(
    design([technique("jab", 2), technique("cross", 3), technique("shout", 4)]),
    design([technique("combo", 4, "stance"), technique("stance", 3)]),
    "jab>combo cross>combo shout>",
  )
  history: List<Purchase> = [bought("jab", 2), bought("cross", 3), bought("shout", 4, scrolls: 1)]
  conversion = convert(change, player(history))
  expect conversion.character == "mei"
  expect conversion.build == [bought("stance", 3), bought("combo", 4)]
  expect conversion.refund == price(2, scrolls: 1)
}

test "a refund is what was really paid, whatever the old tree's price" {
  change = update(design([technique("shout", 10, scrolls: 3)]), design([]), "shout>")
  paid = each(0, 7, 12)
  expect convert(change, player([bought("shout", paid)])).refund == price(paid)
}

test "a price cut refunds only those who paid more than the new price" {
  change = update(design([technique("jab", 10)]), design([technique("jab", 6)]))
  (paid, refund) = each((0, 0), (5, 0), (6, 0), (7, 1), (10, 4))
  expect convert(change, player([bought("jab", paid)])).refund == price(refund)
}

test "someone who paid above the new price is refunded, even though the price rose" {
  change = update(design([technique("kick", 5)]), design([technique("kick", 6)]))
  conversion = convert(change, player([bought("kick", 8)]))
  expect conversion.build == [bought("kick", 6)] and conversion.refund == price(2)
  expect conversion.notice.lines()[0]
    == "You keep KICK. Its price has risen to 6 points, but you pay nothing more. Refund: 2 points that you paid beyond its current price."
}

test "a price that changes currency costs nothing more, and all that was paid is refunded" {
  change = update(design([technique("kick", 5)]), design([technique("kick", 0, scrolls: 1)]))
  conversion = convert(change, player([bought("kick", 5)]))
  expect conversion.build == [bought("kick", 0)] and conversion.refund == price(5)
}

test "one part of a merged technique earns all of it, and other refunds don't go toward it" {
  change = update(
    design([technique("jab", 2), technique("cross", 3), technique("shout", 4)]),
    design([technique("combo", 9)]),
    "jab>combo cross>combo shout>",
  )
  conversion = convert(change, player([bought("jab", 2), bought("shout", 4)]))
  expect conversion.build == [bought("combo", 2)] and conversion.refund == price(4)
}

test "two techniques may swap their ids" {
  both = design([technique("a", 1), technique("b", 5)])
  conversion = convert(update(both, both, "a>b b>a"), player([bought("b", 5)]))
  expect conversion.build == [bought("a", 1)] and conversion.refund == price(4)
}

test "the largest amounts are converted exactly" {
  most = Int.max_value()
  change = update(
    design([technique("a", most)]),
    design([technique("step", most - 1), technique("a", 1, "step")]),
  )
  conversion = convert(change, player([bought("a", most, scrolls: most)]))
  expect conversion.build == [bought("step", most - 1), bought("a", 1)]
  expect conversion.refund == price(0, scrolls: most)
}

test "a record that doesn't fit the old tree is refused" {
  change = update(design([]), design([technique("jab", 1)]))
  expect convert(change, player([bought("jab", 1)])) fails :unknown_technique("jab")
}

test "a character who has learned nothing is converted, under their own id" {
  change = update(design([technique("jab", 1)]), design([]), "jab>")
  id = each("", "bao", "龍")
  conversion = convert(change, Character { id, history: [], priorities: [:technique("jab")] })
  expect conversion.character == id
  expect conversion.build.is_empty() and conversion.refund == price(0)
}

test "payments are refused once they add up to 2^63 in one currency" {
  change = update(design([technique("a", 1), technique("b", 1)]), design([]), "a> b>")
  most = Int.max_value()
  first = bought("a", most - 1, scrolls: most - 1)
  expect convert(change, player([first, bought("b", 1, scrolls: 1)])).refund == price(most, most)

  too_much = each(bought("b", 2), bought("b", 0, scrolls: 2))
  expect convert(change, player([first, too_much])) fails :payments_too_large
}
