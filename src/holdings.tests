import ./samples { bought, design, price, technique }

fn holdings_of(history: [Purchase]) -> Holdings {
  before = design([technique("a", 2), technique("b", 3), technique("c", 4)])
  Holdings.of(samples.update(before, design([technique("ab", 4)]), "a>ab b>ab c>"), history)
}

test "a merge adds up what was paid, and a retired technique still counts in the budget" {
  holdings = holdings_of([bought("a", 2, scrolls: 1), bought("c", 4), bought("b", 1)])
  expect holdings.learned == Map.of_pairs([("ab", price(3, scrolls: 1))])
  expect holdings.budget == price(7, scrolls: 1)
}

test "a learned technique takes the lesser of its cost and what was paid, and a new one its cost" {
  holdings = holdings_of([bought("a", 2, scrolls: 1)])
  dearer = Tree(design([technique("ab", 9), technique("step", 9, scrolls: 5)]))
  cheaper = Tree(design([technique("ab", 1, scrolls: 5)]))
  expect holdings.charge(dearer, "ab") == price(2)
  expect holdings.charge(cheaper, "ab") == price(1, scrolls: 1)
  expect holdings.charge(dearer, "step") == price(9, scrolls: 5)
  expect holdings.total_charge(dearer, Set.of(dearer.techniques.keys())) == price(11, scrolls: 5)
}

test "the payments have to fit in an Int together" {
  expect holdings_of([bought("a", Int.max_value()), bought("c", 1)]) fails :payments_too_large
}
