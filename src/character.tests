import ./samples { bought, design, player, technique }

fn check(take history: List<Purchase>, take priorities: List<Priority> = []) {
  player(history, priorities)
    .check_against(Tree(design([technique("a", 1), technique("b", 1, "a")])))
}

test "a history names each technique once, and only those of the old tree" {
  expect check([bought("z", 1)]) fails :unknown_technique("z")
  expect check([bought("a", 1), bought("b", 1), bought("a", 0)]) fails :bought_twice("a")
}

test "a history may be empty, or lack a prerequisite" {
  check([])
  check([bought("b", 0)])
}

test "a priority has to be in the old tree, but needn't have been learned" {
  expect check([], [:technique("z")]) fails :unknown_technique("z")
  expect check([], [:school("ox")]) fails CharacterError.unknown_school("ox")
  check([], [:technique("a"), :school("crane")])
}
