import ./samples { design, ids, technique }

test "prerequisites come first, however the design lists them" {
  tree = Tree(design([technique("c", 1, "a b"), technique("b", 1, "a"), technique("a", 1)]))
  expect tree.in_learning_order(Set.of(ids("b c a"))) == ids("a b c")
}

test "an exclusion works both ways" {
  tree = Tree(design([], ["tiger crane"]))
  expect tree.excludes("tiger", "crane") and tree.excludes("crane", "tiger")
  expect not tree.excludes("tiger", "snake") and not tree.excludes("tiger", "tiger")
  expect tree.find_clash(Set.of(ids("snake crane")), Set.of(ids("tiger"))) == ("crane", "tiger")
}

test "a design can only name its own schools and techniques" {
  expect Tree(design([technique("a", 1, school: "ox")])) fails :unknown_school("a", "ox")
  expect Tree(design([technique("a", 1, "b")])) fails :unknown_prerequisite("a", "b")
  expect Tree(design([], ["tiger ox"])) fails :unknown_exclusion("tiger", "ox")
  expect Tree(design([], ["tiger tiger"])) fails :excludes_itself("tiger")
}

test "a technique can't lead back to itself" {
  expect Tree(design([technique("a", 1, "a")])) fails :cycle(["a"])
  expect Tree(design([technique("a", 1, "b"), technique("b", 1, "a")])) fails :cycle([_, _])
}

test "the costs have to fit in an Int together" {
  expect Tree(design([technique("a", Int.max_value()), technique("b", 1)])) fails :costs_too_large
}
