import ./price { Amount }
import ./samples { design, ids, technique }

test "prerequisites come first, however the design lists them" {
  tree = Tree(design([technique("c", 1, "a b"), technique("b", 1, "a"), technique("a", 1)]))
  expect tree.in_learning_order(Set.of(ids("b c a"))) == ids("a b c")
}

test "an exclusion works both ways" {
  tree = Tree(design([], ["tiger crane"]))
  expect tree.excludes("tiger", "crane") and tree.excludes("crane", "tiger")
  expect not tree.excludes("tiger", "snake") and not tree.excludes("tiger", "tiger")
  expect tree.find_clash(Set.of(ids("snake crane")), Set.of(ids("tiger"))) == ("crane", "tiger")
}

test "a design can only name its own schools and techniques" {
  expect Tree(design([technique("a", 1, school: "ox")])) fails :unknown_school("a", "ox")
  expect Tree(design([technique("a", 1, "b")])) fails :unknown_prerequisite("a", "b")
  expect Tree(design([], ["tiger ox"])) fails :unknown_exclusion("tiger", "ox")
  expect Tree(design([], ["tiger tiger"])) fails :excludes_itself("tiger")
}

// Fang's cost names these kinds, `count` of each. Coil comes before it, and takes no manuals.
fn fang_design(listed: List<Text>?, kinds: Str, count: Amount = 1) -> Design {
  var fang = design([technique("coil", 3), technique("fang", 4)])
  fang.techniques["fang"].cost.manuals = Map.of(ids(kinds), kind => (kind, count))
  fang.manuals = listed
  fang
}

test "a cost can only name a listed kind of manual, even with a count of 0" {
  (listed, kinds) = each(("iron jade", "jaed"), ("iron jade", "jade jaed iron"), ("", "jaed"))
  expect Tree(fang_design(ids(listed), kinds, each(0, 1))) fails :unknown_manual("fang", "jaed")
}

test "a kind of manual may be listed twice, or never used" {
  (listed, kinds) = each(("jade jade", "jade"), ("iron jade", "jade"), ("iron", ""), ("", ""))
  expect Tree(fang_design(ids(listed), kinds)).manuals == ids(listed)
}

test "with no list, a cost may name any kind of manual" {
  expect Tree(fang_design(none, "jade jaed")).manuals == none
}

test "a gift has to be one of the tree's techniques, and may be listed twice" {
  plain = design([technique("bow", 2), technique("nod", 1)])
  expect Tree(Design { ..plain, gifts: ids("nod bow nod") }).gifts.keys() == ids("nod bow")
  expect Tree(Design { ..plain, gifts: ids("bow boe") }) fails :unknown_gift("boe")
}

test "a technique can't lead back to itself" {
  expect Tree(design([technique("a", 1, "a")])) fails :cycle(["a"])
  expect Tree(design([technique("a", 1, "b"), technique("b", 1, "a")])) fails :cycle([_, _])
}

test "the costs have to fit in an Int together" {
  expect Tree(design([technique("a", Int.max_value()), technique("b", 1)])) fails :costs_too_large
}
