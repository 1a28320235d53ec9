import ./samples { design, mapping, technique, update }

test "a technique is renamed, merged, retired or left as it is" {
  change = update(
    design(["a", "b", "c", "d"].map(id => technique(id, 1))),
    design(["ab", "d"].map(id => technique(id, 1))),
    "a>ab b>ab c>",
  )
  expect change.successor("a") == "ab" and change.successor("b") == "ab"
  expect change.successor("c") is none
  expect change.successor("d") == "d"
}

test "the mapping has to account for every old technique, and name only real ones" {
  (before, after) = (Tree(design([technique("a", 1)])), Tree(design([technique("b", 1)])))
  expect Update(before, after, mapping("")) fails :unmapped("a")
  expect Update(before, after, mapping("a>c")) fails :unknown_target("a", "c")
  expect Update(before, after, mapping("a>b b>b")) fails :unknown_source("b")
}

test "an id that the new tree still has may be listed only if something maps to it" {
  (kick, roar) = (technique("kick", 5), technique("roar", 4))
  both = design([kick, roar])
  stale = each("roar>", "roar>kick", "kick>kick roar>kick")
  expect update(both, both, stale) fails UpdateError.stale_entry("roar")

  expect update(both, both, "roar>roar").successor("roar") == "roar"
  expect update(both, both, "roar>kick kick>roar").successor("roar") == "kick"
  expect update(both, design([kick]), "roar>").successor("roar") is none
  expect update(both, design([roar]), "roar> kick>roar").successor("roar") is none
}

test "an update may mend a technique that nobody can learn, but not make one" {
  techniques: List<(Text, tree.Technique)> = [
    technique("a", 1, school: "crane"),
    technique("b", 1, "a", school: "snake"),
    technique("c", 1, "b"),
  ]
  (sound, broken) = (design(techniques), design(techniques, ["crane tiger"]))
  expect update(sound, broken) fails UpdateError.unlearnable("c", "tiger", "crane")
  expect update(broken, sound).successor("c") == "c"
}
