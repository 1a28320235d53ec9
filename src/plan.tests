import ./character { Priority, Purchase }
import ./samples { bought, design, ids, player, price, technique, update }
import ./tree { Design }

// Returns the new build's ids in alphabetical order, and the refund. The history is in order of
// priority, and a technique that isn't in the new tree is retired.
fn plan(after: Design, history: [Purchase]) -> (Text, Price) {
  before = design(history.map(purchase => technique(purchase.technique, 0)))
  retired = before.techniques.keys().filter(id => not after.techniques.has(id))
  change = update(before, after, retired.map(id => "{id}>").join(" "))
  holdings = Holdings.of(change, history)
  order = holdings.learned.keys()
  priorities = history.map(purchase => Priority.technique(purchase.technique))
  ranks = Ranks.of(change, player(history, priorities))
  chosen = Plan.choose(change.new_tree, holdings, order, ranks)
  (chosen.build.techniques.keys().sorted().join(" "), chosen.unspent)
}

test "a dearer technique is kept, and a cheaper one refunds the difference" {
  after = design([technique("dear", 9, scrolls: 2), technique("cheap", 1, "dear")])
  expect plan(after, [bought("dear", 2), bought("cheap", 4, scrolls: 1)])
    == ("cheap dear", price(3, scrolls: 1))
}

test "a new step is bought only if the refunds cover its points and its manuals" {
  after = design([technique("step", 3, scrolls: 1), technique("kick", 0, "step")])
  expect plan(after, [bought("kick", 0), bought("gone", 3, scrolls: 1)]) == ("kick step", price(0))
  expect plan(after, [bought("kick", 0), bought("gone", 2, scrolls: 1)]) == ("", price(2, 1))
  expect plan(after, [bought("kick", 0), bought("gone", 99)]) == ("", price(99))
}

test "a step that two techniques share is bought once" {
  after = design([technique("step", 3), technique("a", 1, "step"), technique("b", 1, "step")])
  expect plan(after, [bought("a", 3), bought("b", 2)]) == ("a b step", price(0))
}

test "a technique can't pay for its own step, but one that would be lost anyway can" {
  after = design([technique("step", 3), technique("a", 3, "step"), technique("b", 3, "step")])
  expect plan(after, [bought("a", 3)]) == ("", price(3))
  expect plan(after, [bought("b", 3), bought("a", 3)]) == ("b step", price(0))
}

test "a technique that needs nothing bought isn't sold, even if it has a new free step" {
  after = design([
    technique("step", 3),
    technique("favorite", 1, "step"),
    technique("bow", 0),
    technique("plain", 5, each("", "bow")),
  ])
  (kept, refund) = plan(after, [bought("favorite", 1), bought("plain", 5)])
  expect ids(kept).has("plain") and not ids(kept).has("favorite") and refund == price(1)
}

test "half of a route isn't bought, and what's left goes to the next priority" {
  after = design([
    technique("s1", 2),
    technique("s2", 2, "s1"),
    technique("a", 0, "s2"),
    technique("s3", 3),
    technique("b", 0, "s3"),
  ])
  expect plan(after, [bought("a", 0), bought("b", 0), bought("gone", 3)]) == ("b s3", price(0))
}

test "of two schools that exclude each other, the higher priority stays" {
  after = design([technique("claw", 2), technique("wing", 5, school: "crane")], ["tiger crane"])
  expect plan(after, [bought("claw", 2), bought("wing", 5)]) == ("claw", price(5))
  expect plan(after, [bought("wing", 5), bought("claw", 2)]) == ("wing", price(2))
}

// Tiger's claw has a new step that costs 4, and tiger now excludes crane.
fn rivals(take more: List<(Text, tree.Technique)> = []) -> Design {
  more.push(technique("step", 4))
  more.push(technique("claw", 0, "step"))
  more.push(technique("wing", 9, school: "crane"))
  design(more, ["tiger crane"])
}

test "a higher priority takes its rival's place, and the rival's refund pays for its step" {
  expect plan(rivals(), [bought("claw", 0), bought("wing", 5)]) == ("claw step", price(1))
  expect plan(rivals(), [bought("wing", 5), bought("claw", 0)]) == ("wing", price(0))
}

test "a priority that can't be paid for doesn't take its rival with it" {
  expect plan(rivals(), [bought("claw", 0), bought("wing", 3)]) == ("wing", price(0))
}

test "the refund of a school that loses goes to the highest priority that it can pay for" {
  after = rivals([
    technique("long", 6, school: "snake"),
    technique("first", 0, "long", school: "snake"),
    technique("short", 2, school: "snake"),
    technique("second", 0, "short", school: "snake"),
  ])
  history = [
    bought("first", 0),
    bought("second", 0),
    bought("claw", 0),
    bought("wing", 8),
    bought("gone", 2),
  ]
  expect plan(after, history) == ("claw first long step", price(0))
}

test "a lower priority that shares a winner's new step needn't be kept for it to win" {
  after = rivals([technique("maul", 3, "step")])
  history = [bought("claw", 0), bought("wing", 1), bought("maul", 3)]
  expect plan(after, history) == ("claw step", price(0))
}

test "a quick plan doesn't hand a clash to the lower priority to free the other's refund" {
  after = design(
    [
      technique("step", 3, school: "snake"),
      technique("favorite", 0, "step", school: "snake"),
      technique("claw", 3),
      technique("wing", 0, school: "crane"),
    ],
    ["tiger crane"],
  )
  history = [bought("favorite", 0), bought("claw", 3), bought("wing", 0)]
  expect plan(after, history) == ("claw", price(0))
}
