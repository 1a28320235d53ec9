// model.tests has small characters, for whom every draft is carried along. These have too many.
import random
import ./character { Purchase }
import ./conversion { convert }
import ./samples { adding_prerequisites, bought, design, technique, player }

// A new step, and the prices of the learned techniques that need it.
data Branch { step: Size, prices: List<Size> }

// With trees of this shape, the best count can be worked out for each budget in turn.
fn most_kept(branches: [Branch], budget: Size) -> Int {
  var most = List.filled(budget + 1, 0)
  for branch in branches {
    (before, prices) = (copy most, branch.prices.sorted())
    for count in 1..=prices.size {
      cost = branch.step + prices[..count].sum()
      for spent in cost..=budget { most[spent] = max(most[spent], before[spent - cost] + count) }
    }
  }

  most[budget]
}

test "a player with 40 techniques in doubt keeps the most that can be paid for" {
  var rng = random.new(u64(each(0..100)))
  branches = List.filled_by(5, _ => Branch {
    step: 1 + rng.below(30),
    prices: List.filled_by(8, _ => 1 + rng.below(9)),
  })

  // Every price is in points, or else in manuals.
  (points, scrolls) = each((1, 0), (0, 1))
  var techniques = List<(Text, tree.Technique)>(), history = List<Purchase>()
  for number, branch in branches {
    step = "step{number}"
    techniques.push(technique(step, branch.step * points, scrolls: branch.step * scrolls))
    for at, cost in branch.prices {
      techniques.push(technique("{step}_{at}", cost * points, step, scrolls: cost * scrolls))
      history.push(bought("{step}_{at}", cost * points, cost * scrolls))
    }
  }

  conversion = convert(adding_prerequisites(design(techniques)), player(history))
  expect conversion.build.count(purchase => history.has(purchase))
    == most_kept(branches, branches.sum(branch => branch.prices.sum()))
}

// This is README.md's example. All of Crane and 9 of Tiger would make 24.
test "past its limit, the search can fall short of the best build" {
  var techniques = List<(Text, tree.Technique)>(), history = List<Purchase>()
  for (school, count, cost, step) in [
    ("tiger", 15, 9, 50),
    ("snake", 20, 5, 100),
    ("crane", 15, 2, 100),
  ] {
    techniques.push(technique("{school}_step", step, school: school))
    for at in 0..count {
      techniques.push(technique("{school}{at}", cost, "{school}_step", school))
      history.push(bought("{school}{at}", cost))
    }
  }

  conversion = convert(adding_prerequisites(design(techniques)), player(history))
  expect conversion.build.count(purchase => history.has(purchase)) == 22
  expect conversion.refund.is_free()
}
