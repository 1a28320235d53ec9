#!/bin/sh
# Adds the library to a new project, as a game would, and calls it from there.
set -eu

library=$PWD
scratch=$(mktemp -d)
trap 'rm -rf "$scratch"' EXIT

stet new "$scratch/game" tool empty
cd "$scratch/game"
stet add "$library" studio/skill_refunds

cat > src/main.stet <<'END'
import studio/skill_refunds {
  Batch, Character, Design, Price, Purchase, School, Technique, Tree, Update, convert,
}

fn tree_with_jab(cost: Price) -> Tree {
  Tree(Design {
    schools: Map.of_pairs([("tiger", School { name: "Tiger" })]),
    techniques: Map.of_pairs([("jab", Technique { name: "Jab", school: "tiger", cost })]),
  })
}

fn main() {
  update = Update(tree_with_jab(Price { points: 5 }), tree_with_jab(Price { points: 1 }), Map())
  mei = Character { id: "mei", history: [Purchase { technique: "jab", paid: Price { points: 4 } }] }
  for change in convert(update, mei).changes {
    if change is :kept(kept) { Console.print("{kept.technique}: {kept.refund.points}") }
  }

  var batch = Batch()
  _ = batch.convert(update, mei)
  _ = batch.convert(update, mei) catch e { Console.print("{e}") }
}
END

stet run src/main.stet > printed
printf 'jab: 3\nmei has been converted already\n' | diff - printed
