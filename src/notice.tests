import ./character { Purchase }
import ./conversion { convert }
import ./samples { bought, design, player, technique, update }

fn notice_for(change: Update, take history: List<Purchase>) -> List<Text> {
  convert(change, player(history)).notice.lines().map(line => "{line}")
}

test "a player whom the update doesn't touch is told so" {
  same = design([technique("jab", 1)])
  expect notice_for(update(same, same), [bought("jab", 1)])
    == ["None of your techniques were affected."]
}

test "a merge, a move and each kind of price change" {
  before = design(["a", "b", "c", "dear", "cheap"].map(id => technique(id, 2)))
  after = design([
    technique("abc", 6, school: "crane"),
    technique("dear", 3, scrolls: 2),
    technique("cheap", 1),
  ])
  history = before.techniques.keys().map(id => bought(id, 2))
  expect notice_for(update(before, after, "a>abc b>abc c>abc"), history) == [
    "You keep A, B and C, now as ABC. Its school is now CRANE.",
    "You keep DEAR. Its price has risen to 3 points and 2 scroll manuals, but you pay nothing more.",
    "You keep CHEAP. Refund: 1 point that you paid beyond its current price.",
    "In all, you get back 1 point.",
  ]
}

test "new steps, and the retired techniques that pay for them" {
  before = design([technique("kick", 1), technique("shout", 5), technique("gift", 5)])
  after =
    design([technique("bow", 0), technique("stance", 3, "bow"), technique("kick", 1, "stance")])
  history: List<Purchase> = [bought("kick", 1), bought("shout", 5, scrolls: 1), bought("gift", 0)]
  expect notice_for(update(before, after, "shout> gift>"), history) == [
    "You learn BOW, as a step toward STANCE. It was free.",
    "You learn STANCE, as a step toward KICK. Paid from your refunds: 3 points.",
    "SHOUT is no longer taught. Refund: 5 points and 1 scroll manual.",
    "GIFT is no longer taught. You paid nothing for it, so there's no refund.",
    "After 3 points for new steps, you get back 2 points and 1 scroll manual.",
  ]
}

test "techniques that the refunds can't support" {
  before = design([technique("a", 3), technique("b", 3)])
  after = design([technique("step", 3), technique("a", 3, "step"), technique("z", 3, "step")])
  change = update(before, after, "b>z")
  expect notice_for(change, [bought("a", 0)]) == [
    "You lose A. It needs STEP, and your refunds fell short by 3 points. You paid nothing for it, so there's no refund.",
    "No refund is due.",
  ]
  expect notice_for(change, [bought("a", 3), bought("b", 3)]) == [
    "You learn STEP, as a step toward A. Paid from your refunds: 3 points.",
    "You lose B (now Z). Its refund was needed to pay for your new steps. Refund: 3 points.",
    "All of your refunds went on new steps.",
  ]
}

test "techniques that a school excludes, directly or through a new prerequisite" {
  claws: List<(Text, tree.Technique)> = [
    technique("claw", 1),
    technique("maul", 1),
    technique("wing", 1, school: "crane"),
  ]
  before = design(claws + [technique("coil", 1, school: "snake")])
  after = design(
    claws + [technique("beak", 4, school: "crane"), technique("coil", 1, "beak", school: "snake")],
    ["tiger crane"],
  )
  expect notice_for(update(before, after), before.techniques.keys().map(id => bought(id, 1))) == [
    "You lose WING. Its school, CRANE, can't be combined with TIGER, where you know CLAW. Refund: 1 point.",
    "You lose COIL. It needs BEAK, whose school, CRANE, can't be combined with TIGER, where you know CLAW. It would also take 4 points for new steps. Refund: 1 point.",
    "In all, you get back 2 points.",
  ]
}

test "several kinds of manual are listed in alphabetical order, without those that count zero" {
  paid = Price { points: 1200, manuals: Map.of_pairs([("jade", 2), ("silk", 0), ("iron", 1)]) }
  change = update(design([technique("shout", 1)]), design([]), "shout>")
  expect notice_for(change, [Purchase { technique: "shout", paid }]) == [
    "SHOUT is no longer taught. Refund: 1,200 points, 1 iron manual and 2 jade manuals.",
    "In all, you get back 1,200 points, 1 iron manual and 2 jade manuals.",
  ]
}
