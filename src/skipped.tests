// A quest may let a player learn a technique without its prerequisites.
import ./conversion { convert }
import ./samples { amended, bought, design, ids, player, price, technique, update, without }
import ./tree { Design, Tree }
import ./update as updates { Update }

fn base() -> Design {
  design([technique("stance", 3), technique("kick", 5, "stance"), technique("roar", 4)])
}

test "a technique that only became dearer is kept, and the step that it skipped is free" {
  change = update(base(), amended(base(), [technique("kick", 6, "stance")]))
  conversion = convert(change, player([bought("kick", 5)]))
  expect conversion.build == [bought("stance", 0), bought("kick", 5)]
  expect conversion.refund == price(0)
  expect conversion.notice.lines() == [
    "You keep KICK. Its price has risen to 6 points, but you pay nothing more.",
    "You learn STANCE, as a step toward KICK. It was free.",
    "No refund is due.",
  ]
}

test "a skipped step isn't paid for from other refunds" {
  history = [bought("kick", 0), bought("roar", 4)]
  conversion = convert(update(base(), without("roar", base()), "roar>"), player(history))
  expect conversion.build == [bought("stance", 0), bought("kick", 0)]
  expect conversion.refund == price(4)
}

test "what a skipped step required is free too, but what it newly requires is not" {
  bow = technique("bow", 2, scrolls: 1)
  change = update(
    amended(base(), [bow, technique("stance", 3, "bow")]),
    without("roar", amended(base(), [
      bow,
      technique("breath", 2),
      technique("stance", 3, "bow breath"),
    ])),
    "roar>",
  )
  kept = convert(change, player([bought("kick", 5), bought("roar", 4)]))
  expect kept.build.sorted_by(purchase => purchase.technique[..])
    == [bought("bow", 0), bought("breath", 2), bought("kick", 5), bought("stance", 0)]
  expect kept.refund == price(2)

  lost = convert(change, player([bought("kick", 5)]))
  expect lost.build.is_empty() and lost.refund == price(5)
  expect lost.notice.lines() == [
    "You lose KICK. It needs STANCE, and your refunds fell short by 2 points. Refund: 5 points.",
    "In all, you get back 5 points.",
  ]
}

test "a prerequisite that only the new tree has wasn't skipped" {
  conversion =
    convert(update(amended(base(), [technique("kick", 5)]), base()), player([bought("kick", 5)]))
  expect conversion.build.is_empty() and conversion.refund == price(5)
  expect conversion.notice.contains("your refunds fell short by 3 points.")
}

test "a skipped step that's no longer needed isn't added" {
  conversion =
    convert(update(base(), amended(base(), [technique("kick", 5)])), player([bought("kick", 5)]))
  expect conversion.build == [bought("kick", 5)] and conversion.changes.is_empty()
}

fn merging_into_root() -> Update {
  after = design([technique("root", 7), technique("kick", 5, "root"), technique("roar", 4)])
  update(amended(base(), [technique("guard", 2)]), after, "stance>root guard>root")
}

test "a skipped step is free when it's merged, and a later update doesn't refund it" {
  change = merging_into_root()
  first = convert(change, player([bought("kick", 5)]))
  expect first.build == [bought("root", 0), bought("kick", 5)] and first.refund == price(0)

  later = Update(change.new_tree, Tree(design([])), samples.mapping("root> kick> roar>"))
  expect convert(later, player(first.build)).refund == price(5)
}

test "a merge of a skipped technique and a learned one is learned" {
  conversion = convert(merging_into_root(), player([bought("guard", 2), bought("kick", 5)]))
  expect conversion.build == [bought("root", 2), bought("kick", 5)]
  expect conversion.changes is [:kept(kept)] and kept.was == ids("guard")
}

test "a skipped step is free for another technique, even if the one that skipped it is retired" {
  change =
    update(base(), without("kick", amended(base(), [technique("roar", 4, "stance")])), "kick>")
  conversion = convert(change, player([bought("kick", 5), bought("roar", 4)]))
  expect conversion.build == [bought("stance", 0), bought("roar", 4)]
  expect conversion.refund == price(5)
}

test "a step can be skipped behind one that was learned" {
  same = amended(base(), [technique("bow", 2), technique("stance", 3, "bow")])
  expect convert(update(same, same), player([bought("stance", 3), bought("kick", 5)])).build
    == [bought("bow", 0), bought("stance", 3), bought("kick", 5)]
}

test "a new technique isn't free for having the id of a skipped one" {
  change = each(
    update(base(), without("roar", base()), "stance> roar>stance"),
    update(base(), base(), "stance>roar roar>stance"),
  )
  expect convert(change, player([bought("kick", 5)])).build.is_empty()
}

test "a skipped step obeys the exclusions, and has no priority or weight of its own" {
  crane = [technique("wing", 1, school: "crane"), technique("beak", 1, school: "crane")]
  change = update(amended(base(), crane), amended(base(), crane, ["tiger crane"]))
  history = [bought("kick", 5), bought("wing", 1), bought("beak", 1)]
  conversion = convert(change, player(history, [:technique("stance")]))
  expect conversion.build == history[1..] and conversion.refund == price(5)
  expect not conversion.notice.contains("new steps")
  expect convert(change, player(history, [:technique("kick")])).build
    == [bought("stance", 0), bought("kick", 5)]
}
