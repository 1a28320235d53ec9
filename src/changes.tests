import ./conversion { convert }
import ./samples { bought, design, ids, player, price, technique, update }
import ./worlds { update_of }

fn changes_for(change: Update, take history: List<Purchase>) -> List<Change> {
  convert(change, player(history)).changes
}

test "a kept technique is listed only if the update touched it" {
  before = design(["same", "dear", "cheap", "moved", "a", "b"].map(id => technique(id, 2)))
  after = design([
    technique("same", 2),
    technique("dear", 2, scrolls: 1),
    technique("cheap", 1),
    technique("moved", 2, school: "crane"),
    technique("ab", 4),
  ])
  plain = Kept { technique: "", was: [], has_moved: false, is_dearer: false, refund: price(0) }
  expect changes_for(
    update(before, after, "a>ab b>ab"),
    before.techniques.keys().map(id => bought(id, 2)),
  )
    == [
      :kept(Kept { ..plain, technique: "dear", was: ids("dear"), is_dearer: true }),
      :kept(Kept { ..plain, technique: "cheap", was: ids("cheap"), refund: price(1) }),
      :kept(Kept { ..plain, technique: "moved", was: ids("moved"), has_moved: true }),
      :kept(Kept { ..plain, technique: "ab", was: ids("a b") }),
    ]
}

test "a removed technique says what it lacks, and by how much the refunds fell short" {
  after = design([
    technique("s1", 2, scrolls: 1),
    technique("s2", 3, "s1"),
    technique("kick", 1, "s2 s2"),
  ])
  change = update(design([technique("kick", 1), technique("gone", 2)]), after, "gone>")
  reason = Reason.unaffordable(Unaffordable { missing: ids("s2"), shortfall: price(3, scrolls: 1) })
  expect changes_for(change, [bought("kick", 1), bought("gone", 2)]) == [
    :removed(Removed { technique: "kick", was: ids("kick"), reason, refund: price(1) }),
    :retired(Retired { was: ids("gone"), refund: price(2) }),
  ]
}

test "the changes account for every technique and the whole refund, with true reasons" (seed: u64) {
  world = worlds.fully_ranked(seed)
  (change, history) = (update_of(world), world.character.history)
  conversion = convert(change, world.character)
  build = conversion.build.map(purchase => purchase.technique)
  var lost = List<Text>(), gained = List<Text>(), refunded = Price {}, spent = Price {}
  for each in conversion.changes {
    match each {
      :kept(kept) => refunded = refunded.plus(kept.refund)
      :retired(retired) => {
        lost += retired.was
        refunded = refunded.plus(retired.refund)
      }
      :bought(step) => {
        gained.push(step.technique)
        spent = spent.plus(step.cost)
        requiring = build.filter(id => world.after.techniques[id].requires.has(step.technique))
        expect step.needed_by == requiring and not requiring.is_empty()
      }
      :gifted(_) => panic("there were no gifts")
      :removed(removed) => {
        lost += removed.was
        refunded = refunded.plus(removed.refund)
        match removed.reason {
          :unaffordable(why) => expect not why.shortfall.is_free()
          :sold | :given_up => panic("nothing was for sale, and there were no gifts")
          :excluded(why) => {
            (needed, rival) =
              (world.after.techniques[why.needed], world.after.techniques[why.rival])
            expect build.has(why.rival) and change.new_tree.excludes(needed.school, rival.school)
          }
        }
      }
    }
  }

  old_ids = history.map(purchase => purchase.technique)
  expect lost.sorted() == old_ids.filter(id => not build.any(new => world.mapping[id] == new))
  expect gained == build.filter(new => not old_ids.any(id => world.mapping[id] == new))
  expect refunded == spent.plus(conversion.refund)
}
