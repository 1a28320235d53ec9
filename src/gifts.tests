import json
import ./character { Character }
import ./conversion { Conversion, convert }
import ./samples {
  amended, basics, bought, design, ids, knowing, player, price, technique, update, without,
}
import ./tree { Design }

fn old_design() -> Design { without("hiss", basics()) }

fn new_design(exclusions: [Str] = ["crane tiger", "crane snake"]) -> Design {
  amended(old_design(), [technique("bow", 2), technique("stance", 3)], exclusions)
}

fn convert_to(after: Design, character: Character, mapping: Str = "") -> Conversion {
  convert(update(old_design(), after, mapping), character)
}

test "a gift that a kept technique needs is a free step" {
  after = amended(
    new_design(),
    [technique("kick", 5, "stance"), technique("stance", 3, scrolls: 1)],
    gifts: "stance",
  )
  conversion = convert_to(after, Character { ..knowing("kick"), savings: price(each(0, 10)) })
  expect conversion.build == [bought("stance", 0), bought("kick", 5)]
  expect conversion.from_savings == price(0) and conversion.changes is [:bought(_)]
  expect conversion.notice.lines()
    == ["You learn STANCE, as a step toward KICK. It was free.", "No refund is due."]
}

test "a gift earns no refund for a player who had learned it" {
  conversion = convert_to(amended(new_design(), gifts: "roar"), knowing("roar"))
  expect conversion.build == [bought("roar", 4)] and conversion.refund == price(0)
  expect conversion.notice == "None of your techniques were affected."
}

test "a player who had learned one part of a gift keeps it as a learned technique" {
  conversion =
    convert_to(without("roar", amended(new_design(), gifts: "kick")), knowing("roar"), "roar>kick")
  expect conversion.build == [bought("kick", 4)] and conversion.refund == price(0)
  expect conversion.changes is [:kept(_)]
}

test "everyone receives a gift, once, and a later update refunds nothing for it" {
  (after, character) =
    (amended(new_design(), gifts: each("bow", "bow bow")), knowing(each("kick", "")))
  first = convert_to(after, character)
  expect first.build == character.history + [bought("bow", 0)]
  expect first.notice.lines() == ["You receive BOW as a gift.", "No refund is due."]

  later =
    convert(update(after, without("kick bow", new_design()), "kick> bow>"), player(first.build))
  expect later.refund == price(if character.history.is_empty() { 0 } else { 5 })
}

test "a gift adds nothing to a shortfall, and is a step only if what needs it is kept" {
  after = amended(new_design(), [technique("kick", 5, "bow stance")], gifts: "bow")
  lost = convert_to(after, knowing("kick"))
  expect lost.build == [bought("bow", 0)]
  expect lost.notice.lines() == [
    "You receive BOW as a gift.",
    "You lose KICK. It needs STANCE, and your refunds fell short by 3 points. Refund: 5 points.",
    "In all, you get back 5 points.",
  ]

  kept = convert_to(after, Character { ..knowing("kick"), savings: price(3) })
  expect kept.build == [bought("bow", 0), bought("stance", 3), bought("kick", 5)]
  expect kept.from_savings == price(3)
  expect kept.notice.lines()[0] == "You learn BOW, as a step toward KICK. It was free."
}

test "an old technique may be a gift" {
  expect convert_to(amended(new_design(), gifts: "roar"), knowing("kick")).build
    == [bought("kick", 5), bought("roar", 0)]
}

test "a gift that's sold isn't given back, even for another gift" {
  after = amended(
    new_design(),
    [technique("kick", 5, "stance"), technique("bow", 2, "roar")],
    gifts: each("roar", "bow roar"),
  )
  conversion = convert_to(after, Character { ..knowing("kick roar"), for_sale: ["roar"] })
  expect conversion.build == [bought("stance", 3), bought("kick", 5)]
  expect conversion.refund == price(1) and conversion.notice.contains("You sell ROAR")
}

test "a gift that was sold comes back in the next update, if it's still listed" {
  after = amended(new_design(), [technique("kick", 5, "stance")], gifts: "roar")
  first = convert_to(after, Character { ..knowing("kick roar"), for_sale: ["roar"] })
  second = convert(update(after, after), player(first.build))
  expect second.build.sorted_by(purchase => purchase.technique[..])
    == [bought("kick", 5), bought("roar", 0), bought("stance", 3)]
  expect second.notice.lines() == ["You receive ROAR as a gift.", "No refund is due."]
}

test "in a later update a gift counts as learned, so refunds are spent on its new step" {
  first = convert_to(amended(new_design(), gifts: "bow"), knowing("kick roar"))
  later = without("roar", amended(new_design(), [technique("bow", 2, "stance")], gifts: "bow"))
  second = convert(update(amended(new_design(), gifts: "bow"), later, "roar>"), player(first.build))
  expect second.build == [bought("kick", 5), bought("stance", 3), bought("bow", 0)]
  expect second.refund == price(1)
  expect second.notice.lines()[0]
    == "You learn STANCE, as a step toward BOW. Paid from your refunds: 3 points."
}

test "the old tree's gifts give nobody anything" {
  change = update(Design { ..old_design(), gifts: ["roar"] }, new_design())
  expect convert(change, knowing("kick")).build == [bought("kick", 5)]
}

test "a gift is withheld if it would clash, even with a technique that's for sale" {
  after = amended(new_design(), [technique("bow", 2, school: "crane")], gifts: "bow")
  conversion = convert_to(after, Character { ..knowing("kick"), for_sale: ids(each("", "kick")) })
  expect conversion.build == [bought("kick", 5)]
  expect conversion.notice == "None of your techniques were affected."
}

test "of two gifts that clash, the one that's listed first is received" {
  (gifts, first) = each(("bow stance", "bow"), ("stance bow stance", "stance"))
  after = amended(new_design(), [technique("bow", 2, school: "crane")], gifts: gifts)
  expect convert_to(after, knowing("")).build == [bought(first, 0)]
}

test "nothing is bought for a gift, from refunds or from savings" {
  after = without("roar", amended(new_design(), [technique("bow", 2, "stance")], gifts: "bow"))
  conversion = convert_to(after, Character { ..knowing("roar"), savings: price(10) }, "roar>")
  expect conversion.build.is_empty()
  expect conversion.refund == price(4) and conversion.from_savings == price(0)
}

test "a gift brings the prerequisites that are skipped, free or gifts" {
  before = design([technique("roar", 4), technique("kick", 5, "roar")])
  after = amended(
    new_design(),
    [technique("nod", 0), technique("bow", 2, "roar stance nod")],
    gifts: "bow stance",
  )
  conversion = convert(update(before, after), knowing("kick"))
  expect conversion.build.all(each => each.technique == "kick" or each.paid == price(0))
  expect conversion.notice.lines() == [
    "You learn ROAR, as a step toward BOW. It was free.",
    "You learn NOD, as a step toward BOW. It was free.",
    "You receive STANCE as a gift.",
    "You receive BOW as a gift.",
    "No refund is due.",
  ]
}

test "a gift may rest on a step that was bought for a kept technique" {
  after = amended(
    new_design(),
    [technique("kick", 5, "stance"), technique("bow", 2, "stance")],
    gifts: "bow",
  )
  conversion = convert_to(after, Character { ..knowing("kick"), savings: price(3) })
  expect conversion.notice.lines()[..2]
    == ["You learn STANCE, as a step toward KICK. Cost: 3 points.", "You receive BOW as a gift."]
}

test "a gift isn't withheld for a technique that already clashes with what's kept" {
  var after = amended(
    new_design(),
    [
      technique("kick", 5, "stance", "snake"),
      technique("bow", 2, school: "crane"),
      technique("roar", 4, school: "ox"),
    ],
    gifts: "bow",
  )
  after.schools["ox"] = tree.School { name: "OX", excludes: ["tiger"] }
  both = convert_to(after, Character { ..knowing("kick roar"), priorities: [:technique("roar")] })
  expect both.build == [bought("roar", 4), bought("bow", 0)]
  expect both.notice.contains("where you know ROAR. It would also take 3 points for new steps.")

  expect convert_to(after, knowing("kick")).build == []
}

test "a gift is withheld if it would bar buying back what was lost" {
  others = [technique("kick", 5, "stance"), technique("bow", 2, school: "snake")]
  after = amended(new_design(["snake tiger"]), others, gifts: "bow")
  conversion = convert_to(after, knowing("kick"))
  expect conversion.build == []
  expect conversion.notice.lines() == [
    "You lose KICK. It needs STANCE, and your refunds fell short by 3 points. Refund: 5 points.",
    "In all, you get back 5 points.",
  ]

  expect convert_to(after, knowing("")).build == [bought("bow", 0)]
}

test "a gift is withheld if it would bar buying back what was sold" {
  others = [
    technique("kick", 5, "stance", "crane"),
    technique("stance", 3, school: "crane"),
    technique("bow", 2, school: "snake"),
  ]
  character = Character { ..knowing("kick roar"), for_sale: ["roar"] }
  conversion = convert_to(amended(new_design(["snake tiger"]), others, gifts: "bow"), character)
  expect conversion.build == [bought("stance", 3), bought("kick", 5)]
  expect conversion.refund == price(1) and conversion.notice.contains("You sell ROAR")
}

test "a gift is withheld if only its prerequisite clashes with only that of a lost technique" {
  others = [
    technique("kick", 5, "stance", "crane"),
    technique("nod", 0, school: "snake"),
    technique("bow", 2, "nod", "crane"),
  ]
  expect convert_to(
    amended(new_design(["snake tiger"]), others, gifts: "bow roar"),
    knowing("kick"),
  ).build == [bought("roar", 0)]
}

// Roar needs nothing bought, but only because Bow is a gift.
fn giving_roars_step() -> Design {
  amended(new_design(), [technique("kick", 5, "stance"), technique("roar", 4, "bow")], gifts: "bow")
}

fn favoring_kick() -> Character {
  Character { ..knowing("kick roar"), priorities: [:technique("kick")] }
}

test "a technique that rests on a gift may be given up for a higher priority" {
  conversion = convert_to(giving_roars_step(), favoring_kick())
  expect conversion.build == [bought("stance", 3), bought("kick", 5), bought("bow", 0)]
  expect conversion.notice.lines() == [
    "You learn STANCE, as a step toward KICK. Paid from your refunds: 3 points.",
    "You receive BOW as a gift.",
    "You give up ROAR to pay for your new steps. Refund: 4 points.",
    "After 3 points for new steps, you get back 1 point.",
  ]

  expect json.encode(conversion).contains(`"reason":{"type":"given_up"}`)
}

test "a technique that rests on a gift stays if savings can pay, or nothing outranks it" {
  saved = convert_to(giving_roars_step(), Character { ..favoring_kick(), savings: price(3) })
  expect saved.build.size == 4 and saved.from_savings == price(3)

  unranked = convert_to(giving_roars_step(), knowing("kick roar"))
  expect unranked.build == [bought("bow", 0), bought("roar", 4)] and unranked.refund == price(5)
}

test "a technique isn't given up if the gift that it rests on is free or was skipped" {
  var before = old_design(), after = giving_roars_step()
  if each(false, true) {
    after.techniques["bow"].cost = price(0)
  } else {
    before = design([technique("kick", 5), technique("bow", 2), technique("roar", 4, "bow")])
  }

  expect convert(update(before, after), favoring_kick()).build
    == [bought("bow", 0), bought("roar", 4)]
}

test "a technique that rests on a gift is reported as sold only if the offer helps" {
  offering = Character { ..favoring_kick(), for_sale: ["roar"] }
  expect convert_to(giving_roars_step(), offering)
    == convert_to(giving_roars_step(), favoring_kick())

  unranked = convert_to(giving_roars_step(), Character { ..offering, priorities: [] })
  expect unranked.build == [bought("stance", 3), bought("kick", 5), bought("bow", 0)]
  expect unranked.notice.contains("You sell ROAR, as you offered")
}
