// A player may offer savings, or techniques for sale, to pay for their new steps.
import ./character { Character, Priority }
import ./conversion { Conversion, convert }
import ./price as prices { Price }
import ./samples {
  amended, basics, bought, ids, knowing, player, price, technique, update, without,
}
import ./tree { Design, Technique, Tree }
import ./update as updates { Update }

// Kick now requires Stance, which is new.
fn with_stance(others: [(Text, Technique)] = [], exclusions: [Str] = []) -> Design {
  amended(basics(), [technique("stance", 3), technique("kick", 5, "stance")] + others, exclusions)
}

fn adding_stance() -> Update { update(basics(), with_stance()) }

// The build's ids in alphabetical order, the refund, and what's taken from savings.
fn summary(conversion: Conversion) -> (Text, Price, Price) {
  build = conversion.build.map(purchase => purchase.technique).sorted().join(" ")
  (build, conversion.refund, conversion.from_savings)
}

fn sold(conversion: Conversion) -> List<Text> {
  conversion.changes.filter_map(change => {
    if change is :removed(removed) and removed.reason is :sold { removed.technique } else { none }
  })
}

test "savings pay for a new step, which a later update refunds" {
  first = convert(adding_stance(), knowing("kick", price(10)))
  expect first.build == [bought("stance", 3), bought("kick", 5)]
  expect first.from_savings == price(3) and first.refund == price(0)
  expect first.notice.lines() == [
    "You learn STANCE, as a step toward KICK. Cost: 3 points.",
    "New steps cost 3 points, with 3 points taken from your savings. No refund is due.",
  ]

  later = update(with_stance(), without("kick", basics()), "stance> kick>")
  expect convert(later, player(first.build)).refund == price(8)
}

test "savings that fall short aren't taken, but count toward the shortfall" {
  conversion = convert(adding_stance(), knowing("kick", price(2)))
  expect summary(conversion) == ("", price(5), price(0))
  expect conversion.changes is [:removed(kick)]
    and kick.reason is :unaffordable(why)
    and why.shortfall == price(1)
  expect conversion.notice.lines() == [
    "You lose KICK. It needs STANCE, and your refunds and savings fell short by 1 point. Refund: 5 points.",
    "In all, you get back 5 points.",
  ]
}

test "savings pay only what refunds can't, in each currency" {
  after = without("roar", with_stance([technique("stance", 3, scrolls: 1)]))
  change = update(basics(), after, "roar>")
  conversion = convert(change, knowing("kick roar", price(5, scrolls: 2)))
  expect summary(conversion) == ("kick stance", price(1), price(0, scrolls: 1))
  expect conversion.notice.lines().last()
    == "New steps cost 3 points and 1 scroll manual, with 1 scroll manual taken from your savings. You get back 1 point."
  expect summary(convert(change, knowing("kick roar", price(99)))) == ("", price(9), price(0))
}

test "savings of nothing, or that aren't needed, go unmentioned" {
  nothing = Price { manuals: Map.of_pairs([("scroll", 0)]) }
  expect convert(adding_stance(), knowing("kick", nothing))
    == convert(adding_stance(), knowing("kick"))

  change = update(basics(), without("roar", with_stance()), "roar>")
  expect convert(change, knowing("kick roar", price(10))) == convert(change, knowing("kick roar"))
}

test "a price rise is still free, and nothing is sold for it" {
  change = update(basics(), amended(basics(), [technique("kick", 9)]))
  conversion = convert(change, knowing("kick roar", price(10), for_sale: "roar roar hiss"))
  expect conversion.build == [bought("kick", 5), bought("roar", 4)]
  expect conversion.from_savings == price(0) and conversion.refund == price(0)
}

test "payments and savings are refused once they add up to 2^63 in one currency" {
  most = Int.max_value()
  expect summary(convert(adding_stance(), knowing("kick roar", price(most - 9, scrolls: most))))
    == ("kick roar stance", price(0), price(3))
  expect convert(adding_stance(), knowing("kick roar", price(most - 8))) fails :savings_too_large
}

fn hiss_turns_rival() -> Update {
  update(basics(), with_stance([technique("hiss", 2, school: "snake")], ["snake tiger"]))
}

test "savings aren't taken for a build that's only as good" {
  change = hiss_turns_rival()
  conversion = convert(change, knowing("kick hiss", price(10)))
  expect summary(conversion) == ("hiss", price(5), price(0))
  expect conversion == convert(change, knowing("kick hiss"))
}

test "savings let a higher priority win a clash" {
  character = knowing("kick hiss", price(10), [:technique("kick")])
  expect summary(convert(hiss_turns_rival(), character)) == ("kick stance", price(0), price(1))
}

test "a tie between builds goes to the main style, whatever it takes from savings" {
  snake = [technique("bow", 6, school: "snake"), technique("roar", 4, "bow", "snake")]
  change = update(basics(), with_stance([technique("stance", 30)] + snake))
  (savings, build, taken) = each((1, "bow roar", 1), (30, "kick stance", 26))
  expect summary(convert(change, knowing("kick roar", price(savings))))
    == (build, price(0), price(taken))
}

test "as few are sold as will pay for the step, whatever the priorities say" {
  character = knowing("kick roar hiss", priorities: [:technique("roar")], for_sale: "roar hiss")
  conversion = convert(adding_stance(), character)
  expect summary(conversion) == ("hiss kick stance", price(1), price(0))
  expect conversion.notice.lines() == [
    "You learn STANCE, as a step toward KICK. Paid from your refunds: 3 points.",
    "You sell ROAR, as you offered, to pay for your new steps. Refund: 4 points.",
    "After 3 points for new steps, you get back 1 point.",
  ]
}

test "savings are spent before a technique is sold, and make up what its refund can't" {
  enough = knowing("kick roar hiss", price(3), [:technique("roar")], "roar hiss")
  expect summary(convert(adding_stance(), enough)) == ("hiss kick roar stance", price(0), price(3))

  too_little = knowing("kick roar hiss", price(1), for_sale: "hiss")
  conversion = convert(adding_stance(), too_little)
  expect summary(conversion) == ("kick roar stance", price(0), price(1))
  expect sold(conversion) == ids("hiss")
}

test "a technique for sale stays if a kept one needs it" {
  hiss = [technique("hiss", 2, "roar")]
  change = update(amended(basics(), hiss), with_stance(hiss))
  needed = convert(change, knowing("kick roar hiss", for_sale: "roar"))
  expect summary(needed) == ("hiss roar", price(5), price(0))
  expect needed.notice.contains("your refunds fell short by 3 points.") and sold(needed) == []

  both = convert(change, knowing("kick roar hiss", for_sale: "roar hiss"))
  expect summary(both) == ("kick stance", price(3), price(0))
  expect sold(both) == ids("roar hiss")
}

fn merging_into_cry(school: Str = "tiger") -> Update {
  after = with_stance([technique("cry", 6, school: school)], ["snake tiger"])
  update(basics(), without("roar hiss", after), "roar>cry hiss>cry")
}

test "a merged technique is for sale only if every learned part is listed" {
  change = merging_into_cry()
  expect summary(convert(change, knowing("kick roar hiss", for_sale: "roar")))
    == ("cry", price(5), price(0))
  expect summary(convert(change, knowing("kick roar", for_sale: "roar")))
    == ("kick stance", price(1), price(0))

  both = convert(change, knowing("kick roar hiss", for_sale: "roar hiss"))
  expect summary(both) == ("kick stance", price(3), price(0))
  expect both.notice.lines()[1]
    == "You sell ROAR and HISS (now CRY), as you offered, to pay for your new steps. Refund: 6 points."
}

test "a merged technique takes the best rank of its unlisted parts" {
  priorities: List<Priority> = [:technique("roar"), :technique("kick")]
  (listed, build) = each(("", "cry"), ("hiss", "cry"), ("roar", "kick stance"))
  character = knowing("kick roar hiss", priorities: priorities, for_sale: listed)
  expect summary(convert(merging_into_cry("snake"), character)).0 == build
}

test "a technique for sale loses a clash, even as the first priority" {
  change =
    update(basics(), amended(basics(), [technique("hiss", 2, school: "snake")], ["snake tiger"]))
  character = knowing("kick roar hiss", priorities: [:technique("kick")], for_sale: "kick roar")
  conversion = convert(change, character)
  expect summary(conversion) == ("hiss", price(9), price(0))
  expect sold(conversion) == []
}

test "a technique for sale that needs a step bought is lost, and not sold" {
  change = update(basics(), with_stance([technique("roar", 4, "stance")]))
  conversion = convert(change, knowing("roar kick", for_sale: "roar"))
  expect conversion.notice.lines()[1]
    == "You lose ROAR. Its refund was needed to pay for your new steps. Refund: 4 points."
}

test "one technique for sale isn't sold just to keep another" {
  character = knowing("kick roar", priorities: [:technique("kick")], for_sale: "kick roar")
  expect convert(adding_stance(), character) == convert(adding_stance(), knowing("kick roar"))
}

test "an id for sale may be retired or never learned, but has to be in the old tree" {
  change = update(basics(), without("hiss", with_stance()), "hiss>")
  expect convert(change, knowing("kick hiss", for_sale: "hiss roar hiss"))
    == convert(change, knowing("kick hiss"))
  expect convert(change, knowing("kick", for_sale: "roar stance")) fails :unknown_technique(
    "stance"
  )
}
