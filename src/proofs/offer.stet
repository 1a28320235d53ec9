part of priorities

// Whether the plan is fair but for the savings, which it has yet to be given.
spec fn awaits_offer(plan: Plan, tree: Tree, holdings: Holdings) -> Bool {
  identical(plan.build.tree, tree)
    and plan.lacks_savings(holdings)
    and is_lean(plan.build, holdings.learned.keys())
    and has_all_protected(plan.build, holdings, holdings.learned.keys())
}

proof fn usual_awaits_offer(usual: Plan, tree: Tree, paid: Holdings, holdings: Holdings) {
  require holdings.adds_offer_to(paid) and usual.is_fair(tree, paid, paid.learned.keys())
  claim awaits_offer(usual, tree, holdings)
}

proof fn empty_offer_changes_nothing(
  usual: Plan,
  update: Update,
  character: Character,
  plain: Character,
  paid: Holdings,
  holdings: Holdings,
) {
  require holdings.adds_offer_to(paid) and holdings.has_offer_of(update, character)
  require offers_nothing(update, character) and character.is_the_same_but_for_offer(plain)
  require usual.is_fair(update.new_tree, paid, paid.learned.keys())
  require spends_by_priority(usual.build, update, plain, paid)
  claim usual.is_fair(update.new_tree, holdings, holdings.learned.keys())
  claim spends_by_priority(usual.build, update, character, holdings)

  tree = update.new_tree
  prove every id: TechniqueId {
    not is_for_sale(update, character, id) and not is_for_sale(update, plain, id)
  }

  prove every ids: Set<TechniqueId> { holdings.can_afford(tree, ids) == paid.can_afford(tree, ids) }
  prove every id: TechniqueId { holdings.protects(tree, id) == paid.protects(tree, id) }
  prove every first: TechniqueId {
    every second: TechniqueId {
      if outranks(update, character, first, second) { outranks(update, plain, first, second) }
    }
  }
}

proof fn nothing_is_left_to_gain(
  build: Build,
  usual: Build,
  update: Update,
  character: Character,
  holdings: Holdings,
) {
  require identical(build.tree, usual.tree) and build.techniques.has_all(usual.techniques)
  require is_lean(build, holdings.learned.keys()) and is_larger_or_identical(build, usual)
  require every id in holdings.learned.keys() { usual.techniques.has(id) }
  claim spends_by_priority(build, update, character, holdings)
  claim is_better_or_same(build, usual, update, character)
}

// A build that only adds to a lean one has gained a learned technique, or is the same.
proof fn adding_is_no_worse(
  build: Build,
  usual: Build,
  update: Update,
  character: Character,
  holdings: Holdings,
  order: [Candidate],
) {
  require holdings.agrees_with(update, character.history)
  require are_the_learned(order, holdings) and have_their_tiers(order, update, character)
  require identical(build.tree, usual.tree) and build.techniques.has_all(usual.techniques)
  require is_lean(build, holdings.learned.keys()) and is_larger_or_identical(build, usual)
  claim is_better_or_same(build, usual, update, character)

  if order.first_where(each => build.techniques.has(each.id) and not usual.techniques.has(each.id))
      is some(gain) {
    gain_is_better(build.techniques, usual.techniques, update, character, gain.id, gain.tier)
  } else {
    prove usual.techniques.has_all(build.techniques)
  }
}

// A build is better if it gains a technique, and loses nothing of that tier or a higher one.
proof fn gain_is_better(
  build: Set<TechniqueId>,
  other: Set<TechniqueId>,
  update: Update,
  character: Character,
  gain: TechniqueId,
  tier: Int,
) {
  require build.has(gain) and not other.has(gain) and is_in_tier(update, character, gain, tier)
  require every id in other {
    every each in 0..=tier {
      if is_in_tier(update, character, id, each) { build.has(id) }
    }
  }

  claim is_better(build.keys(), other.keys(), update, character)

  prove every higher in 0..tier {
    count_in_tier(build.keys(), update, character, higher)
      >= count_in_tier(other.keys(), update, character, higher)
  } by {
    part_counts_no_more(other.keys(), build.keys(), update, character, higher)
  }

  part_counts_no_more(other.keys(), build.keys(), update, character, tier)
  prove count_in_tier(build.keys(), update, character, tier)
    > count_in_tier(other.keys(), update, character, tier)
}

pub proof fn part_counts_no_more(
  part: [TechniqueId],
  whole: [TechniqueId],
  update: Update,
  character: Character,
  tier: Int,
) {
  require part.all_distinct(id => id)
  require every id in part {
    if is_in_tier(update, character, id, tier) { whole.has(id) }
  }

  claim count_in_tier(part, update, character, tier)
    <= count_in_tier(whole, update, character, tier)
  claim if count_in_tier(part, update, character, tier)
      == count_in_tier(whole, update, character, tier) {
    every id in whole {
      if is_in_tier(update, character, id, tier) { part.has(id) }
    }
  }

  pigeonhole(
    part.filter(id => is_in_tier(update, character, id, tier)),
    id => id,
    whole.filter(id => is_in_tier(update, character, id, tier)),
  )
}

// Whether the candidates are in order of tier, and within each, those in the build come first.
spec fn favors(order: [Candidate], build: Build) -> Bool {
  every later in 0..order.size {
    every at in 0..later {
      order[at].tier < order[later].tier
        or (order[at].tier == order[later].tier
          and (build.techniques.has(order[at].id) or not build.techniques.has(order[later].id)))
    }
  }
}

// With no clash, a plan that tries the usual techniques first keeps them all, up to the first one
// that it gains. So if it's no better, it has gained nothing, and the usual one can't trade up.
proof fn gains_or_confirms(
  build: Build,
  usual: Plan,
  update: Update,
  character: Character,
  holdings: Holdings,
  order: [Candidate],
) {
  require holdings.agrees_with(update, character.history) and identical(build.tree, update.new_tree)
  require are_the_learned(order, holdings) and have_their_tiers(order, update, character)
  require awaits_offer(usual, update.new_tree, holdings) and favors(order, usual.build)
  require spends_as_ranked(build, holdings, order)
  claim is_better(build.techniques.keys(), usual.build.techniques.keys(), update, character)
    or spends_by_priority(usual.build, update, character, holdings)

  if not can_coexist(update.new_tree, holdings.learned.keys()) { return }
  (ids, kept) = (order.map(each => each.id), usual.build.techniques)
  prove every id: TechniqueId { ids.has(id) == holdings.learned.has(id) }
  coexist_in_any_order(update.new_tree, holdings.learned.keys(), ids)
  if ids.find_where(id => build.techniques.has(id) and not kept.has(id)) is some(at) {
    all_protected_are_kept(usual.build, holdings, holdings.learned.keys())
    keeps_all_before(build, kept, holdings, ids, at)
    first_gain_is_better(build, usual.build, update, character, holdings, order, at)
  } else {
    order_follows_priorities(build, update, character, holdings, order)
    keeping_more_follows_priorities(usual.build, build, update, character, holdings)
  }
}

// Up to the first gain, `kept` itself shows that each of its techniques could be paid for in turn.
proof fn keeps_all_before(
  build: Build,
  kept: Set<TechniqueId>,
  holdings: Holdings,
  ids: [TechniqueId],
  gain: Int,
) {
  require 0 <= gain < ids.size and spends_in_order(build, holdings, ids)
  require build.tree.is_legal(kept) and holdings.can_afford(build.tree, kept)
  require every id in ids { kept.has(id) or not holdings.protects(build.tree, id) }
  require every at in 0..gain { kept.has(ids[at]) or not build.techniques.has(ids[at]) }
  claim every at in 0..gain { build.techniques.has(ids[at]) or not kept.has(ids[at]) }
}

proof fn first_gain_is_better(
  build: Build,
  usual: Build,
  update: Update,
  character: Character,
  holdings: Holdings,
  order: [Candidate],
  gain: Int,
) {
  require holdings.agrees_with(update, character.history) and favors(order, usual)
  require are_the_learned(order, holdings) and have_their_tiers(order, update, character)
  require 0 <= gain < order.size
  require build.techniques.has(order[gain].id) and not usual.techniques.has(order[gain].id)
  require every at in 0..gain {
    build.techniques.has(order[at].id) or not usual.techniques.has(order[at].id)
  }

  claim is_better(build.techniques.keys(), usual.techniques.keys(), update, character)

  prove every at, each in order {
    if usual.techniques.has(each.id) and each.tier <= order[gain].tier { at < gain }
  }

  prove every each in order {
    every tier: Int {
      if is_in_tier(update, character, each.id, tier) { tier == each.tier }
    }
  }

  gain_is_better(
    build.techniques,
    usual.techniques,
    update,
    character,
    order[gain].id,
    order[gain].tier,
  )
}

// A trade that's open to a build is open to one that keeps less, since that has less to give up.
pub proof fn keeping_more_follows_priorities(
  build: Build,
  smaller: Build,
  update: Update,
  character: Character,
  holdings: Holdings,
) {
  require identical(build.tree, smaller.tree)
  require every id in smaller.techniques {
    build.techniques.has(id) or not holdings.learned.has(id)
  }

  claim if spends_by_priority(smaller, update, character, holdings) {
    spends_by_priority(build, update, character, holdings)
  }
}

// An offer can only lower a loser's rank, and a winner's is taken without it.
proof fn offer_allows_usual(
  usual: Build,
  update: Update,
  character: Character,
  plain: Character,
  paid: Holdings,
  holdings: Holdings,
) {
  require holdings.adds_offer_to(paid) and character.is_the_same_but_for_offer(plain)
  require yields_by_priority(usual, update, plain, paid)
  claim yields_by_priority(usual, update, character, holdings)

  prove every winner: TechniqueId {
    every loser: TechniqueId {
      if may_beat(update, plain, winner, loser) { may_beat(update, character, winner, loser) }
    }
  }
}
