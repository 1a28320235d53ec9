part of offer

// Whether the plan is fair but for the savings, which it has yet to be given.
spec fn awaits_offer(plan: Plan, tree: Tree, holdings: Holdings, ranks: Ranks) -> Bool {
  identical(plan.build.tree, tree)
    and plan.lacks_savings(holdings)
    and is_lean(plan.build, holdings.learned.keys())
    and has_all_protected(plan.build, holdings, holdings.learned.keys())
    and respects_ranks(plan.build, holdings, holdings.learned.keys(), ranks)
}

// An offer can only lower a loser's rank, and a winner's is taken without it.
proof fn usual_awaits_offer(
  usual: Plan,
  tree: Tree,
  before_offer: Holdings,
  holdings: Holdings,
  ranks: Ranks,
) {
  require holdings.adds_offer_to(before_offer)
    and serves_ranks(usual, tree, before_offer, ranks.without_sale())
  claim awaits_offer(usual, tree, holdings, ranks)
}

proof fn empty_offer_changes_nothing(
  usual: Plan,
  tree: Tree,
  before_offer: Holdings,
  holdings: Holdings,
  ranks: Ranks,
) {
  require holdings.adds_offer_to(before_offer) and ranks.ignore_sale()
  require holdings.savings.is_free() and every id: TechniqueId { not holdings.for_sale.has(id) }
  require serves_ranks(usual, tree, before_offer, ranks.without_sale())
  claim usual.is_fair(tree, holdings, holdings.learned.keys())
  claim spends_by_rank(usual.build, holdings, ranks)

  prove every ids: Set<TechniqueId> {
    holdings.can_afford(tree, ids) == before_offer.can_afford(tree, ids)
  }

  prove every id: TechniqueId {
    holdings.protects(tree, id) == before_offer.protects(tree, id)
  }
}

proof fn nothing_is_left_to_gain(build: Build, usual: Build, holdings: Holdings, ranks: Ranks) {
  require identical(build.tree, usual.tree) and build.techniques.has_all(usual.techniques)
  require is_lean(build, holdings.learned.keys()) and is_larger_or_identical(build, usual)
  require every id in holdings.learned.keys() { usual.techniques.has(id) }
  claim spends_by_rank(build, holdings, ranks) and identical(build, usual)
}

// A build that only adds to a lean one has gained a learned technique, or is the same.
proof fn adding_is_no_worse(build: Build, usual: Build, holdings: Holdings, ranks: Ranks) {
  spec learned = holdings.learned.keys()

  require ranks.cover(holdings) and identical(build.tree, usual.tree)
  require build.techniques.has_all(usual.techniques)
  require is_lean(build, learned) and is_larger_or_identical(build, usual)
  require respects_ranks(usual, holdings, learned, ranks) and spends_by_rank(usual, holdings, ranks)

  claim is_better_or_same(build, usual, ranks)
  claim respects_ranks(build, holdings, learned, ranks) and spends_by_rank(build, holdings, ranks)

  keeping_more_respects_ranks(build, usual, holdings, ranks)
  keeping_more_spends_by_rank(build, usual, holdings, ranks)
  if learned.first_where(id => build.techniques.has(id) and not usual.techniques.has(id))
      is some(gain) {
    gain_is_better(build.techniques, usual.techniques, ranks, gain)
  } else {
    // With no learned technique gained, a lean build has gained no step either.
    prove usual.techniques.has_all(build.techniques)
  }
}

// With no clash, a plan that tries the usual techniques first keeps them all, up to the first one
// that it gains. So if it's no better, it has gained nothing, and the usual one can't trade up.
proof fn gains_or_confirms(
  build: Build,
  usual: Plan,
  holdings: Holdings,
  order: [TechniqueId],
  ranks: Ranks,
) {
  spec kept = usual.build.techniques

  require ranks.cover(holdings) and goes_by_rank(order, ranks) and favors(order, kept, ranks)
  require awaits_offer(usual, build.tree, holdings, ranks)
    and spends_by_rank(build, holdings, ranks)
  require not can_coexist(build.tree, order) or spends_in_order(build, holdings, order)

  claim ranks.prefer(build.techniques.keys(), kept.keys())
    or spends_by_rank(usual.build, holdings, ranks)

  if not can_coexist(build.tree, holdings.learned.keys()) { return }
  coexist_in_any_order(build.tree, holdings.learned.keys(), order)
  if order.find_where(id => build.techniques.has(id) and not kept.has(id)) is some(at) {
    all_protected_are_kept(usual.build, holdings, holdings.learned.keys())
    keeps_all_before(build, kept, holdings, order, at)
    first_gain_is_better(build.techniques, kept, order, ranks, at)
  } else {
    keeping_more_spends_by_rank(usual.build, build, holdings, ranks)
  }
}

// Up to the first gain, `kept` itself shows that each of its techniques could be paid for in turn.
proof fn keeps_all_before(
  build: Build,
  kept: Set<TechniqueId>,
  holdings: Holdings,
  ids: [TechniqueId],
  gain: Int,
) {
  require 0 <= gain < ids.size and spends_in_order(build, holdings, ids)
  require build.tree.is_legal(kept) and holdings.can_afford(build.tree, kept)
  require every id in ids { kept.has(id) or not holdings.protects(build.tree, id) }
  require every at in 0..gain { kept.has(ids[at]) or not build.techniques.has(ids[at]) }
  claim every at in 0..gain { build.techniques.has(ids[at]) or not kept.has(ids[at]) }
}

proof fn first_gain_is_better(
  build: Set<TechniqueId>,
  usual: Set<TechniqueId>,
  order: [TechniqueId],
  ranks: Ranks,
  gain: Int,
) {
  require goes_by_rank(order, ranks) and favors(order, usual, ranks)
  require 0 <= gain < order.size and build.has(order[gain]) and not usual.has(order[gain])
  require every at in 0..gain { build.has(order[at]) or not usual.has(order[at]) }
  claim ranks.prefer(build.keys(), usual.keys())

  gain_is_better(build, usual, ranks, order[gain])
}
