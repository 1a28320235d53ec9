part of choice

proof fn any_order_serves_ranks(
  plan: Plan,
  tree: Tree,
  holdings: Holdings,
  order: [TechniqueId],
  ranks: Ranks,
) {
  require ranks.cover(holdings) and goes_by_rank(order, ranks)
  require plan.is_fair(tree, holdings, order) and respects_ranks(plan.build, holdings, order, ranks)
  require not can_coexist(tree, order) or spends_in_order(plan.build, holdings, order)
  claim serves_ranks(plan, tree, holdings, ranks)

  prove every id: TechniqueId { order.has(id) == holdings.learned.keys().has(id) }

  fair_in_any_order(plan, holdings, order, holdings.learned.keys())
  no_trade_up(plan.build, holdings, order, ranks)
}

proof fn no_trade_up(build: Build, holdings: Holdings, order: [TechniqueId], ranks: Ranks) {
  require ranks.cover(holdings) and goes_by_rank(order, ranks)
  require not can_coexist(build.tree, order) or spends_in_order(build, holdings, order)
  claim spends_by_rank(build, holdings, ranks)

  if not can_coexist(build.tree, holdings.learned.keys()) { return }
  coexist_in_any_order(build.tree, holdings.learned.keys(), order)
  prove every other: Set<TechniqueId> {
    every at, wanted in order {
      if other.has(wanted) and is_trade_up(other, wanted, build, holdings, ranks) {
        shares_kept(other, build, order[..at]) and build.techniques.has(wanted)
      }
    }
  }
}

// A trade that's open to a build is open to one that keeps less, since that has less to give up.
pub proof fn keeping_more_spends_by_rank(
  build: Build,
  smaller: Build,
  holdings: Holdings,
  ranks: Ranks,
) {
  require identical(build.tree, smaller.tree)
  require every id in smaller.techniques {
    build.techniques.has(id) or not holdings.learned.has(id)
  }

  claim if spends_by_rank(smaller, holdings, ranks) { spends_by_rank(build, holdings, ranks) }
}

pub proof fn keeping_more_respects_ranks(
  build: Build,
  smaller: Build,
  holdings: Holdings,
  ranks: Ranks,
) {
  require identical(build.tree, smaller.tree) and build.techniques.has_all(smaller.techniques)
  require respects_ranks(smaller, holdings, holdings.learned.keys(), ranks)
  claim respects_ranks(build, holdings, holdings.learned.keys(), ranks)
}
