// Chooses the plan. It tries two orders from order.stet, and then whatever search.stet proposes.
part proofs/choice

import ./build { Build }
import ./holdings { Holdings }
import ./order { cheapest_first, favoring, goes_by_rank, list_candidates, main_style_first }
import ./plan {
  Plan, can_coexist, coexist_in_any_order, fair_in_any_order, respects_ranks, shares_kept,
  spends_in_order,
}
import ./ranks { Ranks, keeps_more }
import ./search { find_better }
import ./tree { TechniqueId, Tree }
import ./update { is_learnable }

// The plan that best serves the ranks. Within a rank, the main style goes first, unless another
// choice would keep more techniques.
pub fn best_plan(tree: Tree, holdings: Holdings, ranks: Ranks) -> Plan {
  from tree
  proved require can_plan(tree, holdings, ranks)
  claim never panics
  claim serves_ranks(result, tree, holdings, ranks)

  candidates = list_candidates(tree, holdings)
  by_style = main_style_first(candidates, ranks)
  for_style = plan_in_order(tree, holdings, by_style, ranks)
  if by_style.all(id => for_style.keeps(id)) { return for_style }

  for_price = plan_in_order(tree, holdings, cheapest_first(candidates, ranks), ranks)
  quick = if keeps_more(for_price.build, for_style.build, ranks) { for_price } else { for_style }

  // Those orders look at one technique at a time, so they miss what several have in common.
  proposed = find_better(quick, tree, holdings, by_style, ranks) else return quick

  // That a proposal can be built is only tested. If one can't, the player still gets a build.
  plan_following(proposed, tree, holdings, favoring(proposed, by_style, ranks), ranks) else quick
}

fn plan_in_order(tree: Tree, holdings: Holdings, order: [TechniqueId], ranks: Ranks) -> Plan {
  from tree
  proved require can_plan(tree, holdings, ranks) and goes_by_rank(order, ranks)
  claim never panics
  claim serves_ranks(result, tree, holdings, ranks)

  plan = Plan.choose(tree, holdings, order, ranks)
  proof any_order_serves_ranks(plan, tree, holdings, order, ranks)
  plan
}

pub fn plan_following(
  proposed: Set<TechniqueId>,
  tree: Tree,
  holdings: Holdings,
  order: [TechniqueId],
  ranks: Ranks,
) -> Plan? {
  from tree
  proved require can_plan(tree, holdings, ranks) and goes_by_rank(order, ranks)
  claim never panics
  claim if result is some(plan) { serves_ranks(plan, tree, holdings, ranks) }
  claim if can_coexist(tree, order) {
    result is some(plan) and spends_in_order(plan.build, holdings, order)
  }

  plan = try Plan.following(proposed, tree, holdings, order, ranks)
  proof any_order_serves_ranks(plan, tree, holdings, order, ranks)
  plan
}

pub spec fn can_plan(tree: Tree, holdings: Holdings, ranks: Ranks) -> Bool {
  is_learnable(tree) and tree.has_all(holdings.learned.keys()) and ranks.cover(holdings)
}

// What holds of the plan for any order that goes by rank, however its ties are broken.
pub spec fn serves_ranks(plan: Plan, tree: Tree, holdings: Holdings, ranks: Ranks) -> Bool {
  plan.is_fair(tree, holdings, holdings.learned.keys())
    and respects_ranks(plan.build, holdings, holdings.learned.keys(), ranks)
    and spends_by_rank(plan.build, holdings, ranks)
}

// Where no schools clash, whether no learned technique could be added by giving up only those that
// rank below it and aren't protected.
pub spec fn spends_by_rank(build: Build, holdings: Holdings, ranks: Ranks) -> Bool {
  not can_coexist(build.tree, holdings.learned.keys()) or every other: Set<TechniqueId> {
    every wanted in other {
      if is_trade_up(other, wanted, build, holdings, ranks) { build.techniques.has(wanted) }
    }
  }
}

pub spec fn is_trade_up(
  other: Set<TechniqueId>,
  wanted: TechniqueId,
  build: Build,
  holdings: Holdings,
  ranks: Ranks,
) -> Bool {
  build.tree.is_legal(other)
    and holdings.can_afford(build.tree, other)
    and holdings.learned.has(wanted)
    and every id in build.techniques {
      if holdings.learned.has(id) and not other.has(id) {
        ranks.put_above(wanted, id) and not holdings.protects(build.tree, id)
      }
    }
}
