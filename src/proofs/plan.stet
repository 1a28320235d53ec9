part of plan

// No charge is negative, so a part of a build never costs more than all of it.
pub proof fn part_costs_no_more(
  tree: Tree,
  holdings: Holdings,
  part: [TechniqueId],
  whole: [TechniqueId],
  currency: Currency,
) {
  require every id in part { whole.has(id) }
  require every j in 0..part.size {
    every i in 0..j { part[i] != part[j] }
  }

  claim holdings.total_charge_in(tree, part, currency)
    <= holdings.total_charge_in(tree, whole, currency)

  part_sums_to_no_more(part, whole, id => holdings.charge_in(tree, id, currency))
}

// If any affordable build has both this build and the route, what's unspent covers the route.
proof fn unspent_covers_route(
  build: Build,
  unspent: Price,
  holdings: Holdings,
  route: Set<TechniqueId>,
  cost: Price,
) {
  require is_balanced(build, unspent, holdings) and build.can_complete(route)
  require every currency: Currency {
    cost.amount(currency) == holdings.total_charge_in(build.tree, route.keys(), currency)
  }

  claim every other: Set<TechniqueId> {
    if other.has_all(build.techniques)
        and other.has_all(route)
        and holdings.can_afford(build.tree, other) {
      every currency: Currency { cost.amount(currency) <= unspent.amount(currency) }
    }
  }

  prove every other: Set<TechniqueId> {
    if other.has_all(build.techniques)
        and other.has_all(route)
        and holdings.can_afford(build.tree, other) {
      every currency: Currency { cost.amount(currency) <= unspent.amount(currency) }
    }
  } by {
    prove every currency: Currency { cost.amount(currency) <= unspent.amount(currency) } by {
      part_costs_no_more(
        build.tree,
        holdings,
        build.techniques.keys() + route.keys(),
        other.keys(),
        currency,
      )
    }
  }
}

// Whether `protected` has just those of the goals that are protected.
spec fn lists_protected(
  protected: [TechniqueId],
  tree: Tree,
  holdings: Holdings,
  goals: [TechniqueId],
) -> Bool {
  (every id in protected { goals.has(id) and holdings.protects(tree, id) })
    and every id in goals { protected.has(id) or not holdings.protects(tree, id) }
}

// Whether the build has each goal whose schools don't clash with it.
spec fn has_all_admitted(build: Build, goals: [TechniqueId]) -> Bool {
  every other: Set<TechniqueId> {
    if build.tree.is_complete(other) and build.admits(other) {
      every id in goals { build.techniques.has(id) or not other.has(id) }
    }
  }
}

// If a learned technique's route fits a fair plan's schools, what's unspent can't pay for it.
pub proof fn route_is_over_budget(
  plan: Plan,
  holdings: Holdings,
  goal: TechniqueId,
  route: Set<TechniqueId>,
) {
  require is_balanced(plan.build, plan.unspent, holdings)
  require has_all_affordable(plan.build, holdings, holdings.learned.keys())
  require holdings.learned.has(goal) and route.has(goal)
  require plan.build.can_complete(route) and plan.build.admits(route)
  claim any currency: Currency {
    holdings.total_charge_in(plan.build.tree, route.keys(), currency)
      > plan.unspent.amount(currency)
  }

  (tree, kept) = (plan.build.tree, plan.build.techniques)
  larger = tree.union(kept, route)
  stays_legal(plan.build, route, larger)
  prove not holdings.can_afford(tree, larger)
  union_costs_no_more(tree, holdings, larger, kept, route)
}

proof fn stays_legal(build: Build, route: Set<TechniqueId>, larger: Set<TechniqueId>) {
  require build.can_complete(route) and build.admits(route)
  require every id: TechniqueId {
    larger.has(id)
      == (build.tree.learning_order.has(id) and (build.techniques.has(id) or route.has(id)))
  }

  claim every id: TechniqueId {
    larger.has(id) == (build.techniques.has(id) or route.has(id))
  }

  claim build.tree.is_legal(larger)

  prove every id in route { build.tree.techniques.has(id) }
  prove every id in build.techniques { build.tree.techniques.has(id) }
  prove every id: TechniqueId {
    larger.has(id) == (build.techniques.has(id) or route.has(id))
  }
}

proof fn union_costs_no_more(
  tree: Tree,
  holdings: Holdings,
  union: Set<TechniqueId>,
  these: Set<TechniqueId>,
  those: Set<TechniqueId>,
) {
  require every id in union { these.has(id) or those.has(id) }
  claim every currency: Currency {
    holdings.total_charge_in(tree, union.keys(), currency)
      <= holdings.total_charge_in(tree, these.keys(), currency)
        + holdings.total_charge_in(tree, those.keys(), currency)
  } by {
    part_costs_no_more(tree, holdings, union.keys(), these.keys() + those.keys(), currency)
  }
}

// Whether the build has nothing beyond `base` but what its goals require.
pub spec fn adds_only_for(build: Build, base: Set<TechniqueId>, goals: [TechniqueId]) -> Bool {
  every other: Set<TechniqueId> {
    if build.tree.is_complete(other) and other.has_all(base) and shares_kept(other, build, goals) {
      other.has_all(build.techniques)
    }
  }
}

// Whether the goal at `turn` is kept, if it could be had with `base` and the earlier goals kept.
spec fn had_its_turn(
  build: Build,
  base: Set<TechniqueId>,
  holdings: Holdings,
  goals: [TechniqueId],
  turn: Int,
) -> Bool {
  0 <= turn < goals.size and every other: Set<TechniqueId> {
    if build.tree.is_legal(other)
        and holdings.can_afford(build.tree, other)
        and other.has_all(base)
        and shares_kept(other, build, goals[..turn])
        and other.has(goals[turn]) {
      build.techniques.has(goals[turn])
    }
  }
}

proof fn protected_base_spends_in_order(
  build: Build,
  base: Build,
  holdings: Holdings,
  goals: [TechniqueId],
  protected: [TechniqueId],
) {
  require identical(build.tree, base.tree) and build.techniques.has_all(base.techniques)
  require every id in protected { goals.has(id) and holdings.protects(build.tree, id) }
  require every turn in 0..goals.size {
    had_its_turn(build, base.techniques, holdings, goals, turn)
  }

  claim if is_lean(base, protected) { spends_in_order(build, holdings, goals) }
}

proof fn clash_is_real(build: Build, goals: [TechniqueId], goal: TechniqueId) {
  require is_lean(build, goals) and goals.has(goal)
  require every ids: Set<TechniqueId> {
    not (build.tree.is_complete(ids) and ids.has(goal) and build.admits(ids))
  }

  claim not can_coexist(build.tree, goals)
}

// A build with only protected techniques takes no more than was paid for them.
proof fn protected_are_affordable(
  build: Build,
  base: Set<TechniqueId>,
  holdings: Holdings,
  protected: [TechniqueId],
) {
  require every id in protected { holdings.protects(build.tree, id) }
  require base.is_empty() and adds_only_routes(build, base, protected)
  claim holdings.can_afford(build.tree, build.techniques)

  unbought_is_affordable(build.tree, holdings, build.techniques)
}

pub proof fn unbought_is_affordable(tree: Tree, holdings: Holdings, ids: Set<TechniqueId>) {
  require holdings.buys_nothing(tree, ids)
  claim holdings.can_afford(tree, ids)

  learned = ids.keys().filter(id => holdings.learned.has(id))
  prove every currency: Currency {
    holdings.total_charge_in(tree, ids.keys(), currency) <= total_of(holdings.learned, currency)
  } by {
    prove holdings.total_charge_in(tree, ids.keys(), currency)
      == holdings.total_charge_in(tree, learned, currency)
    part_costs_no_more(tree, holdings, learned, holdings.learned.keys(), currency)
    prove holdings.total_charge_in(tree, holdings.learned.keys(), currency)
      <= total_of(holdings.learned, currency)
  }
}

// Whether each technique that the build has beyond `base` is needed for one of the goals.
spec fn adds_only_routes(build: Build, base: Set<TechniqueId>, goals: [TechniqueId]) -> Bool {
  every id in build.techniques {
    base.has(id) or any goal in goals { leads_to(build.tree, id, goal) }
  }
}

spec fn leads_to(tree: Tree, id: TechniqueId, goal: TechniqueId) -> Bool {
  every other: Set<TechniqueId> {
    if tree.is_complete(other) and other.has(goal) { other.has(id) }
  }
}

pub proof fn coexist_in_any_order(tree: Tree, goals: [TechniqueId], others: [TechniqueId]) {
  require every id: TechniqueId { goals.has(id) == others.has(id) }
  claim can_coexist(tree, goals) == can_coexist(tree, others)
}

// With no clash among the goals, a protected one has no rival to be lost to.
pub proof fn all_protected_are_kept(build: Build, holdings: Holdings, goals: [TechniqueId]) {
  require can_coexist(build.tree, goals)
  require is_lean(build, goals) and has_all_protected(build, holdings, goals)
  claim every id in goals {
    build.techniques.has(id) or not holdings.protects(build.tree, id)
  }

  prove every all: Set<TechniqueId> {
    if build.tree.is_legal(all) and (every id in goals { all.has(id) }) {
      every id in goals {
        build.techniques.has(id) or not holdings.protects(build.tree, id)
      }
    }
  } by {
    protected_within_are_kept(build, holdings, goals, all)
  }
}

proof fn protected_within_are_kept(
  build: Build,
  holdings: Holdings,
  goals: [TechniqueId],
  all: Set<TechniqueId>,
) {
  require build.tree.is_legal(all) and every id in goals { all.has(id) }
  require is_lean(build, goals) and has_all_protected(build, holdings, goals)
  claim every unbought: Set<TechniqueId> {
    if build.tree.is_complete(unbought)
        and holdings.buys_nothing_without_gifts(build.tree, unbought) {
      every id in goals {
        build.techniques.has(id) or holdings.for_sale.has(id) or not unbought.has(id)
      }
    }
  } by {
    both = build.tree.ids_where(id => all.has(id) and unbought.has(id))
    prove every id in all { build.tree.techniques.has(id) }
    prove every id: TechniqueId { both.has(id) == (all.has(id) and unbought.has(id)) }
    prove all.has_all(build.techniques)
    prove build.tree.is_complete(both)
    prove build.admits(both)
    prove holdings.buys_nothing_without_gifts(build.tree, both)
    prove every id in goals {
      build.techniques.has(id) or holdings.for_sale.has(id) or not both.has(id)
    }
  }
}

pub proof fn fair_in_any_order(
  plan: Plan,
  holdings: Holdings,
  goals: [TechniqueId],
  others: [TechniqueId],
) {
  require every id: TechniqueId { goals.has(id) == others.has(id) }
  require plan.is_fair(plan.build.tree, holdings, goals)
  claim plan.is_fair(plan.build.tree, holdings, others)
}

pub spec fn is_larger_or_identical(build: Build, before: Build) -> Bool {
  identical(build, before) or any id in build.techniques { not before.techniques.has(id) }
}

// In a lean build, whatever is barred by a step is at odds with a goal that needs that step.
pub proof fn a_goal_bars_it(build: Build, goals: [TechniqueId], barred: TechniqueId) {
  require is_lean(build, goals) and build.tree.bars(build.techniques, barred)
  claim any goal in goals {
    build.techniques.has(goal) and build.tree.are_at_odds(barred, goal)
  }

  peace_is_complete(build.tree, barred)
  prove not build.tree.at_peace_with(barred).has_all(build.techniques)
}

proof fn unbarred_is_admitted(build: Build, goal: TechniqueId, route: Set<TechniqueId>) {
  require is_learnable(build.tree) and build.tree.techniques.has(goal)
  require is_needed_for(build.tree, goal, route) and not build.tree.bars(build.techniques, goal)
  claim build.admits(route)

  route_is_compatible(build.tree, goal, route)
  rival_bars_goal(build, goal, route)
}

// Whether the goal at `turn` is kept, or at odds with an earlier one that is.
spec fn yields_only_to_earlier(build: Build, goals: [TechniqueId], turn: Int) -> Bool {
  0 <= turn < goals.size
    and (build.techniques.has(goals[turn]) or any at in 0..turn {
      build.techniques.has(goals[at]) and build.tree.are_at_odds(goals[turn], goals[at])
    })
}

proof fn barred_by_an_earlier(build: Build, goals: [TechniqueId], turn: Int) {
  require 0 <= turn < goals.size
  claim if is_lean(build, goals[..turn]) and build.tree.bars(build.techniques, goals[turn]) {
    yields_only_to_earlier(build, goals, turn)
  } by {
    a_goal_bars_it(build, goals[..turn], goals[turn])
  }
}

spec fn are_kept_or_beaten(ids: [TechniqueId], build: Build, ranks: Ranks) -> Bool {
  every id in ids { build.techniques.has(id) or is_beaten(id, build, ranks) }
}

proof fn protected_are_respected(
  build: Build,
  base: Build,
  holdings: Holdings,
  goals: [TechniqueId],
  ranks: Ranks,
  protected: [TechniqueId],
) {
  require identical(build.tree, base.tree) and build.techniques.has_all(base.techniques)
  require lists_protected(protected, build.tree, holdings, goals) and ranks.allow_order(protected)
  require are_kept_or_beaten(protected, build, ranks)
    or every turn in 0..protected.size { yields_only_to_earlier(base, protected, turn) }

  claim respects_ranks(build, holdings, goals, ranks)

  prove every turn in 0..protected.size {
    if yields_only_to_earlier(base, protected, turn) {
      build.techniques.has(protected[turn]) or is_beaten(protected[turn], build, ranks)
    }
  }
}
