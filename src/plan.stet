// Makes the build for one order of the techniques, and spends the refunds on its steps.
part proofs/plan

import ./build { Build, is_needed_for, rival_bars_goal }
import ./holdings { Holdings, total_of }
import ./price { Currency, Price }
import ./ranks { Ranks }
import ./tree { TechniqueId, Tree, part_sums_to_no_more, peace_is_complete }
import ./update { is_learnable, route_is_compatible }

// `unspent` is what's left of the budget after the build.
pub data Plan { build: Build, unspent: Price }

// `order` has the learned techniques, with the most wanted first.
pub fn Plan.choose(tree: Tree, holdings: Holdings, order: [TechniqueId], ranks: Ranks) -> Plan {
  from tree
  proved require tree.has_all(order) and is_learnable(tree) and ranks.allow_order(order)
  claim never panics
  claim result.is_fair(tree, holdings, order)
  claim respects_ranks(result.build, holdings, order, ranks)
  claim if can_coexist(tree, order) { spends_in_order(result.build, holdings, order) }

  protected = find_protected(tree, holdings, order)
  var best = Plan.around([], tree, holdings, order, ranks, protected)
    else panic("a learned technique is never charged more than was paid for it")

  // That plan favors the protected techniques. One that needs steps bought may still win its
  // school's place from lower priorities, but only if it can then be paid for. Otherwise the player
  // would lose both sides.
  var winners = List<TechniqueId>()
  for at, id in order {
    // This loop only picks among plans that are each fair, so it can change without a new proof.
    invariant best.is_fair(tree, holdings, order)

    // With no clash, nothing is ruled out, so the first plan is the answer.
    invariant if can_coexist(tree, order) { spends_in_order(best.build, holdings, order) }

    if not best.build.rules_out(id) { continue }
    proof clash_is_real(best.build, order, id)
    kept_above = order[..at].filter(other => best.keeps(other))
    best = Plan.around(kept_above + [id], tree, holdings, order, ranks, protected) else continue

    // The losers' refunds may now pay for a higher priority in place of one that was kept above.
    winners.push(id)
    respent = Plan.around(winners, tree, holdings, order, ranks, protected) else continue
    if respent.keeps_higher_than(best, order) { best = respent }
  }

  best
}

// The plan that settles any clash in favor of the `proposed` techniques. It's none if they can't
// all be had. Otherwise the refunds are spent in order, so `order` has to favor them too.
pub fn Plan.following(
  proposed: Set<TechniqueId>,
  tree: Tree,
  holdings: Holdings,
  order: [TechniqueId],
  ranks: Ranks,
) -> Plan? {
  from tree
  proved require tree.has_all(order) and is_learnable(tree) and ranks.allow_order(order)
  claim never panics
  claim if result is some(plan) { plan.is_fair(tree, holdings, order) }
  claim if result is some(plan) { respects_ranks(plan.build, holdings, order, ranks) }
  claim if can_coexist(tree, order) {
    result is some(plan) and spends_in_order(plan.build, holdings, order)
  }

  protected = find_protected(tree, holdings, order)
  in_order = try Plan.around([], tree, holdings, order, ranks, protected)
  loser = order.first_where(id => in_order.build.rules_out(id)) else return in_order
  proof clash_is_real(in_order.build, order, loser)
  Plan.around(order.filter(id => proposed.has(id)), tree, holdings, order, ranks, protected)
}

// Adds the savings to a plan that was made without them, and then all else that fits.
pub fn Plan.with_savings(take self, holdings: Holdings, order: [TechniqueId]) -> Plan {
  proved require @build.tree.has_all(order) and @lacks_savings(holdings)
  proved require is_lean(@build, order) and has_all_protected(@build, holdings, order)
  claim never panics
  claim result.is_fair(old @build.tree, holdings, order)
  claim result.build.techniques.has_all(old @build.techniques)
  claim is_larger_or_identical(result.build, old @build)

  var build = take @build, unspent = @unspent.plus(holdings.savings)
  buy_steps(edit build, edit unspent, holdings, order)
  Plan { build, unspent }
}

// Whether the highest priority that only one of the two plans keeps is in this one.
fn Plan.keeps_higher_than(self, other: Plan, order: [TechniqueId]) -> Bool {
  order.first_where(id => @keeps(id) != other.keeps(id)) is some(id) and @keeps(id)
}

pub fn Plan.keeps(self, id: TechniqueId) -> Bool { @build.techniques.has(id) }

// The plan that has the `fixed` techniques, and all else that fits. It's none if they clash, or if
// the budget can't cover them along with the protected techniques, since those are never sold to
// pay for others. It's also none if it loses a protected technique to lower ranks alone.
fn Plan.around(
  fixed: [TechniqueId],
  tree: Tree,
  holdings: Holdings,
  order: [TechniqueId],
  ranks: Ranks,
  protected: [TechniqueId],
) -> Plan? {
  from tree
  proved require tree.has_all(order) and every id in fixed { order.has(id) }
  proved require lists_protected(protected, tree, holdings, order)
  proved require is_learnable(tree) and ranks.allow_order(protected)
  claim never panics
  claim if fixed.is_empty() { result is not none }
  claim if result is some(plan) { plan.is_fair(tree, holdings, order) }
  claim if result is some(plan) { respects_ranks(plan.build, holdings, order, ranks) }
  claim if result is some(plan) and fixed.is_empty() {
    spends_in_order(plan.build, holdings, order)
  }

  var build = Build.empty(tree)
  for id in fixed {
    invariant identical(build.tree, tree) and is_lean(build, order)

    route = build.route_to(id)
    if build.find_clash(route) is not none { return none }
    build.add(route)
  }

  spec for_fixed = build.techniques
  keep_protected(edit build, protected)
  spent = holdings.total_charge(tree, build.techniques)
  prove if fixed.is_empty() { holdings.can_afford(tree, build.techniques) } by {
    protected_are_affordable(build, for_fixed, holdings, protected)
  }

  if not holdings.budget.covers(spent) { return none }

  var unspent = holdings.budget.excess_over(spent)
  spec base = build
  buy_steps(edit build, edit unspent, holdings, order)
  proof protected_base_spends_in_order(build, base, holdings, order, protected)

  // With nothing fixed, a protected technique is only lost to an earlier one.
  if not fixed.is_empty() and not keeps_or_beats_all(build, ranks, protected) { return none }
  proof protected_are_respected(build, base, holdings, order, ranks, protected)
  Plan { build, unspent }
}

fn keeps_or_beats_all(build: Build, ranks: Ranks, protected: [TechniqueId]) -> Bool {
  proved require build.tree.has_all(protected)
  claim never panics
  claim if result { are_kept_or_beaten(protected, build, ranks) }

  protected.all(id => build.techniques.has(id) or beats(build, ranks, id))
}

fn beats(build: Build, ranks: Ranks, id: TechniqueId) -> Bool {
  proved require build.tree.techniques.has(id)
  claim never panics
  claim if result { is_beaten(id, build, ranks) }

  schools = build.tree.schools_needed
  for kept in build.techniques {
    if ranks.allow(kept, id) and build.tree.find_clash(schools[id], schools[kept]) is not none {
      return true
    }
  }

  false
}

pub fn find_protected(tree: Tree, holdings: Holdings, order: [TechniqueId]) -> List<TechniqueId> {
  proved require tree.has_all(order)
  claim never panics
  claim lists_protected(result, tree, holdings, order)
  claim every ranks: Ranks { ranks.allow_order(result) or not ranks.allow_order(order) }

  var protected = List<TechniqueId>()
  for id in order {
    if is_protected(tree, holdings, id) { protected.push(id) }
  }

  protected
}

// This looks at all of the technique's prerequisites, and not just those that some build lacks,
// since sharing another's new step doesn't protect it.
fn is_protected(tree: Tree, holdings: Holdings, id: TechniqueId) -> Bool {
  proved require tree.techniques.has(id)
  claim never panics
  claim result == holdings.protects(tree, id)

  not holdings.for_sale.has(id)
    and not Build.empty(tree).route_to(id).any(step => holdings.must_buy_without_gifts(tree, step))
}

pub fn needs_a_purchase(tree: Tree, holdings: Holdings, id: TechniqueId) -> Bool {
  proved require tree.techniques.has(id)
  claim never panics
  claim result == not needs_nothing(tree, holdings, id)

  Build.empty(tree).route_to(id).any(step => holdings.must_buy(tree, step))
}

// Adds each protected technique, unless its schools clash with the build.
fn keep_protected(edit build: Build, protected: [TechniqueId]) {
  proved require build.tree.has_all(protected) and is_learnable(build.tree)
  claim never panics
  claim identical(build.tree, (old build).tree)
  claim every goals: List<TechniqueId> {
    if is_lean(old build, goals) and (every id in protected { goals.has(id) }) {
      is_lean(build, goals)
    }
  }

  claim has_all_admitted(build, protected)
  claim adds_only_routes(build, (old build).techniques, protected)
  claim if (old build).techniques.is_empty() { is_lean(build, protected) }
  claim if (old build).techniques.is_empty() {
    every turn in 0..protected.size { yields_only_to_earlier(build, protected, turn) }
  }

  for at, id in protected {
    invariant identical(build.tree, (old build).tree)
    invariant every goals: List<TechniqueId> {
      if is_lean(old build, goals) and (every each in protected { goals.has(each) }) {
        is_lean(build, goals)
      }
    }

    invariant has_all_admitted(build, protected[..at])
    invariant adds_only_routes(build, (old build).techniques, protected)
    invariant if (old build).techniques.is_empty() { is_lean(build, protected[..at]) }
    invariant if (old build).techniques.is_empty() {
      every turn in 0..at { yields_only_to_earlier(build, protected, turn) }
    }

    proof barred_by_an_earlier(build, protected, at)
    if build.techniques.has(id) or build.rules_out(id) { continue }
    route = build.route_to(id)
    proof unbarred_is_admitted(build, id, route)
    build.add(route)
  }
}

// Adds each technique whose missing steps fit the build, while what's unspent can pay for them.
fn buy_steps(edit build: Build, edit unspent: Price, holdings: Holdings, order: [TechniqueId]) {
  proved require is_lean(build, order) and is_balanced(build, unspent, holdings)
  proved require build.tree.has_all(order)
  claim never panics
  claim identical(build.tree, (old build).tree) and build.techniques.has_all((old build).techniques)
  claim is_lean(build, order) and is_balanced(build, unspent, holdings)
  claim has_all_affordable(build, holdings, order) and is_larger_or_identical(build, old build)
  claim every turn in 0..order.size {
    had_its_turn(build, (old build).techniques, holdings, order, turn)
  }

  for at, id in order {
    invariant has_all_affordable(build, holdings, order[..at])
    invariant identical(build.tree, (old build).tree)
      and build.techniques.has_all((old build).techniques)
    invariant is_lean(build, order) and is_balanced(build, unspent, holdings)
    invariant is_larger_or_identical(build, old build)
    invariant adds_only_for(build, (old build).techniques, order[..at])
    invariant every turn in 0..at {
      had_its_turn(build, (old build).techniques, holdings, order, turn)
    }

    if build.techniques.has(id) or build.rules_out(id) { continue }
    route = build.route_to(id)
    cost = holdings.total_charge(build.tree, route)
    proof unspent_covers_route(build, unspent, holdings, route, cost)
    if unspent.covers(cost) and build.find_clash(route) is none {
      build.add(route)
      unspent = unspent.excess_over(cost)
    }
  }
}

pub spec fn Plan.is_fair(self, tree: Tree, holdings: Holdings, order: [TechniqueId]) -> Bool {
  identical(@build.tree, tree)
    and is_balanced(@build, @unspent, holdings)
    and is_lean(@build, order)
    and has_all_protected(@build, holdings, order)
    and has_all_affordable(@build, holdings, order)
}

// Whether all of the budget is in the build or unspent.
pub spec fn is_balanced(build: Build, unspent: Price, holdings: Holdings) -> Bool {
  every currency: Currency {
    holdings.total_charge_in(build.tree, build.techniques.keys(), currency)
        + unspent.amount(currency)
      == holdings.budget.amount(currency)
  }
}

// Whether all of the budget but the savings is in the build or unspent.
pub spec fn Plan.lacks_savings(self, holdings: Holdings) -> Bool {
  every currency: Currency {
    holdings.total_charge_in(@build.tree, @build.techniques.keys(), currency)
        + @unspent.amount(currency)
      == holdings.budget.amount(currency) - holdings.savings.amount(currency)
  }
}

// Whether the build has only what its goals require: no smaller build has the same ones.
pub spec fn is_lean(build: Build, goals: [TechniqueId]) -> Bool {
  every other: Set<TechniqueId> {
    if build.tree.is_complete(other)
        and (every id in goals { other.has(id) or not build.techniques.has(id) }) {
      other.has_all(build.techniques)
    }
  }
}

// Whether the build has each protected goal, unless a school clashes with it.
pub spec fn has_all_protected(build: Build, holdings: Holdings, goals: [TechniqueId]) -> Bool {
  every other: Set<TechniqueId> {
    if build.tree.is_complete(other)
        and build.admits(other)
        and holdings.buys_nothing_without_gifts(build.tree, other) {
      every id in goals {
        build.techniques.has(id) or holdings.for_sale.has(id) or not other.has(id)
      }
    }
  }
}

// Whether each protected goal is kept, or lost to a kept technique that ranks as high.
pub spec fn respects_ranks(
  build: Build,
  holdings: Holdings,
  goals: [TechniqueId],
  ranks: Ranks,
) -> Bool {
  every id in goals {
    build.techniques.has(id) or not holdings.protects(build.tree, id) or is_beaten(id, build, ranks)
  }
}

pub spec fn is_beaten(id: TechniqueId, build: Build, ranks: Ranks) -> Bool {
  any kept in build.techniques { ranks.allow(kept, id) and build.tree.are_at_odds(id, kept) }
}

// Whether no goal could be added: each larger legal build that has another one is over the budget.
pub spec fn has_all_affordable(build: Build, holdings: Holdings, goals: [TechniqueId]) -> Bool {
  every other: Set<TechniqueId> {
    if build.tree.is_legal(other)
        and other.has_all(build.techniques)
        and holdings.can_afford(build.tree, other) {
      every id in goals { build.techniques.has(id) or not other.has(id) }
    }
  }
}

// Whether one legal build could have all of the goals, if it could be paid for.
pub spec fn can_coexist(tree: Tree, goals: [TechniqueId]) -> Bool {
  any all: Set<TechniqueId> {
    tree.is_legal(all) and every id in goals { all.has(id) }
  }
}

// Whether no goal could be added by giving up only later ones that aren't protected.
pub spec fn spends_in_order(build: Build, holdings: Holdings, goals: [TechniqueId]) -> Bool {
  every other: Set<TechniqueId> {
    if build.tree.is_legal(other)
        and holdings.can_afford(build.tree, other)
        and (every id in goals {
          if build.techniques.has(id) and holdings.protects(build.tree, id) { other.has(id) }
        }) {
      every at, id in goals {
        if other.has(id) and shares_kept(other, build, goals[..at]) { build.techniques.has(id) }
      }
    }
  }
}

// Whether `other` has each of the goals that the build has.
pub spec fn shares_kept(other: Set<TechniqueId>, build: Build, goals: [TechniqueId]) -> Bool {
  every id in goals { other.has(id) or not build.techniques.has(id) }
}

// Whether the technique and its prerequisites are all learned, skipped, gifts or free.
pub spec fn needs_nothing(tree: Tree, holdings: Holdings, goal: TechniqueId) -> Bool {
  any ids: Set<TechniqueId> {
    tree.is_complete(ids) and ids.has(goal) and holdings.buys_nothing(tree, ids)
  }
}
