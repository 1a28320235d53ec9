// What a conversion did to each technique, and why. `technique` is an id in the new tree, and `was`
// has the ids in the old tree that the player had bought.
import json { Json }
import ./character { Purchase }
import ./holdings { Holdings }
import ./plan { Plan }
import ./price { Price }
import ./tree { TechniqueId }
import ./update { Update }

pub type Change = kept(Kept) | bought(Bought) | removed(Removed) | retired(Retired)
pub Change is Json { tag = :member("change") }

pub data Kept {
  technique: TechniqueId,
  was: List<TechniqueId>,
  has_moved: Bool,  // It's in another school now.
  is_dearer: Bool,  // It's listed at more than the techniques that it replaces were.
  refund: Price,
}

pub data Bought { technique: TechniqueId, needed_by: List<TechniqueId>, cost: Price }
pub data Removed { technique: TechniqueId, was: List<TechniqueId>, reason: Reason, refund: Price }
pub data Retired { was: List<TechniqueId>, refund: Price }

pub type Reason = excluded(Excluded) | unaffordable(Unaffordable)
pub Reason is Json { tag = :member("type") }

// `needed` is the technique or a prerequisite of it, and its school excludes that of `rival`, which
// is in the new build. `steps_cost` is the price of the new steps that it would need as well.
pub data Excluded { needed: TechniqueId, rival: TechniqueId, steps_cost: Price }

// `missing` has the direct prerequisites that the new build lacks. `shortfall` is what it would
// take to put the technique back, beyond the final refund.
pub data Unaffordable { missing: List<TechniqueId>, shortfall: Price }

// Lists the kept techniques that the update touched, then the steps that were bought, and then the
// techniques that were removed or retired.
pub fn list_changes(
  update: Update,
  history: [Purchase],
  holdings: Holdings,
  plan: Plan,
) -> List<Change> {
  var sources = Map<TechniqueId, List<TechniqueId>>(), retired = List<Change>()
  for purchase in history {
    if update.successor(purchase.technique) is some(id) {
      sources.get_or_insert(id, []).push(purchase.technique)
    } else {
      retired.push(:retired(Retired { was: [purchase.technique], refund: purchase.paid }))
    }
  }

  var kept = List<Change>(), removed = List<Change>()
  for id, was in sources {
    if not plan.keeps(id) {
      reason = reason_for_removing(id, holdings, plan)
      removed.push(:removed(Removed { technique: id, was, reason, refund: holdings.learned[id] }))
    } else if describe_kept(update, id, was, holdings.learned[id]) is some(change) {
      kept.push(:kept(change))
    }
  }

  kept + list_bought(holdings, plan) + removed + retired
}

// Returns none if there's nothing to tell.
fn describe_kept(update: Update, id: TechniqueId, was: [TechniqueId], paid: Price) -> Kept? {
  now = update.new_tree.techniques[id]
  var is_renamed = false, has_moved = false, old_cost = Price {}
  for old_id in was {
    before = update.old_tree.techniques[old_id]
    if old_id != id or before.name != now.name { is_renamed = true }
    if before.school != now.school { has_moved = true }
    old_cost = old_cost.plus(before.cost)
  }

  is_dearer = not old_cost.covers(now.cost)
  refund = paid.excess_over(now.cost)
  if not (is_renamed or has_moved or is_dearer) and refund.is_free() { return none }
  Kept { technique: id, was, has_moved, is_dearer, refund }
}

fn list_bought(holdings: Holdings, plan: Plan) -> List<Change> {
  tree = plan.build.tree
  var dependents = Map<TechniqueId, Set<TechniqueId>>()
  for id in plan.build.techniques {
    for step in tree.techniques[id].requires {
      if not holdings.learned.has(step) { dependents.get_or_insert(step, Set()).add(id) }
    }
  }

  tree.in_learning_order(Set.of(dependents.keys())).map(step => {
    needed_by = tree.in_learning_order(dependents[step])
    Change.bought(Bought { technique: step, needed_by, cost: tree.techniques[step].cost })
  })
}

fn reason_for_removing(id: TechniqueId, holdings: Holdings, plan: Plan) -> Reason {
  tree = plan.build.tree
  route = plan.build.route_to(id)
  if plan.build.find_clash(route) is some(clash) {
    steps_cost = holdings.total_charge(tree, route.filter(step => not holdings.learned.has(step)))
    return :excluded(Excluded { needed: clash.needed, rival: clash.rival, steps_cost })
  }

  missing = Set.of(tree.techniques[id].requires).filter(step => not plan.keeps(step)).keys()
  shortfall = holdings.total_charge(tree, route).excess_over(plan.refund)
  :unaffordable(Unaffordable { missing, shortfall })
}
