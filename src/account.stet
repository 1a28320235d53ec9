// What it means for a list of changes to be a true and full account of a conversion. Throughout,
// `build` has the ids of the new build.
import ./build { is_needed_for }
import ./changes { Bought, Change, Kept, Reason, Removed, Retired }
import ./character { Purchase }
import ./holdings { fair_charge, has_learned, is_gift, is_waived, paid_toward }
import ./price { Currency, Price }
import ./tree { TechniqueId, Tree }
import ./update { Update }

// Each purchase that the new build has nothing for is listed as removed or retired.
pub spec fn lists_every_loss(
  changes: [Change],
  update: Update,
  history: [Purchase],
  build: [TechniqueId],
) -> Bool {
  every purchase in history {
    if update.successor(purchase.technique) is some(id) {
      build.has(id) or lists_removed(changes, id)
    } else {
      lists_retired(changes, purchase.technique)
    }
  }
}

pub spec fn lists_removed(changes: [Change], id: TechniqueId) -> Bool {
  any change in changes { change is :removed(removed) and removed.technique == id }
}

pub spec fn lists_retired(changes: [Change], old_id: TechniqueId) -> Bool {
  any change in changes { change is :retired(retired) and retired.was == [old_id] }
}

// Each technique in the build that the player hadn't learned is listed as bought or gifted.
pub spec fn lists_every_gain(
  changes: [Change],
  update: Update,
  history: [Purchase],
  build: [TechniqueId],
) -> Bool {
  every id in build {
    has_learned(update, history, id) or any change in changes { is_gain_of(change, id) }
  }
}

pub spec fn is_gain_of(change: Change, id: TechniqueId) -> Bool {
  (change is :bought(step) and step.technique == id)
    or (change is :gifted(gift) and gift.technique == id)
}

// The refunds of the changes, less what the new steps cost.
pub spec fn net_refund(changes: [Change], currency: Currency) -> Int {
  changes.sum(change => balance(change, currency))
}

pub spec fn balance(change: Change, currency: Currency) -> Int {
  match change {
    :kept(kept) => kept.refund.amount(currency)
    :bought(step) => -step.cost.amount(currency)
    :gifted(_) => 0
    :removed(removed) => removed.refund.amount(currency)
    :retired(retired) => retired.refund.amount(currency)
  }
}

// The change really happened, to the purchases that it names, and its refund or cost is exact.
pub spec fn is_true(
  change: Change,
  update: Update,
  history: [Purchase],
  build: [TechniqueId],
) -> Bool {
  match change {
    :kept(kept) => is_true_of_kept(kept, update, history) and build.has(kept.technique)
    :bought(step) => is_true_of_step(step, update, history) and build.has(step.technique)
    :gifted(gift) => is_gift(update, history, gift.technique) and build.has(gift.technique)
    :removed(removed) =>
      is_true_of_removed(removed, update, history) and not build.has(removed.technique)
    :retired(retired) => is_true_of_retired(retired, update, history)
  }
}

pub spec fn is_true_of_kept(kept: Kept, update: Update, history: [Purchase]) -> Bool {
  id = kept.technique
  has_learned(update, history, id)
    and kept.was == parts_bought(update, history, id)
    and update.new_tree.techniques.get(id) is some(now)
    and every currency: Currency {
      kept.refund.amount(currency)
        == max(paid_toward(update, history, id, currency) - now.cost.amount(currency), 0)
    }
}

pub spec fn is_true_of_step(step: Bought, update: Update, history: [Purchase]) -> Bool {
  not has_learned(update, history, step.technique)
    and update.new_tree.techniques.get(step.technique) is some(technique)
    and if is_waived(update, history, step.technique) {
      step.cost.is_free()
    } else {
      identical(step.cost, technique.cost)
    }
}

pub spec fn is_true_of_removed(removed: Removed, update: Update, history: [Purchase]) -> Bool {
  id = removed.technique
  has_learned(update, history, id)
    and removed.was == parts_bought(update, history, id)
    and every currency: Currency {
      removed.refund.amount(currency) == paid_toward(update, history, id, currency)
    }
}

pub spec fn is_true_of_retired(retired: Retired, update: Update, history: [Purchase]) -> Bool {
  any purchase in history {
    update.successor(purchase.technique) is none
      and retired.was == [purchase.technique]
      and identical(retired.refund, purchase.paid)
  }
}

// A removed technique's reason is true of the techniques that the build lacks for it.
pub spec fn has_true_reason(
  change: Change,
  update: Update,
  history: [Purchase],
  build: [TechniqueId],
  unspent: Price,
) -> Bool {
  :removed(removed) = change else return true
  any route: Set<TechniqueId> {
    is_lacking(update.new_tree, build, removed.technique, route) and match removed.reason {
      :excluded(why) => route.has(why.needed)
        and build.has(why.rival)
        and update.new_tree.are_rivals(why.needed, why.rival)
      :unaffordable(why) => is_shortfall(why.shortfall, update, history, route, unspent)
      :sold | :given_up => was_needed_to_pay(update, history, build, route, unspent)
    }
  }
}

// Whether any rival that the change names is among these.
pub spec fn blames_only(change: Change, ids: Set<TechniqueId>) -> Bool {
  :removed(removed) = change else return true
  :excluded(why) = removed.reason else return true
  ids.has(why.rival)
}

// Whether the route has just those of the goal and all its prerequisites that the build hasn't.
pub spec fn is_lacking(
  tree: Tree,
  build: [TechniqueId],
  goal: TechniqueId,
  route: Set<TechniqueId>,
) -> Bool {
  route.has(goal) and is_needed_for(tree, goal, route) and every id in route {
    not build.has(id)
      and tree.techniques.get(id) is some(technique)
      and every other in technique.requires { route.has(other) or build.has(other) }
  }
}

// Whether it's what the route would take beyond what's unspent, and that's more than nothing.
pub spec fn is_shortfall(
  shortfall: Price,
  update: Update,
  history: [Purchase],
  route: Set<TechniqueId>,
  unspent: Price,
) -> Bool {
  (any currency: Currency { shortfall.amount(currency) > 0 }) and every currency: Currency {
    shortfall.amount(currency) == max(
      route.keys().sum(id => fair_charge(update, history, id, currency)) - unspent.amount(currency),
      0,
    )
  }
}

// Whether the route has no clash with the build, but would take more than what's unspent.
pub spec fn was_needed_to_pay(
  update: Update,
  history: [Purchase],
  build: [TechniqueId],
  route: Set<TechniqueId>,
  unspent: Price,
) -> Bool {
  (every id in route {
    every other in build { not update.new_tree.are_rivals(id, other) }
  })
    and any currency: Currency {
      route.keys().sum(id => fair_charge(update, history, id, currency)) > unspent.amount(currency)
    }
}

// The old techniques in the history that become `id`, oldest first.
pub spec fn parts_bought(update: Update, history: [Purchase], id: TechniqueId) -> [TechniqueId] {
  history
    .filter(purchase => update.successor(purchase.technique) == id)
    .map(purchase => purchase.technique)
}

// Whether the change names only what's in the trees, and lacks nothing that its line has to say.
pub spec fn can_be_told(change: Change, update: Update) -> Bool {
  (before, after) = (update.old_tree, update.new_tree)
  match change {
    :kept(kept) => are_some_of(before, kept.was)
      and after.techniques.get(kept.technique) is some(now)
      and not (kept.is_dearer and now.cost.is_free())
    :bought(step) => after.techniques.has(step.technique) and are_some_of(after, step.needed_by)
    :gifted(gift) => after.techniques.has(gift.technique)
    :removed(removed) => are_some_of(before, removed.was)
      and after.techniques.has(removed.technique)
      and can_be_given(removed.reason, after)
    :retired(retired) => are_some_of(before, retired.was)
  }
}

pub spec fn can_be_given(reason: Reason, tree: Tree) -> Bool {
  match reason {
    :excluded(why) => tree.techniques.has(why.needed) and tree.techniques.has(why.rival)
    :unaffordable(why) => tree.has_all(why.missing) and not why.shortfall.is_free()
    :sold | :given_up => true
  }
}

pub spec fn are_some_of(tree: Tree, ids: [TechniqueId]) -> Bool {
  ids.size > 0 and tree.has_all(ids)
}

pub spec fn cost_of_steps(changes: [Change], currency: Currency) -> Int {
  changes.sum(change => if change is :bought(step) { step.cost.amount(currency) } else { 0 })
}
