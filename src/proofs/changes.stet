part of changes

spec fn are_sources(sources: Sources, update: Update, history: [Purchase]) -> Bool {
  every id: TechniqueId {
    sources.has(id) == has_learned(update, history, id)
      and if sources.get(id) is some(was) {
        was == parts_bought(update, history, id)
      } else {
        parts_bought(update, history, id).size == 0
      }
  }
}

spec fn Outcome.build(self) -> [TechniqueId] { @plan.build.techniques.keys() }

spec fn Outcome.are_true(self, changes: [Change]) -> Bool {
  every change in changes {
    can_be_told(change, @update)
      and is_true(change, @update, @history, @build())
      and has_true_reason(change, @update, @history, @build(), @plan.unspent)
      and blames_only(change, @before_gifts.techniques)
      and has_right_kind_of_reason(change, @update.new_tree, @holdings, @takes_offer)
  }
}

pub spec fn has_right_kind_of_reason(
  change: Change,
  tree: Tree,
  holdings: Holdings,
  takes_offer: Bool,
) -> Bool {
  :removed(removed) = change else return true
  is_right_kind(removed.reason, removed.technique, tree, holdings, takes_offer)
}

pub spec fn is_right_kind(
  reason: Reason,
  id: TechniqueId,
  tree: Tree,
  holdings: Holdings,
  takes_offer: Bool,
) -> Bool {
  is_a_sale = takes_offer and holdings.for_sale.has(id)
  match reason {
    :excluded(_) => true
    :unaffordable(_) => not needs_nothing(tree, holdings, id)
    :sold => needs_nothing(tree, holdings, id) and is_a_sale
    :given_up => needs_nothing(tree, holdings, id) and not is_a_sale
  }
}

// These four are what each kind of change adds up to.

spec fn Outcome.overpaid(self, ids: [TechniqueId], currency: Currency) -> Int {
  ids.sum(id => if @plan.keeps(id) {
    paid_toward(@update, @history, id, currency)
      - @holdings.charge_in(@update.new_tree, id, currency)
  } else {
    0
  })
}

spec fn Outcome.spent_on_steps(self, currency: Currency) -> Int {
  steps = @build().filter(id => not @holdings.learned.has(id))
  @holdings.total_charge_in(@update.new_tree, steps, currency)
}

spec fn Outcome.paid_for_removed(self, ids: [TechniqueId], currency: Currency) -> Int {
  removed = ids.filter(id => not @plan.keeps(id))
  removed.sum(id => paid_toward(@update, @history, id, currency))
}

spec fn paid_for_retired(update: Update, history: [Purchase], currency: Currency) -> Int {
  total_paid(history.filter(purchase => update.successor(purchase.technique) is none), currency)
}

proof fn shares_add_up(outcome: Outcome, currency: Currency) {
  claim outcome.overpaid(outcome.sources.keys(), currency)
      - outcome.spent_on_steps(currency)
      + outcome.paid_for_removed(outcome.sources.keys(), currency)
      + paid_for_retired(outcome.update, outcome.history, currency)
    == outcome.plan.unspent.amount(currency) - outcome.holdings.savings.amount(currency)

  (tree, holdings, learned) = (outcome.update.new_tree, outcome.holdings, outcome.sources.keys())
  payments_add_up(outcome.update, outcome.history, learned, currency)

  // The kept techniques cost the same in order of purchase as in the build's order.
  kept = learned.filter(id => outcome.plan.keeps(id))
  in_build = outcome.build().filter(id => holdings.learned.has(id))
  part_costs_no_more(tree, holdings, kept, in_build, currency)
  part_costs_no_more(tree, holdings, in_build, kept, currency)
  prove holdings.total_charge_in(tree, outcome.build(), currency)
    == holdings.total_charge_in(tree, in_build, currency) + outcome.spent_on_steps(currency)
  payments_split(outcome, learned, currency)
}

// What was paid toward a learned technique is refunded or stays in the build.
proof fn payments_split(outcome: Outcome, ids: [TechniqueId], currency: Currency) {
  spec kept = ids.filter(id => outcome.plan.keeps(id))
  claim outcome.overpaid(ids, currency)
      + outcome.paid_for_removed(ids, currency)
      + outcome.holdings.total_charge_in(outcome.update.new_tree, kept, currency)
    == ids.sum(id => paid_toward(outcome.update, outcome.history, id, currency))

  decreases ids.size

  if ids.size > 0 { payments_split(outcome, ids[..ids.size - 1], currency) }
}

// Each payment was for a retired technique, or toward just one of the learned ones.
proof fn payments_add_up(
  update: Update,
  history: [Purchase],
  ids: [TechniqueId],
  currency: Currency,
) {
  require ids.all_distinct(id => id)
  require every id: TechniqueId {
    if has_learned(update, history, id) { ids.has(id) }
  }

  claim ids.sum(id => paid_toward(update, history, id, currency))
      + paid_for_retired(update, history, currency)
    == total_paid(history, currency)
  decreases history.size

  last = history.last() else return
  earlier = history[..history.size - 1]

  payments_add_up(update, earlier, ids, currency)
  prove if update.successor(last.technique) is some(id) { has_learned(update, history, id) }
  if update.successor(last.technique) is some(target) and ids.find(target) is some(at) {
    sum_differs_at(
      ids,
      at,
      id => paid_toward(update, history, id, currency),
      id => paid_toward(update, earlier, id, currency),
    )
  }
}

spec fn Outcome.are_the_gains(self, gains: [TechniqueId]) -> Bool {
  (every id: TechniqueId {
    gains.has(id) == (@plan.keeps(id) and not @holdings.learned.has(id))
  })
    and every currency: Currency {
      @holdings.total_charge_in(@update.new_tree, gains, currency) == @spent_on_steps(currency)
    }
}

spec fn Outcome.buys(self, change: Change, id: TechniqueId) -> Bool {
  can_be_told(change, @update)
    and change is :bought(step)
    and step.technique == id
    and @update.new_tree.techniques.get(id) is some(technique)
    and if @holdings.waives(@update.new_tree, id) {
      step.cost.is_free()
    } else {
      identical(step.cost, technique.cost)
    }
}

spec fn Outcome.reports_gain(self, change: Change, id: TechniqueId) -> Bool {
  @buys(change, id)
    or (change is :gifted(gift) and gift.technique == id and @update.new_tree.gifts.has(id))
}

proof fn gains_are_listed(outcome: Outcome, gains: [TechniqueId], changes: [Change]) {
  require outcome.are_the_gains(gains) and changes.size == gains.size
  require every at, id in gains { outcome.reports_gain(changes[at], id) }
  claim outcome.are_true(changes)
  claim lists_every_gain(changes, outcome.update, outcome.history, outcome.build())
  claim every currency: Currency {
    net_refund(changes, currency) == -outcome.spent_on_steps(currency)
  } by {
    gains_cost(outcome, gains, changes, currency)
  }

  prove every id in gains { gains.has(id) }
}

proof fn gains_cost(outcome: Outcome, gains: [TechniqueId], changes: [Change], currency: Currency) {
  require changes.size == gains.size
  require every at, id in gains {
    outcome.reports_gain(changes[at], id) and not outcome.holdings.learned.has(id)
  }

  claim net_refund(changes, currency)
    == -outcome.holdings.total_charge_in(outcome.update.new_tree, gains, currency)
  decreases gains.size

  last = gains.size - 1
  if last >= 0 {
    gains_cost(outcome, gains[..last], changes[..last], currency)
  }
}

spec fn Outcome.has_steps_of(
  self,
  dependents: Map<TechniqueId, Set<TechniqueId>>,
  goal: TechniqueId,
  prerequisites: [TechniqueId],
) -> Bool {
  every id in prerequisites {
    @holdings.learned.has(id) or dependents.has(id) or not @is_step_toward(id, goal)
  }
}

// Whether the goal is named in the step's change, if it requires the step.
spec fn Outcome.is_step_toward(self, step: TechniqueId, goal: TechniqueId) -> Bool {
  @before_gifts.techniques.has(goal) or not @before_gifts.techniques.has(step)
}

proof fn parts_are_distinct(update: Update, history: [Purchase], id: TechniqueId) {
  require is_history_in(update.old_tree, history) and has_learned(update, history, id)
  claim are_some_of(update.old_tree, parts_bought(update, history, id))
  claim parts_bought(update, history, id).all_distinct(old_id => old_id)
}

// If nothing required the step, the kept techniques and the gifts could do without it.
proof fn step_has_a_dependent(outcome: Outcome, step: TechniqueId) {
  require outcome.plan.keeps(step) and not outcome.holdings.learned.has(step)
  require not outcome.is_gifted(step)
  claim any id in outcome.build() {
    outcome.update.new_tree.techniques[id].requires.has(step) and outcome.is_step_toward(step, id)
  }

  (tree, before_gifts) = (outcome.update.new_tree, outcome.before_gifts.techniques)
  whole = if before_gifts.has(step) { before_gifts } else { outcome.plan.build.techniques }
  prove every id in whole { tree.learning_order.has(id) }
  rest = tree.ids_where(id => whole.has(id) and id != step)
  prove every id: TechniqueId { rest.has(id) == (whole.has(id) and id != step) }
  prove not tree.is_complete(rest) by { cases before_gifts.has(step) }
  gap_has_a_dependent(tree, whole, rest, step)
}

proof fn gap_has_a_dependent(
  tree: Tree,
  whole: Set<TechniqueId>,
  rest: Set<TechniqueId>,
  gap: TechniqueId,
) {
  require every id: TechniqueId { rest.has(id) == (whole.has(id) and id != gap) }
  require tree.is_complete(whole) and not tree.is_complete(rest)
  claim any id in whole.keys() { tree.techniques[id].requires.has(gap) }
}

// The steps were paid for from the budget, so their total is an Int.
proof fn steps_fit(
  outcome: Outcome,
  front: [Change],
  steps: [Change],
  back: [Change],
  currency: Currency,
) {
  require every change in front + back { change is not :bought(_) }
  require every change in steps { change is :bought(_) | :gifted(_) }
  require net_refund(steps, currency) == -outcome.spent_on_steps(currency)
  claim cost_of_steps(front + steps + back, currency) <= Int.max_value()

  prove cost_of_steps(steps, currency) + net_refund(steps, currency) == 0
  prove outcome.spent_on_steps(currency)
    <= outcome.holdings.total_charge_in(outcome.update.new_tree, outcome.build(), currency)
}

proof fn losses_are_listed(
  outcome: Outcome,
  others: [Change],
  removed: [Change],
  retired: [Change],
) {
  require every id, _ in outcome.sources { outcome.plan.keeps(id) or lists_removed(removed, id) }
  require every purchase in outcome.history {
    outcome.update.successor(purchase.technique) is not none
      or lists_retired(retired, purchase.technique)
  }

  claim lists_every_loss(
    others + removed + retired,
    outcome.update,
    outcome.history,
    outcome.build(),
  )

  still_listed(others, removed, retired)
  prove every purchase in outcome.history {
    if outcome.update.successor(purchase.technique) is some(id) {
      has_learned(outcome.update, outcome.history, id) and outcome.sources.has(id)
    }
  }
}

proof fn still_listed(others: [Change], removed: [Change], retired: [Change]) {
  spec all = others + removed + retired
  claim every id: TechniqueId {
    if lists_removed(removed, id) { lists_removed(all, id) }
  }

  claim every id: TechniqueId {
    if lists_retired(retired, id) { lists_retired(all, id) }
  }
}
