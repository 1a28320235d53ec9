// What a purchase history is worth in the new tree, and what the player offers to add to it.
import ./build { Build }
import ./character { Character, CharacterError, Purchase, is_history_in }
import ./price { Currency, Price }
import ./tree { TechniqueId, Tree, costs_fit }
import ./update { Update }

pub spec fn total_paid(purchases: [Purchase], currency: Currency) -> Int {
  purchases.sum(purchase => purchase.paid.amount(currency))
}

// Whether the payments add up to an Int, in each currency.
pub spec fn is_countable(history: [Purchase]) -> Bool {
  every currency: Currency { total_paid(history, currency) <= Int.max_value() }
}

// Whether they still do with the savings.
pub spec fn is_countable_with_savings(character: Character) -> Bool {
  every currency: Currency {
    total_paid(character.history, currency) + character.savings.amount(currency) <= Int.max_value()
  }
}

// Whether the history has a technique that becomes `id`.
pub spec fn has_learned(update: Update, history: [Purchase], id: TechniqueId) -> Bool {
  any purchase in history { update.successor(purchase.technique) == id }
}

// Whether the player learned the technique, and listed every part of it that they learned.
pub spec fn is_for_sale(update: Update, character: Character, id: TechniqueId) -> Bool {
  has_learned(update, character.history, id) and every purchase in character.history {
    update.successor(purchase.technique) != id or character.for_sale.has(purchase.technique)
  }
}

// Whether the old tree requires the technique, directly or not, for one in the history. One that's
// in the history itself counts too.
pub spec fn was_required(old_tree: Tree, history: [Purchase], old_id: TechniqueId) -> Bool {
  every ids: Set<TechniqueId> {
    if old_tree.is_complete(ids) and (every purchase in history { ids.has(purchase.technique) }) {
      ids.has(old_id)
    }
  }
}

// Whether the technique is free for this player, whatever its price.
pub spec fn is_waived(update: Update, history: [Purchase], id: TechniqueId) -> Bool {
  was_skipped(update, history, id) or is_gift(update, history, id)
}

// Whether the new tree lists the technique as a gift, and the player hadn't learned it.
pub spec fn is_gift(update: Update, history: [Purchase], id: TechniqueId) -> Bool {
  update.new_tree.gifts.has(id) and not has_learned(update, history, id)
}

// Whether a technique that the history skipped becomes `id`, and none that it bought does.
pub spec fn was_skipped(update: Update, history: [Purchase], id: TechniqueId) -> Bool {
  not has_learned(update, history, id) and any old_id: TechniqueId {
    update.successor(old_id) == id and was_required(update.old_tree, history, old_id)
  }
}

// What the player paid for the techniques that become `id`.
pub spec fn paid_toward(
  update: Update,
  history: [Purchase],
  id: TechniqueId,
  currency: Currency,
) -> Int {
  history.sum(purchase => {
    if update.successor(purchase.technique) == id { purchase.paid.amount(currency) } else { 0 }
  })
}

// What counts as paid for a technique in the new build.
pub spec fn fair_charge(
  update: Update,
  history: [Purchase],
  id: TechniqueId,
  currency: Currency,
) -> Int {
  technique = update.new_tree.techniques.get(id) else return 0
  cost = technique.cost.amount(currency)
  if has_learned(update, history, id) {
    min(paid_toward(update, history, id, currency), cost)
  } else if is_waived(update, history, id) {
    0
  } else {
    cost
  }
}

pub type Holdings {
  // Each learned technique by its new id, with all that was paid toward it, in order of purchase.
  pub readonly learned: Map<TechniqueId, Price>,
  // The new ids of the steps that the player skipped.
  pub readonly skipped: Set<TechniqueId>,
  // All that was paid, even for techniques that are retired, plus the savings.
  pub readonly budget: Price,
  pub readonly savings: Price = Price {},
  // The new ids of the learned techniques that the player will give up.
  pub readonly for_sale: Set<TechniqueId> = Set(),
}
  claim every currency: Currency { total_of(@learned, currency) <= @budget.amount(currency) }

pub spec fn total_of(learned: Map<TechniqueId, Price>, currency: Currency) -> Int {
  learned.values().sum(paid => paid.amount(currency))
}

// What the player has if they make no offer.
pub fn Holdings.of(update: Update, history: [Purchase]) -> Holdings {
  proved require is_history_in(update.old_tree, history)
  claim never panics
  claim succeeds == is_countable(history)
  claim if succeeds {
    result.agrees_with(update, history) and result.has_no_offer()
  }

  claim if succeeds { update.new_tree.has_all(result.learned.keys()) }

  var learned = Map<TechniqueId, Price>(), budget = Price {}
  for at, purchase in history {
    invariant every currency: Currency { total_of(learned, currency) <= budget.amount(currency) }
    invariant are_payments_of(learned, update, history[..at])
    invariant every currency: Currency {
      budget.amount(currency) == total_paid(history[..at], currency)
    }

    budget = budget.checked_plus(purchase.paid) else fail CharacterError.payments_too_large
    id = update.successor(purchase.technique) else continue
    prove every currency: Currency {
      paid_toward(update, history[..at], id, currency) <= total_paid(history[..at], currency)
    }

    learned[id] = (learned.get(id) else Price {}).plus(purchase.paid)
  }

  Holdings { learned, skipped: find_skipped(update, history, learned), budget }
}

pub fn Holdings.with_offer(self, update: Update, character: Character) -> Holdings {
  proved require @agrees_with(update, character.history) and @has_no_offer()
  claim never panics
  claim succeeds == is_countable_with_savings(character)
  claim if succeeds {
    result.has_offer_of(update, character) and result.adds_offer_to(self)
  }

  budget = @budget.checked_plus(character.savings) else fail CharacterError.savings_too_large
  for_sale = find_for_sale(update, character)
  Holdings { ..self, budget, savings: character.savings, for_sale }
}

fn find_for_sale(update: Update, character: Character) -> Set<TechniqueId> {
  claim never panics
  claim every id: TechniqueId { result.has(id) == is_for_sale(update, character, id) }

  listed = Set.of(character.for_sale)
  var with_listed_part = Set<TechniqueId>(), with_unlisted_part = Set<TechniqueId>()
  for at, purchase in character.history {
    invariant every each: TechniqueId {
      (with_listed_part.has(each) or with_unlisted_part.has(each))
        == has_learned(update, character.history[..at], each)
    }

    invariant every each: TechniqueId {
      with_unlisted_part.has(each) == any done in character.history[..at] {
        update.successor(done.technique) == each and not character.for_sale.has(done.technique)
      }
    }

    id = update.successor(purchase.technique) else continue
    if listed.has(purchase.technique) {
      with_listed_part.add(id)
    } else {
      with_unlisted_part.add(id)
    }
  }

  with_listed_part.difference(with_unlisted_part)
}

fn find_skipped(
  update: Update,
  history: [Purchase],
  learned: Map<TechniqueId, Price>,
) -> Set<TechniqueId> {
  proved require is_history_in(update.old_tree, history)
  proved require every id: TechniqueId { learned.has(id) == has_learned(update, history, id) }
  claim never panics
  claim every id: TechniqueId { result.has(id) == was_skipped(update, history, id) }

  required = Build.empty(update.old_tree).route_to_all(history.map(purchase => purchase.technique))
  prove every old_id: TechniqueId {
    required.has(old_id) == was_required(update.old_tree, history, old_id)
  }

  var skipped = Set<TechniqueId>()
  for old_id in required {
    invariant every each: TechniqueId {
      skipped.has(each)
        == (not learned.has(each)
          and any done in required { not _rest.has(done) and update.successor(done) == each })
    }

    if update.successor(old_id) is some(id) and not learned.has(id) { skipped.add(id) }
  }

  skipped
}

pub spec fn Holdings.agrees_with(self, update: Update, history: [Purchase]) -> Bool {
  are_payments_of(@learned, update, history)
    and (every id: TechniqueId { @skipped.has(id) == was_skipped(update, history, id) })
    and every currency: Currency {
      @budget.amount(currency) == total_paid(history, currency) + @savings.amount(currency)
    }
}

pub spec fn Holdings.has_no_offer(self) -> Bool {
  @for_sale.is_empty() and every currency: Currency { @savings.amount(currency) == 0 }
}

pub spec fn Holdings.has_offer_of(self, update: Update, character: Character) -> Bool {
  @agrees_with(update, character.history)
    and (every id: TechniqueId { @for_sale.has(id) == is_for_sale(update, character, id) })
    and every currency: Currency {
      @savings.amount(currency) == character.savings.amount(currency)
    }
}

pub spec fn Holdings.adds_offer_to(self, before_offer: Holdings) -> Bool {
  identical(@learned, before_offer.learned)
    and identical(@skipped, before_offer.skipped)
    and before_offer.has_no_offer()
    and every currency: Currency {
      @budget.amount(currency) == before_offer.budget.amount(currency) + @savings.amount(currency)
    }
}

spec fn are_payments_of(
  learned: Map<TechniqueId, Price>,
  update: Update,
  history: [Purchase],
) -> Bool {
  (every id: TechniqueId { learned.has(id) == has_learned(update, history, id) })
    and every id: TechniqueId {
      every currency: Currency {
        paid_toward(update, history, id, currency)
          == if learned.get(id) is some(paid) { paid.amount(currency) } else { 0 }
      }
    }
}

// How much of the budget a technique takes up in the new build. One that the player has learned
// takes what they paid for it or its new cost, whichever is less, and a gift or one that they
// skipped takes nothing.
pub fn Holdings.charge(self, tree: Tree, id: TechniqueId) -> Price {
  claim every currency: Currency { result.amount(currency) == @charge_in(tree, id, currency) }

  cost = tree.techniques[id].cost
  if @learned.get(id) is some(paid) { return paid.capped_at(cost) }
  if @waives(tree, id) { Price {} } else { cost }
}

// Whether a step is free for this player, whatever its price.
pub fn Holdings.waives(self, tree: Tree, step: TechniqueId) -> Bool {
  @skipped.has(step) or tree.gifts.has(step)
}

pub spec fn Holdings.charge_in(self, tree: Tree, id: TechniqueId, currency: Currency) -> Int {
  claim result >= 0

  technique = tree.techniques.get(id) else return 0
  cost = technique.cost.amount(currency)
  if @learned.get(id) is some(paid) { return min(paid.amount(currency), cost) }
  if @waives(tree, id) { 0 } else { cost }
}

pub fn Holdings.total_charge(self, tree: Tree, ids: Set<TechniqueId>) -> Price {
  proved require every id in ids { tree.techniques.has(id) }
  claim never panics
  claim every currency: Currency {
    result.amount(currency) == @total_charge_in(tree, ids.keys(), currency)
  }

  var total = Price {}
  for at in 0..ids.size {
    invariant every currency: Currency {
      total.amount(currency) == @total_charge_in(tree, ids.keys()[..at], currency)
    }

    proof charges_fit(self, tree, ids.keys()[..at + 1])
    total = total.plus(@charge(tree, ids.key_at(at)))
  }

  total
}

pub spec fn Holdings.total_charge_in(
  self,
  tree: Tree,
  ids: [TechniqueId],
  currency: Currency,
) -> Int {
  ids.sum(id => @charge_in(tree, id, currency))
}

// Whether having the technique in the new build takes a purchase.
pub fn Holdings.must_buy(self, tree: Tree, id: TechniqueId) -> Bool {
  @must_buy_without_gifts(tree, id) and not tree.gifts.has(id)
}

pub fn Holdings.must_buy_without_gifts(self, tree: Tree, id: TechniqueId) -> Bool {
  not @learned.has(id)
    and not @skipped.has(id)
    and not (tree.techniques.get(id) is some(technique) and technique.cost.is_free())
}

// Whether each of these is learned, skipped, a gift or free.
pub spec fn Holdings.buys_nothing(self, tree: Tree, ids: Set<TechniqueId>) -> Bool {
  every id in ids { not @must_buy(tree, id) }
}

// Whether each of these is learned, skipped or free.
pub spec fn Holdings.buys_nothing_without_gifts(self, tree: Tree, ids: Set<TechniqueId>) -> Bool {
  every id in ids { not @must_buy_without_gifts(tree, id) }
}

// Whether the technique is protected: it isn't for sale, and would need nothing bought even without
// gifts. If a gift could protect it, its refund could no longer pay for a higher priority.
pub spec fn Holdings.protects(self, tree: Tree, id: TechniqueId) -> Bool {
  not @for_sale.has(id) and any ids: Set<TechniqueId> {
    tree.is_complete(ids) and ids.has(id) and @buys_nothing_without_gifts(tree, ids)
  }
}

pub spec fn Holdings.can_afford(self, tree: Tree, ids: Set<TechniqueId>) -> Bool {
  every currency: Currency {
    @total_charge_in(tree, ids.keys(), currency) <= @budget.amount(currency)
  }
}

pub proof fn charges_agree(update: Update, history: [Purchase], holdings: Holdings) {
  require holdings.agrees_with(update, history)
  claim every id: TechniqueId {
    every currency: Currency {
      holdings.charge_in(update.new_tree, id, currency)
        == fair_charge(update, history, id, currency)
    }
  }
}

proof fn charges_fit(holdings: Holdings, tree: Tree, ids: [TechniqueId]) {
  require ids.all_distinct(id => id) and every id in ids { tree.techniques.has(id) }
  claim every currency: Currency {
    holdings.total_charge_in(tree, ids, currency) <= Int.max_value()
  }

  costs_fit(tree, ids)
}
