// Carries what is proved of a plan over to the conversion that is made from it.
part of conversion

spec fn lists_once(purchases: [Purchase], ids: Set<TechniqueId>) -> Bool {
  (every purchase in purchases { ids.has(purchase.technique) })
    and (every id in ids {
      any purchase in purchases { purchase.technique == id }
    })
    and every at, purchase in purchases {
      every earlier in 0..at { purchases[earlier].technique != purchase.technique }
    }
}

proof fn is_legal_too(conversion: Conversion, build: Build) {
  require lists_once(conversion.build, build.techniques)
  claim conversion.is_legal(build.tree)
}

proof fn keeps_the_same(
  conversion: Conversion,
  update: Update,
  character: Character,
  holdings: Holdings,
  plan: Plan,
  ranked: [TechniqueId],
) {
  spec history = character.history

  require holdings.has_offer_of(update, character)
    and plan.is_fair(update.new_tree, holdings, ranked)
  require every id: TechniqueId { ranked.has(id) == has_learned(update, history, id) }
  require lists_once(conversion.build, plan.build.techniques)

  claim conversion.keeps_what_stands(update, character)
  claim conversion.keeps_all_it_can(update, character)
  claim conversion.buys_only_what_is_needed(update, history)

  charges_agree(update, history, holdings)
  prove every id: TechniqueId { conversion.has(id) == plan.build.techniques.has(id) }
  prove every ids: Set<TechniqueId> {
    if needs_nothing_bought(update, history, ids) {
      every id in ids { not holdings.must_buy(update.new_tree, id) }
    }
  }

  prove every ids: Set<TechniqueId> {
    if conversion.has_no_rival_of(update.new_tree, ids) { plan.build.admits(ids) }
  }

  prove every ids: Set<TechniqueId> {
    if is_affordable(update, character, ids) { holdings.can_afford(update.new_tree, ids) }
  }

  prove every ids: Set<TechniqueId> {
    conversion.is_within(ids) == ids.has_all(plan.build.techniques)
  }
}

proof fn lists_the_same(
  conversion: Conversion,
  update: Update,
  character: Character,
  build: Set<TechniqueId>,
  unspent: Price,
) {
  spec history = character.history

  require lists_once(conversion.build, build) and conversion.leaves(unspent, character.savings)
  require every change in conversion.changes { is_true(change, update, history, build.keys()) }
  require lists_every_loss(conversion.changes, update, history, build.keys())
  require lists_every_gain(conversion.changes, update, history, build.keys())
  require every change in conversion.changes {
    has_true_reason(change, update, history, build.keys(), unspent)
  }

  claim conversion.lists_what_changed(update, history)
  claim conversion.gives_true_reasons(update, character)

  prove every id: TechniqueId { conversion.ids().has(id) == build.keys().has(id) }
  prove every change in conversion.changes {
    has_true_reason(change, update, history, conversion.ids(), unspent)
  }
}

proof fn follows_the_same(
  conversion: Conversion,
  update: Update,
  character: Character,
  holdings: Holdings,
  build: Build,
) {
  require holdings.has_offer_of(update, character) and identical(build.tree, update.new_tree)
  require lists_once(conversion.build, build.techniques)
  require spends_by_priority(build, update, character, holdings)
  claim conversion.follows_priorities(update, character)

  (tree, history) = (update.new_tree, character.history)
  charges_agree(update, history, holdings)
  prove every id: TechniqueId {
    if needs_a_step(update, history, id) { not stands(tree, holdings, id) }
  }

  prove every ids: Set<TechniqueId> {
    if is_affordable(update, character, ids) { holdings.can_afford(tree, ids) }
  }
}

// With the same prerequisites as before, all that the history needs was either bought or skipped.
proof fn repricing_needs_no_step(
  conversion: Conversion,
  update: Update,
  character: Character,
  holdings: Holdings,
) {
  spec history = character.history

  require is_history_in(update.old_tree, history) and holdings.has_offer_of(update, character)
  require conversion.keeps_all_it_can(update, character)
  require conversion.buys_only_what_is_needed(update, history)
  require conversion.charges_fairly(update, history)

  claim conversion.survives_repricing(update, history)

  if not (keeps_its_shape(update) and has_no_clash(update, history)) { return }
  required = update.old_tree.ids_where(id => {
    update.old_tree.techniques.has(id) and (holdings.learned.has(id) or holdings.waived.has(id))
  })

  prove every id: TechniqueId { has_learned(update, history, id) == has_bought(history, id) }
  learned_or_waived_was_required(update, history, required)
  required_is_complete(update, history, required)
  required_is_least(update, history, required)
  prove needs_nothing_bought(update, history, required)
  prove conversion.keeps_only(update, history, required)
  prove conversion.is_within(required)
  prove update.new_tree.is_compatible(required)
  prove buys_nothing(update.new_tree, holdings, required)
  unbought_is_affordable(update.new_tree, holdings, required)
  affordable_either_way(update, character, holdings, required)
  prove conversion.has_all_learned(update, history, required)
}

proof fn affordable_either_way(
  update: Update,
  character: Character,
  holdings: Holdings,
  ids: Set<TechniqueId>,
) {
  require holdings.has_offer_of(update, character) and holdings.can_afford(update.new_tree, ids)
  claim is_affordable(update, character, ids)

  charges_agree(update, character.history, holdings)
}

// Whether these are just the history's techniques, with all of their prerequisites.
spec fn are_the_required(tree: Tree, history: [Purchase], ids: Set<TechniqueId>) -> Bool {
  every id: TechniqueId {
    ids.has(id) == (tree.techniques.has(id) and was_required(tree, history, id))
  }
}

proof fn learned_or_waived_was_required(
  update: Update,
  history: [Purchase],
  ids: Set<TechniqueId>,
) {
  require is_history_in(update.old_tree, history) and keeps_its_shape(update)
  require every id: TechniqueId {
    ids.has(id)
      == (update.old_tree.techniques.has(id)
        and (has_learned(update, history, id) or is_waived(update, history, id)))
  }

  claim are_the_required(update.old_tree, history, ids)
}

proof fn required_is_complete(update: Update, history: [Purchase], required: Set<TechniqueId>) {
  require keeps_its_shape(update) and are_the_required(update.old_tree, history, required)
  claim update.new_tree.is_complete(required)

  prerequisites_are_in(update.old_tree)
  prove update.old_tree.is_complete(required)
}

// A build that's complete in the new tree has all that the old tree required for its techniques.
proof fn required_is_least(update: Update, history: [Purchase], required: Set<TechniqueId>) {
  require is_history_in(update.old_tree, history) and keeps_its_shape(update)
  require are_the_required(update.old_tree, history, required)
  claim every ids: Set<TechniqueId> {
    if update.new_tree.is_complete(ids)
        and (every purchase in history { ids.has(purchase.technique) }) {
      ids.has_all(required)
    }
  } by {
    old_part = update.old_tree.ids_where(id => update.old_tree.techniques.has(id) and ids.has(id))
    prerequisites_are_in(update.old_tree)
    prove every id: TechniqueId {
      old_part.has(id) == (update.old_tree.techniques.has(id) and ids.has(id))
    }

    prove update.old_tree.is_complete(old_part)
    prove every purchase in history { old_part.has(purchase.technique) }
    prove old_part.has_all(required)
  }
}

proof fn sells_the_same(
  conversion: Conversion,
  update: Update,
  character: Character,
  holdings: Holdings,
) {
  require holdings.has_offer_of(update, character)
  require every change in conversion.changes { reports_sale(change, update.new_tree, holdings) }
  claim conversion.sells_only_what_was_offered(update, character)

  prove every ids: Set<TechniqueId> {
    needs_nothing_bought(update, character.history, ids)
      == (update.new_tree.is_complete(ids) and buys_nothing(update.new_tree, holdings, ids))
  }
}

// The techniques that `convert` plans before it looks at the offer.
fn usual_build(update: Update, character: Character, paid: Holdings) -> Set<TechniqueId> {
  proved require character.fits(update.old_tree) and paid.agrees_with(update, character.history)

  best_plan(update, character.without_offer(), paid).build.techniques
}

spec fn Conversion.improves_on(
  self,
  usual: Set<TechniqueId>,
  update: Update,
  character: Character,
) -> Bool {
  lists_once(@build, usual)
    or (not offers_nothing(update, character)
      and is_better(@ids(), usual.keys(), update, character))
}

proof fn improves_the_same(
  conversion: Conversion,
  update: Update,
  character: Character,
  build: Set<TechniqueId>,
  usual: Set<TechniqueId>,
) {
  require lists_once(conversion.build, build)
  require is_better_or_same(build.keys(), usual.keys(), update, character)
  require if offers_nothing(update, character) { build.keys() == usual.keys() }
  claim conversion.improves_on(usual, update, character)

  counts_the_same(conversion, update, character, build)
  prove if build.keys() == usual.keys() {
    every id: TechniqueId { build.has(id) == usual.has(id) }
  }
}

proof fn counts_the_same(
  conversion: Conversion,
  update: Update,
  character: Character,
  build: Set<TechniqueId>,
) {
  require lists_once(conversion.build, build)
  claim every tier: Int {
    count_in_tier(conversion.ids(), update, character, tier)
      == count_in_tier(build.keys(), update, character, tier)
  } by {
    part_counts_no_more(conversion.ids(), build.keys(), update, character, tier)
    part_counts_no_more(build.keys(), conversion.ids(), update, character, tier)
  }
}
