// Carries what is proved of a plan over to the conversion that is made from it.
part of conversion

// `plan` is the decision's plan, with the gifts added.
proof fn guarantees_follow(
  conversion: Conversion,
  update: Update,
  character: Character,
  holdings: Holdings,
  ranks: Ranks,
  decision: Decision,
  plan: Plan,
) {
  spec history = character.history
  spec before_gifts = decision.plan.build

  require is_history_in(update.old_tree, history)
  require holdings.has_offer_of(update, character) and ranks.agree_with(update, character)
  require serves_ranks(decision.plan, update.new_tree, holdings, ranks)
  require is_fair_with_gifts(plan, before_gifts, update.new_tree, holdings)
  require has_all_givable(plan.build, before_gifts, holdings, update.new_tree.gifts.keys())
  require has_all_protected(plan.build, holdings, holdings.learned.keys())
  require lists_once(conversion.build, plan.build.techniques)
  require conversion.charges_fairly(update, history)
    and conversion.leaves(plan.unspent, character.savings)
  require gives_account(
    conversion.changes,
    update,
    history,
    plan.build.techniques.keys(),
    plan.unspent,
  )
  require every change in conversion.changes { blames_only(change, before_gifts.techniques) }
  require every change in conversion.changes {
    has_right_kind_of_reason(change, update.new_tree, holdings, decision.takes_offer)
  }

  claim conversion.is_legal(update.new_tree)
  claim conversion.keeps_what_is_protected(update, character)
  claim conversion.keeps_all_it_can(update, character)
  claim conversion.buys_only_what_is_needed(update, history)
  claim conversion.survives_repricing(update, history)
  claim conversion.yields_to_no_lower_rank(update, character)
  claim conversion.follows_priorities(update, character)
  claim conversion.records_what_steps_cost()
  claim conversion.charges_for_no_gift(update, history)
  claim conversion.blames_no_gift(update, history)
  claim conversion.gifts_bar_nothing(update, history)
  claim conversion.gives_all_it_can(update, history)
  claim conversion.lists_what_changed(update, history)
  claim conversion.gives_true_reasons(update, character)
  claim conversion.gives_the_right_kind_of_reason(update, character)
  claim if decision.takes_offer {
    conversion.hides_no_sale(update, character)
  } else {
    conversion.sells_nothing()
  }

  build = plan.build
  listed_build_is_legal(conversion, build)
  protected_are_kept(conversion, update, character, holdings, build)
  nothing_could_be_put_back(conversion, update, character, holdings, decision.plan)

  keeping_more_respects_ranks(build, before_gifts, holdings, ranks)
  no_lower_rank_wins(conversion, update, character, holdings, ranks, build)
  keeping_more_spends_by_rank(build, before_gifts, holdings, ranks)
  no_trade_up_is_missed(conversion, update, character, holdings, ranks, build)

  no_gift_is_blamed(conversion, update, history, holdings, before_gifts)
  no_gift_bars_buying_back(conversion, update, history, holdings, before_gifts, build)
  adds_just_steps_and_gifts(conversion, update, history, holdings, before_gifts, build)
  repricing_needs_no_step(conversion, update, character, holdings)

  changes_are_true(conversion, update, character, build.techniques, plan.unspent)
  steps_count_as_told(conversion, update, history)
  reasons_are_of_the_right_kind(conversion, update, character, holdings, decision.takes_offer)
}

spec fn lists_once(purchases: [Purchase], ids: Set<TechniqueId>) -> Bool {
  (every purchase in purchases { ids.has(purchase.technique) })
    and (every id in ids {
      any purchase in purchases { purchase.technique == id }
    })
    and every at, purchase in purchases {
      every earlier in 0..at { purchases[earlier].technique != purchase.technique }
    }
}

proof fn listed_build_is_legal(conversion: Conversion, build: Build) {
  require lists_once(conversion.build, build.techniques)
  claim conversion.is_legal(build.tree)
}

proof fn protected_are_kept(
  conversion: Conversion,
  update: Update,
  character: Character,
  holdings: Holdings,
  build: Build,
) {
  spec history = character.history

  require holdings.has_offer_of(update, character) and identical(build.tree, update.new_tree)
  require has_all_protected(build, holdings, holdings.learned.keys())
  require lists_once(conversion.build, build.techniques)

  claim conversion.keeps_what_is_protected(update, character)

  prove every id: TechniqueId {
    holdings.learned.keys().has(id) == has_learned(update, history, id)
  }

  prove every id: TechniqueId { conversion.has(id) == build.techniques.has(id) }
  prove every ids: Set<TechniqueId> {
    if needs_nothing_bought_or_given(update, history, ids) {
      holdings.buys_nothing_without_gifts(update.new_tree, ids)
    }
  }

  prove every ids: Set<TechniqueId> {
    if conversion.has_no_rival_of(update.new_tree, ids) { build.admits(ids) }
  }
}

proof fn nothing_could_be_put_back(
  conversion: Conversion,
  update: Update,
  character: Character,
  holdings: Holdings,
  chosen: Plan,
) {
  spec history = character.history

  require holdings.has_offer_of(update, character)
    and chosen.is_fair(update.new_tree, holdings, holdings.learned.keys())
  require every id in chosen.build.techniques { conversion.has(id) }

  claim conversion.keeps_all_it_can(update, character)

  charges_agree(update, history, holdings)
  prove every ids: Set<TechniqueId> {
    if is_affordable(update, character, ids) { holdings.can_afford(update.new_tree, ids) }
  }

  kept_need_the_plan(conversion, update, history, holdings, chosen.build)
  prove every ids: Set<TechniqueId> {
    if update.new_tree.is_legal(ids)
        and ids.has_all(chosen.build.techniques)
        and holdings.can_afford(update.new_tree, ids) {
      conversion.has_all_learned(update, history, ids)
    }
  } by {
    prove every id: TechniqueId {
      holdings.learned.keys().has(id) == has_learned(update, history, id)
    }
  }
}

// Any build with the kept techniques has all that was planned for them.
proof fn kept_need_the_plan(
  conversion: Conversion,
  update: Update,
  history: [Purchase],
  holdings: Holdings,
  before_gifts: Build,
) {
  require every id: TechniqueId { holdings.learned.has(id) == has_learned(update, history, id) }
  require identical(before_gifts.tree, update.new_tree)
    and is_lean(before_gifts, holdings.learned.keys())
  require every id in before_gifts.techniques { conversion.has(id) }
  claim every ids: Set<TechniqueId> {
    if update.new_tree.is_complete(ids) and conversion.keeps_only(update, history, ids) {
      ids.has_all(before_gifts.techniques)
    }
  }
}

proof fn no_lower_rank_wins(
  conversion: Conversion,
  update: Update,
  character: Character,
  holdings: Holdings,
  ranks: Ranks,
  build: Build,
) {
  require holdings.has_offer_of(update, character) and identical(build.tree, update.new_tree)
  require lists_once(conversion.build, build.techniques)
  require ranks.agree_with(update, character)
  require respects_ranks(build, holdings, holdings.learned.keys(), ranks)
  claim conversion.yields_to_no_lower_rank(update, character)

  prove every id: TechniqueId { conversion.has(id) == build.techniques.has(id) }
  prove every id: TechniqueId {
    if is_protected(update, character, id) { holdings.protects(update.new_tree, id) }
  }
}

proof fn no_trade_up_is_missed(
  conversion: Conversion,
  update: Update,
  character: Character,
  holdings: Holdings,
  ranks: Ranks,
  build: Build,
) {
  require holdings.has_offer_of(update, character) and identical(build.tree, update.new_tree)
  require lists_once(conversion.build, build.techniques)
  require ranks.agree_with(update, character) and spends_by_rank(build, holdings, ranks)
  claim conversion.follows_priorities(update, character)

  (tree, history) = (update.new_tree, character.history)
  what_outranks_is_above(ranks, update, character)
  charges_agree(update, history, holdings)
  prove every id: TechniqueId {
    if holdings.protects(tree, id) { is_protected(update, character, id) }
  }

  prove every ids: Set<TechniqueId> {
    if is_affordable(update, character, ids) { holdings.can_afford(tree, ids) }
  }
}

proof fn no_gift_is_blamed(
  conversion: Conversion,
  update: Update,
  history: [Purchase],
  holdings: Holdings,
  before_gifts: Build,
) {
  require every id: TechniqueId { holdings.learned.has(id) == has_learned(update, history, id) }
  require identical(before_gifts.tree, update.new_tree)
    and is_lean(before_gifts, holdings.learned.keys())
  require every id in before_gifts.techniques { conversion.has(id) }
  require every change in conversion.changes { blames_only(change, before_gifts.techniques) }
  claim conversion.blames_no_gift(update, history)

  kept_need_the_plan(conversion, update, history, holdings, before_gifts)
}

proof fn no_gift_bars_buying_back(
  conversion: Conversion,
  update: Update,
  history: [Purchase],
  holdings: Holdings,
  before_gifts: Build,
  build: Build,
) {
  spec tree = update.new_tree

  require every id: TechniqueId { holdings.learned.has(id) == has_learned(update, history, id) }
  require identical(before_gifts.tree, tree) and is_lean(before_gifts, holdings.learned.keys())
  require adds_gifts_to(build, before_gifts, holdings)
    and shuts_nothing_out(build, before_gifts, holdings)
  require lists_once(conversion.build, build.techniques)

  claim conversion.gifts_bar_nothing(update, history)
  claim every id: TechniqueId {
    if shuts_out(before_gifts, holdings, id) {
      conversion.would_be_shut_out_by(id, update, history)
    }
  }

  prove every id: TechniqueId { conversion.has(id) == build.techniques.has(id) }
  prove every lost: TechniqueId {
    if holdings.learned.has(lost) and could_rejoin(before_gifts, lost) {
      not conversion.has(lost) and not conversion.bars(tree, lost)
    }
  }

  prove every lost: TechniqueId {
    if tree.bars(before_gifts.techniques, lost) {
      conversion.keeps_one_at_odds_with(lost, update, history)
    }
  } by {
    a_goal_bars_it(before_gifts, holdings.learned.keys(), lost)
  }
}

proof fn adds_just_steps_and_gifts(
  conversion: Conversion,
  update: Update,
  history: [Purchase],
  holdings: Holdings,
  before_gifts: Build,
  build: Build,
) {
  require holdings.agrees_with(update, history) and identical(build.tree, update.new_tree)
  require is_lean(before_gifts, holdings.learned.keys())
    and adds_gifts_to(build, before_gifts, holdings)
  require has_all_givable(build, before_gifts, holdings, build.tree.gifts.keys())
  require every id: TechniqueId {
    if shuts_out(before_gifts, holdings, id) {
      conversion.would_be_shut_out_by(id, update, history)
    }
  }

  require lists_once(conversion.build, build.techniques)
    and conversion.charges_fairly(update, history)

  claim conversion.charges_for_no_gift(update, history)
  claim conversion.gives_all_it_can(update, history)
  claim conversion.buys_only_what_is_needed(update, history)

  prove every id: TechniqueId { conversion.has(id) == build.techniques.has(id) }
  prove every id: TechniqueId {
    comes_free(update.new_tree, holdings, id) == is_free_step(update, history, id)
  }

  prove every purchase in conversion.build {
    if is_free_step(update, history, purchase.technique) { purchase.paid.is_free() }
  }

  prove every ids: Set<TechniqueId> { conversion.is_within(ids) == ids.has_all(build.techniques) }

  kept_need_the_plan(conversion, update, history, holdings, before_gifts)
}

// With the same prerequisites as before, all that the history needs was either bought or skipped.
proof fn repricing_needs_no_step(
  conversion: Conversion,
  update: Update,
  character: Character,
  holdings: Holdings,
) {
  spec history = character.history

  require is_history_in(update.old_tree, history) and holdings.has_offer_of(update, character)
  require conversion.keeps_all_it_can(update, character)
  require conversion.buys_only_what_is_needed(update, history)
  require conversion.charges_fairly(update, history)

  claim conversion.survives_repricing(update, history)

  if not (keeps_its_shape(update) and has_no_clash(update, history)) { return }
  required = update.old_tree.ids_where(id => {
    update.old_tree.techniques.has(id) and was_required(update.old_tree, history, id)
  })

  prove are_the_required(update.old_tree, history, required)
  prove every id: TechniqueId { has_learned(update, history, id) == has_bought(history, id) }
  required_is_complete(update, history, required)
  required_is_least(update, history, required)
  prove needs_nothing_bought(update, history, required)
  prove conversion.keeps_only(update, history, required)
  prove update.new_tree.is_compatible(required)
  prove holdings.buys_nothing(update.new_tree, required)
  unbought_is_affordable(update.new_tree, holdings, required)
  affordable_either_way(update, character, holdings, required)
  prove conversion.has_all_learned(update, history, required)
}

proof fn affordable_either_way(
  update: Update,
  character: Character,
  holdings: Holdings,
  ids: Set<TechniqueId>,
) {
  require holdings.has_offer_of(update, character) and holdings.can_afford(update.new_tree, ids)
  claim is_affordable(update, character, ids)

  charges_agree(update, character.history, holdings)
}

// Whether these are just the history's techniques, with all of their prerequisites.
spec fn are_the_required(tree: Tree, history: [Purchase], ids: Set<TechniqueId>) -> Bool {
  every id: TechniqueId {
    ids.has(id) == (tree.techniques.has(id) and was_required(tree, history, id))
  }
}

proof fn required_is_complete(update: Update, history: [Purchase], required: Set<TechniqueId>) {
  require keeps_its_shape(update) and are_the_required(update.old_tree, history, required)
  claim update.new_tree.is_complete(required)

  prerequisites_are_in(update.old_tree)
  prove update.old_tree.is_complete(required)
}

// A build that's complete in the new tree has all that the old tree required for its techniques.
proof fn required_is_least(update: Update, history: [Purchase], required: Set<TechniqueId>) {
  require is_history_in(update.old_tree, history) and keeps_its_shape(update)
  require are_the_required(update.old_tree, history, required)
  claim every ids: Set<TechniqueId> {
    if update.new_tree.is_complete(ids)
        and (every purchase in history { ids.has(purchase.technique) }) {
      ids.has_all(required)
    }
  } by {
    old_part = update.old_tree.ids_where(id => update.old_tree.techniques.has(id) and ids.has(id))
    prerequisites_are_in(update.old_tree)
    prove every id: TechniqueId {
      old_part.has(id) == (update.old_tree.techniques.has(id) and ids.has(id))
    }

    prove update.old_tree.is_complete(old_part)
    prove every purchase in history { old_part.has(purchase.technique) }
    prove old_part.has_all(required)
  }
}

spec fn gives_account(
  changes: [Change],
  update: Update,
  history: [Purchase],
  build: [TechniqueId],
  unspent: Price,
) -> Bool {
  lists_every_loss(changes, update, history, build)
    and lists_every_gain(changes, update, history, build)
    and (every change in changes { is_true(change, update, history, build) })
    and every change in changes { has_true_reason(change, update, history, build, unspent) }
}

proof fn changes_are_true(
  conversion: Conversion,
  update: Update,
  character: Character,
  build: Set<TechniqueId>,
  unspent: Price,
) {
  spec history = character.history

  require lists_once(conversion.build, build) and conversion.leaves(unspent, character.savings)
  require gives_account(conversion.changes, update, history, build.keys(), unspent)

  claim conversion.lists_what_changed(update, history)
  claim conversion.gives_true_reasons(update, character)

  prove every id: TechniqueId { conversion.ids().has(id) == build.keys().has(id) }
  prove every change in conversion.changes {
    has_true_reason(change, update, history, conversion.ids(), unspent)
  } by {
    reason_holds_in_any_order(change, update, history, build.keys(), conversion.ids(), unspent)
  }
}

proof fn reason_holds_in_any_order(
  change: Change,
  update: Update,
  history: [Purchase],
  build: [TechniqueId],
  reordered: [TechniqueId],
  unspent: Price,
) {
  require every id: TechniqueId { reordered.has(id) == build.has(id) }
  require has_true_reason(change, update, history, build, unspent)
  claim has_true_reason(change, update, history, reordered, unspent)
}

proof fn steps_count_as_told(conversion: Conversion, update: Update, history: [Purchase]) {
  require conversion.charges_fairly(update, history)
    and conversion.lists_what_changed(update, history)
  claim conversion.records_what_steps_cost()
}

proof fn reasons_are_of_the_right_kind(
  conversion: Conversion,
  update: Update,
  character: Character,
  holdings: Holdings,
  takes_offer: Bool,
) {
  require holdings.has_offer_of(update, character)
  require every change in conversion.changes {
    has_right_kind_of_reason(change, update.new_tree, holdings, takes_offer)
  }

  claim conversion.gives_the_right_kind_of_reason(update, character)
  claim if takes_offer {
    conversion.hides_no_sale(update, character)
  } else {
    conversion.sells_nothing()
  }

  prove every ids: Set<TechniqueId> {
    needs_nothing_bought(update, character.history, ids)
      == (update.new_tree.is_complete(ids) and holdings.buys_nothing(update.new_tree, ids))
  }
}
