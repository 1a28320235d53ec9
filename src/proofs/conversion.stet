// Carries what is proved of a plan over to the conversion that is made from it.
part of conversion

spec fn lists_once(purchases: [Purchase], ids: Set<TechniqueId>) -> Bool {
  (every purchase in purchases { ids.has(purchase.technique) })
    and (every id in ids {
      any purchase in purchases { purchase.technique == id }
    })
    and every at, purchase in purchases {
      every earlier in 0..at { purchases[earlier].technique != purchase.technique }
    }
}

proof fn is_legal_too(conversion: Conversion, build: Build) {
  require lists_once(conversion.build, build.techniques)
  claim conversion.is_legal(build.tree)
}

proof fn stands_the_same(
  conversion: Conversion,
  update: Update,
  character: Character,
  holdings: Holdings,
  build: Build,
) {
  spec history = character.history

  require holdings.has_offer_of(update, character) and identical(build.tree, update.new_tree)
  require has_all_protected(build, holdings, holdings.learned.keys())
  require lists_once(conversion.build, build.techniques)

  claim conversion.keeps_what_is_protected(update, character)

  prove every id: TechniqueId {
    holdings.learned.keys().has(id) == has_learned(update, history, id)
  }

  prove every id: TechniqueId { conversion.has(id) == build.techniques.has(id) }
  prove every ids: Set<TechniqueId> {
    if needs_nothing_bought_or_given(update, history, ids) {
      holdings.buys_nothing_without_gifts(update.new_tree, ids)
    }
  }

  prove every ids: Set<TechniqueId> {
    if conversion.has_no_rival_of(update.new_tree, ids) { build.admits(ids) }
  }
}

proof fn keeps_the_same(
  conversion: Conversion,
  update: Update,
  character: Character,
  holdings: Holdings,
  planned: Plan,
) {
  spec history = character.history

  require holdings.has_offer_of(update, character)
    and planned.is_fair(update.new_tree, holdings, holdings.learned.keys())
  require every id in planned.build.techniques { conversion.has(id) }

  claim conversion.keeps_all_it_can(update, character)

  charges_agree(update, history, holdings)
  prove every ids: Set<TechniqueId> {
    if is_affordable(update, character, ids) { holdings.can_afford(update.new_tree, ids) }
  }

  kept_need_the_plan(conversion, update, history, holdings, planned.build)
  prove every ids: Set<TechniqueId> {
    if update.new_tree.is_legal(ids)
        and ids.has_all(planned.build.techniques)
        and holdings.can_afford(update.new_tree, ids) {
      conversion.has_all_learned(update, history, ids)
    }
  } by {
    prove every id in holdings.learned.keys() {
      planned.build.techniques.has(id) or not ids.has(id)
    }

    prove every id: TechniqueId {
      holdings.learned.keys().has(id) == has_learned(update, history, id)
    }
  }
}

// Any build with the kept techniques has all that was planned for them.
proof fn kept_need_the_plan(
  conversion: Conversion,
  update: Update,
  history: [Purchase],
  holdings: Holdings,
  planned: Build,
) {
  require every id: TechniqueId { holdings.learned.has(id) == has_learned(update, history, id) }
  require identical(planned.tree, update.new_tree) and is_lean(planned, holdings.learned.keys())
  require every id in planned.techniques { conversion.has(id) }
  claim every ids: Set<TechniqueId> {
    if update.new_tree.is_complete(ids) and conversion.keeps_only(update, history, ids) {
      ids.has_all(planned.techniques)
    }
  }
}

proof fn steps_cost_the_same(conversion: Conversion, update: Update, history: [Purchase]) {
  require conversion.charges_fairly(update, history)
    and conversion.lists_what_changed(update, history)
  claim conversion.records_what_steps_cost()
}

proof fn bars_the_same(
  conversion: Conversion,
  update: Update,
  history: [Purchase],
  holdings: Holdings,
  planned: Build,
  build: Build,
) {
  spec tree = update.new_tree

  require every id: TechniqueId { holdings.learned.has(id) == has_learned(update, history, id) }
  require identical(planned.tree, tree) and is_lean(planned, holdings.learned.keys())
  require adds_gifts_to(build, planned, holdings) and shuts_nothing_out(build, planned, holdings)
  require lists_once(conversion.build, build.techniques)

  claim conversion.gifts_bar_nothing(update, history)
  claim every id: TechniqueId {
    if shuts_out(planned, holdings, id) { conversion.would_be_shut_out_by(id, update, history) }
  }

  prove every id: TechniqueId { conversion.has(id) == build.techniques.has(id) }
  prove every lost: TechniqueId {
    if holdings.learned.has(lost) and could_rejoin(planned, lost) {
      not conversion.has(lost) and not conversion.bars(tree, lost)
    }
  }

  prove every lost: TechniqueId {
    if tree.bars(planned.techniques, lost) {
      conversion.keeps_one_at_odds_with(lost, update, history)
    }
  } by {
    a_goal_bars_it(planned, holdings.learned.keys(), lost)
  }
}

proof fn blames_the_same(
  conversion: Conversion,
  update: Update,
  history: [Purchase],
  holdings: Holdings,
  planned: Build,
) {
  require every id: TechniqueId { holdings.learned.has(id) == has_learned(update, history, id) }
  require identical(planned.tree, update.new_tree) and is_lean(planned, holdings.learned.keys())
  require every id in planned.techniques { conversion.has(id) }
  require every change in conversion.changes { blames_only(change, planned.techniques) }
  claim conversion.blames_no_gift(update, history)

  kept_need_the_plan(conversion, update, history, holdings, planned)
}

proof fn gives_the_same(
  conversion: Conversion,
  update: Update,
  history: [Purchase],
  holdings: Holdings,
  planned: Build,
  build: Build,
) {
  require holdings.agrees_with(update, history) and identical(build.tree, update.new_tree)
  require is_lean(planned, holdings.learned.keys()) and adds_gifts_to(build, planned, holdings)
  require has_all_givable(build, planned, holdings, build.tree.gifts.keys())
  require every id: TechniqueId {
    if shuts_out(planned, holdings, id) { conversion.would_be_shut_out_by(id, update, history) }
  }

  require lists_once(conversion.build, build.techniques)
    and conversion.charges_fairly(update, history)

  claim conversion.charges_for_no_gift(update, history)
  claim conversion.gives_all_it_can(update, history)
  claim conversion.buys_only_what_is_needed(update, history)

  prove every id: TechniqueId { conversion.has(id) == build.techniques.has(id) }
  prove every id: TechniqueId {
    comes_free(update.new_tree, holdings, id) == is_free_step(update, history, id)
  }

  prove every purchase in conversion.build {
    if is_free_step(update, history, purchase.technique) { purchase.paid.is_free() }
  }

  prove every ids: Set<TechniqueId> { conversion.is_within(ids) == ids.has_all(build.techniques) }

  kept_need_the_plan(conversion, update, history, holdings, planned)
}

proof fn lists_the_same(
  conversion: Conversion,
  update: Update,
  character: Character,
  build: Set<TechniqueId>,
  unspent: Price,
) {
  spec history = character.history

  require lists_once(conversion.build, build) and conversion.leaves(unspent, character.savings)
  require every change in conversion.changes { is_true(change, update, history, build.keys()) }
  require lists_every_loss(conversion.changes, update, history, build.keys())
  require lists_every_gain(conversion.changes, update, history, build.keys())
  require every change in conversion.changes {
    has_true_reason(change, update, history, build.keys(), unspent)
  }

  claim conversion.lists_what_changed(update, history)
  claim conversion.gives_true_reasons(update, character)

  prove every id: TechniqueId { conversion.ids().has(id) == build.keys().has(id) }
  prove every change in conversion.changes {
    has_true_reason(change, update, history, conversion.ids(), unspent)
  }
}

proof fn follows_the_same(
  conversion: Conversion,
  update: Update,
  character: Character,
  holdings: Holdings,
  ranks: Ranks,
  build: Build,
) {
  require holdings.has_offer_of(update, character) and identical(build.tree, update.new_tree)
  require lists_once(conversion.build, build.techniques)
  require ranks.agree_with(update, character) and spends_by_rank(build, holdings, ranks)
  claim conversion.follows_priorities(update, character)

  (tree, history) = (update.new_tree, character.history)
  what_outranks_is_above(ranks, update, character)
  charges_agree(update, history, holdings)
  prove every id: TechniqueId {
    if holdings.protects(tree, id) { is_protected(update, character, id) }
  }

  prove every ids: Set<TechniqueId> {
    if is_affordable(update, character, ids) { holdings.can_afford(tree, ids) }
  }
}

proof fn yields_the_same(
  conversion: Conversion,
  update: Update,
  character: Character,
  holdings: Holdings,
  ranks: Ranks,
  build: Build,
) {
  require holdings.has_offer_of(update, character) and identical(build.tree, update.new_tree)
  require lists_once(conversion.build, build.techniques)
  require ranks.agree_with(update, character)
  require respects_ranks(build, holdings, holdings.learned.keys(), ranks)
  claim conversion.yields_to_no_lower_rank(update, character)

  prove every id: TechniqueId { conversion.has(id) == build.techniques.has(id) }
  prove every id: TechniqueId {
    if is_protected(update, character, id) { holdings.protects(update.new_tree, id) }
  }
}

// With the same prerequisites as before, all that the history needs was either bought or skipped.
proof fn repricing_needs_no_step(
  conversion: Conversion,
  update: Update,
  character: Character,
  holdings: Holdings,
) {
  spec history = character.history

  require is_history_in(update.old_tree, history) and holdings.has_offer_of(update, character)
  require conversion.keeps_all_it_can(update, character)
  require conversion.buys_only_what_is_needed(update, history)
  require conversion.charges_fairly(update, history)

  claim conversion.survives_repricing(update, history)

  if not (keeps_its_shape(update) and has_no_clash(update, history)) { return }
  required = update.old_tree.ids_where(id => {
    update.old_tree.techniques.has(id) and was_required(update.old_tree, history, id)
  })

  prove are_the_required(update.old_tree, history, required)
  prove every id: TechniqueId { has_learned(update, history, id) == has_bought(history, id) }
  required_is_complete(update, history, required)
  required_is_least(update, history, required)
  prove needs_nothing_bought(update, history, required)
  prove conversion.keeps_only(update, history, required)
  prove update.new_tree.is_compatible(required)
  prove holdings.buys_nothing(update.new_tree, required)
  unbought_is_affordable(update.new_tree, holdings, required)
  affordable_either_way(update, character, holdings, required)
  prove conversion.has_all_learned(update, history, required)
}

proof fn affordable_either_way(
  update: Update,
  character: Character,
  holdings: Holdings,
  ids: Set<TechniqueId>,
) {
  require holdings.has_offer_of(update, character) and holdings.can_afford(update.new_tree, ids)
  claim is_affordable(update, character, ids)

  charges_agree(update, character.history, holdings)
}

// Whether these are just the history's techniques, with all of their prerequisites.
spec fn are_the_required(tree: Tree, history: [Purchase], ids: Set<TechniqueId>) -> Bool {
  every id: TechniqueId {
    ids.has(id) == (tree.techniques.has(id) and was_required(tree, history, id))
  }
}

proof fn required_is_complete(update: Update, history: [Purchase], required: Set<TechniqueId>) {
  require keeps_its_shape(update) and are_the_required(update.old_tree, history, required)
  claim update.new_tree.is_complete(required)

  prerequisites_are_in(update.old_tree)
  prove update.old_tree.is_complete(required)
}

// A build that's complete in the new tree has all that the old tree required for its techniques.
proof fn required_is_least(update: Update, history: [Purchase], required: Set<TechniqueId>) {
  require is_history_in(update.old_tree, history) and keeps_its_shape(update)
  require are_the_required(update.old_tree, history, required)
  claim every ids: Set<TechniqueId> {
    if update.new_tree.is_complete(ids)
        and (every purchase in history { ids.has(purchase.technique) }) {
      ids.has_all(required)
    }
  } by {
    old_part = update.old_tree.ids_where(id => update.old_tree.techniques.has(id) and ids.has(id))
    prerequisites_are_in(update.old_tree)
    prove every id: TechniqueId {
      old_part.has(id) == (update.old_tree.techniques.has(id) and ids.has(id))
    }

    prove update.old_tree.is_complete(old_part)
    prove every purchase in history { old_part.has(purchase.technique) }
    prove old_part.has_all(required)
  }
}

proof fn sells_the_same(
  conversion: Conversion,
  update: Update,
  character: Character,
  holdings: Holdings,
  takes_offer: Bool,
) {
  require holdings.has_offer_of(update, character)
  require every change in conversion.changes {
    has_right_kind_of_reason(change, update.new_tree, holdings, takes_offer)
  }

  claim conversion.gives_the_right_kind_of_reason(update, character)
  claim if takes_offer {
    conversion.hides_no_sale(update, character)
  } else {
    conversion.sells_nothing()
  }

  prove every ids: Set<TechniqueId> {
    needs_nothing_bought(update, character.history, ids)
      == (update.new_tree.is_complete(ids) and holdings.buys_nothing(update.new_tree, ids))
  }
}

// The build that `convert` plans before it looks at the offer, or hands out gifts.
fn usual_build(update: Update, character: Character, paid: Holdings) -> Build {
  from update
  proved require character.fits(update.old_tree) and paid.agrees_with(update, character.history)

  proof learned_are_in_tree(update, character.history, paid)
  usual_plan(update.new_tree, paid, Ranks.of(update, character)).build
}

spec fn Conversion.is_made_from(self, planned: Build, paid: Holdings) -> Bool {
  planned.tree.has_all(paid.learned.keys())
    and with_gifts(planned, paid) returns _
    and lists_once(@build, with_gifts(planned, paid).techniques)
}

spec fn Conversion.improves_on(
  self,
  usual: Build,
  paid: Holdings,
  update: Update,
  character: Character,
) -> Bool {
  (@is_made_from(usual, paid) and @sells_nothing())
    or (not offers_nothing(update, character)
      and @hides_no_sale(update, character)
      and is_better(@ids(), usual.techniques.keys(), update, character))
}

proof fn improves_the_same(
  conversion: Conversion,
  update: Update,
  character: Character,
  paid: Holdings,
  ranks: Ranks,
  decision: Decision,
  usual: Build,
) {
  spec planned = decision.plan.build

  require paid.agrees_with(update, character.history) and conversion.is_made_from(planned, paid)
  require ranks.agree_with(update, character)
  require if decision.takes_offer {
    ranks.prefer(planned.techniques.keys(), usual.techniques.keys())
      and not offers_nothing(update, character)
      and conversion.hides_no_sale(update, character)
  } else {
    identical(planned, usual) and conversion.sells_nothing()
  }

  claim conversion.improves_on(usual, paid, update, character)

  counts_the_same(conversion, update, character, paid, ranks, planned)
  counts_agree(planned.techniques.keys(), ranks, update, character)
  counts_agree(usual.techniques.keys(), ranks, update, character)
}

// Gifts aren't counted among the techniques kept.
proof fn counts_the_same(
  conversion: Conversion,
  update: Update,
  character: Character,
  paid: Holdings,
  ranks: Ranks,
  planned: Build,
) {
  spec ids = planned.techniques.keys()

  require paid.agrees_with(update, character.history) and conversion.is_made_from(planned, paid)
  require ranks.agree_with(update, character)

  claim every rank: Int {
    count_with_rank(conversion.ids(), update, character, rank)
      == count_with_rank(ids, update, character, rank)
  } by {
    part_counts_no_more(conversion.ids(), ids, ranks, rank)
    part_counts_no_more(ids, conversion.ids(), ranks, rank)
  }

  counts_agree(conversion.ids(), ranks, update, character)
  counts_agree(ids, ranks, update, character)
  build = with_gifts(planned, paid)
  prove adds_gifts_to(build, planned, paid)
  prove lists_once(conversion.build, build.techniques)
  prove conversion.ids().all_distinct(id => id)
  prove every id: TechniqueId {
    if paid.learned.has(id) { conversion.ids().has(id) == ids.has(id) }
  }
}
