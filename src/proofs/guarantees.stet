// Compares a character's conversions with and without their offer.
part of conversion

proof fn better_or_same_build(
  offered: Conversion,
  usual: Conversion,
  update: Update,
  character: Character,
  paid: Holdings,
  planned: Build,
) {
  require paid.agrees_with(update, character.history)
  require offered.improves_on(planned, paid, update, character)
    and usual.is_made_from(planned, paid)

  claim is_better(offered.ids(), usual.ids(), update, character)
    or offered.is_made_from(planned, paid)

  counts_the_same(usual, update, character, paid, planned)
}

proof fn same_build_costs_the_same(
  one: Conversion,
  other: Conversion,
  update: Update,
  history: [Purchase],
  build: Set<TechniqueId>,
) {
  require lists_once(one.build, build) and lists_once(other.build, build)
  require one.charges_fairly(update, history) and other.charges_fairly(update, history)
  claim every currency: Currency {
    total_paid(one.build, currency) == total_paid(other.build, currency)
  } by {
    part_sums_to_no_more(one.ids(), other.ids(), id => fair_charge(update, history, id, currency))
    part_sums_to_no_more(other.ids(), one.ids(), id => fair_charge(update, history, id, currency))
  }
}

// With no offer, only a clash removes what needs nothing bought, and what's sold has no clash.
proof fn same_build_sells_nothing(
  offered: Conversion,
  usual: Conversion,
  update: Update,
  character: Character,
  plain: Character,
) {
  require character.is_the_same_but_for_offer(plain) and usual.keeps_what_stands(update, plain)
  require every id: TechniqueId { offered.has(id) == usual.has(id) }
  require usual.is_legal(update.new_tree)
  require offered.sells_only_what_was_offered(update, character)
  require offered.gives_true_reasons(update, character)

  claim offered.sells_nothing()

  prove every change in offered.changes {
    not (change is :removed(removed) and removed.reason is :sold)
  } by {
    if change is :removed(removed) and removed.reason is :sold {
      prove any route: Set<TechniqueId> {
        could_rejoin(update.new_tree, offered.ids(), removed.technique, route)
      }

      only_a_clash_removes(usual, update, plain, offered.ids(), removed.technique)
    }
  }
}

spec fn could_rejoin(
  tree: Tree,
  build: [TechniqueId],
  goal: TechniqueId,
  route: Set<TechniqueId>,
) -> Bool {
  is_lacking(tree, build, goal, route) and every id in route {
    every other in build { not tree.are_rivals(id, other) }
  }
}

proof fn only_a_clash_removes(
  conversion: Conversion,
  update: Update,
  character: Character,
  build: [TechniqueId],
  goal: TechniqueId,
) {
  require conversion.is_legal(update.new_tree) and conversion.keeps_what_stands(update, character)
  require every id: TechniqueId { build.has(id) == conversion.has(id) }
  require has_learned(update, character.history, goal) and not is_for_sale(update, character, goal)
  require not needs_a_step(update, character.history, goal)
  claim every route: Set<TechniqueId> {
    if could_rejoin(update.new_tree, build, goal, route) { conversion.has(goal) }
  } by {
    prove every unbought: Set<TechniqueId> {
      if unbought.has(goal) and needs_nothing_bought(update, character.history, unbought) {
        conversion.has(goal)
      }
    } by {
      has_a_standing_set(conversion, update, character.history, build, goal, route, unbought)
    }
  }
}

// `unbought` may have other techniques that do clash, so this cuts it down to the route and the
// build.
proof fn has_a_standing_set(
  conversion: Conversion,
  update: Update,
  history: [Purchase],
  build: [TechniqueId],
  goal: TechniqueId,
  route: Set<TechniqueId>,
  unbought: Set<TechniqueId>,
) {
  require conversion.is_legal(update.new_tree) and could_rejoin(update.new_tree, build, goal, route)
  require every id: TechniqueId { build.has(id) == conversion.has(id) }
  require unbought.has(goal) and needs_nothing_bought(update, history, unbought)
  claim any ids: Set<TechniqueId> {
    ids.has(goal)
      and needs_nothing_bought(update, history, ids)
      and conversion.has_no_rival_of(update.new_tree, ids)
  }

  tree = update.new_tree
  needed = tree.ids_where(id => unbought.has(id) and (route.has(id) or build.has(id)))
  prove every id in unbought { tree.techniques.has(id) }
  prove every id: TechniqueId {
    needed.has(id) == (unbought.has(id) and (route.has(id) or build.has(id)))
  }

  route_is_compatible(tree, goal, route)
  ids_are_legal(conversion, tree, build)
  prove tree.is_complete(needed)
  prove needs_nothing_bought(update, history, needed)
  prove tree.is_compatible(needed)
  prove conversion.has_no_rival_of(tree, needed)
}

proof fn ids_are_legal(conversion: Conversion, tree: Tree, build: [TechniqueId]) {
  require conversion.is_legal(tree)
    and every id: TechniqueId { build.has(id) == conversion.has(id) }
  claim every id: TechniqueId {
    if build.has(id) {
      tree.techniques.get(id) is some(technique)
        and (every other in technique.requires { build.has(other) })
        and every other: TechniqueId { not (build.has(other) and tree.are_rivals(id, other)) }
    }
  }
}
