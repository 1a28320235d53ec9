// What is proved of the new build.
part of conversion

// The build has each technique once, with every prerequisite, and no two whose schools exclude each
// other.
pub spec fn Conversion.is_legal(self, tree: Tree) -> Bool {
  every at, purchase in @build {
    tree.techniques.get(purchase.technique) is some(technique)
      and (every prerequisite in technique.requires { @has(prerequisite) })
      and (every other in @build { not tree.are_rivals(purchase.technique, other.technique) })
      and (every earlier in 0..at { @build[earlier].technique != purchase.technique })
  }
}

// A technique that would need nothing bought even without gifts is kept, unless it's for sale or
// its schools clash with the build.
pub spec fn Conversion.keeps_what_is_protected(self, update: Update, character: Character) -> Bool {
  history = character.history
  every ids: Set<TechniqueId> {
    if needs_nothing_bought_or_given(update, history, ids)
        and @has_no_rival_of(update.new_tree, ids) {
      every id in ids {
        @has(id) or not has_learned(update, history, id) or is_for_sale(update, character, id)
      }
    }
  }
}

// No removed technique could be put back, even with new steps, legally and within what was paid and
// the savings. Doing without the gifts wouldn't help, so none of them is in its way.
pub spec fn Conversion.keeps_all_it_can(self, update: Update, character: Character) -> Bool {
  every ids: Set<TechniqueId> {
    if update.new_tree.is_legal(ids)
        and @keeps_only(update, character.history, ids)
        and is_affordable(update, character, ids) {
      @has_all_learned(update, character.history, ids)
    }
  }
}

// A step is only paid for if the kept techniques can't do without it, and only added if they and
// the gifts received can't.
pub spec fn Conversion.buys_only_what_is_needed(self, update: Update, history: [Purchase]) -> Bool {
  every ids: Set<TechniqueId> {
    if update.new_tree.is_complete(ids) and @keeps_only(update, history, ids) {
      (every purchase in @build { ids.has(purchase.technique) or purchase.paid.is_free() })
        and (@is_within(ids) or not @receives_only(update, history, ids))
    }
  }
}

// If no id or prerequisite changes, and the player's schools don't clash, they keep every technique
// and pay for no step.
pub spec fn Conversion.survives_repricing(self, update: Update, history: [Purchase]) -> Bool {
  not (keeps_its_shape(update) and has_no_clash(update, history))
    or ((every purchase in history { @has(purchase.technique) }) and every purchase in @build {
      has_bought(history, purchase.technique) or purchase.paid.is_free()
    })
}

// Whether these exclude neither each other nor anything in the build.
pub spec fn Conversion.has_no_rival_of(self, tree: Tree, ids: Set<TechniqueId>) -> Bool {
  tree.is_compatible(ids) and every id in ids {
    every purchase in @build { not tree.are_rivals(id, purchase.technique) }
  }
}

// Whether each of these that the player had learned is in the build.
pub spec fn Conversion.has_all_learned(
  self,
  update: Update,
  history: [Purchase],
  ids: Set<TechniqueId>,
) -> Bool {
  every id in ids { @has(id) or not has_learned(update, history, id) }
}

// Whether each gift that was received is among these.
pub spec fn Conversion.receives_only(
  self,
  update: Update,
  history: [Purchase],
  ids: Set<TechniqueId>,
) -> Bool {
  every purchase in @build {
    ids.has(purchase.technique) or not is_gift(update, history, purchase.technique)
  }
}

// Whether each old technique keeps its id and its prerequisites. Anything else may change.
pub spec fn keeps_its_shape(update: Update) -> Bool {
  every id, before in update.old_tree.techniques {
    update.successor(id) == id
      and update.new_tree.techniques.get(id) is some(now)
      and now.requires == before.requires
  }
}
