// The terms that the guarantees in this folder share. Like those, they speak of a conversion's
// inputs and its answer alone.
part of conversion

// The record names only what the old tree has, buys nothing twice, and has payments and savings
// that add up to less than 2^63 in each currency.
pub spec fn is_sound(update: Update, character: Character) -> Bool {
  character.fits(update.old_tree) and is_countable_with_savings(character)
}

pub spec fn Conversion.ids(self) -> [TechniqueId] { @build.map(purchase => purchase.technique) }

pub spec fn Conversion.has(self, id: TechniqueId) -> Bool {
  any purchase in @build { purchase.technique == id }
}

// Whether these include all of their prerequisites, and each is learned, skipped or free.
pub spec fn needs_nothing_bought_or_given(
  update: Update,
  history: [Purchase],
  ids: Set<TechniqueId>,
) -> Bool {
  update.new_tree.is_complete(ids) and every id in ids {
    has_learned(update, history, id)
      or was_skipped(update, history, id)
      or (update.new_tree.techniques.get(id) is some(technique) and technique.cost.is_free())
  }
}

// Whether the player hadn't learned it, and it's skipped, a gift or free.
pub spec fn is_free_step(update: Update, history: [Purchase], id: TechniqueId) -> Bool {
  not has_learned(update, history, id)
    and (is_waived(update, history, id)
      or (update.new_tree.techniques.get(id) is some(technique) and technique.cost.is_free()))
}

pub spec fn is_affordable(update: Update, character: Character, ids: Set<TechniqueId>) -> Bool {
  every currency: Currency {
    ids.keys().sum(id => fair_charge(update, character.history, id, currency))
      <= total_paid(character.history, currency) + character.savings.amount(currency)
  }
}

// Whether each technique in the build that the player had learned is among these.
pub spec fn Conversion.keeps_only(
  self,
  update: Update,
  history: [Purchase],
  ids: Set<TechniqueId>,
) -> Bool {
  every purchase in @build {
    ids.has(purchase.technique) or not has_learned(update, history, purchase.technique)
  }
}

pub spec fn Conversion.is_within(self, ids: Set<TechniqueId>) -> Bool {
  every purchase in @build { ids.has(purchase.technique) }
}

// Whether one legal build could have all that the player has learned, if it could be paid for.
pub spec fn has_no_clash(update: Update, history: [Purchase]) -> Bool {
  any ids: Set<TechniqueId> {
    update.new_tree.is_legal(ids)
      and every id: TechniqueId { ids.has(id) or not has_learned(update, history, id) }
  }
}
