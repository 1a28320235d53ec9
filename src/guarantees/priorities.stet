// What is proved of how the player's priorities are followed.
part of conversion

// Such a technique is only lost to one that's kept, clashes with it and ranks at least as high.
pub spec fn Conversion.yields_to_no_lower_rank(self, update: Update, character: Character) -> Bool {
  every lost: TechniqueId {
    if has_learned(update, character.history, lost)
        and is_protected(update, character, lost)
        and not @has(lost) {
      any kept: TechniqueId {
        @has(kept)
          and has_learned(update, character.history, kept)
          and update.new_tree.are_at_odds(lost, kept)
          and may_beat(update, character, kept, lost)
      }
    }
  }
}

// If the player's schools don't clash, no removed technique could be put back by giving up lower
// priorities that are for sale, or would need steps bought if there were no gifts.
pub spec fn Conversion.follows_priorities(self, update: Update, character: Character) -> Bool {
  not has_no_clash(update, character.history) or every ids: Set<TechniqueId> {
    every wanted in ids {
      if @could_trade_for(wanted, ids, update, character) { @has(wanted) }
    }
  }
}

// Whether `ids` is a legal build within what was paid and the savings, and each learned technique
// that it gives up ranks below `wanted` and isn't protected.
pub spec fn Conversion.could_trade_for(
  self,
  wanted: TechniqueId,
  ids: Set<TechniqueId>,
  update: Update,
  character: Character,
) -> Bool {
  history = character.history
  update.new_tree.is_legal(ids)
    and is_affordable(update, character, ids)
    and has_learned(update, history, wanted)
    and every id: TechniqueId {
      if @has(id) and has_learned(update, history, id) and not ids.has(id) {
        outranks(update, character, wanted, id) and not is_protected(update, character, id)
      }
    }
}

// Whether the technique isn't for sale, and would need nothing bought even if there were no gifts.
pub spec fn is_protected(update: Update, character: Character, id: TechniqueId) -> Bool {
  not is_for_sale(update, character, id) and any ids: Set<TechniqueId> {
    ids.has(id) and needs_nothing_bought_or_given(update, character.history, ids)
  }
}
