// What is proved of gifts.
part of conversion

// A gift counts as paid nothing. The build is the history for the next update, which refunds no
// more than that, so a gift is never refunded.
pub spec fn Conversion.charges_for_no_gift(self, update: Update, history: [Purchase]) -> Bool {
  every purchase in @build {
    purchase.paid.is_free() or not is_gift(update, history, purchase.technique)
  }
}

// The rival that a loss is blamed on is one that the kept techniques can't do without.
pub spec fn Conversion.blames_no_gift(self, update: Update, history: [Purchase]) -> Bool {
  every ids: Set<TechniqueId> {
    if update.new_tree.is_complete(ids) and @keeps_only(update, history, ids) {
      every change in @changes { blames_only(change, ids) }
    }
  }
}

// If a lost technique clashes with the build, it clashes with a kept technique or its steps. So a
// gift that none of those needs is never all that bars the player from buying it back.
pub spec fn Conversion.gifts_bar_nothing(self, update: Update, history: [Purchase]) -> Bool {
  every lost: TechniqueId {
    if has_learned(update, history, lost) and not @has(lost) and @bars(update.new_tree, lost) {
      @keeps_one_at_odds_with(lost, update, history)
    }
  }
}

// No gift that was withheld could be added legally, without buying a step, getting back a learned
// technique or barring the player from buying one back.
pub spec fn Conversion.gives_all_it_can(self, update: Update, history: [Purchase]) -> Bool {
  every ids: Set<TechniqueId> {
    if update.new_tree.is_legal(ids)
        and @is_within(ids)
        and (every id in ids { @has(id) or is_free_step(update, history, id) }) {
      every id in ids {
        @has(id) or not is_gift(update, history, id) or @would_be_shut_out_by(id, update, history)
      }
    }
  }
}

// Whether the technique, or a prerequisite of it, clashes with the build.
pub spec fn Conversion.bars(self, tree: Tree, id: TechniqueId) -> Bool {
  any purchase in @build { tree.are_at_odds(id, purchase.technique) }
}

// Whether the technique clashes with one that the player had learned, and keeps.
pub spec fn Conversion.keeps_one_at_odds_with(
  self,
  id: TechniqueId,
  update: Update,
  history: [Purchase],
) -> Bool {
  any kept: TechniqueId {
    @has(kept) and has_learned(update, history, kept) and update.new_tree.are_at_odds(id, kept)
  }
}

// Whether the gift clashes with a lost technique that the build doesn't.
pub spec fn Conversion.would_be_shut_out_by(
  self,
  gift: TechniqueId,
  update: Update,
  history: [Purchase],
) -> Bool {
  any lost: TechniqueId {
    has_learned(update, history, lost)
      and not @has(lost)
      and not @bars(update.new_tree, lost)
      and update.new_tree.are_at_odds(lost, gift)
  }
}
