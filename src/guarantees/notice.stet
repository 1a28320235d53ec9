// What is proved of the changes and the notice.
part of conversion

// Every technique that was lost or gained is among the changes, and each change is true.
pub spec fn Conversion.lists_what_changed(self, update: Update, history: [Purchase]) -> Bool {
  lists_every_loss(@changes, update, history, @ids())
    and lists_every_gain(@changes, update, history, @ids())
    and every change in @changes { is_true(change, update, history, @ids()) }
}

// The refunds in the changes, less the cost of the new steps, come to just what the player gets
// back, less what's taken from their savings.
pub spec fn Conversion.explains_its_refund(self) -> Bool {
  every currency: Currency {
    net_refund(@changes, currency) == @refund.amount(currency) - @from_savings.amount(currency)
  }
}

// Each removed technique is blamed on a real clash with the build, or on an exact shortfall.
pub spec fn Conversion.gives_true_reasons(self, update: Update, character: Character) -> Bool {
  any unspent: Price {
    @leaves(unspent, character.savings) and every change in @changes {
      has_true_reason(change, update, character.history, @ids(), unspent)
    }
  }
}

// A removed technique is reported as sold or given up just if it needed nothing bought and isn't
// blamed on a clash, and as sold only if it was for sale.
pub spec fn Conversion.gives_the_right_kind_of_reason(
  self,
  update: Update,
  character: Character,
) -> Bool {
  every change in @changes {
    if change is :removed(removed) {
      (removed.reason is :sold | :given_up)
          == (not needs_a_step(update, character.history, removed.technique)
            and removed.reason is not :excluded(_))
        and (removed.reason is not :sold or is_for_sale(update, character, removed.technique))
    }
  }
}

// The notice has a line for each change, with its techniques and its amount, and then the refund
// and what's taken from savings.
pub spec fn Conversion.tells_the_player(self, update: Update) -> Bool {
  @changes.is_empty() or tells_all(@notice, update, @changes, @refund, @from_savings)
}

// Whether `unspent` is the refund plus the savings that are left.
pub spec fn Conversion.leaves(self, unspent: Price, savings: Price) -> Bool {
  every currency: Currency {
    unspent.amount(currency)
      == @refund.amount(currency) + savings.amount(currency) - @from_savings.amount(currency)
  }
}

pub spec fn needs_a_step(update: Update, history: [Purchase], id: TechniqueId) -> Bool {
  every ids: Set<TechniqueId> {
    not (ids.has(id) and needs_nothing_bought(update, history, ids))
  }
}

// Whether these include all of their prerequisites, and each is learned, skipped, a gift or free.
pub spec fn needs_nothing_bought(
  update: Update,
  history: [Purchase],
  ids: Set<TechniqueId>,
) -> Bool {
  update.new_tree.is_complete(ids) and every id in ids {
    has_learned(update, history, id) or is_free_step(update, history, id)
  }
}
