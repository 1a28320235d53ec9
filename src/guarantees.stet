// What is proved of every conversion, in terms of its inputs and its answer alone.
part of conversion

// The record names only what the old tree has, buys nothing twice, and has payments and savings
// that add up to less than 2^63 in each currency.
pub spec fn is_sound(update: Update, character: Character) -> Bool {
  character.fits(update.old_tree) and is_countable_with_savings(character)
}

// The build has each technique once, with every prerequisite, and no two whose schools exclude each
// other.
pub spec fn Conversion.is_legal(self, tree: Tree) -> Bool {
  every at, purchase in @build {
    tree.techniques.get(purchase.technique) is some(technique)
      and (every prerequisite in technique.requires { @has(prerequisite) })
      and (every other in @build { not tree.are_rivals(purchase.technique, other.technique) })
      and (every earlier in 0..at { @build[earlier].technique != purchase.technique })
  }
}

// Each point and manual that was paid, or is taken from savings, is in the build or in the refund,
// and no others are.
pub spec fn Conversion.accounts_for(self, history: [Purchase]) -> Bool {
  every currency: Currency {
    total_paid(@build, currency) + @refund.amount(currency)
      == total_paid(history, currency) + @from_savings.amount(currency)
  }
}

// No more is taken than was offered, and none in a currency that the player gets back.
pub spec fn Conversion.takes_no_more_than(self, savings: Price) -> Bool {
  every currency: Currency {
    @from_savings.amount(currency) <= savings.amount(currency)
      and (@from_savings.amount(currency) == 0 or @refund.amount(currency) == 0)
  }
}

// Savings pay for nothing but new steps.
pub spec fn Conversion.takes_only_for_steps(self) -> Bool {
  every currency: Currency {
    @from_savings.amount(currency) <= cost_of_steps(@changes, currency)
  }
}

// Nobody gets back more than they paid, or ends up owing.
pub spec fn Conversion.refunds_no_more_than(self, history: [Purchase]) -> Bool {
  every currency: Currency {
    0 <= @refund.amount(currency) <= total_paid(history, currency)
  }
}

// A kept technique takes the lesser of what was paid and its new cost. A new step takes its cost,
// or nothing if the history skipped it or it's a gift.
pub spec fn Conversion.charges_fairly(self, update: Update, history: [Purchase]) -> Bool {
  every purchase in @build {
    every currency: Currency {
      purchase.paid.amount(currency) == fair_charge(update, history, purchase.technique, currency)
    }
  }
}

// A technique that would need nothing bought even without gifts is kept, unless it's for sale or
// its schools clash with the build.
pub spec fn Conversion.keeps_what_is_protected(self, update: Update, character: Character) -> Bool {
  history = character.history
  every ids: Set<TechniqueId> {
    if needs_nothing_bought_or_given(update, history, ids)
        and @has_no_rival_of(update.new_tree, ids) {
      every id in ids {
        @has(id) or not has_learned(update, history, id) or is_for_sale(update, character, id)
      }
    }
  }
}

// Such a technique is only lost to one that's kept, clashes with it and ranks at least as high.
pub spec fn Conversion.yields_to_no_lower_rank(self, update: Update, character: Character) -> Bool {
  every lost: TechniqueId {
    if has_learned(update, character.history, lost)
        and is_protected(update, character, lost)
        and not @has(lost) {
      any kept: TechniqueId {
        @has(kept)
          and has_learned(update, character.history, kept)
          and update.new_tree.are_at_odds(lost, kept)
          and may_beat(update, character, kept, lost)
      }
    }
  }
}

// If no id or prerequisite changes, and the player's schools don't clash, they keep every technique
// and pay for no step.
pub spec fn Conversion.survives_repricing(self, update: Update, history: [Purchase]) -> Bool {
  not (keeps_its_shape(update) and has_no_clash(update, history))
    or ((every purchase in history { @has(purchase.technique) }) and every purchase in @build {
      has_bought(history, purchase.technique) or purchase.paid.is_free()
    })
}

// A step counts as paid just what the player is told that it cost. The build is the history for the
// next update, which refunds no more than that, so a free step is never refunded.
pub spec fn Conversion.records_what_steps_cost(self) -> Bool {
  every change in @changes {
    if change is :bought(step) {
      every purchase in @build {
        if purchase.technique == step.technique {
          every currency: Currency { purchase.paid.amount(currency) == step.cost.amount(currency) }
        }
      }
    }
  }
}

// No removed technique could be put back, even with new steps, legally and within what was paid and
// the savings. Doing without the gifts wouldn't help, so none of them is in its way.
pub spec fn Conversion.keeps_all_it_can(self, update: Update, character: Character) -> Bool {
  every ids: Set<TechniqueId> {
    if update.new_tree.is_legal(ids)
        and @keeps_only(update, character.history, ids)
        and is_affordable(update, character, ids) {
      @has_all_learned(update, character.history, ids)
    }
  }
}

// If the player's schools don't clash, no removed technique could be put back by giving up lower
// priorities that are for sale, or would need steps bought if there were no gifts.
pub spec fn Conversion.follows_priorities(self, update: Update, character: Character) -> Bool {
  not has_no_clash(update, character.history) or every ids: Set<TechniqueId> {
    every wanted in ids {
      if @could_trade_for(wanted, ids, update, character) { @has(wanted) }
    }
  }
}

// A step is only paid for if the kept techniques can't do without it, and only added if they and
// the gifts received can't.
pub spec fn Conversion.buys_only_what_is_needed(self, update: Update, history: [Purchase]) -> Bool {
  every ids: Set<TechniqueId> {
    if update.new_tree.is_complete(ids) and @keeps_only(update, history, ids) {
      (every purchase in @build { ids.has(purchase.technique) or purchase.paid.is_free() })
        and (@is_within(ids) or not @receives_only(update, history, ids))
    }
  }
}

// A gift counts as paid nothing. The build is the history for the next update, which refunds no
// more than that, so a gift is never refunded.
pub spec fn Conversion.charges_for_no_gift(self, update: Update, history: [Purchase]) -> Bool {
  every purchase in @build {
    purchase.paid.is_free() or not is_gift(update, history, purchase.technique)
  }
}

// If a lost technique clashes with the build, it clashes with a kept technique or its steps. So a
// gift that none of those needs is never all that bars the player from buying it back.
pub spec fn Conversion.gifts_bar_nothing(self, update: Update, history: [Purchase]) -> Bool {
  every lost: TechniqueId {
    if has_learned(update, history, lost) and not @has(lost) and @bars(update.new_tree, lost) {
      @keeps_one_at_odds_with(lost, update, history)
    }
  }
}

// The rival that a loss is blamed on is one that the kept techniques can't do without.
pub spec fn Conversion.blames_no_gift(self, update: Update, history: [Purchase]) -> Bool {
  every ids: Set<TechniqueId> {
    if update.new_tree.is_complete(ids) and @keeps_only(update, history, ids) {
      every change in @changes { blames_only(change, ids) }
    }
  }
}

// No gift that was withheld could be added legally, without buying a step, getting back a learned
// technique or barring the player from buying one back.
pub spec fn Conversion.gives_all_it_can(self, update: Update, history: [Purchase]) -> Bool {
  every ids: Set<TechniqueId> {
    if update.new_tree.is_legal(ids)
        and @is_within(ids)
        and (every id in ids { @has(id) or is_free_step(update, history, id) }) {
      every id in ids {
        @has(id) or not is_gift(update, history, id) or @would_be_shut_out_by(id, update, history)
      }
    }
  }
}

// Every technique that was lost or gained is among the changes, and each change is true.
pub spec fn Conversion.lists_what_changed(self, update: Update, history: [Purchase]) -> Bool {
  lists_every_loss(@changes, update, history, @ids())
    and lists_every_gain(@changes, update, history, @ids())
    and every change in @changes { is_true(change, update, history, @ids()) }
}

// The refunds in the changes, less the cost of the new steps, come to just what the player gets
// back, less what's taken from their savings.
pub spec fn Conversion.explains_its_refund(self) -> Bool {
  every currency: Currency {
    net_refund(@changes, currency) == @refund.amount(currency) - @from_savings.amount(currency)
  }
}

// Each removed technique is blamed on a real clash with the build, or on an exact shortfall.
pub spec fn Conversion.gives_true_reasons(self, update: Update, character: Character) -> Bool {
  any unspent: Price {
    @leaves(unspent, character.savings) and every change in @changes {
      has_true_reason(change, update, character.history, @ids(), unspent)
    }
  }
}

// Whether `unspent` is the refund plus the savings that are left.
pub spec fn Conversion.leaves(self, unspent: Price, savings: Price) -> Bool {
  every currency: Currency {
    unspent.amount(currency)
      == @refund.amount(currency) + savings.amount(currency) - @from_savings.amount(currency)
  }
}

// A removed technique is reported as sold or given up just if it needed nothing bought and isn't
// blamed on a clash, and as sold only if it was for sale.
pub spec fn Conversion.gives_the_right_kind_of_reason(
  self,
  update: Update,
  character: Character,
) -> Bool {
  every change in @changes {
    if change is :removed(removed) {
      (removed.reason is :sold | :given_up)
          == (not needs_a_step(update, character.history, removed.technique)
            and removed.reason is not :excluded(_))
        and (removed.reason is not :sold or is_for_sale(update, character, removed.technique))
    }
  }
}

// The notice has a line for each change, with its techniques and its amount, and then the refund
// and what's taken from savings.
pub spec fn Conversion.tells_the_player(self, update: Update) -> Bool {
  @changes.is_empty() or tells_all(@notice, update, @changes, @refund, @from_savings)
}

// An offer gives a better build than making none, and each sale is reported as one. Or else it
// gives the same techniques and the same refund, and nothing is taken or sold.
pub proof fn an_offer_never_hurts(update: Update, character: Character) {
  require is_sound(update, character)

  spec offered = convert(update, character)
  spec usual = convert(update, character.without_offer())
  claim (is_better(offered.ids(), usual.ids(), update, character)
      and offered.hides_no_sale(update, character))
    or (offered.is_the_same_deal_as(usual)
      and offered.from_savings.is_free()
      and offered.sells_nothing())

  paid = Holdings.of(update, character.history)
  build = usual_build(update, character, paid)
  better_or_same_build(offered, usual, update, character, paid, build)
  if not offered.is_made_from(build, paid) { return }
  prove usual.is_made_from(build, paid)
  same_build_costs_the_same(
    offered,
    usual,
    update,
    character.history,
    with_gifts(build, paid).techniques,
  )
}

pub spec fn Conversion.is_the_same_deal_as(self, other: Conversion) -> Bool {
  (every id: TechniqueId { @has(id) == other.has(id) })
    and every currency: Currency { @refund.amount(currency) == other.refund.amount(currency) }
}

pub spec fn Conversion.sells_nothing(self) -> Bool {
  every change in @changes {
    not (change is :removed(removed) and removed.reason is :sold)
  }
}

// Whether nothing that was for sale is reported as given up.
pub spec fn Conversion.hides_no_sale(self, update: Update, character: Character) -> Bool {
  every change in @changes {
    if change is :removed(removed) and removed.reason is :given_up {
      not is_for_sale(update, character, removed.technique)
    }
  }
}

pub spec fn Conversion.ids(self) -> [TechniqueId] { @build.map(purchase => purchase.technique) }

pub spec fn Conversion.has(self, id: TechniqueId) -> Bool {
  any purchase in @build { purchase.technique == id }
}

// Whether these include all of their prerequisites, and each is learned, skipped, a gift or free.
pub spec fn needs_nothing_bought(
  update: Update,
  history: [Purchase],
  ids: Set<TechniqueId>,
) -> Bool {
  update.new_tree.is_complete(ids) and every id in ids {
    has_learned(update, history, id) or is_free_step(update, history, id)
  }
}

// Whether these include all of their prerequisites, and each is learned, skipped or free.
pub spec fn needs_nothing_bought_or_given(
  update: Update,
  history: [Purchase],
  ids: Set<TechniqueId>,
) -> Bool {
  update.new_tree.is_complete(ids) and every id in ids {
    has_learned(update, history, id)
      or was_skipped(update, history, id)
      or (update.new_tree.techniques.get(id) is some(technique) and technique.cost.is_free())
  }
}

// Whether the player hadn't learned it, and it's skipped, a gift or free.
pub spec fn is_free_step(update: Update, history: [Purchase], id: TechniqueId) -> Bool {
  not has_learned(update, history, id)
    and (is_waived(update, history, id)
      or (update.new_tree.techniques.get(id) is some(technique) and technique.cost.is_free()))
}

pub spec fn is_affordable(update: Update, character: Character, ids: Set<TechniqueId>) -> Bool {
  every currency: Currency {
    ids.keys().sum(id => fair_charge(update, character.history, id, currency))
      <= total_paid(character.history, currency) + character.savings.amount(currency)
  }
}

// Whether these exclude neither each other nor anything in the build.
pub spec fn Conversion.has_no_rival_of(self, tree: Tree, ids: Set<TechniqueId>) -> Bool {
  tree.is_compatible(ids) and every id in ids {
    every purchase in @build { not tree.are_rivals(id, purchase.technique) }
  }
}

// Whether the technique, or a prerequisite of it, clashes with the build.
pub spec fn Conversion.bars(self, tree: Tree, id: TechniqueId) -> Bool {
  any purchase in @build { tree.are_at_odds(id, purchase.technique) }
}

// Whether the technique clashes with one that the player had learned, and keeps.
pub spec fn Conversion.keeps_one_at_odds_with(
  self,
  id: TechniqueId,
  update: Update,
  history: [Purchase],
) -> Bool {
  any kept: TechniqueId {
    @has(kept) and has_learned(update, history, kept) and update.new_tree.are_at_odds(id, kept)
  }
}

// Whether the gift clashes with a lost technique that the build doesn't.
pub spec fn Conversion.would_be_shut_out_by(
  self,
  gift: TechniqueId,
  update: Update,
  history: [Purchase],
) -> Bool {
  any lost: TechniqueId {
    has_learned(update, history, lost)
      and not @has(lost)
      and not @bars(update.new_tree, lost)
      and update.new_tree.are_at_odds(lost, gift)
  }
}

// Whether each of these that the player had learned is in the build.
pub spec fn Conversion.has_all_learned(
  self,
  update: Update,
  history: [Purchase],
  ids: Set<TechniqueId>,
) -> Bool {
  every id in ids { @has(id) or not has_learned(update, history, id) }
}

// Whether each technique in the build that the player had learned is among these.
pub spec fn Conversion.keeps_only(
  self,
  update: Update,
  history: [Purchase],
  ids: Set<TechniqueId>,
) -> Bool {
  every purchase in @build {
    ids.has(purchase.technique) or not has_learned(update, history, purchase.technique)
  }
}

// Whether each gift that was received is among these.
pub spec fn Conversion.receives_only(
  self,
  update: Update,
  history: [Purchase],
  ids: Set<TechniqueId>,
) -> Bool {
  every purchase in @build {
    ids.has(purchase.technique) or not is_gift(update, history, purchase.technique)
  }
}

pub spec fn Conversion.is_within(self, ids: Set<TechniqueId>) -> Bool {
  every purchase in @build { ids.has(purchase.technique) }
}

// Whether each old technique keeps its id and its prerequisites. Anything else may change.
pub spec fn keeps_its_shape(update: Update) -> Bool {
  every id, before in update.old_tree.techniques {
    update.successor(id) == id
      and update.new_tree.techniques.get(id) is some(now)
      and now.requires == before.requires
  }
}

// Whether one legal build could have all that the player has learned, if it could be paid for.
pub spec fn has_no_clash(update: Update, history: [Purchase]) -> Bool {
  any ids: Set<TechniqueId> {
    update.new_tree.is_legal(ids)
      and every id: TechniqueId { ids.has(id) or not has_learned(update, history, id) }
  }
}

// Whether `ids` is a legal build within what was paid and the savings, and each learned technique
// that it gives up ranks below `wanted` and isn't protected.
pub spec fn Conversion.could_trade_for(
  self,
  wanted: TechniqueId,
  ids: Set<TechniqueId>,
  update: Update,
  character: Character,
) -> Bool {
  history = character.history
  update.new_tree.is_legal(ids)
    and is_affordable(update, character, ids)
    and has_learned(update, history, wanted)
    and every id: TechniqueId {
      if @has(id) and has_learned(update, history, id) and not ids.has(id) {
        outranks(update, character, wanted, id) and not is_protected(update, character, id)
      }
    }
}

// Whether the technique isn't for sale, and would need nothing bought even if there were no gifts.
pub spec fn is_protected(update: Update, character: Character, id: TechniqueId) -> Bool {
  not is_for_sale(update, character, id) and any ids: Set<TechniqueId> {
    ids.has(id) and needs_nothing_bought_or_given(update, character.history, ids)
  }
}

pub spec fn needs_a_step(update: Update, history: [Purchase], id: TechniqueId) -> Bool {
  every ids: Set<TechniqueId> {
    not (ids.has(id) and needs_nothing_bought(update, history, ids))
  }
}
