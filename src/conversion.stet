// The library's main call, which converts one character.
part guarantees/build, guarantees/gifts, guarantees/money, guarantees/notice, guarantees/offers
part guarantees/priorities, guarantees/terms, proofs/conversion, proofs/guarantees

import json { Json }
import ./account {
  blames_only, cost_of_steps, has_true_reason, is_true, lists_every_gain, lists_every_loss,
  net_refund,
}
import ./build { Build }
import ./changes { Change, has_right_kind_of_reason, list_changes }
import ./character { Character, Purchase, has_bought, is_history_in }
import ./choice { keeping_more_respects_ranks, keeping_more_spends_by_rank, spends_by_rank }
import ./gifts {
  adds_gifts_to, comes_free, could_rejoin, has_all_givable, offer_changes_no_gift,
  shuts_nothing_out, shuts_out, stays_fair, with_gifts,
}
import ./holdings {
  Holdings, charges_agree, fair_charge, has_learned, is_countable_with_savings, is_for_sale,
  is_gift, is_waived, learned_are_in_tree, total_paid, was_required, was_skipped,
}
import ./notice { Savings, tells_all, write_notice }
import ./offer { Decision, offers_nothing, plan_with_offer, usual_plan }
import ./plan {
  Plan, a_goal_bars_it, has_all_protected, is_lean, respects_ranks, unbought_is_affordable,
}
import ./price { Currency, Price }
import ./priorities { count_with_rank, is_better, may_beat, outranks }
import ./ranks { Ranks, counts_agree, part_counts_no_more, what_outranks_is_above }
import ./tree { TechniqueId, Tree, part_sums_to_no_more, prerequisites_are_in }
import ./update { Update }

pub data Conversion is Json {
  character: Text,
  // The new build, with prerequisites first, and what now counts as paid for each technique. It
  // replaces the character's history, so that the next update doesn't refund anything twice.
  build: List<Purchase>,
  refund: Price,        // What the player gets back, after paying for new steps.
  from_savings: Price,  // What the game has to deduct, for steps that refunds couldn't cover.
  changes: List<Change>,
  notice: Text,  // The same changes, in English, for the player.
}

// The claims are grouped as in README.md, and guarantees/ has a file that defines each group.
pub fn convert(update: Update, character: Character) -> Conversion {
  // A sound character is always converted, and any other is refused.
  claim never panics
  claim terminates
  claim succeeds == is_sound(update, character)
  claim if succeeds { result.character == character.id }

  // The build.
  claim if succeeds { result.is_legal(update.new_tree) }
  claim if succeeds { result.keeps_what_is_protected(update, character) }
  claim if succeeds { result.keeps_all_it_can(update, character) }
  claim if succeeds { result.buys_only_what_is_needed(update, character.history) }
  claim if succeeds { result.survives_repricing(update, character.history) }

  // Priorities.
  claim if succeeds { result.yields_to_no_lower_rank(update, character) }
  claim if succeeds { result.follows_priorities(update, character) }

  // The money.
  claim if succeeds { result.accounts_for(character.history) }
  claim if succeeds { result.refunds_no_more_than(character.history) }
  claim if succeeds { result.charges_fairly(update, character.history) }
  claim if succeeds { result.records_what_steps_cost() }

  // Offers. `an_offer_never_hurts` rests on the last of these.
  claim if succeeds { result.takes_no_more_than(character.savings) }
  claim if succeeds { result.takes_only_for_steps() }
  claim if succeeds {
    result.improves_on(
      usual_build(update, character, Holdings.of(update, character.history)),
      Holdings.of(update, character.history),
      update,
      character,
    )
  }

  // Gifts.
  claim if succeeds { result.charges_for_no_gift(update, character.history) }
  claim if succeeds { result.blames_no_gift(update, character.history) }
  claim if succeeds { result.gifts_bar_nothing(update, character.history) }
  claim if succeeds { result.gives_all_it_can(update, character.history) }

  // What the player is told.
  claim if succeeds { result.lists_what_changed(update, character.history) }
  claim if succeeds { result.explains_its_refund() }
  claim if succeeds { result.gives_true_reasons(update, character) }
  claim if succeeds { result.gives_the_right_kind_of_reason(update, character) }
  claim if succeeds { result.tells_the_player(update) }

  character.check_against(update.old_tree)
  paid = Holdings.of(update, character.history)
  holdings = paid.with_offer(update, character)
  ranks = Ranks.of(update, character)
  proof learned_are_in_tree(update, character.history, paid)
  decision = plan_with_offer(update, character, paid, holdings, ranks)
  planned = decision.plan
  plan = Plan { build: with_gifts(planned.build, paid), unspent: copy planned.unspent }
  spec chosen = plan
  proof offer_changes_no_gift(plan.build, planned.build, paid, holdings)
  proof stays_fair(plan, planned, update.new_tree, holdings)
  proof keeping_more_spends_by_rank(plan.build, planned.build, holdings, ranks)
  proof keeping_more_respects_ranks(plan.build, planned.build, holdings, ranks)
  build = new_history(plan.build, holdings)
  changes =
    list_changes(update, character.history, holdings, plan, planned.build, decision.takes_offer)

  // Refunds are spent first, so what's unspent counts as savings before any of it is a refund.
  refund = plan.unspent.excess_over(character.savings)
  from_savings = character.savings.excess_over(plan.unspent)
  savings = Savings { offered: character.savings, taken: from_savings }
  notice = write_notice(update, changes, refund, savings)
  conversion = Conversion { character: character.id, build, refund, from_savings, changes, notice }
  proof is_legal_too(conversion, chosen.build)
  proof lists_the_same(conversion, update, character, chosen.build.techniques, chosen.unspent)
  proof follows_the_same(conversion, update, character, holdings, ranks, chosen.build)
  proof yields_the_same(conversion, update, character, holdings, ranks, chosen.build)
  proof stands_the_same(conversion, update, character, holdings, chosen.build)
  proof keeps_the_same(conversion, update, character, holdings, planned)
  proof bars_the_same(conversion, update, character.history, holdings, planned.build, chosen.build)
  proof blames_the_same(conversion, update, character.history, holdings, planned.build)
  proof gives_the_same(conversion, update, character.history, holdings, planned.build, chosen.build)
  proof steps_cost_the_same(conversion, update, character.history)
  proof sells_the_same(conversion, update, character, holdings, decision.takes_offer)
  proof improves_the_same(
    conversion,
    update,
    character,
    paid,
    ranks,
    decision,
    usual_build(update, character, paid),
  )
  proof repricing_needs_no_step(conversion, update, character, holdings)
  conversion
}

fn new_history(build: Build, holdings: Holdings) -> List<Purchase> {
  claim lists_once(result, build.techniques)
  claim every purchase in result {
    every currency: Currency {
      purchase.paid.amount(currency) == holdings.charge_in(build.tree, purchase.technique, currency)
    }
  }

  claim every currency: Currency {
    total_paid(result, currency)
      == holdings.total_charge_in(build.tree, build.techniques.keys(), currency)
  }

  ids = build.tree.in_learning_order(build.techniques)
  ids.map(id => Purchase { technique: id, paid: holdings.charge(build.tree, id) })
}
