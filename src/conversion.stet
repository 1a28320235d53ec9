// The library's main call, which converts one character.
part guarantees/build, guarantees/gifts, guarantees/money, guarantees/notice, guarantees/offers
part guarantees/priorities, guarantees/terms, proofs/conversion, proofs/guarantees

import json { Json }
import ./account {
  blames_only, cost_of_steps, has_true_reason, is_true, lists_every_gain, lists_every_loss,
  net_refund,
}
import ./build { Build }
import ./changes { Change, has_right_kind_of_reason, list_changes }
import ./character { Character, Purchase, has_bought, is_history_in }
import ./choice {
  keeping_more_respects_ranks, keeping_more_spends_by_rank, serves_ranks, spends_by_rank,
}
import ./gifts {
  adds_gifts_to, comes_free, could_rejoin, gifts_leave_it_fair, has_all_givable, is_fair_with_gifts,
  shuts_nothing_out, shuts_out, with_gifts,
}
import ./holdings {
  Holdings, charges_agree, fair_charge, has_learned, is_countable_with_savings, is_for_sale,
  is_gift, is_waived, total_paid, was_required, was_skipped,
}
import ./notice { Savings, tells_all, write_notice }
import ./offer { Decision, offers_nothing, plan_with_offer, usual_plan }
import ./plan {
  Plan, a_goal_bars_it, has_all_protected, is_lean, respects_ranks, unbought_is_affordable,
}
import ./price { Currency, Price }
import ./priorities { count_with_rank, has_rank, is_better, may_beat, outranks }
import ./ranks { Ranks, counts_agree, what_outranks_is_above }
import ./tree { TechniqueId, Tree, part_sums_to_no_more, prerequisites_are_in }
import ./update { Update }

pub data Conversion is Json {
  character: Text,
  // The new build, with prerequisites first, and what now counts as paid for each technique. It
  // replaces the character's history, so that the next update doesn't refund anything twice.
  build: List<Purchase>,
  refund: Price,        // What the player gets back, after paying for new steps.
  from_savings: Price,  // What the game has to deduct, for steps that refunds couldn't cover.
  changes: List<Change>,
  notice: Text,  // The same changes, in English, for the player.
}

// The claims are grouped as in README.md, and guarantees/ has a file that defines each group.
pub fn convert(update: Update, character: Character) -> Conversion {
  // A sound character is always converted, and any other is refused.
  claim never panics
  claim terminates
  claim succeeds == is_sound(update, character)
  claim if succeeds { result.character == character.id }

  // The build.
  claim if succeeds { result.is_legal(update.new_tree) }
  claim if succeeds { result.keeps_what_is_protected(update, character) }
  claim if succeeds { result.keeps_all_it_can(update, character) }
  claim if succeeds { result.buys_only_what_is_needed(update, character.history) }
  claim if succeeds { result.survives_repricing(update, character.history) }

  // Priorities.
  claim if succeeds { result.yields_to_no_lower_rank(update, character) }
  claim if succeeds { result.follows_priorities(update, character) }

  // The money.
  claim if succeeds { result.accounts_for(character.history) }
  claim if succeeds { result.refunds_no_more_than(character.history) }
  claim if succeeds { result.charges_fairly(update, character.history) }
  claim if succeeds { result.records_what_steps_cost() }

  // Offers. `an_offer_never_hurts` rests on the last of these.
  claim if succeeds { result.takes_no_more_than(character.savings) }
  claim if succeeds { result.takes_only_for_steps() }
  claim if succeeds {
    result.improves_on(
      usual_build(update, character, Holdings.of(update, character.history)),
      Holdings.of(update, character.history),
      update,
      character,
    )
  }

  // Gifts.
  claim if succeeds { result.charges_for_no_gift(update, character.history) }
  claim if succeeds { result.blames_no_gift(update, character.history) }
  claim if succeeds { result.gifts_bar_nothing(update, character.history) }
  claim if succeeds { result.gives_all_it_can(update, character.history) }

  // What the player is told.
  claim if succeeds { result.lists_what_changed(update, character.history) }
  claim if succeeds { result.explains_its_refund() }
  claim if succeeds { result.gives_true_reasons(update, character) }
  claim if succeeds { result.gives_the_right_kind_of_reason(update, character) }
  claim if succeeds { result.tells_the_player(update) }

  character.check_against(update.old_tree)
  before_offer = Holdings.of(update, character.history)
  holdings = before_offer.with_offer(update, character)
  ranks = Ranks.of(update, character)
  decision = plan_with_offer(update, character, before_offer, holdings, ranks)

  // `holdings` would give the same gifts. With `before_offer` it's plain that an offer can't affect
  // them except through the build, which `an_offer_never_hurts` relies on.
  before_gifts = decision.plan.build
  plan = Plan { build: with_gifts(before_gifts, before_offer), unspent: copy decision.plan.unspent }
  proof gifts_leave_it_fair(plan, decision.plan, update.new_tree, before_offer, holdings)

  // Refunds are spent first, so what's unspent counts as savings before any of it is a refund.
  refund = plan.unspent.excess_over(character.savings)
  from_savings = character.savings.excess_over(plan.unspent)

  build = new_history(plan.build, holdings)
  changes =
    list_changes(update, character.history, holdings, plan, before_gifts, decision.takes_offer)
  savings = Savings { offered: character.savings, taken: from_savings }
  notice = write_notice(update, changes, refund, savings)
  conversion = Conversion { character: character.id, build, refund, from_savings, changes, notice }
  proof guarantees_follow(conversion, update, character, holdings, ranks, decision, plan)
  spec usual = usual_build(update, character, before_offer)
  proof offer_is_no_worse(conversion, update, character, before_offer, ranks, decision, usual)
  conversion
}

fn new_history(build: Build, holdings: Holdings) -> List<Purchase> {
  claim lists_once(result, build.techniques)
  claim every purchase in result {
    every currency: Currency {
      purchase.paid.amount(currency) == holdings.charge_in(build.tree, purchase.technique, currency)
    }
  }

  claim every currency: Currency {
    total_paid(result, currency)
      == holdings.total_charge_in(build.tree, build.techniques.keys(), currency)
  }

  ids = build.tree.in_learning_order(build.techniques)
  ids.map(id => Purchase { technique: id, paid: holdings.charge(build.tree, id) })
}
