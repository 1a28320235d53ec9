// Decides whether to take up a player's offer, which is only done if it gives them a better build.
part proofs/offer

import ./build { Build }
import ./character { Character }
import ./choice {
  best_plan, can_plan, keeping_more_respects_ranks, keeping_more_spends_by_rank, plan_following,
  serves_ranks, spends_by_rank,
}
import ./holdings { Holdings }
import ./order { favoring, favors, goes_by_rank, list_candidates, main_style_first }
import ./plan {
  Plan, all_protected_are_kept, can_coexist, coexist_in_any_order, fair_in_any_order,
  has_all_protected, is_larger_or_identical, is_lean, respects_ranks, spends_in_order,
}
import ./priorities { lists_nothing }
import ./ranks { Ranks, gain_is_better, keeps_more }
import ./tree { TechniqueId, Tree }
import ./update { Update }

// The plan to follow, and whether it's better than the one with no offer.
pub data Decision { plan: Plan, takes_offer: Bool }

// `before_offer` is what the player has with no offer, and `holdings` is what they have with
// theirs.
pub fn plan_with_offer(
  update: Update,
  character: Character,
  before_offer: Holdings,
  holdings: Holdings,
  ranks: Ranks,
) -> Decision {
  proved require can_plan(update.new_tree, holdings, ranks) and ranks.agree_with(update, character)
  proved require holdings.has_offer_of(update, character) and holdings.adds_offer_to(before_offer)
  spec usual_build = usual_plan(update.new_tree, before_offer, ranks).build
  claim never panics
  claim serves_ranks(result.plan, update.new_tree, holdings, ranks)
  claim if result.takes_offer {
    ranks.prefer(result.plan.build.techniques.keys(), usual_build.techniques.keys())
  } else {
    identical(result.plan.build, usual_build)
  }

  claim if offers_nothing(update, character) { not result.takes_offer }

  tree = update.new_tree
  usual = usual_plan(tree, before_offer, ranks)
  proof usual_awaits_offer(usual, tree, before_offer, holdings, ranks)
  if not makes_an_offer(update, character) {
    proof empty_offer_changes_nothing(usual, tree, before_offer, holdings, ranks)
    return Decision { plan: usual, takes_offer: false }
  }

  learned = holdings.learned.keys()
  if learned.all(id => usual.keeps(id)) {
    spec before = usual.build
    whole = usual.with_savings(holdings, learned)
    proof nothing_is_left_to_gain(whole.build, before, holdings, ranks)
    return Decision { plan: whole, takes_offer: false }
  }

  best = best_plan(tree, holdings, ranks)
  if keeps_more(best.build, usual.build, ranks) {
    return Decision { plan: best, takes_offer: true }
  }

  plan = build_on(usual, tree, holdings, ranks)
  Decision { takes_offer: keeps_more(plan.build, usual.build, ranks), plan }
}

// The plan that the player would get with no offer.
pub fn usual_plan(tree: Tree, before_offer: Holdings, ranks: Ranks) -> Plan {
  from tree
  proved require can_plan(tree, before_offer, ranks)
  claim never panics
  claim serves_ranks(result, tree, before_offer, ranks.without_sale())

  best_plan(tree, before_offer, ranks.without_sale())
}

// The search has a limit, so with the offer it may miss a choice that it found without one. This
// starts from that choice, and adds what the offer can pay for. If that's nothing, `usual` stays.
fn build_on(take usual: Plan, tree: Tree, holdings: Holdings, ranks: Ranks) -> Plan {
  proved require can_plan(tree, holdings, ranks) and awaits_offer(usual, tree, holdings, ranks)
  claim never panics
  claim serves_ranks(result, tree, holdings, ranks)
  claim is_better_or_same(result.build, old usual.build, ranks)

  by_style = main_style_first(list_candidates(tree, holdings), ranks)
  order = favoring(usual.build.techniques, by_style, ranks)
  unsold = usual.build.techniques.difference(holdings.for_sale)
  proof coexist_in_any_order(tree, holdings.learned.keys(), order)
  if plan_following(unsold, tree, holdings, order, ranks) is some(plan) {
    proof gains_or_confirms(plan.build, usual, holdings, order, ranks)
    if keeps_more(plan.build, usual.build, ranks) { return plan }
  }

  // In a clash, that can fail for leaving out a winner that's for sale. Savings may still help.
  spec before = usual.build
  topped_up = usual.with_savings(holdings, order)
  proof fair_in_any_order(topped_up, holdings, order, holdings.learned.keys())
  proof adding_is_no_worse(topped_up.build, before, holdings, ranks)
  topped_up
}

// Listing one part of a merged technique counts, since that may lower its rank.
fn makes_an_offer(update: Update, character: Character) -> Bool {
  claim result == not offers_nothing(update, character)

  listed = Set.of(character.for_sale)
  not character.savings.is_free() or character.history.any(purchase => {
    listed.has(purchase.technique) and update.successor(purchase.technique) is not none
  })
}

pub spec fn offers_nothing(update: Update, character: Character) -> Bool {
  character.savings.is_free() and lists_nothing(update, character)
}

spec fn is_better_or_same(build: Build, other: Build, ranks: Ranks) -> Bool {
  ranks.prefer(build.techniques.keys(), other.techniques.keys()) or identical(build, other)
}
