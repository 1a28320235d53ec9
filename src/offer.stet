// Decides whether to take up a player's offer, which is only done if it gives them a better build.
part of priorities

// The plan to follow, and whether it's better than the one with no offer.
pub data Decision { plan: Plan, takes_offer: Bool }

// `paid` is what the player has with no offer, and `holdings` is what they have with theirs.
pub fn plan_with_offer(
  update: Update,
  character: Character,
  paid: Holdings,
  holdings: Holdings,
) -> Decision {
  proved require character.fits(update.old_tree) and paid.agrees_with(update, character.history)
  proved require holdings.has_offer_of(update, character) and holdings.adds_offer_to(paid)
  spec usual_build = best_plan(update, character.without_offer(), paid).build
  claim never panics
  claim result.plan.is_fair(update.new_tree, holdings, holdings.learned.keys())
  claim spends_by_priority(result.plan.build, update, character, holdings)
  claim yields_by_priority(result.plan.build, update, character, holdings)
  claim if result.takes_offer {
    is_better(result.plan.build.techniques.keys(), usual_build.techniques.keys(), update, character)
  } else {
    identical(result.plan.build, usual_build)
  }

  claim if offers_nothing(update, character) { not result.takes_offer }

  plain = character.without_offer()
  usual = best_plan(update, plain, paid)
  proof offer_allows_usual(usual.build, update, character, plain, paid, holdings)
  if not makes_an_offer(update, character) {
    proof empty_offer_changes_nothing(usual, update, character, plain, paid, holdings)
    return Decision { plan: usual, takes_offer: false }
  }

  proof usual_awaits_offer(usual, update.new_tree, paid, holdings)
  proof learned_are_in_tree(update, character.history, holdings)
  learned = holdings.learned.keys()
  if learned.all(id => usual.keeps(id)) {
    spec before = usual.build
    whole = usual.with_savings(holdings, learned)
    proof keeping_more_yields_no_more(whole.build, before, update, character, holdings)
    proof nothing_is_left_to_gain(whole.build, before, update, character, holdings)
    return Decision { plan: whole, takes_offer: false }
  }

  best = best_plan(update, character, holdings)
  if keeps_more(best, usual, update, character) {
    return Decision { plan: best, takes_offer: true }
  }

  plan = build_on(usual, update, character, holdings)
  Decision { takes_offer: keeps_more(plan, usual, update, character), plan }
}

// The search has a limit, so with the offer it may miss a choice that it found without one. This
// starts from that choice, and adds what the offer can pay for. If that's nothing, `usual` stays.
fn build_on(take usual: Plan, update: Update, character: Character, holdings: Holdings) -> Plan {
  proved require character.fits(update.old_tree) and holdings.agrees_with(update, character.history)
  proved require awaits_offer(usual, update.new_tree, holdings)
  proved require yields_by_priority(usual.build, update, character, holdings)
  claim never panics
  claim result.is_fair(update.new_tree, holdings, holdings.learned.keys())
  claim spends_by_priority(result.build, update, character, holdings)
  claim yields_by_priority(result.build, update, character, holdings)
  claim is_better_or_same(result.build, old usual.build, update, character)

  spec before = usual.build
  order = order_around(usual, update, character, holdings)
  unsold = usual.build.techniques.difference(holdings.for_sale)
  ranks = find_ranks(update, character)
  proof order_is_allowed(order, ranks, update, character, holdings)
  if plan_following(unsold, update.new_tree, holdings, order, ranks) is some(plan) {
    proof order_follows_priorities(plan.build, update, character, holdings, order)
    proof ranks_follow_priorities(plan.build, ranks, update, character, holdings)
    proof gains_or_confirms(plan.build, usual, update, character, holdings, order)
    if keeps_more(plan, usual, update, character) { return plan }
  }

  // In a clash, that can fail for leaving out a winner that's for sale. Savings may still help.
  ids = order.map(each => each.id)
  prove every id: TechniqueId { ids.has(id) == holdings.learned.keys().has(id) }
  proof coexist_in_any_order(update.new_tree, holdings.learned.keys(), ids)
  topped_up = usual.with_savings(holdings, ids)
  proof fair_in_any_order(topped_up, holdings, ids, holdings.learned.keys())
  proof keeping_more_follows_priorities(topped_up.build, before, update, character, holdings)
  proof keeping_more_yields_no_more(topped_up.build, before, update, character, holdings)
  proof adding_is_no_worse(topped_up.build, before, update, character, holdings, order)
  topped_up
}

// Within each tier, what the plan keeps comes first.
fn order_around(
  plan: Plan,
  update: Update,
  character: Character,
  holdings: Holdings,
) -> List<Candidate> {
  proved require character.fits(update.old_tree) and holdings.agrees_with(update, character.history)
  claim never panics
  claim are_the_learned(result, holdings) and have_their_tiers(result, update, character)
  claim favors(result, plan.build)

  list_candidates(update, character, holdings)
    .sorted_by(each => (each.tier, not plan.keeps(each.id), each.school_place, each.points))
}

// Listing one part of a merged technique counts, since that may lower its rank.
fn makes_an_offer(update: Update, character: Character) -> Bool {
  claim result == not offers_nothing(update, character)

  listed = Set.of(character.for_sale)
  not character.savings.is_free() or character.history.any(purchase => {
    listed.has(purchase.technique) and update.successor(purchase.technique) is not none
  })
}

// Whether there are no savings, and all that's listed for sale is retired or was never learned.
pub spec fn offers_nothing(update: Update, character: Character) -> Bool {
  character.savings.is_free() and every purchase in character.history {
    not character.for_sale.has(purchase.technique) or update.successor(purchase.technique) is none
  }
}

pub spec fn is_better_or_same(
  build: Build,
  other: Build,
  update: Update,
  character: Character,
) -> Bool {
  is_better(build.techniques.keys(), other.techniques.keys(), update, character)
    or identical(build, other)
}
