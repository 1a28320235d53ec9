// Decides whether to take up a player's offer, which is only done if it gives them a better build.
part of priorities

// `usual` is the plan that the player would get with no offer, and `holdings` has the offer.
pub fn plan_with_offer(
  take usual: Plan,
  update: Update,
  character: Character,
  holdings: Holdings,
) -> Plan {
  proved require character.fits(update.old_tree) and holdings.has_offer_of(update, character)
  claim never panics
  claim result.is_fair(update.new_tree, holdings, holdings.learned.keys())
  claim spends_by_priority(result.build, update, character, holdings)

  if not makes_an_offer(update, character) { return usual }

  learned = holdings.learned.keys()
  if learned.all(id => usual.keeps(id)) { return usual.with_savings(holdings, learned) }

  best = best_plan(update, character, holdings)
  if keeps_more(best, usual, update, character) {
    best
  } else {
    build_on(usual, update, character, holdings)
  }
}

// The search has a limit, so with the offer it may miss a choice that it found without one. This
// starts from that choice, and adds what the offer can pay for. If that's nothing, `usual` stays.
fn build_on(take usual: Plan, update: Update, character: Character, holdings: Holdings) -> Plan {
  claim never panics

  ranked = list_candidates(update, character, holdings)
    .sorted_by(each => (each.tier, not usual.keeps(each.id), each.school_rank, each.points))
  unsold = usual.build.techniques.difference(holdings.for_sale)
  if plan_following(unsold, update.new_tree, holdings, ranked) is some(plan)
      and keeps_more(plan, usual, update, character) {
    return plan
  }

  // In a clash, that can fail for leaving out a winner that's for sale. Savings may still help.
  usual.with_savings(holdings, ranked.map(each => each.id))
}

// Listing one part of a merged technique counts, since that may lower its rank.
fn makes_an_offer(update: Update, character: Character) -> Bool {
  listed = Set.of(character.for_sale)
  not character.savings.is_free() or character.history.any(purchase => {
    listed.has(purchase.technique) and update.successor(purchase.technique) is not none
  })
}
