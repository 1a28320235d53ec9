// Decides whether to take up a player's offer, which is only done if it gives them a better build.
import ./character { Character }
import ./holdings { Holdings }
import ./plan { Plan }
import ./priorities { best_plan, keeps_more, spends_by_priority }
import ./update { Update }

// `usual` is the plan that the player would get with no offer, and `holdings` has the offer.
pub fn plan_with_offer(
  take usual: Plan,
  update: Update,
  character: Character,
  holdings: Holdings,
) -> Plan {
  proved require character.fits(update.old_tree) and holdings.has_offer_of(update, character)
  claim never panics
  claim result.is_fair(update.new_tree, holdings, holdings.learned.keys())
  claim spends_by_priority(result.build, update, character, holdings)

  if not makes_an_offer(update, character) { return usual }

  if not holdings.learned.all((id, _) => usual.keeps(id)) {
    best = best_plan(update, character, holdings)
    if keeps_more(best, usual, update, character) { return best }
  }

  // This adds nothing unless the search, which has a limit, missed what the savings could buy.
  usual.with_savings(holdings)
}

// Listing one part of a merged technique counts, since that may lower its rank.
fn makes_an_offer(update: Update, character: Character) -> Bool {
  listed = Set.of(character.for_sale)
  not character.savings.is_free() or character.history.any(purchase => {
    listed.has(purchase.technique) and update.successor(purchase.technique) is not none
  })
}
