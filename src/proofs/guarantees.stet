// Compares a character's conversions with and without their offer.
part of conversion

// The build that `convert` plans before it looks at the offer, or hands out gifts.
fn usual_build(update: Update, character: Character, before_offer: Holdings) -> Build {
  from update
  proved require character.fits(update.old_tree)
    and before_offer.agrees_with(update, character.history)
  proved require update.new_tree.has_all(before_offer.learned.keys())

  usual_plan(update.new_tree, before_offer, Ranks.of(update, character)).build
}

spec fn Conversion.is_made_from(self, before_gifts: Build, before_offer: Holdings) -> Bool {
  before_gifts.tree.has_all(before_offer.learned.keys())
    and with_gifts(before_gifts, before_offer) returns _
    and lists_once(@build, with_gifts(before_gifts, before_offer).techniques)
}

spec fn Conversion.improves_on(
  self,
  usual: Build,
  before_offer: Holdings,
  update: Update,
  character: Character,
) -> Bool {
  (@is_made_from(usual, before_offer) and @sells_nothing())
    or (not offers_nothing(update, character)
      and @hides_no_sale(update, character)
      and is_better(@ids(), usual.techniques.keys(), update, character))
}

proof fn offer_is_no_worse(
  conversion: Conversion,
  update: Update,
  character: Character,
  before_offer: Holdings,
  ranks: Ranks,
  decision: Decision,
  usual: Build,
) {
  spec before_gifts = decision.plan.build

  require before_offer.agrees_with(update, character.history)
    and conversion.is_made_from(before_gifts, before_offer)
  require ranks.agree_with(update, character)
  require if decision.takes_offer {
    ranks.prefer(before_gifts.techniques.keys(), usual.techniques.keys())
      and not offers_nothing(update, character)
      and conversion.hides_no_sale(update, character)
  } else {
    identical(before_gifts, usual) and conversion.sells_nothing()
  }

  claim conversion.improves_on(usual, before_offer, update, character)

  gifts_change_no_count(conversion, update, character, before_offer, before_gifts)
  counts_agree(before_gifts.techniques.keys(), ranks, update, character)
  counts_agree(usual.techniques.keys(), ranks, update, character)
}

// Gifts aren't counted among the techniques kept.
proof fn gifts_change_no_count(
  conversion: Conversion,
  update: Update,
  character: Character,
  before_offer: Holdings,
  before_gifts: Build,
) {
  spec ids = before_gifts.techniques.keys()

  require before_offer.agrees_with(update, character.history)
    and conversion.is_made_from(before_gifts, before_offer)

  claim every rank: Int {
    count_with_rank(conversion.ids(), update, character, rank)
      == count_with_rank(ids, update, character, rank)
  } by {
    part_has_no_more(conversion.ids(), ids, update, character, rank)
    part_has_no_more(ids, conversion.ids(), update, character, rank)
  }

  build = with_gifts(before_gifts, before_offer)
  prove adds_gifts_to(build, before_gifts, before_offer)
  prove lists_once(conversion.build, build.techniques)
  prove every id: TechniqueId { conversion.ids().has(id) == build.techniques.has(id) }
  prove conversion.ids().all_distinct(id => id)
  prove every id: TechniqueId {
    if before_offer.learned.has(id) { conversion.ids().has(id) == ids.has(id) }
  }
}

proof fn part_has_no_more(
  part: [TechniqueId],
  whole: [TechniqueId],
  update: Update,
  character: Character,
  rank: Int,
) {
  require part.all_distinct(id => id)
  require every id in part { whole.has(id) or not has_rank(update, character, id, rank) }
  claim count_with_rank(part, update, character, rank)
    <= count_with_rank(whole, update, character, rank)

  pigeonhole(
    part.filter(id => has_rank(update, character, id, rank)),
    id => id,
    whole.filter(id => has_rank(update, character, id, rank)),
  )
}

proof fn better_or_same_build(
  offered: Conversion,
  usual: Conversion,
  update: Update,
  character: Character,
  before_offer: Holdings,
  before_gifts: Build,
) {
  require before_offer.agrees_with(update, character.history)
  require offered.improves_on(before_gifts, before_offer, update, character)
    and usual.is_made_from(before_gifts, before_offer)

  claim (is_better(offered.ids(), usual.ids(), update, character)
      and offered.hides_no_sale(update, character))
    or (offered.is_made_from(before_gifts, before_offer) and offered.sells_nothing())

  gifts_change_no_count(usual, update, character, before_offer, before_gifts)
}

proof fn same_build_costs_the_same(
  one: Conversion,
  other: Conversion,
  update: Update,
  history: [Purchase],
  build: Set<TechniqueId>,
) {
  require lists_once(one.build, build) and lists_once(other.build, build)
  require one.charges_fairly(update, history) and other.charges_fairly(update, history)
  claim every id: TechniqueId { one.has(id) == other.has(id) }
  claim every currency: Currency {
    total_paid(one.build, currency) == total_paid(other.build, currency)
  } by {
    part_sums_to_no_more(one.ids(), other.ids(), id => fair_charge(update, history, id, currency))
    part_sums_to_no_more(other.ids(), one.ids(), id => fair_charge(update, history, id, currency))
  }
}
