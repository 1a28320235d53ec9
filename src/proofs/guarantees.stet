// Compares a character's conversions with and without their offer.
part of conversion

proof fn better_or_same_build(
  offered: Conversion,
  usual: Conversion,
  update: Update,
  character: Character,
  paid: Holdings,
  planned: Build,
) {
  require character.fits(update.old_tree) and paid.agrees_with(update, character.history)
  require offered.improves_on(planned, paid, update, character)
    and usual.is_made_from(planned, paid)

  claim (is_better(offered.ids(), usual.ids(), update, character)
      and offered.hides_no_sale(update, character))
    or (offered.is_made_from(planned, paid) and offered.sells_nothing())

  counts_the_same(usual, update, character, paid, Ranks.of(update, character), planned)
}

proof fn same_build_costs_the_same(
  one: Conversion,
  other: Conversion,
  update: Update,
  history: [Purchase],
  build: Set<TechniqueId>,
) {
  require lists_once(one.build, build) and lists_once(other.build, build)
  require one.charges_fairly(update, history) and other.charges_fairly(update, history)
  claim every id: TechniqueId { one.has(id) == other.has(id) }
  claim every currency: Currency {
    total_paid(one.build, currency) == total_paid(other.build, currency)
  } by {
    part_sums_to_no_more(one.ids(), other.ids(), id => fair_charge(update, history, id, currency))
    part_sums_to_no_more(other.ids(), one.ids(), id => fair_charge(update, history, id, currency))
  }
}
