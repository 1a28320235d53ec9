// What is proved of savings and sales.
part of conversion

// No more is taken than was offered, and none in a currency that the player gets back.
pub spec fn Conversion.takes_no_more_than(self, savings: Price) -> Bool {
  every currency: Currency {
    @from_savings.amount(currency) <= savings.amount(currency)
      and (@from_savings.amount(currency) == 0 or @refund.amount(currency) == 0)
  }
}

// Savings pay for nothing but new steps.
pub spec fn Conversion.takes_only_for_steps(self) -> Bool {
  every currency: Currency {
    @from_savings.amount(currency) <= cost_of_steps(@changes, currency)
  }
}

// An offer gives a better build than making none, and each sale is reported as one. Or else it
// gives the same techniques and the same refund, and nothing is taken or sold.
pub proof fn an_offer_never_hurts(update: Update, character: Character) {
  require is_sound(update, character)

  spec offered = convert(update, character)
  spec usual = convert(update, character.without_offer())
  claim (is_better(offered.ids(), usual.ids(), update, character)
      and offered.hides_no_sale(update, character))
    or (offered.is_the_same_deal_as(usual)
      and offered.from_savings.is_free()
      and offered.sells_nothing())

  paid = Holdings.of(update, character.history)
  build = usual_build(update, character, paid)
  better_or_same_build(offered, usual, update, character, paid, build)
  if not offered.is_made_from(build, paid) { return }
  prove usual.is_made_from(build, paid)
  same_build_costs_the_same(
    offered,
    usual,
    update,
    character.history,
    with_gifts(build, paid).techniques,
  )
}

pub spec fn Conversion.is_the_same_deal_as(self, other: Conversion) -> Bool {
  (every id: TechniqueId { @has(id) == other.has(id) })
    and every currency: Currency { @refund.amount(currency) == other.refund.amount(currency) }
}

pub spec fn Conversion.sells_nothing(self) -> Bool {
  every change in @changes {
    not (change is :removed(removed) and removed.reason is :sold)
  }
}

// Whether nothing that was for sale is reported as given up.
pub spec fn Conversion.hides_no_sale(self, update: Update, character: Character) -> Bool {
  every change in @changes {
    if change is :removed(removed) and removed.reason is :given_up {
      not is_for_sale(update, character, removed.technique)
    }
  }
}
