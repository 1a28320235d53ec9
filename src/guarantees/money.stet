// What is proved of the charges and the refund.
part of conversion

// Each point and manual that was paid, or is taken from savings, is in the build or in the refund,
// and no others are.
pub spec fn Conversion.accounts_for(self, history: [Purchase]) -> Bool {
  every currency: Currency {
    total_paid(@build, currency) + @refund.amount(currency)
      == total_paid(history, currency) + @from_savings.amount(currency)
  }
}

// Nobody gets back more than they paid, or ends up owing.
pub spec fn Conversion.refunds_no_more_than(self, history: [Purchase]) -> Bool {
  every currency: Currency {
    0 <= @refund.amount(currency) <= total_paid(history, currency)
  }
}

// A kept technique takes the lesser of what was paid and its new cost. A new step takes its cost,
// or nothing if the history skipped it or it's a gift.
pub spec fn Conversion.charges_fairly(self, update: Update, history: [Purchase]) -> Bool {
  every purchase in @build {
    every currency: Currency {
      purchase.paid.amount(currency) == fair_charge(update, history, purchase.technique, currency)
    }
  }
}

// A step counts as paid just what the player is told that it cost. The build is the history for the
// next update, which refunds no more than that, so a free step is never refunded.
pub spec fn Conversion.records_what_steps_cost(self) -> Bool {
  every change in @changes {
    if change is :bought(step) {
      every purchase in @build {
        if purchase.technique == step.technique {
          every currency: Currency { purchase.paid.amount(currency) == step.cost.amount(currency) }
        }
      }
    }
  }
}
