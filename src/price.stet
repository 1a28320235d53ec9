// Sums of points and training manuals. One kind of manual never stands in for another, or for
// points, so each operation treats every currency separately.
import json { Json }

pub type Amount = Int where it >= 0
pub type Currency = points | manual(Text)

// What a technique costs, what a player paid for it, or what they get back.
pub data Price is Json { points: Amount = 0, manuals: Map<Text, Amount> = Map() }

pub spec fn Price.amount(self, currency: Currency) -> Int {
  match currency {
    :points => @points
    :manual(kind) => @manuals.get(kind) else 0
  }
}

pub fn Price.manual_count(self, kind: Str) -> Amount { @manuals.get(kind) else 0 }

// Whether this is enough to pay `other`.
pub fn Price.covers(self, other: Price) -> Bool {
  claim result == every currency: Currency { @amount(currency) >= other.amount(currency) }

  prove @amount(:points) == @points and other.amount(:points) == other.points
  prove every kind, count in other.manuals {
    other.amount(:manual(kind)) == count and @amount(:manual(kind)) == @manual_count(kind)
  }

  @points >= other.points and other.manuals.all((kind, count) => @manual_count(kind) >= count)
}

pub fn Price.is_free(self) -> Bool {
  claim result == every currency: Currency { @amount(currency) == 0 }

  Price {}.covers(self)
}

// Returns none if the sum is too large for an Int.
pub fn Price.checked_plus(self, other: Price) -> Price? {
  claim if result is some(sum) {
    every currency: Currency {
      sum.amount(currency) == @amount(currency) + other.amount(currency)
    }
  } else {
    any currency: Currency { @amount(currency) + other.amount(currency) > Int.max_value() }
  }

  prove @amount(:points) == @points and other.amount(:points) == other.points

  var sum = Price { points: try @points.checked_add(other.points), manuals: copy @manuals }
  for kind, count in other.manuals {
    invariant every each: Text {
      sum.manual_count(each)
        == @manual_count(each) + if _rest.has(each) { 0 } else { other.manual_count(each) }
    }

    prove other.amount(:manual(kind)) == count and @amount(:manual(kind)) == @manual_count(kind)
    if count > 0 {
      sum.manuals[kind] = try @manual_count(kind).checked_add(count)
    }
  }

  sum
}

pub fn Price.plus(self, other: Price) -> Price {
  claim every currency: Currency {
    result.amount(currency) == @amount(currency) + other.amount(currency)
  }

  @checked_plus(other) else panic("the totals of trees and histories are checked as they come in")
}

// How much of this is left after paying as much of `other` as it can.
pub fn Price.excess_over(self, other: Price) -> Price {
  claim every currency: Currency {
    result.amount(currency) == max(@amount(currency) - other.amount(currency), 0)
  }

  var excess = Price { points: max(@points - other.points, 0) }
  for kind, count in @manuals {
    invariant every each: Text {
      excess.manual_count(each)
        == if _rest.has(each) { 0 } else { max(@manual_count(each) - other.manual_count(each), 0) }
    }

    if count > other.manual_count(kind) { excess.manuals[kind] = count - other.manual_count(kind) }
  }

  excess
}

pub fn Price.capped_at(self, limit: Price) -> Price {
  claim every currency: Currency {
    result.amount(currency) == min(@amount(currency), limit.amount(currency))
  }

  @excess_over(@excess_over(limit))
}

// Adds up prices from outside. Returns none if the total is too large for an Int.
pub fn checked_total(prices: [Price]) -> Price? {
  claim if result is some(total) {
    every currency: Currency {
      total.amount(currency) == prices.sum(price => price.amount(currency))
    }
  }

  var total = Price {}
  for price in prices { total = try total.checked_plus(price) }

  total
}
