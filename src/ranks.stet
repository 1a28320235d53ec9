// Which learned techniques rank high enough to take a protected one's place in a clash.
import ./tree { TechniqueId }

// Each learned technique's tier, where lower is better.
pub data Ranks {
  tiers: Map<TechniqueId, Int>,
  // A winner goes by these, so that an offer never rules out the build with no offer.
  tiers_with_no_sale: Map<TechniqueId, Int>,
}

pub fn Ranks.allow(self, winner: TechniqueId, loser: TechniqueId) -> Bool {
  @tiers_with_no_sale.get(winner) is some(own) and @tiers.get(loser) is some(other) and own <= other
}

// Whether each of these may beat all that come after it.
pub spec fn Ranks.allow_order(self, ids: [TechniqueId]) -> Bool {
  every later in 0..ids.size {
    every at in 0..later { @allow(ids[at], ids[later]) }
  }
}
