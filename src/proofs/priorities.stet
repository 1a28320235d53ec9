part of priorities

spec fn have_their_tiers(candidates: [Candidate], update: Update, character: Character) -> Bool {
  every each in candidates {
    is_tier(each.tier, update, character, character.history, each.id)
  }
}

spec fn spends_as_ranked(build: Build, holdings: Holdings, ranked: [Candidate]) -> Bool {
  ids = ranked.map(each => each.id)
  not can_coexist(build.tree, ids) or spends_in_order(build, holdings, ids)
}

proof fn order_follows_priorities(
  build: Build,
  update: Update,
  character: Character,
  holdings: Holdings,
  ranked: [Candidate],
) {
  require are_the_learned(ranked, holdings) and have_their_tiers(ranked, update, character)
  require every later in 0..ranked.size {
    every at in 0..later { ranked[at].tier <= ranked[later].tier }
  }

  require spends_as_ranked(build, holdings, ranked)
  claim spends_by_priority(build, update, character, holdings)

  ids = ranked.map(each => each.id)

  no_trade_up(build, update, character, holdings, ids)
}

proof fn no_trade_up(
  build: Build,
  update: Update,
  character: Character,
  holdings: Holdings,
  ids: [TechniqueId],
) {
  require every id: TechniqueId { ids.has(id) == holdings.learned.has(id) }
  require every later in 0..ids.size {
    every at in 0..later { not outranks(update, character, ids[later], ids[at]) }
  }

  require not can_coexist(build.tree, ids) or spends_in_order(build, holdings, ids)
  claim spends_by_priority(build, update, character, holdings)

  if not can_coexist(build.tree, holdings.learned.keys()) { return }
  prove can_coexist(build.tree, ids)
  prove every other: Set<TechniqueId> {
    every at, wanted in ids {
      if other.has(wanted) and is_trade_up(other, wanted, build, update, character, holdings) {
        shares_kept(other, build, ids[..at]) and build.techniques.has(wanted)
      }
    }
  }
}

spec fn points_paid(holdings: Holdings, ids: [TechniqueId]) -> Int {
  ids.sum(id => holdings.learned.get(id)?.points else 0)
}

spec fn are_counts(counts: [Int], ids: [TechniqueId], tiers: Map<TechniqueId, Int>) -> Bool {
  every tier in 0..counts.size { counts[tier] == ids.filter(id => tiers.get(id) == tier).size }
}

proof fn counts_are_true(
  counts: [Int],
  ids: [TechniqueId],
  tiers: Map<TechniqueId, Int>,
  update: Update,
  character: Character,
) {
  require are_counts(counts, ids, tiers)
  require every id: TechniqueId { tiers.has(id) == has_learned(update, character.history, id) }
  require every id, tier in tiers { is_tier(tier, update, character, character.history, id) }
  claim every tier in 0..counts.size {
    counts[tier] == count_in_tier(ids, update, character, tier)
  } by {
    prove every id: TechniqueId {
      (tiers.get(id) == tier) == is_in_tier(update, character, id, tier)
    }
  }
}
