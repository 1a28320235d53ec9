part of priorities

spec fn have_their_tiers(candidates: [Candidate], update: Update, character: Character) -> Bool {
  every each in candidates {
    is_tier(each.tier, update, character, character.history, each.id)
  }
}

spec fn spends_as_ranked(build: Build, holdings: Holdings, order: [Candidate]) -> Bool {
  ids = order.map(each => each.id)
  not can_coexist(build.tree, ids) or spends_in_order(build, holdings, ids)
}

proof fn order_follows_priorities(
  build: Build,
  update: Update,
  character: Character,
  holdings: Holdings,
  order: [Candidate],
) {
  require are_the_learned(order, holdings) and have_their_tiers(order, update, character)
  require every later in 0..order.size {
    every at in 0..later { order[at].tier <= order[later].tier }
  }

  require spends_as_ranked(build, holdings, order)
  claim spends_by_priority(build, update, character, holdings)

  ids = order.map(each => each.id)

  no_trade_up(build, update, character, holdings, ids)
}

proof fn no_trade_up(
  build: Build,
  update: Update,
  character: Character,
  holdings: Holdings,
  ids: [TechniqueId],
) {
  require every id: TechniqueId { ids.has(id) == holdings.learned.has(id) }
  require every later in 0..ids.size {
    every at in 0..later { not outranks(update, character, ids[later], ids[at]) }
  }

  require not can_coexist(build.tree, ids) or spends_in_order(build, holdings, ids)
  claim spends_by_priority(build, update, character, holdings)

  if not can_coexist(build.tree, holdings.learned.keys()) { return }
  prove can_coexist(build.tree, ids)
  prove every other: Set<TechniqueId> {
    every at, wanted in ids {
      if other.has(wanted) and is_trade_up(other, wanted, build, update, character, holdings) {
        shares_kept(other, build, ids[..at]) and build.techniques.has(wanted)
      }
    }
  }
}

spec fn points_paid(holdings: Holdings, ids: [TechniqueId]) -> Int {
  ids.sum(id => holdings.learned.get(id)?.points else 0)
}

spec fn are_counts(counts: [Int], ids: [TechniqueId], tiers: Map<TechniqueId, Int>) -> Bool {
  every tier in 0..counts.size { counts[tier] == ids.filter(id => tiers.get(id) == tier).size }
}

proof fn counts_are_true(
  counts: [Int],
  ids: [TechniqueId],
  tiers: Map<TechniqueId, Int>,
  update: Update,
  character: Character,
) {
  require are_counts(counts, ids, tiers)
  require every id: TechniqueId { tiers.has(id) == has_learned(update, character.history, id) }
  require every id, tier in tiers { is_tier(tier, update, character, character.history, id) }
  claim every tier in 0..counts.size {
    counts[tier] == count_in_tier(ids, update, character, tier)
  } by {
    prove every id: TechniqueId {
      (tiers.get(id) == tier) == is_in_tier(update, character, id, tier)
    }
  }
}

spec fn are_ranks_of(ranks: Ranks, update: Update, character: Character) -> Bool {
  every winner: TechniqueId {
    every loser: TechniqueId {
      ranks.allow(winner, loser)
        == (has_learned(update, character.history, winner)
          and has_learned(update, character.history, loser)
          and may_beat(update, character, winner, loser))
    }
  }
}

spec fn are_tiers_of(tiers: Map<TechniqueId, Int>, update: Update, character: Character) -> Bool {
  (every id: TechniqueId { tiers.has(id) == has_learned(update, character.history, id) })
    and every id, tier in tiers { is_tier(tier, update, character, character.history, id) }
}

proof fn tiers_make_ranks(ranks: Ranks, update: Update, character: Character, plain: Character) {
  require character.is_the_same_but_for_offer(plain)
  require are_tiers_of(ranks.tiers, update, character)
    and are_tiers_of(ranks.tiers_with_no_sale, update, plain)
  claim are_ranks_of(ranks, update, character)

  prove every winner, own in ranks.tiers_with_no_sale {
    every loser, other in ranks.tiers {
      (own <= other) == may_beat(update, character, winner, loser)
    }
  } by {
    tiers_decide(update, character, plain, winner, own, loser, other)
  }
}

proof fn tiers_decide(
  update: Update,
  character: Character,
  plain: Character,
  winner: TechniqueId,
  own: Int,
  loser: TechniqueId,
  other: Int,
) {
  require character.is_the_same_but_for_offer(plain)
    and has_learned(update, character.history, winner)
  require is_tier(own, update, plain, plain.history, winner)
  require is_tier(other, update, character, character.history, loser)
  claim (own <= other) == may_beat(update, character, winner, loser)
}

proof fn order_is_allowed(
  order: [Candidate],
  ranks: Ranks,
  update: Update,
  character: Character,
  holdings: Holdings,
) {
  require holdings.agrees_with(update, character.history) and are_ranks_of(ranks, update, character)
  require are_the_learned(order, holdings) and have_their_tiers(order, update, character)
  require every later in 0..order.size {
    every at in 0..later { order[at].tier <= order[later].tier }
  }

  claim ranks.allow_order(order.map(each => each.id))

  prove every later in 0..order.size {
    every at in 0..later { may_beat(update, character, order[at].id, order[later].id) }
  } by {
    higher_may_beat(update, character, order[at], order[later])
  }
}

proof fn higher_may_beat(
  update: Update,
  character: Character,
  winner: Candidate,
  loser: Candidate,
) {
  require is_tier(winner.tier, update, character, character.history, winner.id)
  require is_tier(loser.tier, update, character, character.history, loser.id)
    and winner.tier <= loser.tier
  claim may_beat(update, character, winner.id, loser.id)
}

proof fn ranks_follow_priorities(
  build: Build,
  ranks: Ranks,
  update: Update,
  character: Character,
  holdings: Holdings,
) {
  require are_ranks_of(ranks, update, character)
    and respects_ranks(build, holdings, holdings.learned.keys(), ranks)
  claim yields_by_priority(build, update, character, holdings)
}

pub proof fn keeping_more_yields_no_more(
  build: Build,
  smaller: Build,
  update: Update,
  character: Character,
  holdings: Holdings,
) {
  require identical(build.tree, smaller.tree) and build.techniques.has_all(smaller.techniques)
  require yields_by_priority(smaller, update, character, holdings)
  claim yields_by_priority(build, update, character, holdings)
}
