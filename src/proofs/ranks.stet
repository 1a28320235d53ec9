part of ranks

spec fn are_ranks_of(ranks: Map<TechniqueId, Int>, update: Update, character: Character) -> Bool {
  (every id: TechniqueId { ranks.has(id) == has_learned(update, character.history, id) })
    and every id, rank in ranks { is_rank(rank, update, character, character.history, id) }
}

// Whether no technique ranks higher for the sale.
spec fn raises_nothing(by_id: Map<TechniqueId, Int>, with_no_sale: Map<TechniqueId, Int>) -> Bool {
  every id, rank in by_id { with_no_sale.get(id) is some(usual) and usual <= rank }
}

spec fn Ranks.decide_clashes_for(self, update: Update, character: Character) -> Bool {
  every winner: TechniqueId {
    every loser: TechniqueId {
      @allow(winner, loser)
        == (has_learned(update, character.history, winner)
          and has_learned(update, character.history, loser)
          and may_beat(update, character, winner, loser))
    }
  }
}

proof fn sale_only_lowers(
  by_id: Map<TechniqueId, Int>,
  with_no_sale: Map<TechniqueId, Int>,
  update: Update,
  character: Character,
  plain: Character,
) {
  require character.is_the_same_but_for_offer(plain)
  require are_ranks_of(by_id, update, character) and are_ranks_of(with_no_sale, update, plain)
  claim every id, rank in by_id {
    with_no_sale[id] <= rank and (with_no_sale[id] == rank or not lists_nothing(update, character))
  } by {
    sale_only_lowers_one(update, character, plain, id, rank, with_no_sale[id])
  }
}

proof fn sale_only_lowers_one(
  update: Update,
  character: Character,
  plain: Character,
  id: TechniqueId,
  rank: Int,
  usual: Int,
) {
  require character.is_the_same_but_for_offer(plain) and has_learned(update, character.history, id)
  require is_rank(rank, update, character, character.history, id)
  require is_rank(usual, update, plain, plain.history, id)
  claim usual <= rank
  claim if lists_nothing(update, character) { usual == rank }
}

proof fn ranks_decide_clashes(
  ranks: Ranks,
  update: Update,
  character: Character,
  plain: Character,
) {
  require character.is_the_same_but_for_offer(plain)
  require are_ranks_of(ranks.by_id, update, character)
    and are_ranks_of(ranks.with_no_sale, update, plain)
  claim ranks.decide_clashes_for(update, character)

  prove every winner, own in ranks.with_no_sale {
    every loser, other in ranks.by_id {
      (own <= other) == may_beat(update, character, winner, loser)
    }
  } by {
    ranks_decide_one_clash(update, character, plain, winner, own, loser, other)
  }
}

proof fn ranks_decide_one_clash(
  update: Update,
  character: Character,
  plain: Character,
  winner: TechniqueId,
  own: Int,
  loser: TechniqueId,
  other: Int,
) {
  require character.is_the_same_but_for_offer(plain)
    and has_learned(update, character.history, winner)
  require is_rank(own, update, plain, plain.history, winner)
  require is_rank(other, update, character, character.history, loser)
  claim (own <= other) == may_beat(update, character, winner, loser)
}

pub proof fn what_outranks_is_above(ranks: Ranks, update: Update, character: Character) {
  require ranks.agree_with(update, character)
  claim every first, own in ranks.by_id {
    every second, other in ranks.by_id {
      if outranks(update, character, first, second) { own < other }
    }
  }
}

pub proof fn counts_agree(ids: [TechniqueId], ranks: Ranks, update: Update, character: Character) {
  require ranks.agree_with(update, character)
  claim every rank: Int {
    ranks.count_at(ids, rank) == count_with_rank(ids, update, character, rank)
  } by {
    prove every id: TechniqueId {
      (ranks.by_id.get(id) == rank) == has_rank(update, character, id, rank)
    }
  }
}

// A build is better if it gains a technique, and loses nothing of that rank or a higher one.
pub proof fn gain_is_better(
  build: Set<TechniqueId>,
  other: Set<TechniqueId>,
  ranks: Ranks,
  gain: TechniqueId,
) {
  require build.has(gain) and not other.has(gain) and ranks.by_id.has(gain)
  require every id in other {
    build.has(id) or not ranks.by_id.has(id) or ranks.put_above(gain, id)
  }

  claim ranks.prefer(build.keys(), other.keys())

  rank = ranks.by_id[gain]
  prove every higher in 0..rank {
    ranks.count_at(build.keys(), higher) >= ranks.count_at(other.keys(), higher)
  } by {
    part_counts_no_more(other.keys(), build.keys(), ranks, higher)
  }

  part_counts_no_more(other.keys(), build.keys(), ranks, rank)
  prove ranks.count_at(build.keys(), rank) > ranks.count_at(other.keys(), rank)
}

pub proof fn part_counts_no_more(
  part: [TechniqueId],
  whole: [TechniqueId],
  ranks: Ranks,
  rank: Int,
) {
  require part.all_distinct(id => id)
  require every id in part { whole.has(id) or ranks.by_id.get(id) != rank }
  claim ranks.count_at(part, rank) <= ranks.count_at(whole, rank)
  claim if ranks.count_at(part, rank) == ranks.count_at(whole, rank) {
    every id in whole { part.has(id) or ranks.by_id.get(id) != rank }
  }

  pigeonhole(
    part.filter(id => ranks.by_id.get(id) == rank),
    id => id,
    whole.filter(id => ranks.by_id.get(id) == rank),
  )
}
