// Works out the rank of each learned technique, and compares techniques and builds by it.
part proofs/ranks

import ./build { Build }
import ./character { Character, Priority }
import ./holdings { Holdings, has_learned }
import ./priorities { count_with_rank, has_rank, is_rank, lists_nothing, may_beat, outranks }
import ./tree { TechniqueId }
import ./update { Update }

// Lower is better. A rank is the position of the first priority that covers the technique. Those
// that none covers come next, and those for sale last.
pub type Ranks {
  pub readonly by_id: Map<TechniqueId, Int>,
  // The winner of a clash goes by these, so that an offer never rules out the build with no offer.
  pub readonly with_no_sale: Map<TechniqueId, Int>,
  pub readonly count: Size,
}
  claim every _, rank in @by_id { 0 <= rank < @count }
  claim every _, rank in @with_no_sale { 0 <= rank < @count }
  claim every id: TechniqueId { @with_no_sale.has(id) == @by_id.has(id) }
  claim raises_nothing(@by_id, @with_no_sale)

pub fn Ranks.of(update: Update, character: Character) -> Ranks {
  proved require character.fits(update.old_tree)
  claim never panics
  claim result.agree_with(update, character)

  plain = character.without_offer()
  (by_id, with_no_sale) = (find_ranks(update, character), find_ranks(update, plain))
  proof sale_only_lowers(by_id, with_no_sale, update, character, plain)
  ranks = Ranks { by_id, with_no_sale, count: character.priorities.size + 2 }
  proof ranks_decide_clashes(ranks, update, character, plain)
  ranks
}

// A merged technique gets the best rank of its learned parts, so one unlisted part keeps it off
// sale.
fn find_ranks(update: Update, character: Character) -> Map<TechniqueId, Int> {
  proved require character.fits(update.old_tree)
  claim never panics
  claim every id: TechniqueId { result.has(id) == has_learned(update, character.history, id) }
  claim every id, rank in result { is_rank(rank, update, character, character.history, id) }

  positions = first_positions(character.priorities)
  listed = Set.of(character.for_sale)
  unranked = character.priorities.size
  for_sale = unranked + 1

  var ranks = Map<TechniqueId, Int>()
  for at, purchase in character.history {
    invariant every each: TechniqueId {
      ranks.has(each) == has_learned(update, character.history[..at], each)
    }

    invariant every each: TechniqueId {
      is_rank(ranks.get(each) else for_sale, update, character, character.history[..at], each)
    }

    id = update.successor(purchase.technique) else continue
    edit rank = ranks.get_or_insert(id, for_sale)
    if listed.has(purchase.technique) { continue }

    school = update.old_tree.techniques[purchase.technique].school
    own_rank = positions.get(:technique(purchase.technique)) else unranked
    school_rank = positions.get(:school(school)) else unranked
    rank = min(rank, min(own_rank, school_rank))
  }

  ranks
}

fn first_positions(priorities: [Priority]) -> Map<Priority, Int> {
  claim every priority: Priority { result.get(priority) == priorities.find(priority) }

  var positions = Map<Priority, Int>()
  for position, priority in priorities {
    invariant every each: Priority { positions.get(each) == priorities[..position].find(each) }

    _ = positions.get_or_insert(priority, position)
  }

  positions
}

// The ranks that the player would have with nothing for sale.
pub fn Ranks.without_sale(self) -> Ranks { Ranks { ..self, by_id: @with_no_sale } }

// Whether the winner ranks high enough to take a protected loser's place in a clash.
pub fn Ranks.allow(self, winner: TechniqueId, loser: TechniqueId) -> Bool {
  @with_no_sale.get(winner) is some(own) and @by_id.get(loser) is some(other) and own <= other
}

// Whether the build keeps more than the other, at the best rank where they differ.
pub fn keeps_more(build: Build, other: Build, ranks: Ranks) -> Bool {
  claim never panics
  claim result == ranks.prefer(build.techniques.keys(), other.techniques.keys())

  count_by_rank(build.techniques, ranks) > count_by_rank(other.techniques, ranks)
}

fn count_by_rank(ids: Set<TechniqueId>, ranks: Ranks) -> List<Int> {
  claim never panics
  claim result.size == ranks.count
  claim every rank in 0..ranks.count { result[rank] == ranks.count_at(ids.keys(), rank) }

  var counts = List.filled(ranks.count, 0)
  for at in 0..ids.size {
    if ranks.by_id.get(ids.key_at(at)) is some(rank) { counts[rank] += 1 }
  }

  counts
}

// Whether these are the ranks that priorities.stet defines for the character.
pub spec fn Ranks.agree_with(self, update: Update, character: Character) -> Bool {
  @count == character.priorities.size + 2
    and are_ranks_of(@by_id, update, character)
    and @decide_clashes_for(update, character)
    and (@ignore_sale() or not lists_nothing(update, character))
}

// Whether just the learned techniques have ranks.
pub spec fn Ranks.cover(self, holdings: Holdings) -> Bool {
  every id: TechniqueId { @by_id.has(id) == holdings.learned.has(id) }
}

pub spec fn Ranks.ignore_sale(self) -> Bool {
  every id, rank in @by_id { @with_no_sale.get(id) == rank }
}

pub spec fn Ranks.put_above(self, first: TechniqueId, second: TechniqueId) -> Bool {
  @by_id.get(first) is some(own) and @by_id.get(second) is some(other) and own < other
}

// Whether each of these may beat all that come after it.
pub spec fn Ranks.allow_order(self, ids: [TechniqueId]) -> Bool {
  every later in 0..ids.size {
    every at in 0..later { @allow(ids[at], ids[later]) }
  }
}

// Whether the build has more techniques of some rank than the other, and no fewer of any higher
// one.
pub spec fn Ranks.prefer(self, build: [TechniqueId], other: [TechniqueId]) -> Bool {
  any rank in 0..@count {
    @count_at(build, rank) > @count_at(other, rank)
      and every higher in 0..rank { @count_at(build, higher) >= @count_at(other, higher) }
  }
}

pub spec fn Ranks.count_at(self, ids: [TechniqueId], rank: Int) -> Int {
  ids.filter(id => @by_id.get(id) == rank).size
}
