part of tree

// A tree's costs add up to an Int, so those of any of its techniques do too.
pub proof fn costs_fit(tree: Tree, ids: [TechniqueId]) {
  require ids.all_distinct(id => id) and every id in ids { tree.techniques.has(id) }
  claim every currency: Currency {
    total_cost(tree.techniques, ids, currency) <= Int.max_value()
  } by {
    part_sums_to_no_more(ids, tree.techniques.keys(), id => cost_in(tree.techniques, id, currency))
  }
}

pub proof fn part_sums_to_no_more(
  part: [TechniqueId],
  whole: [TechniqueId],
  amount: fn(TechniqueId) -> Int,
) {
  require part.all_distinct(id => id) and every id in part { whole.has(id) }
  require every id in whole { amount(id) >= 0 }
  claim part.sum(amount) <= whole.sum(amount)
  decreases part.size

  last = part.last() else return
  at = whole.find(last) else return
  part_sums_to_no_more(part[..part.size - 1], whole.without(at), amount)
}

// This is for proofs, which can't use `filter`, since a Set that grows isn't known to have room.
pub fn Tree.ids_where(self, is_wanted: fn(TechniqueId) -> Bool) -> Set<TechniqueId> {
  var ids = copy @learning_order
  ids.retain(is_wanted)
  ids
}

pub spec fn Tree.union(self, these: Set<TechniqueId>, those: Set<TechniqueId>) -> Set<TechniqueId> {
  opaque

  claim every id: TechniqueId {
    result.has(id) == (@learning_order.has(id) and (these.has(id) or those.has(id)))
  }

  @ids_where(id => these.has(id) or those.has(id))
}

pub proof fn prerequisites_are_in(tree: Tree) {
  claim every _, technique in tree.techniques { tree.has_all(technique.requires) }

  // Each prerequisite has an entry in `schools_needed`, and only techniques have one.
  prove every id, technique in tree.techniques {
    every other in technique.requires {
      has_schools_of(tree.schools_needed[id], tree.schools_needed, other)
    }
  }
}

// What's at odds with a prerequisite is at odds with the technique that requires it.
pub proof fn odds_pass_to_dependents(tree: Tree, other: TechniqueId) {
  claim every id, technique in tree.techniques {
    every step in technique.requires {
      if tree.are_at_odds(other, step) { tree.are_at_odds(other, id) }
    }
  }

  prove every id, technique in tree.techniques {
    every step in technique.requires {
      has_schools_of(tree.schools_needed[id], tree.schools_needed, step)
    }
  }
}

// The techniques that aren't at odds with `other`, which include all of their prerequisites.
pub spec fn Tree.at_peace_with(self, other: TechniqueId) -> Set<TechniqueId> {
  opaque

  claim every id: TechniqueId {
    result.has(id) == (@techniques.has(id) and not @are_at_odds(other, id))
  }

  @ids_where(id => @techniques.has(id) and not @are_at_odds(other, id))
}

pub proof fn peace_is_complete(tree: Tree, other: TechniqueId) {
  claim tree.is_complete(tree.at_peace_with(other))

  odds_pass_to_dependents(tree, other)
  prerequisites_are_in(tree)
}

pub proof fn odds_are_mutual(tree: Tree) {
  claim every first: TechniqueId {
    every second: TechniqueId {
      if tree.are_at_odds(first, second) { tree.are_at_odds(second, first) }
    }
  }
}

pub proof fn rivals_are_at_odds(tree: Tree) {
  claim every first: TechniqueId {
    every second: TechniqueId {
      if tree.are_rivals(first, second) {
        tree.are_at_odds(first, second) and tree.are_at_odds(second, first)
      }
    }
  }
}
