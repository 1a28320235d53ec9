// What a player's priorities mean, in terms of their record alone. The claims use these, and
// ranks.stet has the code that's checked against them.
import ./character { Character, Priority, Purchase }
import ./holdings { has_learned, is_for_sale }
import ./tree { TechniqueId, Tree }
import ./update { Update }

// Whether `rank` is where the first priority that covers the technique is, or else past them all,
// and one further if all of its parts are listed for sale.
pub spec fn is_rank(
  rank: Int,
  update: Update,
  character: Character,
  history: [Purchase],
  id: TechniqueId,
) -> Bool {
  (priorities, listed) = (character.priorities, character.for_sale)
  if (every purchase in history {
    update.successor(purchase.technique) != id or listed.has(purchase.technique)
  }) {
    return rank == priorities.size + 1
  }

  0 <= rank <= priorities.size
    and (rank == priorities.size or covers(priorities[rank], update, history, listed, id))
    and every earlier in 0..rank { not covers(priorities[earlier], update, history, listed, id) }
}

pub spec fn has_rank(update: Update, character: Character, id: TechniqueId, rank: Int) -> Bool {
  has_learned(update, character.history, id)
    and is_rank(rank, update, character, character.history, id)
}

// Whether the priority names a purchase that becomes `id`, or that purchase's old school. A
// purchase that's listed for sale doesn't count.
pub spec fn covers(
  priority: Priority,
  update: Update,
  history: [Purchase],
  listed: [TechniqueId],
  id: TechniqueId,
) -> Bool {
  any purchase in history {
    update.successor(purchase.technique) == id
      and not listed.has(purchase.technique)
      and names(priority, update.old_tree, purchase.technique)
  }
}

pub spec fn names(priority: Priority, old_tree: Tree, old_id: TechniqueId) -> Bool {
  match priority {
    :technique(named) => named == old_id
    :school(named) => old_tree.techniques.get(old_id) is some(before) and before.school == named
  }
}

// Whether some priority covers the first technique before any covers the second, or only the
// second is for sale.
pub spec fn outranks(
  update: Update,
  character: Character,
  first: TechniqueId,
  second: TechniqueId,
) -> Bool {
  (is_for_sale(update, character, second)
      and has_learned(update, character.history, first)
      and not is_for_sale(update, character, first))
    or any at, priority in character.priorities {
      covers(priority, update, character.history, character.for_sale, first)
        and every other in 0..=at {
          not covers(
            character.priorities[other],
            update,
            character.history,
            character.for_sale,
            second,
          )
        }
    }
}

// Whether no priority covers the loser before any covers the winner. That the winner is listed for
// sale is ignored.
pub spec fn may_beat(
  update: Update,
  character: Character,
  winner: TechniqueId,
  loser: TechniqueId,
) -> Bool {
  every at, priority in character.priorities {
    if covers(priority, update, character.history, character.for_sale, loser) {
      any other in 0..=at {
        covers(character.priorities[other], update, character.history, [], winner)
      }
    }
  }
}

// Whether the build has more learned techniques of some rank than the other, and no fewer of any
// higher one.
pub spec fn is_better(
  build: [TechniqueId],
  other: [TechniqueId],
  update: Update,
  character: Character,
) -> Bool {
  any rank in 0..character.priorities.size + 2 {
    count_with_rank(build, update, character, rank)
        > count_with_rank(other, update, character, rank)
      and every higher in 0..rank {
        count_with_rank(build, update, character, higher)
          >= count_with_rank(other, update, character, higher)
      }
  }
}

pub spec fn count_with_rank(
  ids: [TechniqueId],
  update: Update,
  character: Character,
  rank: Int,
) -> Int {
  ids.filter(id => has_rank(update, character, id, rank)).size
}

// Whether all that's listed for sale is retired or was never learned.
pub spec fn lists_nothing(update: Update, character: Character) -> Bool {
  every purchase in character.history {
    not character.for_sale.has(purchase.technique) or update.successor(purchase.technique) is none
  }
}
