// A character before the update, and what makes their record unusable.
import json { Json }
import ./price { Price }
import ./tree { SchoolId, TechniqueId, Tree }

// `paid` is what the player really handed over, after any discount. It's empty for a gift.
pub data Purchase is Json { technique: TechniqueId, paid: Price }

// Something that the player wants to keep, by its id in the old tree.
pub type Priority = technique(TechniqueId) | school(SchoolId)

pub data Character is Json {
  id: Text,
  history: List<Purchase>,           // The purchases that still stand, oldest first.
  priorities: List<Priority> = [],   // The most wanted first.
  savings: Price = Price {},         // The most that may be taken from them to pay for new steps.
  for_sale: List<TechniqueId> = [],  // What they will give up to pay for new steps, by old id.
}

pub type CharacterError =
  | unknown_technique(TechniqueId)
  | unknown_school(SchoolId)
  | bought_twice(TechniqueId)
  | payments_too_large
  | savings_too_large

pub CharacterError is Shown {
  fn text(self) -> Text {
    match self {
      :unknown_technique(id) => "{id} isn't a technique in the old tree"
      :unknown_school(id) => "{id} isn't a school in the old tree"
      :bought_twice(id) => "{id} was bought twice"
      :payments_too_large => "the payments add up to more than {Int.max_value()}"
      :savings_too_large => "the payments and savings add up to more than {Int.max_value()}"
    }
  }
}

pub fn Character.without_offer(self) -> Character {
  claim @is_the_same_but_for_offer(result)

  Character { id: @id, history: @history, priorities: @priorities }
}

pub spec fn Character.is_the_same_but_for_offer(self, plain: Character) -> Bool {
  identical(plain.history, @history)
    and plain.priorities == @priorities
    and plain.for_sale.is_empty()
    and plain.savings.is_free()
}

// The history needn't be legal in the old tree, since a quest may have skipped a prerequisite.
pub fn Character.check_against(self, old_tree: Tree) fails CharacterError {
  claim succeeds == @fits(old_tree)

  var seen = Set<TechniqueId>()
  for purchase in @history {
    id = purchase.technique
    if not old_tree.techniques.has(id) { fail CharacterError.unknown_technique(id) }
    if not seen.add(id) { fail CharacterError.bought_twice(id) }
  }

  for priority in @priorities {
    match priority {
      :technique(id) => if not old_tree.techniques.has(id) {
        fail CharacterError.unknown_technique(id)
      }
      :school(id) => if not old_tree.schools.has(id) { fail CharacterError.unknown_school(id) }
    }
  }

  for id in @for_sale {
    if not old_tree.techniques.has(id) { fail CharacterError.unknown_technique(id) }
  }
}

// Whether the record names only what the old tree has, and buys nothing twice.
pub spec fn Character.fits(self, old_tree: Tree) -> Bool {
  is_history_in(old_tree, @history)
    and old_tree.has_all(@for_sale)
    and every priority in @priorities {
      match priority {
        :technique(id) => old_tree.techniques.has(id)
        :school(id) => old_tree.schools.has(id)
      }
    }
}

pub spec fn is_history_in(tree: Tree, history: [Purchase]) -> Bool {
  every at, purchase in history {
    tree.techniques.has(purchase.technique)
      and every earlier in 0..at { history[earlier].technique != purchase.technique }
  }
}

pub spec fn has_bought(history: [Purchase], old_id: TechniqueId) -> Bool {
  any purchase in history { purchase.technique == old_id }
}
