// A character before the update, and what makes their record unusable.
import json { Json }
import ./price { Price }
import ./tree { SchoolId, TechniqueId, Tree }

// `paid` is what the player really handed over, after any discount. It's empty for a gift.
pub data Purchase is Json { technique: TechniqueId, paid: Price }

// Something that the player wants to keep, by its id in the old tree.
pub type Priority = technique(TechniqueId) | school(SchoolId)

pub data Character is Json {
  id: Text,
  history: List<Purchase>,          // The purchases that still stand, oldest first.
  priorities: List<Priority> = [],  // The most wanted first.
}

pub type CharacterError =
  | unknown_technique(TechniqueId)
  | unknown_school(SchoolId)
  | bought_twice(TechniqueId)
  | payments_too_large

pub CharacterError is Shown {
  fn text(self) -> Text {
    match self {
      :unknown_technique(id) => "{id} isn't a technique in the old tree"
      :unknown_school(id) => "{id} isn't a school in the old tree"
      :bought_twice(id) => "{id} was bought twice"
      :payments_too_large => "the payments add up to more than {Int.max_value()}"
    }
  }
}

// The history needn't be legal in the old tree, since a quest may have skipped a prerequisite.
pub fn Character.check_against(self, old_tree: Tree) {
  var seen = Set<TechniqueId>()
  for purchase in @history {
    id = purchase.technique
    if not old_tree.techniques.has(id) { fail CharacterError.unknown_technique(id) }
    if not seen.add(id) { fail CharacterError.bought_twice(id) }
  }

  for priority in @priorities {
    match priority {
      :technique(id) => if not old_tree.techniques.has(id) {
        fail CharacterError.unknown_technique(id)
      }
      :school(id) => if not old_tree.schools.has(id) { fail CharacterError.unknown_school(id) }
    }
  }
}
