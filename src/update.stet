// An update: the old tree, the new one, and what each old technique becomes.
part proofs/update

import ./build { is_needed_for }
import ./tree { SchoolId, TechniqueId, Tree, has_schools_of }

// What each old technique becomes, or none if it's retired. Several may become the same one, which
// merges them. A technique that isn't listed keeps its id.
pub type Mapping = Map<TechniqueId, TechniqueId?>

pub type UpdateError =
  | unknown_source(TechniqueId)
  | unknown_target(source: TechniqueId, target: TechniqueId)
  | unmapped(TechniqueId)
  | stale_entry(TechniqueId)
  | unlearnable(technique: TechniqueId, school: SchoolId, excluded: SchoolId)

pub UpdateError is Shown {
  fn text(self) -> Text {
    match self {
      :unknown_source(id) => "the mapping lists {id}, which isn't in the old tree"
      :unknown_target(id, target) => "{id} is mapped to {target}, which isn't in the new tree"
      :unmapped(id) => "{id} isn't in the new tree: map it to a technique, or to null to retire it"
      :stale_entry(id) => {
        "the mapping lists {id}, which is still in the new tree, and nothing maps to it: remove that entry, or give the new technique a fresh id"
      }
      :unlearnable(id, a, b) => "{id} needs the schools {a} and {b}, which exclude each other"
    }
  }
}

pub type Update {
  pub readonly old_tree: Tree,
  pub readonly new_tree: Tree,
  pub readonly mapping: Mapping,
}
  claim maps_between(@mapping, @old_tree, @new_tree) and is_learnable(@new_tree)
  // A technique that both trees have is never taken from everyone: some old technique becomes it.
  claim every id, _ in @old_tree.techniques {
    not @new_tree.techniques.has(id)
      or any source, _ in @old_tree.techniques { becomes(@mapping, source, id) }
  }

pub fn Update.new(take old_tree: Tree, take new_tree: Tree, take mapping: Mapping) -> Update
    fails UpdateError {
  claim succeeds
    == (maps_between(old mapping, old old_tree, old new_tree)
      and has_no_stale_entry(old mapping, old new_tree)
      and is_learnable(old new_tree))
  claim if succeeds {
    identical(result.old_tree, old old_tree)
      and identical(result.new_tree, old new_tree)
      and identical(result.mapping, old mapping)
  }

  for source, target in mapping {
    if not old_tree.techniques.has(source) { fail UpdateError.unknown_source(source) }
    if target is some(id) and not new_tree.techniques.has(id) {
      fail UpdateError.unknown_target(source, id)
    }
  }

  // Retiring has to be explicit, or a misspelled id would take a technique from every player.
  for id, _ in old_tree.techniques {
    if not mapping.has(id) and not new_tree.techniques.has(id) { fail UpdateError.unmapped(id) }
  }

  check_learnable(new_tree)
  check_none_stale(mapping, new_tree)
  Update { old_tree, new_tree, mapping }
}

// An entry that's left over from another update would take a technique that's still taught.
fn check_none_stale(mapping: Mapping, new_tree: Tree) {
  claim succeeds == has_no_stale_entry(mapping, new_tree)

  targets = Set.of(mapping.values())
  for id, _ in mapping {
    if new_tree.techniques.has(id) and not targets.has(some(id)) {
      fail UpdateError.stale_entry(id)
    }
  }
}

// A technique whose own prerequisites exclude each other would be taken from every player too. The
// old tree may have one, since that may be what the update mends.
fn check_learnable(tree: Tree) {
  claim succeeds == is_learnable(tree)

  for id, schools in tree.schools_needed {
    if tree.find_clash(schools, schools) is some((a, b)) { fail UpdateError.unlearnable(id, a, b) }
  }
}

// Whether the mapping lists only old techniques, and each old one is retired or becomes a new one.
pub spec fn maps_between(mapping: Mapping, old_tree: Tree, new_tree: Tree) -> Bool {
  (every id, _ in old_tree.techniques { mapping.has(id) or new_tree.techniques.has(id) })
    and every source, target in mapping {
      old_tree.techniques.has(source)
        and not (target is some(id) and not new_tree.techniques.has(id))
    }
}

// Whether some entry maps to each listed id that the new tree still has.
pub spec fn has_no_stale_entry(mapping: Mapping, new_tree: Tree) -> Bool {
  every id, _ in mapping {
    not new_tree.techniques.has(id) or any _, target in mapping { target == id }
  }
}

pub spec fn becomes(mapping: Mapping, old_id: TechniqueId, id: TechniqueId) -> Bool {
  if mapping.get(old_id) is some(target) { target == id } else { old_id == id }
}

// Whether no technique needs two schools that exclude each other.
pub spec fn is_learnable(tree: Tree) -> Bool {
  every _, schools in tree.schools_needed {
    every first in schools {
      every second in schools { not tree.excludes(first, second) }
    }
  }
}

// What an old technique becomes, or none if it's retired.
pub fn Update.successor(self, old_id: TechniqueId) -> TechniqueId? {
  claim result == if @mapping.has(old_id) { @mapping[old_id] } else { some(old_id) }

  if @mapping.get(old_id) is some(target) { target } else { old_id }
}
