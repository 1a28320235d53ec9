part of update

// A technique and its prerequisites never exclude one another.
pub proof fn route_is_compatible(tree: Tree, goal: TechniqueId, route: Set<TechniqueId>) {
  require is_learnable(tree) and tree.techniques.has(goal) and is_needed_for(tree, goal, route)
  claim tree.is_compatible(route)

  schools = tree.schools_needed[goal]
  within = tree.ids_where(id => has_schools_of(schools, tree.schools_needed, id))
  is_legal_within(tree, schools, within)
  prove within.has(goal) and within.has_all(route)
}

// The techniques that need only some compatible schools make a legal build.
proof fn is_legal_within(tree: Tree, schools: Set<SchoolId>, ids: Set<TechniqueId>) {
  require every first in schools {
    every second in schools { not tree.excludes(first, second) }
  }

  require every id: TechniqueId {
    ids.has(id) == has_schools_of(schools, tree.schools_needed, id)
  }

  claim tree.is_legal(ids)

  prove every id in ids { stays_within(tree, schools, id) } by {
    prerequisites_stay_within(tree, schools, id)
  }
}

spec fn stays_within(tree: Tree, schools: Set<SchoolId>, id: TechniqueId) -> Bool {
  tree.techniques.get(id) is some(technique)
    and schools.has(technique.school)
    and every other in technique.requires { has_schools_of(schools, tree.schools_needed, other) }
}

proof fn prerequisites_stay_within(tree: Tree, schools: Set<SchoolId>, id: TechniqueId) {
  require has_schools_of(schools, tree.schools_needed, id)
  claim stays_within(tree, schools, id)
}
